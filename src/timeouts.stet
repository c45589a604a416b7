// Decides who is due to time out. Nothing here waits or uses a port.
must only panic explicitly

import ./presence { Presence }
import ./training { Name, Training, Worker }

pub data Policy { timeout: Duration, min_workers: Int } where timeout > 0s, min_workers >= 1

// A worker that meets every condition for a time-out, apart from the minimum.
pub data Overdue { name: Name, clock: Int, silence: Duration }

// ## Terms for the claims

// When the worker's silence began, or none during a request.
pub spec fn silent_since(presences: Map<Name, Presence>, name: Name) -> MonotonicTime? {
  if presences.get(name) is some(presence) and presence.activity is :silent(since) {
    since
  } else {
    none
  }
}

// The worker is in a pull for its own clock, which began at least `time` ago.
spec fn has_pulled_for(
  presences: Map<Name, Presence>,
  worker: Worker,
  time: Duration,
  now: MonotonicTime,
) -> Bool {
  presences.get(worker.name) is some(presence)
    and presence.activity is :pulling(clock, since)
    and clock == worker.clock
    and now - since >= time
}

pub spec fn is_overdue(
  worker: Worker,
  training: Training,
  presences: Map<Name, Presence>,
  timeout: Duration,
  now: MonotonicTime,
) -> Bool {
  (every other in training.workers { worker.clock <= other.clock })
    and silent_since(presences, worker.name) is some(since)
    and now - since >= timeout
    and any other in training.workers {
      not training.is_within_bound(other.clock) and has_pulled_for(presences, other, timeout, now)
    }
}

// ## The rule

// Returns the one that goes first: the longest silent, and of those the first by name.
pub fn first_overdue(
  training: Training,
  presences: Map<Name, Presence>,
  policy: Policy,
  now: MonotonicTime,
) -> Overdue? {
  proved require every worker in training.workers { presences.has(worker.name) }

  claim (result is not none) == any worker in training.workers {
    is_overdue(worker, training, presences, policy.timeout, now)
  }

  claim if result is some(first) {
    any worker in training.workers {
      worker.name == first.name
        and worker.clock == first.clock
        and is_overdue(worker, training, presences, policy.timeout, now)
    }
  }

  claim if result is some(first) {
    silent_since(presences, first.name) is some(since) and first.silence == now - since
  }

  // No other has been silent for longer, or for as long with an earlier name.
  claim every worker in training.workers {
    if result is some(first)
        and is_overdue(worker, training, presences, policy.timeout, now)
        and silent_since(presences, worker.name) is some(since) {
      now - since < first.silence or (now - since == first.silence and first.name <= worker.name)
    }
  }

  if not is_stalled(training, presences, policy, now) { return none }
  var first: Overdue? = none
  for worker in training.workers {
    if worker.clock != training.version.number { continue }
    silence = presences[worker.name].silence(now)
    if silence < policy.timeout { continue }
    if first is some(other) and other.goes_before(worker.name, silence) { continue }
    first = Overdue { name: worker.name, clock: worker.clock, silence }
  }

  first
}

fn Overdue.goes_before(self, name: Str, silence: Duration) -> Bool {
  @silence > silence or (@silence == silence and @name < name)
}

// The slowest clock never goes down, so a pull that's held back now has been since it began.
fn is_stalled(
  training: Training,
  presences: Map<Name, Presence>,
  policy: Policy,
  now: MonotonicTime,
) -> Bool {
  proved require every worker in training.workers { presences.has(worker.name) }

  training.workers.any(worker => {
    training.is_too_far_ahead(worker.clock)
      and presences[worker.name].pulling_since(worker.clock) is some(since)
      and now - since >= policy.timeout
  })
}
