// Decides who is due to time out. Nothing here waits or uses a port.
must only panic explicitly

import ./presence { Presence }
import ./training { Name, Training }

pub data Policy { timeout: Duration, min_workers: Int } where timeout > 0s, min_workers >= 1

// A worker that meets every condition for a time-out, apart from the minimum.
pub data Overdue { name: Name, clock: Int, silence: Duration }

// Returns the one that goes first: the longest silent, and of those the first by name.
pub fn first_overdue(
  training: Training,
  presences: Map<Name, Presence>,
  policy: Policy,
  now: MonotonicTime,
) -> Overdue? {
  if not is_stalled(training, presences, policy, now) { return none }
  var first: Overdue? = none
  for worker in training.workers {
    if worker.clock != training.version.number { continue }
    silence = presence_of(presences, worker.name).silence(now)
    if silence < policy.timeout { continue }
    if first is some(other) and other.goes_before(worker.name, silence) { continue }
    first = Overdue { name: worker.name, clock: worker.clock, silence }
  }

  first
}

fn Overdue.goes_before(self, name: Str, silence: Duration) -> Bool {
  @silence > silence or (@silence == silence and @name < name)
}

// The slowest clock never goes down, so a pull that's held back now has been since it began.
fn is_stalled(
  training: Training,
  presences: Map<Name, Presence>,
  policy: Policy,
  now: MonotonicTime,
) -> Bool {
  training.workers.any(worker => {
    training.is_too_far_ahead(worker.clock)
      and presence_of(presences, worker.name).pulling_since(worker.clock) is some(since)
      and now - since >= policy.timeout
  })
}

fn presence_of(presences: Map<Name, Presence>, name: Str) -> Presence {
  presences.get(name) else panic("every live worker has a presence")
}
