// Times out silent workers, whether or not any request arrives.
import tasks
import ./hub { Hub }
import ./lobby { Lobby }
import ./progress
import ./timeouts { Overdue, Policy }

const interval = 100ms

pub fn run(policy: Policy) {
  claim never uses Hub except [Hub.live_count, Hub.time_out_next]

  // Nobody is judged as of a time when their JOIN may have been waiting.
  claim before Hub.time_out_next(_, as_of) {
    last Lobby.read_until returned until and as_of <= until
  }

  // The minimum that's applied is never below the operator's.
  claim before Hub.time_out_next(applied, _) {
    applied.timeout == policy.timeout and applied.min_workers >= policy.min_workers
  }

  var warned_clock: Int? = none
  var live_count = Hub.live_count(), comebacks = List<MonotonicTime>()
  loop {
    // Workers are judged as of before the sleep. If the server itself has been paused or busy, that
    // lets it read the requests that came meanwhile, and not take its own delay for their silence.
    // New callers may take longer to get to, so they can make the time earlier still.
    as_of = Lobby.read_until(Clock.monotonic())
    if tasks.sleep(interval) is not :woke { return }

    // Workers that have come back since then don't count toward the minimum yet, since one that it
    // was keeping may have a JOIN right behind theirs.
    comebacks.grow_by(max(Hub.live_count() - live_count, 0), Clock.monotonic())
    comebacks.retain(time => time > as_of)
    min_workers = policy.min_workers + comebacks.size
    next = time_out_all(Policy { ..policy, min_workers }, as_of)
    live_count = Hub.live_count()

    if next is some(kept) and comebacks.is_empty() and warned_clock != kept.clock {
      warned_clock = kept.clock
      progress.log_kept(kept, policy.min_workers)
    }
  }
}

// Returns the worker that would go next, if only the minimum prevents that.
fn time_out_all(policy: Policy, as_of: MonotonicTime) -> Overdue? {
  loop {
    match Hub.time_out_next(policy, as_of) {
      :timed_out(worker, applied) => progress.log_time_out(worker, applied)
      :kept(worker) => return worker
      :nobody_overdue => return none
    }
  }
}
