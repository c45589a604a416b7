// Times out silent workers, whether or not any request arrives.
import ./hub { Hub }
import ./lobby { Lobby }
import ./progress
import ./rounds { Schedule }
import ./timeouts { Overdue, Policy }

pub fn run(policy: Policy) {
  claim never uses Hub except [Hub.live_count, Hub.time_out_next]

  // Nobody is judged as of a time when their JOIN may have been waiting.
  claim before Hub.time_out_next(_, as_of) {
    last Lobby.caught_up_to returned until and as_of <= until
  }

  // The minimum that's applied is never below the operator's.
  claim before Hub.time_out_next(applied, _) {
    applied.timeout == policy.timeout and applied.min_workers >= policy.min_workers
  }

  var schedule = Schedule.new(), warnings = Warnings {}
  while schedule.wait_for_round() is some(round) {
    kept = time_out_all(round.raise_minimum(policy), round.as_of)

    // After a comeback, it may not be the operator's minimum that keeps the worker.
    if kept is some(worker) and round.comeback_count == 0 { warnings.warn_once(worker, policy) }
  }
}

// Returns the worker that would go next, if only the minimum prevents that.
fn time_out_all(policy: Policy, as_of: MonotonicTime) -> Overdue? {
  loop {
    match Hub.time_out_next(policy, as_of) {
      :timed_out(worker, applied) => progress.log_time_out(worker, applied)
      :kept(worker) => return worker
      :nobody_overdue => return none
    }
  }
}

// The log warns once for each clock at which only the minimum prevents a time-out.
type Warnings { last_clock: Int? = none }

fn Warnings.warn_once(edit self, kept: Overdue, policy: Policy) {
  if @last_clock == kept.clock { return }
  @last_clock = kept.clock
  progress.log_kept(kept, policy.min_workers)
}
