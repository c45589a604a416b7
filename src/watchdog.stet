// Times out silent workers, whether or not any request arrives.
import tasks
import ./hub { Hub }
import ./progress
import ./timeouts { Policy }

const interval = 100ms

pub fn run(policy: Policy) {
  claim never uses Hub except [Hub.time_out_next]

  loop {
    // Workers are judged as of before the sleep. If the server itself has been paused or busy, that
    // lets it read the requests that came meanwhile, and not take its own delay for their silence.
    as_of = Clock.monotonic()
    if tasks.sleep(interval) is not :woke { return }
    while Hub.time_out_next(policy, as_of) is :timed_out(worker, applied) {
      progress.log_time_out(worker, applied)
    }
  }
}
