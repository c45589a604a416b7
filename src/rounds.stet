// Sets the watchdog's pace. Each round allows for requests that have arrived but haven't been read,
// so that the server's own delay never costs a worker its place.
import tasks
import ./hub { Hub }
import ./lobby { Lobby }
import ./timeouts { Policy }

const interval = 100ms

pub data Round {
  as_of: MonotonicTime,  // Workers are judged as of this time.
  comeback_count: Size,  // how many have become live again since then
}

// Workers that have just come back don't count toward the minimum yet, since one that it was
// keeping may have a JOIN right behind theirs.
pub fn Round.raise_minimum(self, policy: Policy) -> Policy {
  Policy { ..policy, min_workers: policy.min_workers + @comeback_count }
}

// It has a time for each comeback that the rounds haven't caught up with.
pub type Schedule { comebacks: List<MonotonicTime> = [] }

pub fn Schedule.new() -> Schedule { Schedule {} }

// Returns none once the server is stopping.
pub fn Schedule.wait_for_round(edit self) -> Round? {
  // Workers are judged as of before the sleep. If the server itself has been paused or busy, that
  // lets it read the requests that came meanwhile, and not take its own delay for their silence.
  // New callers may take longer to get to, so they can make the time earlier still.
  as_of = Lobby.caught_up_to(Clock.monotonic())
  count = try sleep_and_count_comebacks()
  @comebacks.grow_by(count, Clock.monotonic())
  @comebacks.retain(time => time > as_of)
  Round { as_of, comeback_count: @comebacks.size }
}

// What matters to the minimum is how many more workers are live, so a comeback that only makes up
// for a REMOVE isn't counted. Returns none if the sleep is cut short.
fn sleep_and_count_comebacks() -> Size? {
  live_before = Hub.live_count()
  if tasks.sleep(interval) is not :woke { return none }
  max(Hub.live_count() - live_before, 0)
}
