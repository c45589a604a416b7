// A slow model of silence and time-outs, written from README.md's words. It works out when the next
// time-out is due, where the server looks at intervals.
import ./slow_model { Model, Who }

pub data Limits { timeout: Duration, min_workers: Int }

// It's only told about each worker's latest connection.
pub data TimeoutModel {
  limits: Limits?,
  changed_at: MonotonicTime,
  heard_at: Map<Who, MonotonicTime> = Map(),  // of those that aren't in a request
  waiting_since: Map<Who, MonotonicTime> = Map(),
  connected: Set<Who> = Set(),
}

pub fn TimeoutModel.begin_request(edit self, who: Who) {
  @heard_at.swap_remove(who)
  @waiting_since.swap_remove(who)
  @connected.add(who)
}

pub fn TimeoutModel.end_request(edit self, who: Who, at: MonotonicTime) {
  @heard_at[who] = at
  @waiting_since.swap_remove(who)
}

pub fn TimeoutModel.hang_up(edit self, who: Who, at: MonotonicTime) {
  if not @heard_at.has(who) { @end_request(who, at) }
  @connected.swap_remove(who)
}

// Ends each pull that the bound no longer holds back.
pub fn TimeoutModel.follow(edit self, training: Model, at: MonotonicTime) {
  @changed_at = at
  for who in @waiting_since.keys() {
    is_held = training.clocks.get(who) is some(clock) and not training.allows(who, clock)
    if not is_held { @end_request(who, at) }
  }
}

// Who times out next and when, if no request arrives.
pub fn TimeoutModel.next_time_out(self, training: Model) -> (Who, MonotonicTime)? {
  limits = try @limits
  if training.clocks.size <= limits.min_workers { return none }
  slowest = Who.all.filter(who => training.clocks.get(who) == training.slowest())
  who = try slowest.filter(who => @heard_at.has(who)).min_by(who => (@heard_at[who], who.name))
  since = max(@heard_at[who], try @waiting_since.values().min())
  (who, max(since + limits.timeout, @changed_at))
}

// The lines that HEALTH may have for a live worker, if it was carried out between these times. A
// pull that a time-out let go may have ended up to a second later than it did here.
pub fn TimeoutModel.health(
  self,
  who: Who,
  clock: Int,
  from: MonotonicTime,
  to: MonotonicTime,
) -> List<Text> {
  if @waiting_since.has(who) { return ["{who.name} waiting {clock} 0"] }
  state = if @connected.has(who) { "connected" } else { "disconnected" }
  least = max((from - @heard_at[who] - 1s).seconds(), 0)
  most = (to - @heard_at[who]).seconds()
  List.filled_by(most - least + 1, extra => "{who.name} {state} {clock} {least + extra}")
}
