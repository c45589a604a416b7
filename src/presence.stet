// What the server has heard from a worker, on its latest connection. Nothing here uses a port.
must only panic explicitly

pub type Activity =
  | silent(since: MonotonicTime)
  | requesting
  | pulling(clock: Int, since: MonotonicTime)  // This is a request too, and may have to wait.

pub data Presence { activity: Activity, is_connected: Bool }

pub type Event = request_began | pull_began(clock: Int) | reply_sent | connection_ended

pub fn Presence.note(edit self, event: Event, now: MonotonicTime) {
  match event {
    :request_began => @activity = :requesting
    :pull_began(clock) => @activity = :pulling(clock, now)
    :reply_sent => @activity = :silent(now)
    :connection_ended => {
      @is_connected = false

      // Hanging up ends a request, but doesn't end a silence.
      if @activity is not :silent(_) { @activity = :silent(now) }
    }
  }
}

pub fn Presence.silence(self, now: MonotonicTime) -> Duration {
  if @activity is :silent(since) { now - since } else { 0s }
}

pub fn Presence.pulling_since(self, clock: Int) -> MonotonicTime? {
  if @activity is :pulling(asked, since) and asked == clock { since } else { none }
}
