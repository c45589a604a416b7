// Keeps track of callers whose first line may be waiting at the server, either in the system's
// queue or behind the listener's other work. Any of them could be a worker with a JOIN.
must only panic explicitly

import net
import runtime
import tasks
import server/listener
import ./protocol

pub shared port Lobby = Callers {
  note_accepted,
  enter,
  note_if_drained,
  note_line,
  leave,
  caught_up_to,
}

pub type Callers {
  accepted_until: MonotonicTime,  // Everyone who connected before this has been accepted.
  waiting: Map<net.ConnId, Caller> = Map(),
}

// A connection that has been accepted, and whose first line hasn't been taken.
type Caller {
  no_line_until: MonotonicTime,  // It hadn't sent a whole line before this.
  has_line: Bool = false,
}

pub fn Callers.new(now: MonotonicTime) -> Callers { Callers { accepted_until: now } }

fn Callers.note_accepted(edit self, until: MonotonicTime) {
  @accepted_until = max(@accepted_until, until)
}

fn Callers.enter(edit self, socket: net.ConnId) {
  @waiting[socket] = Caller { no_line_until: @accepted_until }
}

fn Callers.note_if_drained(edit self, socket: net.ConnId, now: MonotonicTime) {
  if edit @waiting.get(socket) is some(caller) { caller.note_if_drained(socket, now) }
}

// A caller is drained if it has nothing unread. It holds no time-out back, however long it stays.
fn Caller.note_if_drained(edit self, socket: net.ConnId, now: MonotonicTime) {
  claim identical(self, old self) or (not @has_line and net.read_would_block returned true)

  if not @has_line and net.read_would_block(socket) { @no_line_until = now }
}

fn Callers.note_line(edit self, socket: net.ConnId) {
  if edit @waiting.get(socket) is some(caller) { caller.has_line = true }
}

fn Callers.leave(edit self, socket: net.ConnId) { @waiting.swap_remove(socket) }

// Returns a time before which no line arrived that's still waiting.
fn Callers.caught_up_to(edit self, now: MonotonicTime) -> MonotonicTime {
  claim result <= now and result <= @accepted_until
  claim every _, caller in @waiting { result <= caller.no_line_until }

  @waiting.retain((socket, _) => Net.is_open(socket))  // A full listener closes some unread.
  var until = min(now, @accepted_until)
  for socket, edit caller in @waiting {
    caller.note_if_drained(socket, now)
    until = min(until, caller.no_line_until)
  }

  until
}

// ## Accepting and reading

// How often an empty queue is noted.
const empty_queue_interval = 100ms

// Only Linux says how long a caller has been in the system's queue.
const assumed_wait = 60s

// The listener would turn away callers that have waited long, before anyone had read their JOIN.
pub fn without_queue_timeout(options: listener.Options) -> listener.Options {
  listener.Options { ..options, accept_queue_timeout: forever }
}

// Returns the next caller, as `Net.accept` does.
pub fn accept(socket: net.Conn) -> Net.accept {
  loop {
    asked_at = Clock.monotonic()
    outcome = tasks.limit_waits(empty_queue_interval, () => Net.accept(socket))
    if outcome is :ok(caller) {
      // The queue is in order, so this keeps up with a stream of callers that never leaves it
      // empty.
      Lobby.note_accepted(newest_connected_at())
      Lobby.enter(caller.id())
    }

    if outcome is not :timed_out or tasks.is_canceled() { return outcome }
    Lobby.note_accepted(asked_at)
  }
}

// Nothing has been sent to the caller that was just accepted, so this goes by its socket's age.
fn newest_connected_at() -> MonotonicTime {
  now = Clock.monotonic()
  now - (runtime.read(:since_sent_ms).map(ms => Duration.from_ms(ms)) else assumed_wait)
}

unique type Place { socket: net.ConnId } cleanup Lobby.leave(socket)

// The caller then no longer holds time-outs back, so act on the line without waiting.
pub fn read_first_line(edit connection: listener.Connection) -> List<u8> {
  _place = Place { socket: connection.socket }
  while not connection.buffered().has('\n')
      and connection.buffered_size() <= protocol.max_greeting_size {
    // One that trickles bytes might have more waiting whenever the watchdog looks.
    Lobby.note_if_drained(connection.socket, Clock.monotonic())
    connection.fill_buffer()
  }

  Lobby.note_line(connection.socket)  // Other tasks may run before it's taken from the buffer.
  connection.read_line(protocol.max_greeting_size)
}
