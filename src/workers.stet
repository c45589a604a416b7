// Serves a worker that has signed in.
import logging
import tasks
import server/listener
import server/waiters
import ./descent { Gradient }
import ./hub { Hub, Session, Welcome }
import ./presence { Event }
import ./progress
import ./protocol { Push }
import ./refusal { Refusal }
import ./training { Name, Version }
import ./transfer
import ./vectors { Format }

// However a connection ends, the hub hears of it.
unique type Attendance { session: Session } cleanup note(session, :connection_ended)

fn note(session: Session, event: Event) { Hub.note(session, event, Clock.monotonic()) }

// The hub doesn't count the worker as silent, unless this connection has been replaced.
spec fn is_in_request() -> Bool {
  not Hub.note called
    or (last Hub.note(_, event, _) returned _ and event is :request_began | :pull_began(_))
    or last listener.Connection.wait_for_input_or returned :condition_met
}

pub fn serve(edit connection: listener.Connection, name: Name) {
  // Each request that's carried out is the one that was just parsed, and is made as this worker.
  claim before pull(_, session, clock, format, _) {
    last Hub.join(joined) returned welcome
      and joined == name
      and session == welcome.session
      and last protocol.parse_worker_request(_) returned some(:pull(asked_clock, asked_format))
      and clock == asked_clock
      and format == asked_format
  }

  claim before push(_, session, header) {
    last Hub.join(joined) returned welcome
      and joined == name
      and session == welcome.session
      and last protocol.parse_worker_request(_) returned some(:push(asked))
      and identical(header, asked)
  }

  claim before alive(_, session) {
    last Hub.join returned welcome
      and session == welcome.session
      and last protocol.parse_worker_request(_) returned some(:alive)
  }

  claim before send_parameters(_, session, format, _) {
    last Hub.join returned welcome
      and session == welcome.session
      and last protocol.parse_worker_request(_) returned some(:parameters(asked_format))
      and format == asked_format
  }

  // It joins once, so a connection that was replaced can't take its place back.
  claim Hub.join.calls.size <= 1
  claim never uses Hub.pull except [pull]
  claim never uses Hub.newest_for except [send_parameters]
  claim never uses Hub.push except [push]

  // Nothing else can reply, so an "OK" always comes from a request that succeeded.
  claim never uses listener.Connection.send except [
    send_welcome,
    pull,
    send_parameters,
    push,
    alive,
    refuse,
  ]
  claim before send_welcome(_, sent) { last Hub.join returned welcome and sent == welcome }

  // A worker isn't silent while its request is being read or its reply is being sent.
  claim before listener.Connection.read_line(_, _) { is_in_request() }
  claim before listener.Connection.read_exact(_, _) { is_in_request() }
  claim before listener.Connection.send(_, _) { is_in_request() }

  // A worker can do none of an operator's work.
  claim never uses Hub except [
    Hub.join,
    Hub.is_latest,
    Hub.note,
    Hub.check_live,
    Hub.answer_waiter,
    Hub.pull,
    Hub.newest_for,
    Hub.push,
  ]
  claim never uses files

  welcome = Hub.join(name)
  _attendance = Attendance { session: welcome.session }
  logging.info("worker joined", [("worker", "{name}"), ("clock", "{welcome.clock}")])
  send_welcome(edit connection, welcome)
  loop {
    note(welcome.session, :reply_sent)
    connection.mark_idle()  // A shutdown doesn't wait for a connection that is between requests.
    line = read_request_line(edit connection, welcome.session)
    request = protocol.parse_worker_request(line) else return refuse(edit connection, "bad_request")

    match request {
      :pull(clock, format) => pull(edit connection, welcome.session, clock, format, welcome.size)
      :push(header) => {
        // A gradient of the wrong size isn't read, so the next request couldn't be found.
        if header.byte_count != welcome.size * header.format.width {
          return refuse(edit connection, Refusal.wrong_size.name)
        }

        push(edit connection, welcome.session, header)
      }
      :alive => alive(edit connection, welcome.session)
      :parameters(format) => send_parameters(edit connection, welcome.session, format, welcome.size)
    } catch Refusal(reason) {
      logging.warn("request refused", [("worker", "{name}"), ("reason", "{reason.name}")])
      refuse(edit connection, reason.name)
    }
  }
}

fn send_welcome(edit connection: listener.Connection, welcome: Welcome) {
  claim before listener.Connection.send(_, bytes) {
    bytes == "OK {welcome.clock} {welcome.size}\n".bytes
  }

  connection.send("OK {welcome.clock} {welcome.size}\n")
}

fn refuse(edit connection: listener.Connection, reason: Str) {
  claim before listener.Connection.send(_, bytes) { bytes.starts_with("ERR ") }

  connection.send("ERR {reason}\n")
}

// A connection that has been replaced stays open, so that its process can be told so and doesn't
// join again. But it gives up its place if the server is full.
fn read_request_line(edit connection: listener.Connection, session: Session) -> List<u8> {
  match connection.wait_for_input_or(
    session.replacement(),
    connection.idle_timeout,
    () => not Hub.is_latest(session),
  ) {
    :input => note(session, :request_began)
    :condition_met => connection.evict_when_full = :any_idle
    :timed_out => fail listener.EndReason.idle
  }

  connection.read_line(protocol.max_line_size)
}

fn pull(
  edit connection: listener.Connection,
  session: Session,
  clock: Int,
  format: Format,
  size: Size,
) {
  // It sends nothing until the hub has granted the pull. Then it sends that version's number and
  // its parameters, and nothing else.
  claim before listener.Connection.send(_, bytes) {
    last Hub.pull(asker, asked_clock) returned version
      and asker == session
      and asked_clock == clock
      and transfer.is_next_part(bytes, version, format)
  } except [Hub.answer_waiter]  // That only asks whether the pull would be granted.

  claim if succeeds { listener.Connection.send.calls.size == 2 }

  note(session, :pull_began(clock))
  wait_until_within_bound(edit connection, session, clock)
  wait_for_memory(edit connection, size, format)
  send_until_replaced(edit connection, session, Hub.pull(session, clock), format)
}

fn send_parameters(
  edit connection: listener.Connection,
  session: Session,
  format: Format,
  size: Size,
) {
  // It sends the number and the parameters of one version that the hub granted, and nothing else.
  claim before listener.Connection.send(_, bytes) {
    last Hub.newest_for(asker) returned version
      and asker == session
      and transfer.is_next_part(bytes, version, format)
  }

  claim Hub.newest_for.calls.size <= 1
  claim if succeeds { listener.Connection.send.calls.size == 2 }

  // It calls nothing that could change training, or that waits for other workers.
  claim never uses Hub except [Hub.newest_for, Hub.is_latest]

  wait_for_memory(edit connection, size, format)
  send_until_replaced(edit connection, session, Hub.newest_for(session), format)
}

// Call this before asking the hub for a version, since the worker may be refused after the wait.
fn wait_for_memory(edit connection: listener.Connection, size: Size, format: Format) {
  connection.flush()  // Earlier replies don't wait for this one.
  connection.reserve_memory(size * format.width)
}

// There's only memory for one transfer for each worker, so a replaced connection's is cut off.
fn send_until_replaced(
  edit connection: listener.Connection,
  session: Session,
  version: Version,
  format: Format,
) {
  reply = transfer.encode(version, format)
  tasks.cancel_when(
    () => reply.send(edit connection),
    () => _ = session.replacement().wait_until(forever, () => not Hub.is_latest(session)),
  )
}

// The slowest clock never goes down, so the worker stays within the bound once this has returned.
fn wait_until_within_bound(edit connection: listener.Connection, session: Session, clock: Int) {
  turn = waiters.wait_in_queue(
    edit connection,
    [session.queue()],
    forever,
    waiters.WaitOptions {},
    query => Hub.answer_waiter(session, clock, query),
    _ => some(true),
  )
  if turn is none { fail Refusal.stopping }
}

fn push(edit connection: listener.Connection, session: Session, header: Push) {
  // The hub gets the values that were sent, once, under the clock and the loss that came with them.
  claim before Hub.push(pusher, gradient) {
    pusher == session
      and gradient.clock == header.clock
      and identical(gradient.loss, header.loss)
      and last listener.Connection.read_exact(_, _) returned bytes
      and vectors.holds(bytes, header.format, gradient.values.value)
  }

  claim Hub.push.calls.size <= 1

  // It reads the bytes that its line announced, and no others.
  claim before listener.Connection.read_exact(_, count) { count == header.byte_count }
  claim listener.Connection.read_exact.calls.size <= 1

  // A push is only confirmed if the hub took it.
  claim before listener.Connection.send(_, _) { Hub.push returned _ }

  bytes = connection.read_exact(header.byte_count)
  values = vectors.decode(bytes, header.format) else fail Refusal.not_finite
  gradient = Gradient { clock: header.clock, loss: header.loss, values: Frozen.of(values) }
  applied = Hub.push(session, gradient)
  progress.log_push(session.name, header.clock, header.loss, applied)
  connection.send("OK {header.clock + 1}\n")
}

// Any request ends a silence, so there's nothing more for this one to do.
fn alive(edit connection: listener.Connection, session: Session) {
  claim before listener.Connection.send(_, _) { Hub.check_live(session) returned _ }

  Hub.check_live(session)
  connection.send("OK\n")
}
