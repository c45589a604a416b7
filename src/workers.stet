// Serves a worker that has signed in.
import logging
import server/listener
import server/waiters
import ./descent { Gradient }
import ./hub { Hub, Session }
import ./progress
import ./protocol { Push }
import ./refusal { Refusal }
import ./training { Name }
import ./vectors { Format }

pub fn serve(edit connection: listener.Connection, name: Name) {
  welcome = Hub.join(name)
  logging.info("worker joined", [("worker", "{name}"), ("clock", "{welcome.clock}")])
  connection.send("OK {welcome.clock} {welcome.size}\n")
  loop {
    connection.mark_idle()  // A shutdown doesn't wait for a connection that is between requests.
    line = connection.read_line(protocol.max_line_size)
    request = protocol.parse_worker_request(line) else return connection.send("ERR bad_request\n")
    match request {
      :pull(clock, format) => pull(edit connection, welcome.session, clock, format)
      :push(header) => {
        // A gradient of the wrong size isn't read, so the next request couldn't be found.
        if header.byte_count != welcome.size * header.format.width {
          return connection.send("ERR {Refusal.wrong_size.name}\n")
        }

        push(edit connection, welcome.session, header)
      }
    } catch Refusal(reason) {
      logging.warn("request refused", [("worker", "{name}"), ("reason", "{reason.name}")])
      connection.send("ERR {reason.name}\n")
    }
  }
}

fn pull(edit connection: listener.Connection, session: Session, clock: Int, format: Format) {
  wait_until_within_bound(edit connection, session, clock)
  version = Hub.pull(session, clock)
  connection.reserve_memory(version.parameters.size * format.width)
  bytes = vectors.encode(version.parameters.value, format) else fail Refusal.overflow
  connection.send("OK {version.number} {bytes.size}\n")
  connection.send(bytes)
}

// The slowest clock never goes down, so the worker stays within the bound once this has returned.
fn wait_until_within_bound(edit connection: listener.Connection, session: Session, clock: Int) {
  turn = waiters.wait_in_queue(
    edit connection,
    [session.queue()],
    forever,
    waiters.WaitOptions {},
    query => Hub.answer_waiter(session, clock, query),
    _ => some(true),
  )
  if turn is none { fail Refusal.stopping }
}

fn push(edit connection: listener.Connection, session: Session, header: Push) {
  bytes = connection.read_exact(header.byte_count)
  values = vectors.decode(bytes, header.format) else fail Refusal.not_finite
  gradient = Gradient { clock: header.clock, loss: header.loss, values: Frozen.of(values) }
  applied = Hub.push(session, gradient)
  progress.log_push(session.name, header.clock, header.loss, applied)
  connection.send("OK {header.clock + 1}\n")
}
