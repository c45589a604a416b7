// Serves a worker that has signed in.
import logging
import server/listener
import ./hub { Hub, Session }
import ./protocol
import ./refusal { Refusal }
import ./training { Name }
import ./vectors { Format }

pub fn serve(edit connection: listener.Connection, name: Name) {
  welcome = Hub.join(name)
  logging.info("worker joined", [("worker", "{name}"), ("clock", "{welcome.clock}")])
  connection.send("OK {welcome.clock} {welcome.size}\n")
  loop {
    connection.mark_idle()  // A shutdown doesn't wait for a connection that is between requests.
    line = connection.read_line(protocol.max_line_size)
    request = protocol.parse_worker_request(line) else return connection.send("ERR bad_request\n")
    match request {
      :pull(clock, format) => pull(edit connection, welcome.session, clock, format)
    } catch Refusal(reason) {
      connection.send("ERR {reason.name}\n")
    }
  }
}

fn pull(edit connection: listener.Connection, session: Session, clock: Int, format: Format) {
  version = Hub.pull(session, clock)
  connection.reserve_memory(version.parameters.size * format.width)
  bytes = vectors.encode(version.parameters.value, format) else fail Refusal.overflow
  connection.send("OK {version.number} {bytes.size}\n")
  connection.send(bytes)
}
