// Makes requests of a simulated server, as its clients would.
import server/scenarios { close, write_bytes }
import ./vectors { Format }

pub fn token(name: Str) -> Text { "{name}-0123456789abcdef" }

// Sends on the named connection, which stays open, and returns what arrives within a second.
pub fn send(connection: Str, request: [u8]) -> Text {
  write_bytes(connection, request, 1s).bytes().utf8_lossy()
}

// Expects this reply and nothing more, and then the end of the connection.
pub fn expect_last_reply(connection: Str, request: [u8], expected: Str) {
  reply = write_bytes(connection, request, 1s)
  expect reply.bytes().utf8_lossy() == expected
  expect reply.is_closed()
}

pub fn is_closed(connection: Str) -> Bool { write_bytes(connection, "", 10ms).is_closed() }

// ## Requests

pub fn join(connection: Str, name: Str) -> Text { send(connection, "JOIN {token(name)}\n") }

// Closes the connection that has the worker's name, and joins on a new one of that name.
pub fn rejoin(name: Str) -> Text {
  close(name)
  join(name, name)
}

pub fn sign_in_operator(connection: Str) -> Text { send(connection, "OPERATOR {token("ann")}\n") }

// Sends a request, and returns the reply's line, followed by its parameters as text.
pub fn read_version(
  connection: Str,
  request: [u8],
  format: Format = :f32,
  timeout: Duration = 1s,
) -> Text {
  reply = write_bytes(connection, request, timeout).bytes()
  (line, rest) = reply.cut('\n')
  if not line.starts_with("OK") { return reply.utf8_lossy() }
  values = vectors.decode(rest else [], format) else panic("a parameter isn't finite")
  "{line.utf8_lossy()} {values}"
}

pub fn pull(connection: Str, clock: Int, format: Format = :f32) -> Text {
  read_version(connection, "PULL {clock} {format.name}\n", format)
}

// Returns what the worker pulls for the clock at which it comes back.
pub fn rejoin_and_pull(name: Str) -> Text {
  pull(name, rejoin(name).words().get(1)?.to_int() else panic("the worker can't join"))
}

pub fn parameters(connection: Str, format: Format = :f32) -> Text {
  read_version(connection, "PARAMETERS {format.name}\n", format)
}

pub fn push_request(clock: Int, values: [F32], format: Format = :f32, loss: F64 = 1.0) -> List<u8> {
  bytes = vectors.encode(values, format) else panic("the values don't fit")
  concat(["PUSH {clock} {loss} {format.name} {bytes.size}\n", bytes])
}

pub fn push(
  connection: Str,
  clock: Int,
  values: [F32],
  format: Format = :f32,
  loss: F64 = 1.0,
) -> Text {
  send(connection, push_request(clock, values, format, loss))
}

// Returns what has already been sent, so a wake that comes late is missed.
pub fn receive_version(connection: Str) -> Text { read_version(connection, "", timeout: 10ms) }

pub fn alive(connection: Str) -> Text { send(connection, "ALIVE\n") }

pub fn remove(name: Str) -> Text { send("ann", "REMOVE {name}\n") }

pub fn status() -> Text { send("ann", "STATUS\n") }

pub fn health() -> Text { send("ann", "HEALTH\n") }

pub fn take_checkpoint() -> Text { send("ann", "CHECKPOINT\n") }

// ## Steps of training

// Workers a, b and c each push this gradient.
pub fn finish_clock(clock: Int, values: [F32]) {
  for name in ["a", "b", "c"] { expect push(name, clock, values) == "OK {clock + 1}\n" }
}

// Worker a pushes (1, 2), which finishes the clock if it's the only worker.
pub fn train_alone(clock: Int) { expect push("a", clock, [1.0, 2.0]) == "OK {clock + 1}\n" }

// Takes a worker from clock 0 to clock 2, where its pull has to wait for the others if s is 1.
pub fn push_until_pull_waits(name: Str) {
  expect push(name, 0, [6.0, 0.0]) == "OK 1\n"
  expect push(name, 1, [0.0, 6.0]) == "OK 2\n"
  expect pull(name, 2) == ""
}
