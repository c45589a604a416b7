// Starts the real main on a simulated network and clock, and makes requests as its clients would.
import server/scenarios { close, start, write_bytes }
import ./main
import ./vectors { Format }

pub fn token(name: Str) -> Text { "{name}-0123456789abcdef" }

pub const worker_tokens: Text = "WORKER_TOKENS=a:{token("a")},b:{token("b")},c:{token("c")}"
pub const operator_tokens: Text = "OPERATOR_TOKENS=ann:{token("ann")}"

pub const arguments =
  "--listen 127.0.0.1:8090 --parameters 2 --learning-rate 0.5 --checkpoints saved"

// Starts a server whose workers are a, b and c, and signs everyone in on connections of their
// names.
pub fn with_server(staleness: Int = 1, options: Str = "", scenario: fn()) {
  command = "{worker_tokens} {operator_tokens} {arguments} --staleness={staleness} {options}"
  settings: List<Str> = command.words().list()
  scenarios.run(main.main, settings: settings, () => {
    expect send("ann", "OPERATOR {token("ann")}\n") == "OK\n"
    for name in ["a", "b", "c"] { expect join(name, name) == "OK 0 2\n" }
    scenario()
  })
}

// Starts the server again with these options, and only signs in the operator.
pub fn restart_with(options: Str) {
  start("{arguments} {options}".words().map(word => Text(word)))
  for connection in ["ann", "a", "b", "c"] { close(connection) }
  expect send("ann", "OPERATOR {token("ann")}\n") == "OK\n"
}

// Sends on the named connection, which stays open, and returns what arrives within a second.
pub fn send(connection: Str, request: [u8]) -> Text {
  write_bytes(connection, request, 1s).bytes().utf8_lossy()
}

pub fn join(connection: Str, name: Str) -> Text { send(connection, "JOIN {token(name)}\n") }

// Sends a request, and returns the reply's line, followed by its parameters as text.
pub fn read_version(
  connection: Str,
  request: [u8],
  format: Format = :f32,
  timeout: Duration = 1s,
) -> Text {
  reply = write_bytes(connection, request, timeout).bytes()
  (line, rest) = reply.cut('\n')
  if not line.starts_with("OK") { return reply.utf8_lossy() }
  values = vectors.decode(rest else [], format) else panic("a parameter isn't finite")
  "{line.utf8_lossy()} {values}"
}

pub fn pull(connection: Str, clock: Int, format: Format = :f32) -> Text {
  read_version(connection, "PULL {clock} {format.name}\n", format)
}

pub fn parameters(connection: Str, format: Format = :f32) -> Text {
  read_version(connection, "PARAMETERS {format.name}\n", format)
}

pub fn push_request(clock: Int, values: [F32], format: Format = :f32, loss: F64 = 1.0) -> List<u8> {
  bytes = vectors.encode(values, format) else panic("the values don't fit")
  concat(["PUSH {clock} {loss} {format.name} {bytes.size}\n", bytes])
}

pub fn push(
  connection: Str,
  clock: Int,
  values: [F32],
  format: Format = :f32,
  loss: F64 = 1.0,
) -> Text {
  send(connection, push_request(clock, values, format, loss))
}

// Returns what has already been sent, so a wake that comes late is missed.
pub fn receive_version(connection: Str) -> Text { read_version(connection, "", timeout: 10ms) }

pub fn alive(connection: Str) -> Text { send(connection, "ALIVE\n") }

pub fn remove(name: Str) -> Text { send("ann", "REMOVE {name}\n") }

pub fn status() -> Text { send("ann", "STATUS\n") }

pub fn health() -> Text { send("ann", "HEALTH\n") }
