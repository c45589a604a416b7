// These tests run the real main on a simulated network and clock, so a wait takes no time and a
// race can be repeated.
import server/scenarios { checkpoint, run_command, send_sigterm, write_bytes }

fn token(name: Str) -> Text { "{name}-0123456789abcdef" }

const worker_tokens: Text = "WORKER_TOKENS=a:{token("a")},b:{token("b")},c:{token("c")}"
const operator_tokens: Text = "OPERATOR_TOKENS=ann:{token("ann")}"

// Starts a server whose workers are a, b and c, and signs in on the connection named "ann".
fn with_server(scenario: fn()) {
  settings: List<Str> = [worker_tokens, operator_tokens, "--listen", "127.0.0.1:8090"]
  scenarios.run(main, settings: settings, () => {
    expect send("ann", "OPERATOR {token("ann")}\n") == "OK\n"
    scenario()
  })
}

// Sends on the named connection, which stays open, and returns what arrives within a second.
fn send(connection: Str, request: [u8]) -> Text {
  write_bytes(connection, request, 1s).bytes().utf8_lossy()
}

// Expects this reply and nothing more, and then the end of the connection.
fn expect_last_reply(connection: Str, request: [u8], expected: Str) {
  reply = write_bytes(connection, request, 1s)
  expect reply.bytes().utf8_lossy() == expected
  expect reply.is_closed()
}

// ## Signing in

test "every configured worker is live from the start" with scenarios {
  with_server(() => { expect send("ann", "STATUS\n") == "OK 0 3\na 0\nb 0\nc 0\n" })
}

test "only an operator's token signs in an operator" with scenarios {
  with_server(() => {
    expect_last_reply("x", "STATUS\n", "ERR bad_request\n")
    expect_last_reply("y", "OPERATOR guess\nSTATUS\n", "ERR denied\n")
    expect_last_reply("z", "OPERATOR {token("a")}\nSTATUS\n", "ERR denied\n")
  })
}

test "a line that isn't a request ends the connection" with scenarios {
  with_server(() => {
    expect_last_reply("ann", "HELLO\nSTATUS\n", "ERR bad_request\n")
    expect_last_reply("x", "{"x".repeat(2_000)}\n", "ERR bad_request\n")
  })
}

// ## Starting and stopping

test "bad tokens stop the server from starting" with scenarios {
  scenarios.run(main, autostart: false, () => {
    tokens = each("", "WORKER_TOKENS=a:{token("ann")}", "WORKER_TOKENS=a/b:{token("a")}")
    expect run_command("{tokens} {operator_tokens} --listen 127.0.0.1:8090").exit_code == 2
  })
}

test "a shutdown doesn't wait for an idle client" with scenarios {
  with_server(() => {
    since = checkpoint()
    send_sigterm()
    expect since.exit_codes() == [0]
    expect checkpoint().at - since.at < 1000
  })
}
