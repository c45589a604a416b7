// How long a connection may be silent before it's closed. Workers' time-outs are in watchdog.tests.
import server/scenarios { wait }
import ./clients {
  is_closed, join, pull, push, push_request, push_until_pull_waits, receive_version, send,
  sign_in_operator, status, token,
}
import ./servers { with_server }

test "a worker may compute for hours between requests" with scenarios {
  with_server(() => {
    wait(5h)
    expect pull("a", 0) == "OK 0 8 [0, 0]"
  })
}

test "a pull waits for days, and its worker can carry on afterward" with scenarios {
  with_server(() => {
    push_until_pull_waits("a")
    wait(72h)
    expect receive_version("a") == ""
    for name in ["b", "c"] {
      expect join("{name} again", name) == "OK 0 2\n"
      expect push("{name} again", 0, [0.0, 0.0]) == "OK 1\n"
    }

    expect receive_version("a") == "OK 1 8 [-1, 0]"
    wait(23h)  // The time that it spent waiting doesn't count as silence.
    expect push("a", 2, [0.0, 0.0]) == "OK 3\n"
  })
}

test "a connection is closed after 24 hours of silence between requests" with scenarios {
  with_server(() => {
    wait(20h)
    expect pull("a", 0) == "OK 0 8 [0, 0]"
    expect push("b", 0, [1.0, 1.0]) == "OK 1\n"
    expect status() == "OK 0 3\na 0 -\nb 1 1\nc 0 -\n"
    wait(24h - 1m)
    expect is_closed("c")  // It has sent nothing since it joined.
    for connection in ["a", "b", "ann"] { expect not is_closed(connection) }
    wait(2m)
    for connection in ["a", "b", "ann"] { expect is_closed(connection) }
    expect send("x", "OPERATOR {token("ann")}\nSTATUS\n") == "OK\nOK 0 3\na 0 -\nb 1 1\nc 0 -\n"
  })
}

test "signing in again doesn't change when an operator's earlier connection ends" with scenarios {
  with_server(() => {
    for connection in ["silent", "used"] {
      expect sign_in_operator(connection) == "OK\n"
      wait(10h)
    }

    expect sign_in_operator("latest") == "OK\n"
    expect send("used", "CHECKPOINT\n") == "OK 0\n"
    wait(4h - 1m)
    expect not is_closed("silent")
    wait(2m)
    expect is_closed("silent")
    wait(20h - 2m)
    expect not is_closed("used")
    wait(2m)
    expect is_closed("used")
  })
}

test "an operator's request that falls silent for a minute ends its connection" with scenarios {
  with_server(() => {
    if each(false, true) { expect sign_in_operator("ann again") == "OK\n" }

    expect send("ann", "STA") == ""
    wait(57s)
    expect not is_closed("ann")
    wait(4s)
    expect is_closed("ann")
  })
}

test "a push that falls silent for a minute is dropped, and can be sent again" with scenarios {
  with_server(() => {
    for name in ["b", "c"] { expect push(name, 0, [0.0, 0.0]) == "OK 1\n" }
    request = push_request(0, [6.0, 6.0])

    // It stops inside the line, just after the line, or a byte before the gradient's end.
    expect send("a", request[..each(3, request.size - 8, request.size - 1)]) == ""
    wait(57s)
    expect not is_closed("a")
    wait(4s)
    expect is_closed("a")
    expect status() == "OK 0 3\na 0 -\nb 1 1\nc 1 1\n"

    expect join("a again", "a") == "OK 0 2\n"
    expect send("a again", request) == "OK 1\n"
    expect pull("b", 1) == "OK 1 8 [-1, -1]"
  })
}

test "a push may take longer than a minute, if it never pauses for that long" with scenarios {
  with_server(() => {
    request = push_request(0, [6.0, 6.0])
    for piece in request[..request.size - 1].chunks(4) {
      expect send("a", piece) == ""
      wait(55s)
    }

    expect send("a", request[request.size - 1..]) == "OK 1\n"
  })
}

test "a connection that doesn't sign in is closed after a minute" with scenarios {
  with_server(() => {
    expect send("x", each("", "JOIN")) == ""
    wait(57s)
    expect not is_closed("x")
    wait(4s)
    expect is_closed("x")
  })
}
