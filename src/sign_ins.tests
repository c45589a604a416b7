// Who may sign in, and what a connection may do once it has.
import server/scenarios { checkpoint, count_writes_containing, start }
import ./clients { expect_last_reply, join, pull, push, send, status, take_checkpoint, token }
import ./servers { Setup, lone_worker, start_server, with_machine, with_server }

test "every configured worker is live before it connects" with scenarios {
  with_server(() => {
    start([])
    expect send("x", "OPERATOR {token("ann")}\nSTATUS\n") == "OK\nOK 0 3\na 0 -\nb 0 -\nc 0 -\n"
  })
}

test "only a worker's token signs in a worker, and it can't do an operator's work" with scenarios {
  with_server(() => {
    expect_last_reply("x", "PULL 0 f32\n", "ERR bad_request\n")
    expect_last_reply("y", "JOIN {token("ann")}\nPULL 0 f32\n", "ERR denied\n")
    request = each("STATUS\n", "HEALTH\n", "REMOVE b\n", "CHECKPOINT\n")
    expect_last_reply("a", request, "ERR bad_request\n")
  })
}

test "a worker that joins again takes over from its old connection" with scenarios {
  with_server(() => {
    expect join("a again", "a") == "OK 0 2\n"
    expect pull("a", 0) == "ERR replaced\n"
    expect push("a", 0, [1.0, 1.0]) == "ERR replaced\n"
    expect pull("a again", 0) == "OK 0 8 [0, 0]"
  })
}

test "a worker with two tokens is one worker, so the second takes over from the first"
    with scenarios {
  with_machine(() => {
    start_server(Setup { ..lone_worker, worker_tokens: "a:{token("first")},a:{token("second")}" })
    for name in ["first", "second"] { expect send(name, "JOIN {token(name)}\n") == "OK 0 2\n" }
    expect push("first", 0, [1.0, 2.0]) == "ERR replaced\n"
    expect push("second", 0, [1.0, 2.0]) == "OK 1\n"
    expect status() == "OK 1 1\na 1 1\n"
  })
}

test "only an operator's token signs in an operator" with scenarios {
  with_server(() => {
    expect_last_reply("x", "STATUS\n", "ERR bad_request\n")
    expect_last_reply("y", "OPERATOR guess\nSTATUS\n", "ERR denied\n")
    expect_last_reply("z", "OPERATOR {token("a")}\nSTATUS\n", "ERR denied\n")
  })
}

test "wrong tokens from its address don't lock a worker out" with scenarios {
  with_server(() => {
    for i in 0..40 {
      expect_last_reply("guess {i}", "JOIN guess-{i}\n", "ERR denied\n")
    }

    expect join("a again", "a") == "OK 0 2\n"
  })
}

// A token may also arrive under the wrong role, with a typo, or on a line that isn't a greeting.
test "no token is sent back, logged or saved" with scenarios {
  with_server(() => {
    since = checkpoint()
    for name in ["a", "ann"] {
      for index, line in ["JOIN", "OPERATOR", "JOIN extra", "join"] {
        for ending in ["", "x"] {
          reply = send("{name} {index} {ending}", "{line} {token(name)}{ending}\n")
          expect reply is "OK\n" | "OK 0 2\n" | "ERR denied\n" | "ERR bad_request\n"
        }
      }
    }

    expect take_checkpoint() == "OK 0\n"
    expect send("b", "JOIN {token("b")}\n") == "ERR bad_request\n"
    expect send("ann", "OPERATOR {token("ann")}\n") == "ERR bad_request\n"
    expect since.places_reached("ann") == [:log]  // This shows that a leak would be found.
    for name in ["a", "b", "ann"] {
      expect since.places_reached(token(name)) == []
      expect count_writes_containing(token(name)) == 0
    }
  })
}

test "a line that isn't a request ends the connection" with scenarios {
  with_server(() => {
    expect_last_reply("ann", "{each("HELLO", "ALIVE")}\nSTATUS\n", "ERR bad_request\n")
    expect_last_reply("x", "{"x".repeat(each(2_000, 20_000))}\n", "ERR bad_request\n")
  })
}
