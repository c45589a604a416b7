// Which pushes count, and when a clock is applied. The workers are a, b and c, s is 1 and the rate
// is 0.5.
import tasks
import server/scenarios { close }
import ./clients {
  expect_last_reply, join, pull, push, push_request, read_version, remove, send, status, token,
}
import ./servers { lone_worker, start_server, with_machine, with_server }
import ./vectors

test "a clock is applied once every worker has pushed for it" with scenarios {
  with_server(() => {
    expect push("a", 0, [1.0, -3.0], loss: 0.25) == "OK 1\n"
    expect push("b", 0, [2.0, 0.0], :f16, loss: 7.0) == "OK 1\n"
    expect pull("a", 1) == "OK 0 8 [0, 0]"
    expect status() == "OK 0 3\na 1 0.25\nb 1 7\nc 0 -\n"

    // The gradient for clock 1 has no part in clock 0's average.
    expect push("a", 1, [100.0, 100.0]) == "OK 2\n"
    expect push("c", 0, [9.0, 0.0], loss: -2.5) == "OK 1\n"
    expect pull("c", 1) == "OK 1 8 [-2, 0.5]"
    expect pull("a", 2, :f16) == "OK 1 4 [-2, 0.5]"
    expect status() == "OK 1 3\na 2 1\nb 1 7\nc 1 -2.5\n"
  })
}

test "a push that's sent again, even on a new connection, counts once" with scenarios {
  with_server(() => {
    expect push("a", 0, [6.0, 6.0]) == "OK 1\n"
    expect push("a", 0, [6.0, 6.0]) == "ERR wrong_clock\n"
    expect join("a again", "a") == "OK 1 2\n"
    expect push("a again", 0, [6.0, 6.0]) == "ERR wrong_clock\n"
    for name in ["b", "c"] { expect push(name, 0, [0.0, 0.0]) == "OK 1\n" }
    expect pull("b", 1) == "OK 1 8 [-1, -1]"
  })
}

test "a worker can't skip a clock, or push for one that it couldn't have pulled" with scenarios {
  with_server(() => {
    expect push("a", each(1, Int.max_value()), [1.0, 1.0]) == "ERR wrong_clock\n"
    expect push("a", 0, [1.0, 1.0]) == "OK 1\n"
    expect push("a", 1, [1.0, 1.0]) == "OK 2\n"
    expect push("a", 2, [1.0, 1.0]) == "ERR too_far_ahead\n"
  })
}

test "a bad or unfinished gradient changes nothing" with scenarios {
  with_server(() => {
    infinity: List<u8> = [0, 0, 0, 0x7c]
    expect send("a", concat(["PUSH 0 1 f16 4\n", infinity])) == "ERR not_finite\n"
    expect_last_reply("a", push_request(0, [1.0, 2.0, 3.0]), "ERR wrong_size\n")
    loss = each("nan", "inf", "1e999")
    expect_last_reply("b", "PUSH 0 {loss} f16 4\nabcd", "ERR bad_request\n")
    expect send("c", "PUSH 0 1 f32 8\nabcd") == ""
    close("c")
    expect status() == "OK 0 3\na 0 -\nb 0 -\nc 0 -\n"
  })
}

test "a push doesn't count if its worker is replaced or removed while it arrives" with scenarios {
  with_server(() => {
    request = push_request(0, [6.0, 6.0])
    for name in ["a", "b"] { expect send(name, request[..request.size - 1]) == "" }
    expect join("a again", "a") == "OK 0 2\n"
    expect remove("b") == "OK\n"
    expect send("a", request[request.size - 1..]) == "ERR replaced\n"
    expect send("b", request[request.size - 1..]) == "ERR not_live\n"
    expect status() == "OK 0 2\na 0 -\nc 0 -\n"
  })
}

test "two processes that push as the same worker count once" with scenarios {
  with_server(() => {
    for name in ["a", "b"] { expect push(name, 0, [0.0, 0.0]) == "OK 1\n" }
    replies = simulate(only: [], () => tasks.map_index(2, index => {
      _ = join("c {index}", "c")
      push("c {index}", 0, [6.0, 6.0])
    }))

    expect replies.count(reply => reply == "OK 1\n") == 1
    expect pull("a", 1) == "OK 1 8 [-1, -1]"
  })
}

test "a line may end with a carriage return and have extra spaces, but not be in lower case"
    with scenarios {
  with_machine(() => {
    start_server(lone_worker)
    expect send("a", "JOIN {token("a")}\r\n") == "OK 0 2\n"
    gradient = vectors.encode([1.0, 2.0], :f32) else panic("they're finite")
    expect send("a", concat(["PUSH  0  1e-3  f32  8\r\n", gradient])) == "OK 1\n"
    expect read_version("a", "PULL 1 f32\r\n") == "OK 1 8 [-1, -2]"
    expect status() == "OK 1 1\na 1 0.001\n"
    expect_last_reply("a", "pull 1 f32\r\n", "ERR bad_request\n")
  })
}
