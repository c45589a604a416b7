// What a pull gets, and how long it waits. Unless a test says otherwise, the workers are a, b and
// c, s is 1 and the rate is 0.5.
import server/scenarios { close, wait, write_bytes }
import ./clients {
  expect_last_reply, join, pull, push, push_request, push_until_pull_waits, receive_version, send,
}
import ./servers { Setup, start_server, with_machine, with_server }

// ## Pulling

test "a worker pulls the parameters for its own clock, in either format" with scenarios {
  with_server(() => {
    expect pull("a", 0) == "OK 0 8 [0, 0]"
    expect pull("a", 0, :f16) == "OK 0 4 [0, 0]"
    expect pull("a", 1) == "ERR wrong_clock\n"
    expect_last_reply("a", each("PULL -1 f32\n", "PULL 0 f64\n", "PULL 0\n"), "ERR bad_request\n")
  })
}

test "a pull that's being sent is cut off only if its own worker joins again" with scenarios {
  with_machine(() => {
    start_server(Setup { parameters: 100_000 })
    for name in ["a", "b"] {
      expect join("{name} large", name) == "OK 0 100000\n"
      expect write_bytes("{name} large", "PULL 0 f32\n", 0s).bytes().is_empty()
    }

    wait(1s)
    expect join("a again", "a") == "OK 0 100000\n"
    whole = concat(["OK 0 400000\n", List.filled(400_000, u8(0))])
    expect write_bytes("b large", "", 1s).bytes() == whole
    cut_off = write_bytes("a large", "", 1s)
    expect cut_off.is_closed()
    expect cut_off.bytes().size < whole.size and whole.starts_with(cut_off.bytes())
  })
}

test "parameters that are too large for 16 bits can only be pulled in 32" with scenarios {
  with_server(() => {
    for name in ["a", "b", "c"] { expect push(name, 0, [-140_000.0, 0.0]) == "OK 1\n" }
    expect pull("a", 1, :f16) == "ERR overflow\n"
    expect pull("a", 1) == "OK 1 8 [70000, 0]"
  })
}

// ## Waiting

test "a worker that's too far ahead waits until the slowest one catches up" with scenarios {
  with_server(() => {
    push_until_pull_waits("a")
    push_until_pull_waits("b")
    wait(5m)
    expect pull("c", 0) == "OK 0 8 [0, 0]"
    expect receive_version("a") == ""
    expect push("c", 0, [0.0, 0.0]) == "OK 1\n"
    expect receive_version("a") == "OK 1 8 [-2, 0]"
    expect receive_version("b") == "OK 1 8 [-2, 0]"
  })
}

test "with a staleness of 0, workers go in step" with scenarios {
  with_server(Setup { staleness: 0 }, () => {
    // The push is answered although the pull behind it waits.
    expect send("a", concat([push_request(0, [6.0, 0.0]), "PULL 1 f32\n"])) == "OK 1\n"
    expect push("b", 0, [0.0, 0.0]) == "OK 1\n"
    expect receive_version("a") == ""
    expect push("c", 0, [0.0, 0.0]) == "OK 1\n"
    expect receive_version("a") == "OK 1 8 [-1, 0]"
  })
}

test "a worker that disconnects still holds the others back, and can carry on" with scenarios {
  with_server(() => {
    close("c")
    push_until_pull_waits("a")
    push_until_pull_waits("b")
    close("b")
    expect join("c", "c") == "OK 0 2\n"
    expect receive_version("a") == ""
    expect push("c", 0, [0.0, 0.0]) == "OK 1\n"
    expect receive_version("a") == "OK 1 8 [-2, 0]"
    expect join("b", "b") == "OK 2 2\n"
    expect pull("b", 2) == "OK 1 8 [-2, 0]"
  })
}

test "a waiting pull ends when its worker joins again" with scenarios {
  with_server(() => {
    push_until_pull_waits("a")
    expect join("a again", "a") == "OK 2 2\n"
    expect receive_version("a") == "ERR replaced\n"
    expect pull("a again", 2) == ""
  })
}
