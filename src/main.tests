// These tests run the real main on a simulated network and clock, so a wait takes no time and a
// race can be repeated.
import tasks
import server/scenarios {
  checkpoint, close, count_files_containing, kill, power_loss, read_file_bytes, send_sigterm,
  set_disk_fault, wait, write_bytes, write_file,
}
import ./clients {
  expect_last_reply, finish_clock, is_closed, join, pull, push, push_request, push_until_pull_waits,
  receive_version, rejoin_and_pull, remove, send, sign_in_operator, status, take_checkpoint, token,
}
import ./servers { Setup, expect_exit, restart, start_server, with_machine, with_server }
import ./vectors

// ## Pulling

test "a worker pulls the parameters for its own clock, in either format" with scenarios {
  with_server(() => {
    expect pull("a", 0) == "OK 0 8 [0, 0]"
    expect pull("a", 0, :f16) == "OK 0 4 [0, 0]"
    expect pull("a", 1) == "ERR wrong_clock\n"
    expect_last_reply("a", each("PULL -1 f32\n", "PULL 0 f64\n", "PULL 0\n"), "ERR bad_request\n")
  })
}

test "a worker may compute for hours between requests" with scenarios {
  with_server(() => {
    wait(5h)
    expect pull("a", 0) == "OK 0 8 [0, 0]"
  })
}

test "a pull that's being sent is cut off only if its own worker joins again" with scenarios {
  with_machine(() => {
    start_server(Setup { parameters: 100_000 })
    for name in ["a", "b"] {
      expect join("{name} large", name) == "OK 0 100000\n"
      expect write_bytes("{name} large", "PULL 0 f32\n", 0s).bytes().is_empty()
    }

    wait(1s)
    expect join("a again", "a") == "OK 0 100000\n"
    whole = concat(["OK 0 400000\n", List.filled(400_000, u8(0))])
    expect write_bytes("b large", "", 1s).bytes() == whole
    cut_off = write_bytes("a large", "", 1s)
    expect cut_off.is_closed()
    expect cut_off.bytes().size < whole.size and whole.starts_with(cut_off.bytes())
  })
}

// ## Pushing

test "a clock is applied once every worker has pushed for it" with scenarios {
  with_server(() => {
    expect push("a", 0, [1.0, -3.0], loss: 0.25) == "OK 1\n"
    expect push("b", 0, [2.0, 0.0], :f16, loss: 7.0) == "OK 1\n"
    expect pull("a", 1) == "OK 0 8 [0, 0]"
    expect status() == "OK 0 3\na 1 0.25\nb 1 7\nc 0 -\n"

    // The gradient for clock 1 has no part in clock 0's average.
    expect push("a", 1, [100.0, 100.0]) == "OK 2\n"
    expect push("c", 0, [9.0, 0.0], loss: -2.5) == "OK 1\n"
    expect pull("c", 1) == "OK 1 8 [-2, 0.5]"
    expect pull("a", 2, :f16) == "OK 1 4 [-2, 0.5]"
    expect status() == "OK 1 3\na 2 1\nb 1 7\nc 1 -2.5\n"
  })
}

test "a push that's sent again, even on a new connection, counts once" with scenarios {
  with_server(() => {
    expect push("a", 0, [6.0, 6.0]) == "OK 1\n"
    expect push("a", 0, [6.0, 6.0]) == "ERR wrong_clock\n"
    expect join("a again", "a") == "OK 1 2\n"
    expect push("a again", 0, [6.0, 6.0]) == "ERR wrong_clock\n"
    for name in ["b", "c"] { expect push(name, 0, [0.0, 0.0]) == "OK 1\n" }
    expect pull("b", 1) == "OK 1 8 [-1, -1]"
  })
}

test "a worker can't skip a clock, or push for one that it couldn't have pulled" with scenarios {
  with_server(() => {
    expect push("a", each(1, Int.max_value()), [1.0, 1.0]) == "ERR wrong_clock\n"
    expect push("a", 0, [1.0, 1.0]) == "OK 1\n"
    expect push("a", 1, [1.0, 1.0]) == "OK 2\n"
    expect push("a", 2, [1.0, 1.0]) == "ERR too_far_ahead\n"
  })
}

test "a bad or unfinished gradient changes nothing" with scenarios {
  with_server(() => {
    infinity: List<u8> = [0, 0, 0, 0x7c]
    expect send("a", concat(["PUSH 0 1 f16 4\n", infinity])) == "ERR not_finite\n"
    expect_last_reply("a", push_request(0, [1.0, 2.0, 3.0]), "ERR wrong_size\n")
    loss = each("nan", "inf", "1e999")
    expect_last_reply("b", "PUSH 0 {loss} f16 4\nabcd", "ERR bad_request\n")
    expect send("c", "PUSH 0 1 f32 8\nabcd") == ""
    close("c")
    expect status() == "OK 0 3\na 0 -\nb 0 -\nc 0 -\n"
  })
}

test "parameters that are too large for 16 bits can only be pulled in 32" with scenarios {
  with_server(() => {
    for name in ["a", "b", "c"] { expect push(name, 0, [-140_000.0, 0.0]) == "OK 1\n" }
    expect pull("a", 1, :f16) == "ERR overflow\n"
    expect pull("a", 1) == "OK 1 8 [70000, 0]"
  })
}

// ## Waiting

test "a worker that's too far ahead waits until the slowest one catches up" with scenarios {
  with_server(() => {
    push_until_pull_waits("a")
    push_until_pull_waits("b")
    wait(5m)
    expect pull("c", 0) == "OK 0 8 [0, 0]"
    expect receive_version("a") == ""
    expect push("c", 0, [0.0, 0.0]) == "OK 1\n"
    expect receive_version("a") == "OK 1 8 [-2, 0]"
    expect receive_version("b") == "OK 1 8 [-2, 0]"
  })
}

test "with a staleness of 0, workers go in step" with scenarios {
  with_server(Setup { staleness: 0 }, () => {
    // The push is answered although the pull behind it waits.
    expect send("a", concat([push_request(0, [6.0, 0.0]), "PULL 1 f32\n"])) == "OK 1\n"
    expect push("b", 0, [0.0, 0.0]) == "OK 1\n"
    expect receive_version("a") == ""
    expect push("c", 0, [0.0, 0.0]) == "OK 1\n"
    expect receive_version("a") == "OK 1 8 [-1, 0]"
  })
}

test "a worker that disconnects still holds the others back, and can carry on" with scenarios {
  with_server(() => {
    close("c")
    push_until_pull_waits("a")
    push_until_pull_waits("b")
    close("b")
    expect join("c", "c") == "OK 0 2\n"
    expect receive_version("a") == ""
    expect push("c", 0, [0.0, 0.0]) == "OK 1\n"
    expect receive_version("a") == "OK 1 8 [-2, 0]"
    expect join("b", "b") == "OK 2 2\n"
    expect pull("b", 2) == "OK 1 8 [-2, 0]"
  })
}

test "a waiting pull ends when its worker joins again" with scenarios {
  with_server(() => {
    push_until_pull_waits("a")
    expect join("a again", "a") == "OK 2 2\n"
    expect receive_version("a") == "ERR replaced\n"
    expect pull("a again", 2) == ""
  })
}

// ## Time limits

test "a pull waits for days, and its worker can carry on afterward" with scenarios {
  with_server(() => {
    push_until_pull_waits("a")
    wait(72h)
    expect receive_version("a") == ""
    for name in ["b", "c"] {
      expect join("{name} again", name) == "OK 0 2\n"
      expect push("{name} again", 0, [0.0, 0.0]) == "OK 1\n"
    }

    expect receive_version("a") == "OK 1 8 [-1, 0]"
    wait(23h)  // The time that it spent waiting doesn't count as silence.
    expect push("a", 2, [0.0, 0.0]) == "OK 3\n"
  })
}

test "a connection is closed after 24 hours of silence between requests" with scenarios {
  with_server(() => {
    wait(20h)
    expect pull("a", 0) == "OK 0 8 [0, 0]"
    expect push("b", 0, [1.0, 1.0]) == "OK 1\n"
    expect status() == "OK 0 3\na 0 -\nb 1 1\nc 0 -\n"
    wait(24h - 1m)
    expect is_closed("c")  // It has sent nothing since it joined.
    for connection in ["a", "b", "ann"] { expect not is_closed(connection) }
    wait(2m)
    for connection in ["a", "b", "ann"] { expect is_closed(connection) }
    expect send("x", "OPERATOR {token("ann")}\nSTATUS\n") == "OK\nOK 0 3\na 0 -\nb 1 1\nc 0 -\n"
  })
}

test "signing in again doesn't change when an operator's earlier connection ends" with scenarios {
  with_server(() => {
    for connection in ["silent", "used"] {
      expect sign_in_operator(connection) == "OK\n"
      wait(10h)
    }

    expect sign_in_operator("latest") == "OK\n"
    expect send("used", "CHECKPOINT\n") == "OK 0\n"
    wait(4h - 1m)
    expect not is_closed("silent")
    wait(2m)
    expect is_closed("silent")
    wait(20h - 2m)
    expect not is_closed("used")
    wait(2m)
    expect is_closed("used")
  })
}

test "an operator's request that falls silent for a minute ends its connection" with scenarios {
  with_server(() => {
    if each(false, true) { expect sign_in_operator("ann again") == "OK\n" }

    expect send("ann", "STA") == ""
    wait(57s)
    expect not is_closed("ann")
    wait(4s)
    expect is_closed("ann")
  })
}

test "a push that falls silent for a minute is dropped, and can be sent again" with scenarios {
  with_server(() => {
    for name in ["b", "c"] { expect push(name, 0, [0.0, 0.0]) == "OK 1\n" }
    request = push_request(0, [6.0, 6.0])

    // It stops inside the line, just after the line, or a byte before the gradient's end.
    expect send("a", request[..each(3, request.size - 8, request.size - 1)]) == ""
    wait(57s)
    expect not is_closed("a")
    wait(4s)
    expect is_closed("a")
    expect status() == "OK 0 3\na 0 -\nb 1 1\nc 1 1\n"

    expect join("a again", "a") == "OK 0 2\n"
    expect send("a again", request) == "OK 1\n"
    expect pull("b", 1) == "OK 1 8 [-1, -1]"
  })
}

test "a push may take longer than a minute, if it never pauses for that long" with scenarios {
  with_server(() => {
    request = push_request(0, [6.0, 6.0])
    for piece in request[..request.size - 1].chunks(4) {
      expect send("a", piece) == ""
      wait(55s)
    }

    expect send("a", request[request.size - 1..]) == "OK 1\n"
  })
}

test "a push doesn't count if its worker is replaced or removed while it arrives" with scenarios {
  with_server(() => {
    request = push_request(0, [6.0, 6.0])
    for name in ["a", "b"] { expect send(name, request[..request.size - 1]) == "" }
    expect join("a again", "a") == "OK 0 2\n"
    expect remove("b") == "OK\n"
    expect send("a", request[request.size - 1..]) == "ERR replaced\n"
    expect send("b", request[request.size - 1..]) == "ERR not_live\n"
    expect status() == "OK 0 2\na 0 -\nc 0 -\n"
  })
}

test "a connection that doesn't sign in is closed after a minute" with scenarios {
  with_server(() => {
    expect send("x", each("", "JOIN")) == ""
    wait(57s)
    expect not is_closed("x")
    wait(4s)
    expect is_closed("x")
  })
}

// ## Removing

test "removing the slowest worker applies the clocks that waited for it" with scenarios {
  with_server(() => {
    push_until_pull_waits("a")
    push_until_pull_waits("b")
    expect remove("c") == "OK\n"
    expect receive_version("a") == "OK 2 8 [-3, -3]"
    expect receive_version("b") == "OK 2 8 [-3, -3]"
    expect status() == "OK 2 2\na 2 1\nb 2 1\n"
    expect remove(each("c", "nobody")) == "ERR not_live\n"
  })
}

test "a removed worker's waiting pull ends, and its open gradients don't count" with scenarios {
  with_server(() => {
    push_until_pull_waits("a")
    expect remove("a") == "OK\n"
    expect receive_version("a") == "ERR not_live\n"
    expect push("a", 2, [1.0, 1.0]) == "ERR not_live\n"
    expect push("b", 0, [0.0, 1.0]) == "OK 1\n"
    expect push("c", 0, [0.0, 3.0]) == "OK 1\n"
    expect pull("b", 1) == "OK 1 8 [0, -1]"
  })
}

test "a removed worker comes back at the slowest clock, even if nobody was left" with scenarios {
  with_server(() => {
    for name in ["a", "b"] { expect remove(name) == "OK\n" }
    expect push("c", 0, [2.0, 2.0]) == "OK 1\n"
    expect remove("c") == "OK\n"
    expect status() == "OK 1 0\n"
    expect join("a again", "a") == "OK 1 2\n"
    expect push("a", 1, [2.0, 2.0]) == "ERR replaced\n"
    expect pull("a again", 1) == "OK 1 8 [-1, -1]"
  })
}

// ## Checkpoints

test "a restart resumes from the newest checkpoint, with every worker at its clock" with scenarios {
  with_server(() => {
    for clock in 0..10 {
      expect take_checkpoint() == "OK {clock}\n"
      finish_clock(clock, [1.0, -2.0])
    }

    expect push("a", 10, [7.0, 7.0]) == "OK 11\n"
    expect take_checkpoint() == "OK 10\n"
    expect remove("c") == "OK\n"
    expect push("b", 10, [7.0, 7.0]) == "OK 11\n"
    power_loss()
    restart()
    expect rejoin_and_pull("a") == "OK 10 8 [-5, 10]"
    expect status() == "OK 10 3\na 10 -\nb 10 -\nc 10 -\n"
  })
}

test "whatever fails, a confirmed checkpoint isn't lost" with scenarios {
  with_server(() => {
    finish_clock(0, [2.0, 2.0])
    expect take_checkpoint() == "OK 1\n"
    finish_clock(1, [2.0, 2.0])
    replies = simulate(() => tasks.map_index(2, i => {
      send("operator {i}", "OPERATOR {token("ann")}\nCHECKPOINT\n")
    }))

    power_loss()
    restart()
    resumed = rejoin_and_pull("a")
    expect resumed == "OK 2 8 [-2, -2]"
      or (resumed == "OK 1 8 [-1, -1]" and not replies.has("OK\nOK 2\n"))
  })
}

test "whatever fails, a checkpoint that races a clock holds one whole version" with scenarios {
  with_server(() => {
    finish_clock(0, [2.0, 2.0])
    for name in ["a", "b"] { expect push(name, 1, [2.0, 2.0]) == "OK 2\n" }
    (confirmed, _) =
      simulate(() => tasks.all(() => take_checkpoint(), () => push("c", 1, [2.0, 2.0])))

    power_loss()
    restart()
    resumed = rejoin_and_pull("a")
    match confirmed {
      "OK 1\n" => expect resumed == "OK 1 8 [-1, -1]"
      "OK 2\n" => expect resumed == "OK 2 8 [-2, -2]"
      else => expect resumed is "OK 0 8 [0, 0]" | "OK 1 8 [-1, -1]" | "OK 2 8 [-2, -2]"
    }
  })
}

test "a slow checkpoint doesn't hold back the replies before it" with scenarios {
  with_server(() => {
    set_disk_fault(:slow(10s))
    expect send("ann", "REMOVE c\nCHECKPOINT\nCHECKPOINT\n") == "OK\n"
    for _ in 0..2 { expect write_bytes("ann", "", 1m).bytes() == "OK 0\n" }
  })
}

test "checkpoints take turns, and one that gets none in a minute ends with try_later"
    with scenarios {
  with_server(() => {
    set_disk_fault(:slow(20s))
    for name in ["first", "second", "third"] {
      expect send(name, "OPERATOR {token("ann")}\nCHECKPOINT\n") == "OK\n"
    }

    finish_clock(0, [2.0, 2.0])
    wait(58s)
    expect send("first", "") == "OK 0\n"
    expect write_bytes("third", "", 10ms).bytes().is_empty()
    wait(2s)
    expect_last_reply("third", "", "ERR try_later\n")
    expect write_bytes("second", "", 20s).bytes() == "OK 1\n"
  })
}

test "a restart clears away a checkpoint that a crash interrupted" with scenarios {
  with_server(() => {
    expect take_checkpoint() == "OK 0\n"
    finish_clock(0, [2.0, 2.0])
    set_disk_fault(:slow(10s))
    expect take_checkpoint() == ""
    kill()
    set_disk_fault(:ok)
    expect count_files_containing("SSP1") == 2
    restart()
    expect rejoin_and_pull("a") == "OK 0 8 [0, 0]"
    expect count_files_containing("SSP1") == 1
  })
}

test "a full disk fails the checkpoint, and training goes on" with scenarios {
  with_server(() => {
    set_disk_fault(:full)
    expect take_checkpoint() == "ERR not_saved\n"
    finish_clock(0, [2.0, 2.0])
    set_disk_fault(:ok)
    expect take_checkpoint() == "OK 1\n"
  })
}

test "parameters that have diverged are neither sent nor saved" with scenarios {
  with_server(() => {
    for clock in 0..3 { finish_clock(clock, [F32.max_value(), 0.0]) }
    expect pull("a", 3) == "ERR overflow\n"
    for reader in ["a", "ann"] { expect clients.parameters(reader) == "ERR overflow\n" }
    expect take_checkpoint() == "ERR overflow\n"
  })
}

test "the server won't start on a folder in use, or on a checkpoint that's wrong" with scenarios {
  with_server(() => {
    expect take_checkpoint() == "OK 0\n"
    expect_exit(Setup {}, 1, "another server")
    kill()
    expect_exit(Setup { parameters: 3 }, 2, "has 2")

    file = read_file_bytes("saved/version-0.checkpoint") else panic("it was saved")
    write_file("saved/version-1.checkpoint", file)
    expect_exit(Setup {}, 1, "holds version 0")
    write_file("saved/version-1.checkpoint", file[..file.size - 4])
    expect_exit(Setup {}, 1, "is damaged")
  })
}

// ## The log

test "the log has each worker's loss, each removal and each clock's averages" with scenarios {
  with_server(() => {
    since = checkpoint()
    expect push("a", 0, [2.0, 8.0], loss: 0.5) == "OK 1\n"
    expect push("c", 0, [9.0, 9.0], loss: 9.0) == "OK 1\n"
    expect remove("c") == "OK\n"
    expect push("c", 1, [9.0, 9.0]) == "ERR not_live\n"
    expect push("b", 0, [4.0, 0.0], loss: 2.5) == "OK 1\n"
    expect push("b", 1, [0.0, 1.0], loss: 2.0) == "OK 2\n"
    expect remove("a") == "OK\n"
    expect since.log_lines() == [
      `info: gradient pushed worker="a" clock=0 loss=0.5`,
      `info: gradient pushed worker="c" clock=0 loss=9`,
      `warn: worker removed worker="c" clock=1 dropped_gradients=1 operator="ann"`,
      `warn: request refused worker="c" reason="not_live"`,
      `info: gradient pushed worker="b" clock=0 loss=2.5`,
      `info: clock applied clock=0 gradients=2 mean_loss=1.5 mean_gradient_norm=5`,
      `info: gradient pushed worker="b" clock=1 loss=2`,
      `warn: worker removed worker="a" clock=1 dropped_gradients=0 operator="ann"`,
      `info: clock applied clock=1 gradients=1 mean_loss=2 mean_gradient_norm=1`,
    ]
  })
}

// ## Starting and stopping

test "training starts from the initial parameters, unless there's a checkpoint" with scenarios {
  with_machine(() => {
    write_file("initial", vectors.encode([3.0, -4.0], :f32) else panic("they're finite"))
    start_server(Setup { options: "--initial initial" })
    for name in ["a", "b", "c"] { expect join(name, name) == "OK 0 2\n" }
    expect pull("a", 0) == "OK 0 8 [3, -4]"
    finish_clock(0, [2.0, 2.0])
    expect take_checkpoint() == "OK 1\n"
    restart()
    expect rejoin_and_pull("a") == "OK 1 8 [2, -5]"
  })
}

test "bad options stop the server from starting" with scenarios {
  with_machine(() => {
    write_file("short", [0, 0, 0, 0])
    write_file("nan", [0, 0, 0, 0, 0, 0, 0xc0, 0x7f])
    (option, message) = each(
      ("--initial missing", "no such file"),
      ("--initial short", "has 4 bytes, and needs 8"),
      ("--initial nan", "an infinity or a NaN"),
      ("--learning-rate 0", "has to be above 0"),
      ("--parameters 0", "--parameters"),
      ("--staleness=-1", "--staleness"),
      ("--worker-timeout 0", "--worker-timeout"),
      ("--worker-timeout 86401", "--worker-timeout"),
      ("--worker-timeout 1.5", "--worker-timeout"),
      ("--worker-timeout 2 --min-workers 0", "from 1 to 3"),
      ("--worker-timeout 2 --min-workers 4", "from 1 to 3"),
      ("--min-workers 2", "needs --worker-timeout"),
    )
    expect_exit(Setup { options: option }, 2, message)
  })
}

test "the server won't start on a port that's in use" with scenarios {
  with_server(() => expect_exit(Setup { options: "--checkpoints other" }, 1, "8090"))
}

test "a shutdown doesn't wait for an idle client" with scenarios {
  with_server(() => {
    expect sign_in_operator("ann again") == "OK\n"
    since = checkpoint()
    send_sigterm()
    expect since.exit_codes() == [0]
    expect checkpoint().at - since.at < 1000
  })
}

test "a shutdown ends a waiting pull without giving it parameters" with scenarios {
  with_server(() => {
    push_until_pull_waits("a")
    since = checkpoint()
    send_sigterm()
    expect since.exit_codes() == [0]
    expect receive_version("a") == "ERR stopping\n"
  })
}

// ## Races

test "a push that races its worker's removal counts in full or not at all" with scenarios {
  with_server(() => {
    for name in ["a", "b"] { expect push(name, 0, [2.0, 2.0]) == "OK 1\n" }
    (pushed, removed) =
      simulate(only: [], () => tasks.all(() => push("c", 0, [8.0, 8.0]), () => remove("c")))
    expect removed == "OK\n"
    expect (pushed, pull("a", 1)) is ("OK 1\n", "OK 1 8 [-2, -2]")
      | ("ERR not_live\n", "OK 1 8 [-1, -1]")
  })
}

test "two processes that push as the same worker count once" with scenarios {
  with_server(() => {
    for name in ["a", "b"] { expect push(name, 0, [0.0, 0.0]) == "OK 1\n" }
    replies = simulate(only: [], () => tasks.map_index(2, index => {
      _ = join("c {index}", "c")
      push("c {index}", 0, [6.0, 6.0])
    }))

    expect replies.count(reply => reply == "OK 1\n") == 1
    expect pull("a", 1) == "OK 1 8 [-1, -1]"
  })
}
