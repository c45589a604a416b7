// These tests run the real main on a simulated network and clock, so a wait takes no time and a
// race can be repeated.
import tasks
import server/scenarios {
  checkpoint, count_files_containing, kill, power_loss, read_file_bytes, send_sigterm,
  set_disk_fault, wait, write_bytes, write_file,
}
import ./clients {
  expect_last_reply, finish_clock, join, pull, push, push_until_pull_waits, receive_version,
  rejoin_and_pull, remove, send, sign_in_operator, status, take_checkpoint, token,
}
import ./servers { Setup, expect_exit, restart, start_server, with_machine, with_server }
import ./vectors

// ## Checkpoints

test "a restart resumes from the newest checkpoint, with every worker at its clock" with scenarios {
  with_server(() => {
    for clock in 0..10 {
      expect take_checkpoint() == "OK {clock}\n"
      finish_clock(clock, [1.0, -2.0])
    }

    expect push("a", 10, [7.0, 7.0]) == "OK 11\n"
    expect take_checkpoint() == "OK 10\n"
    expect remove("c") == "OK\n"
    expect push("b", 10, [7.0, 7.0]) == "OK 11\n"
    power_loss()
    restart()
    expect rejoin_and_pull("a") == "OK 10 8 [-5, 10]"
    expect status() == "OK 10 3\na 10 -\nb 10 -\nc 10 -\n"
  })
}

test "whatever fails, a confirmed checkpoint isn't lost" with scenarios {
  with_server(() => {
    finish_clock(0, [2.0, 2.0])
    expect take_checkpoint() == "OK 1\n"
    finish_clock(1, [2.0, 2.0])
    replies = simulate(() => tasks.map_index(2, i => {
      send("operator {i}", "OPERATOR {token("ann")}\nCHECKPOINT\n")
    }))

    power_loss()
    restart()
    resumed = rejoin_and_pull("a")
    expect resumed == "OK 2 8 [-2, -2]"
      or (resumed == "OK 1 8 [-1, -1]" and not replies.has("OK\nOK 2\n"))
  })
}

test "whatever fails, a checkpoint that races a clock holds one whole version" with scenarios {
  with_server(() => {
    finish_clock(0, [2.0, 2.0])
    for name in ["a", "b"] { expect push(name, 1, [2.0, 2.0]) == "OK 2\n" }
    (confirmed, _) =
      simulate(() => tasks.all(() => take_checkpoint(), () => push("c", 1, [2.0, 2.0])))

    power_loss()
    restart()
    resumed = rejoin_and_pull("a")
    match confirmed {
      "OK 1\n" => expect resumed == "OK 1 8 [-1, -1]"
      "OK 2\n" => expect resumed == "OK 2 8 [-2, -2]"
      else => expect resumed is "OK 0 8 [0, 0]" | "OK 1 8 [-1, -1]" | "OK 2 8 [-2, -2]"
    }
  })
}

test "a slow checkpoint doesn't hold back the replies before it" with scenarios {
  with_server(() => {
    set_disk_fault(:slow(10s))
    expect send("ann", "REMOVE c\nCHECKPOINT\nCHECKPOINT\n") == "OK\n"
    for _ in 0..2 { expect write_bytes("ann", "", 1m).bytes() == "OK 0\n" }
  })
}

test "checkpoints take turns, and one that gets none in a minute ends with try_later"
    with scenarios {
  with_server(() => {
    set_disk_fault(:slow(20s))
    for name in ["first", "second", "third"] {
      expect send(name, "OPERATOR {token("ann")}\nCHECKPOINT\n") == "OK\n"
    }

    finish_clock(0, [2.0, 2.0])
    wait(58s)
    expect send("first", "") == "OK 0\n"
    expect write_bytes("third", "", 10ms).bytes().is_empty()
    wait(2s)
    expect_last_reply("third", "", "ERR try_later\n")
    expect write_bytes("second", "", 20s).bytes() == "OK 1\n"
  })
}

test "a restart clears away a checkpoint that a crash interrupted" with scenarios {
  with_server(() => {
    expect take_checkpoint() == "OK 0\n"
    finish_clock(0, [2.0, 2.0])
    set_disk_fault(:slow(10s))
    expect take_checkpoint() == ""
    kill()
    set_disk_fault(:ok)
    expect count_files_containing("SSP1") == 2
    restart()
    expect rejoin_and_pull("a") == "OK 0 8 [0, 0]"
    expect count_files_containing("SSP1") == 1
  })
}

test "a full disk fails the checkpoint, and training goes on" with scenarios {
  with_server(() => {
    set_disk_fault(:full)
    expect take_checkpoint() == "ERR not_saved\n"
    finish_clock(0, [2.0, 2.0])
    set_disk_fault(:ok)
    expect take_checkpoint() == "OK 1\n"
  })
}

test "parameters that have diverged are neither sent nor saved" with scenarios {
  with_server(() => {
    for clock in 0..3 { finish_clock(clock, [F32.max_value(), 0.0]) }
    expect pull("a", 3) == "ERR overflow\n"
    for reader in ["a", "ann"] { expect clients.parameters(reader) == "ERR overflow\n" }
    expect take_checkpoint() == "ERR overflow\n"
  })
}

test "the server won't start on a folder in use, or on a checkpoint that's wrong" with scenarios {
  with_server(() => {
    expect take_checkpoint() == "OK 0\n"
    expect_exit(Setup {}, 1, "another server")
    kill()
    expect_exit(Setup { parameters: 3 }, 2, "has 2")

    file = read_file_bytes("saved/version-0.checkpoint") else panic("it was saved")
    write_file("saved/version-1.checkpoint", file)
    expect_exit(Setup {}, 1, "holds version 0")
    write_file("saved/version-1.checkpoint", file[..file.size - 4])
    expect_exit(Setup {}, 1, "is damaged")
  })
}

// ## Starting and stopping

test "training starts from the initial parameters, unless there's a checkpoint" with scenarios {
  with_machine(() => {
    write_file("initial", vectors.encode([3.0, -4.0], :f32) else panic("they're finite"))
    start_server(Setup { options: "--initial initial" })
    for name in ["a", "b", "c"] { expect join(name, name) == "OK 0 2\n" }
    expect pull("a", 0) == "OK 0 8 [3, -4]"
    finish_clock(0, [2.0, 2.0])
    expect take_checkpoint() == "OK 1\n"
    restart()
    expect rejoin_and_pull("a") == "OK 1 8 [2, -5]"
  })
}

test "bad options stop the server from starting" with scenarios {
  with_machine(() => {
    write_file("short", [0, 0, 0, 0])
    write_file("nan", [0, 0, 0, 0, 0, 0, 0xc0, 0x7f])
    (option, message) = each(
      ("--initial missing", "no such file"),
      ("--initial short", "has 4 bytes, and needs 8"),
      ("--initial nan", "an infinity or a NaN"),
      ("--learning-rate 0", "has to be above 0"),
      ("--parameters 0", "--parameters"),
      ("--staleness=-1", "--staleness"),
      ("--worker-timeout 0", "--worker-timeout"),
      ("--worker-timeout 86401", "--worker-timeout"),
      ("--worker-timeout 1.5", "--worker-timeout"),
      ("--worker-timeout 2 --min-workers 0", "from 1 to 3"),
      ("--worker-timeout 2 --min-workers 4", "from 1 to 3"),
      ("--min-workers 2", "needs --worker-timeout"),
    )
    expect_exit(Setup { options: option }, 2, message)
  })
}

test "the server won't start on a port that's in use" with scenarios {
  with_server(() => expect_exit(Setup { options: "--checkpoints other" }, 1, "8090"))
}

test "a shutdown doesn't wait for an idle client" with scenarios {
  with_server(() => {
    expect sign_in_operator("ann again") == "OK\n"
    since = checkpoint()
    send_sigterm()
    expect since.exit_codes() == [0]
    expect checkpoint().at - since.at < 1000
  })
}

test "a shutdown ends a waiting pull without giving it parameters" with scenarios {
  with_server(() => {
    push_until_pull_waits("a")
    since = checkpoint()
    send_sigterm()
    expect since.exit_codes() == [0]
    expect receive_version("a") == "ERR stopping\n"
  })
}
