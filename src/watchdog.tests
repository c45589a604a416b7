// Time-outs, through the real main. Unless a test says otherwise, s is 0, the rate is 1, the
// time-out is 2 seconds and the minimum is 2. A request takes 0.1 seconds here.
import sim
import tasks
import server/scenarios { Checkpoint, checkpoint, close, main_host, move_clock, wait, write_bytes }
import ./clients {
  alive, health, join, push, push_request, read_version, receive_version, rejoin, remove, send,
  status, take_checkpoint, token,
}
import ./servers { Setup, restart, start_server, tokens_of, with_machine, with_server }

const usual: Setup = Setup { staleness: 0, rate: 1.0, options: "--worker-timeout 2" }

fn usual_with_minimum(count: Int) -> Setup {
  Setup { ..usual, options: "{usual.options} --min-workers {count}" }
}

// Returns the time at which the pull began.
fn begin_waiting(connection: Str, clock: Int) -> MonotonicTime {
  began = Clock.monotonic()
  expect read_version(connection, "PULL {clock} f32\n", timeout: 10ms) == ""
  began
}

// Workers a and b push for clock 0, and a waits for c.
fn stall() -> MonotonicTime {
  expect push("a", 0, [2.0, 4.0]) == "OK 1\n"
  expect push("b", 0, [4.0, 8.0]) == "OK 1\n"
  begin_waiting("a", 1)
}

fn wait_until(time: MonotonicTime) { wait(time - Clock.monotonic()) }

// Worker a's pull is still waiting just before this time, and has its reply within a second.
fn expect_version_at(time: MonotonicTime, version: Str) {
  wait_until(time - 20ms)
  expect receive_version("a") == ""
  wait_until(time + 990ms)
  expect receive_version("a") == version
}

// ## Timing out

test "a silent worker times out with no further request, and can come back" with scenarios {
  with_server(usual, () => {
    began = stall()
    since = checkpoint()
    expect_version_at(began + 2s, "OK 1 8 [-3, -6]")
    expect since.log_lines() == [
      `warn: worker timed out worker="c" clock=0 silence=2`,
      `info: clock applied clock=0 gradients=2 mean_loss=1 mean_gradient_norm=6.708203932499369`,
    ]

    expect push("c", 0, [100.0, 100.0]) == "ERR timed_out\n"
    expect clients.pull("c", 0) == "ERR timed_out\n"
    expect remove("c") == "ERR not_live\n"
    expect alive("c") == "ERR timed_out\n"
    expect status() == "OK 1 2\na 1 1\nb 1 1\n"

    expect join("c again", "c") == "OK 1 2\n"
    expect alive("c") == "ERR replaced\n"
    expect push("a", 1, [3.0, 3.0]) == "OK 2\n"
    expect push("b", 1, [6.0, 6.0]) == "OK 2\n"
    expect push("c again", 1, [9.0, 9.0]) == "OK 2\n"
    expect clients.pull("a", 2) == "OK 2 8 [-9, -12]"

    expect remove("c") == "OK\n"
    expect alive("c again") == "ERR not_live\n"
  })
}

test "ALIVE keeps a worker's place" with scenarios {
  with_server(usual, () => {
    _ = stall()
    for _ in 0..5 {
      wait(1s)
      expect alive("c") == "OK\n"
    }

    expect push("c", 0, [6.0, 12.0]) == "OK 1\n"
    expect receive_version("a") == "OK 1 8 [-4, -8]"
  })
}

test "ALIVE on a replaced connection is refused, and doesn't keep a worker's place" with scenarios {
  with_server(usual, () => {
    expect join("c again", "c") == "OK 0 2\n"
    began = stall()
    for second in 0..3 {
      wait_until(began + 1s * second + 800ms)
      expect alive("c") == "ERR replaced\n"
    }

    expect receive_version("a") == "OK 1 8 [-3, -6]"
    expect alive("c again") == "ERR timed_out\n"
  })
}

test "a worker doesn't time out during a slow push" with scenarios {
  with_server(usual, () => {
    _ = stall()
    request = push_request(0, [6.0, 12.0])
    expect send("c", request[..request.size - 4]) == ""
    wait(5s)
    expect send("c", request[request.size - 4..]) == "OK 1\n"
    expect receive_version("a") == "OK 1 8 [-4, -8]"
  })
}

test "a run that was paused loses nobody, even as it goes on" with scenarios {
  with_server(usual, () => {
    wait(5.5s)
    expect health() == "OK 0 3\na connected 0 5\nb connected 0 5\nc connected 0 5\n"
    wait_until(stall() + 1s)
    expect push("c", 0, [6.0, 12.0]) == "OK 1\n"
    expect receive_version("a") == "OK 1 8 [-4, -8]"
  })
}

test "only a worker at the slowest clock times out, and its gradients count" with scenarios {
  with_server(Setup { ..usual_with_minimum(1), staleness: 1 }, () => {
    expect push("c", 0, [6.0, 12.0]) == "OK 1\n"
    close("c")
    for clock in 0..2 { expect push("a", clock, [2.0, 4.0]) == "OK {clock + 1}\n" }
    _ = begin_waiting("a", 2)
    for _ in 0..3 {
      wait(1s)
      expect alive("b") == "OK\n"
    }

    expect status() == "OK 0 3\na 2 1\nb 0 -\nc 1 1\n"
    for clock in 0..2 { expect push("b", clock, [4.0, 8.0]) == "OK {clock + 1}\n" }
    expect receive_version("a") == "OK 1 8 [-4, -8]"
    expect push("a", 2, [2.0, 4.0]) == "OK 3\n"
    expect_version_at(begin_waiting("a", 3) + 2s, "OK 2 8 [-7, -14]")

    // Now b is slowest and has been silent for as long, but it holds nobody back.
    wait(5s)
    expect alive("b") == "OK\n"
  })
}

test "a restart makes a worker live again, until it times out again" with scenarios {
  with_server(usual, () => {
    expect_version_at(stall() + 2s, "OK 1 8 [-3, -6]")
    expect take_checkpoint() == "OK 1\n"
    restart()
    for name in ["a", "b"] { expect rejoin(name) == "OK 1 2\n" }
    expect push("a", 1, [2.0, 4.0]) == "OK 2\n"
    expect push("b", 1, [4.0, 8.0]) == "OK 2\n"
    expect_version_at(begin_waiting("a", 2) + 2s, "OK 2 8 [-6, -12]")
  })
}

test "without --worker-timeout, nobody times out" with scenarios {
  with_server(Setup { staleness: 0 }, () => {
    wait_until(stall() + 5.5s)
    expect receive_version("a") == ""
    expect health() == "OK 0 3\na waiting 1 0\nb connected 1 5\nc connected 0 5\n"
  })
}

// ## The minimum, and who goes first

fn warnings(since: Checkpoint) -> List<Text> {
  since.log_lines().filter(line => line.starts_with("warn: "))
}

test "the minimum keeps a worker until another joins, but doesn't limit REMOVE" with scenarios {
  with_machine(() => {
    start_server(usual)
    since = checkpoint()
    expect join("a", "a") == "OK 0 2\n"
    expect push("a", 0, [2.0, 4.0]) == "OK 1\n"
    wait_until(begin_waiting("a", 1) + 4.2s)
    expect health() == "OK 0 3\na waiting 1 0\nb timed_out - -\nc disconnected 0 4\n"
    expect warnings(since) == [
      `warn: worker timed out worker="b" clock=0 silence=2`,
      `warn: only --min-workers keeps a silent worker live worker="c" clock=0 minimum=2`,
    ]

    if each(false, true) {
      expect join("b", "b") == "OK 0 2\n"
      wait(880ms)
      expect health() == "OK 0 3\na waiting 1 0\nb connected 0 0\nc timed_out - -\n"
      expect push("b", 0, [4.0, 8.0]) == "OK 1\n"
      expect receive_version("a") == "OK 1 8 [-3, -6]"
    } else {
      expect remove("c") == "OK\n"
      expect receive_version("a") == "OK 1 8 [-2, -4]"
      expect health() == "OK 1 3\na connected 1 0\nb timed_out - -\nc removed - -\n"
    }
  })
}

test "the log warns of the minimum once for each clock" with scenarios {
  with_server(usual_with_minimum(3), () => {
    since = checkpoint()
    for clock in 0..2 {
      expect push("a", clock, [1.0, 1.0]) == "OK {clock + 1}\n"
      _ = begin_waiting("a", clock + 1)
      for name in ["b", "c"] {
        wait(3s)
        for connection in ["b", "c"] { expect alive(connection) == "OK\n" }
        expect push(name, clock, [1.0, 1.0]) == "OK {clock + 1}\n"
      }

      expect receive_version("a").starts_with("OK {clock + 1} ")
    }

    expect warnings(since) == [
      `warn: only --min-workers keeps a silent worker live worker="b" clock=0 minimum=3`,
      `warn: only --min-workers keeps a silent worker live worker="b" clock=1 minimum=3`,
    ]
  })
}

test "the longest silent goes first" with scenarios {
  with_server(usual, () => {
    expect alive("b") == "OK\n"
    expect push("a", 0, [2.0, 4.0]) == "OK 1\n"
    wait_until(begin_waiting("a", 1) + 3s)
    expect health() == "OK 0 3\na waiting 1 0\nb connected 0 3\nc timed_out - -\n"
  })
}

test "ties go in byte order, until half of the workers are left, rounded up" with scenarios {
  with_machine(() => {
    (names, left) = each(("a", "a"), ("a b", "a"), ("a b C _", "a b"), ("a b10 b9 b2 B", "a b2 b9"))
    start_server(Setup { ..usual, worker_tokens: tokens_of(names) })
    expect join("a", "a") == "OK 0 2\n"
    expect push("a", 0, [2.0, 4.0]) == "OK 1\n"
    _ = clients.pull("a", 1)
    wait(3s)
    expect status().lines()[1..].map(line => line.cut(' ').0).join(" ") == left
  })
}

// ## Odd times, and races

test "nobody times out for a pull that has ended" with scenarios {
  with_server(usual_with_minimum(1), () => {
    wait_until(stall() + 1.5s)
    match each(0..3) {
      0 => close("a")
      1 => expect join("a again", "a") == "OK 1 2\n"
      else => expect remove("a") == "OK\n"
    }

    wait(10s)
    expect alive("c") == "OK\n"
  })
}

test "the longest time-out outlasts the worker's connection" with scenarios {
  with_server(Setup { ..usual, options: "--worker-timeout 86400" }, () => {
    expect_version_at(stall() + 24h, "OK 1 8 [-3, -6]")
  })
}

test "a change of the date makes no time-out early or late" with scenarios {
  with_server(usual, () => {
    began = stall()
    move_clock(each(-1h, 1h))
    expect_version_at(began + 2s, "OK 1 8 [-3, -6]")
  })
}

test "a server that was paused reads what came meanwhile before it judges" with scenarios {
  with_server(usual, () => {
    _ = stall()
    main_host().pause(10s)
    wait(1s)
    reply = simulate(only: [], () => write_bytes("c", "ALIVE\n", 20s))
    expect reply.bytes() == "OK\n"
    wait(1s)
    expect push("c", 0, [6.0, 12.0]) == "OK 1\n"
  })
}

test "a push that races its worker's time-out counts if it gets OK, and only then" with scenarios {
  with_server(usual_with_minimum(1), () => {
    wait_until(stall() + 1.9s)
    (pushed, version) = simulate(
      only: [],
      () => tasks.all(
        () => {
          _ = tasks.sleep(50ms * Sim.below(8))
          push("c", 0, [6.0, 12.0])
        },
        () => read_version("a", "", timeout: 2s),
      ),
    )

    expect (pushed, version) is ("OK 1\n", "OK 1 8 [-4, -8]")
      | ("ERR timed_out\n", "OK 1 8 [-3, -6]")
    expect alive("b") == "OK\n"
  })
}

test "a REMOVE that races a time-out takes the worker once" with scenarios {
  with_server(usual_with_minimum(1), () => {
    wait_until(stall() + 1.9s)
    removed = simulate(only: [], () => {
      _ = tasks.sleep(50ms * Sim.below(8))
      remove("c")
    })

    expect (removed, alive("c")) is ("OK\n", "ERR not_live\n")
      | ("ERR not_live\n", "ERR timed_out\n")
    expect receive_version("a") == "OK 1 8 [-3, -6]"
    expect status() == "OK 1 2\na 1 1\nb 1 1\n"
  })
}

// ## A JOIN that waits at the server

type Strangers = Int where 0 <= it <= 3
type Tenths = Int where 0 <= it <= 15

test "a JOIN that arrives in time counts, however long it waits and whoever else calls" (
  strangers: Strangers,
  sent_ahead: Size?,
  delay: Tenths,
) with scenarios {
  with_server(usual, () => {
    line = "JOIN {token("c")}\n"
    ahead = sent_ahead.map(count => count % line.size)
    if ahead is some(count) { _ = write_bytes("c again", line.bytes[..count], 1ms) }
    _ = stall()
    main_host().pause(10s)
    for index in 0..strangers { _ = write_bytes("stranger {index}", "x".repeat(index), 1ms) }
    wait(100ms * delay)
    expect write_bytes("c again", line.bytes[(ahead else 0)..], 20s).bytes() == "OK 0 2\n"

    // The strangers are still there, and don't put off the time-out for its next silence.
    expect_version_at(Clock.monotonic() + 1.9s, "OK 1 8 [-3, -6]")
  })
}
