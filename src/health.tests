// What HEALTH says of each worker, and so what counts as silence. A request takes 0.1 seconds here,
// and one that gets no reply takes a second.
import server/scenarios { close, wait, write_bytes }
import ./clients { alive, health, join, pull, push, push_request, remove, send }
import ./servers { Setup, restart, start_server, tokens_of, with_machine, with_server }

fn health_of(name: Str) -> Text {
  health().lines().first_where(line => line.starts_with("{name} ")) else panic("it isn't listed")
}

test "HEALTH has every configured worker, in byte order, silent since the start" with scenarios {
  with_server(() => {
    wait(10s)
    restart(Setup { worker_tokens: tokens_of("b a9 _ a10 B"), staleness: 0 })
    wait(2s)
    expect remove("_") == "OK\n"
    expect remove("B") == "OK\n"
    expect join("B", "B") == "OK 0 2\n"
    expect health().lines() == [
      "OK 0 5",
      "B connected 0 0",
      "_ removed - -",
      "a10 disconnected 0 2",
      "a9 disconnected 0 2",
      "b disconnected 0 2",
    ]
  })
}

test "silence counts from the end of any request, and is rounded down" with scenarios {
  with_server(() => {
    wait(10s)
    (request, reply) = each(
      (concat(["ALIVE\n"]), "OK\n"),
      (concat(["PULL 0 f32\n"]), "OK 0 8\n"),
      (concat(["PARAMETERS f32\n"]), "OK 0 8\n"),
      (concat(["PULL 7 f32\n"]), "ERR wrong_clock\n"),
      (push_request(7, [1.0, 1.0]), "ERR wrong_clock\n"),
    )
    expect send("a", request).starts_with(reply)
    wait(2.7s)
    expect health_of("a") == "a connected 0 2"
  })
}

test "a request counts even if it ends its connection" with scenarios {
  with_server(() => {
    wait(10s)
    expect send("a", each("HELLO\n", "PUSH 0 1 f32 4\n", "x".repeat(2_000))).starts_with("ERR")
    wait(3s)
    expect health_of("a") == "a disconnected 0 3"
  })
}

test "hanging up between requests doesn't end a silence" with scenarios {
  with_server(() => {
    wait(10s)
    close("c")
    wait(3s)
    expect health_of("c") == "c disconnected 0 13"
  })
}

test "a worker isn't silent from a request's first byte until it hangs up" with scenarios {
  with_server(() => {
    request = push_request(0, [1.0, 1.0])
    expect send("a", request[..each(1, request.size - 1)]) == ""
    wait(10s)
    expect health_of("a") == "a connected 0 0"
    close("a")
    wait(3s)
    expect health_of("a") == "a disconnected 0 3"
  })
}

test "a request that begins behind another one counts at once" with scenarios {
  with_server(() => {
    expect send("a", concat([push_request(0, [1.0, 1.0]), "P"])) == "OK 1\n"
    wait(10s)
    expect health_of("a") == "a connected 1 0"
  })
}

test "a worker isn't silent, or waiting, while its parameters are being sent" with scenarios {
  with_machine(() => {
    start_server(Setup { parameters: 100_000, staleness: 0 })
    expect join("large", "a") == "OK 0 100000\n"
    expect write_bytes("large", each("PULL 0 f32\n", "PARAMETERS f32\n"), 0s).bytes().is_empty()
    wait(10s)
    expect health_of("a") == "a connected 0 0"
    expect write_bytes("large", "", 1s).bytes().size == "OK 0 400000\n".size + 400_000
    wait(3s)
    expect health_of("a") == "a connected 0 3"
  })
}

test "nothing on a replaced connection counts" with scenarios {
  with_server(() => {
    expect send("a", "PU") == ""
    expect join("a again", "a") == "OK 0 2\n"
    wait(3s)
    expect send("a", "LL 0 f32\n") == "ERR replaced\n"
    expect alive("a") == "ERR replaced\n"
    close("a")
    wait(1s)
    expect health_of("a") == "a connected 0 4"
  })
}

test "a worker is waiting for just as long as the bound holds its pull back" with scenarios {
  with_server(Setup { staleness: 0 }, () => {
    expect push("a", 0, [1.0, 1.0]) == "OK 1\n"
    expect health_of("a") == "a connected 1 0"
    expect pull("a", 1) == ""
    wait(10s)
    expect health_of("a") == "a waiting 1 0"
    expected = match each(0..4) {
      0 => {
        for name in ["b", "c"] { expect remove(name) == "OK\n" }
        "a connected 1 3"
      }
      1 => {
        expect join("a again", "a") == "OK 1 2\n"
        "a connected 1 3"
      }
      2 => {
        close("a")
        "a disconnected 1 3"
      }
      else => {
        expect remove("a") == "OK\n"
        "a removed - -"
      }
    }

    wait(3s)
    expect health_of("a") == expected
  })
}
