// What a worker or an operator gets for PARAMETERS. Unless a test says otherwise, the workers are a
// and b, s is 1 and the rate is 1.
import server/scenarios { checkpoint, count_files_containing, wait, write_bytes }
import ./clients {
  alive, join, parameters, pull, push, receive_version, remove, send, sign_in_operator, status,
}
import ./disk { write_initial }
import ./servers { Setup, start_server, tokens_of, with_machine, with_server }
import ./vectors { Format }

const usual: Setup = Setup { worker_tokens: tokens_of("a b"), rate: 1.0 }

// Only the operator signs in.
fn starting_from(values: [F32], scenario: fn()) {
  with_machine(() => {
    write_initial(values)
    start_server(Setup { ..usual, options: "--initial initial" })
    scenario()
  })
}

// Takes worker a to clock 2, which is past the bound until b pushes.
fn push_past_bound() {
  for clock in 0..2 { expect push("a", clock, [2.0, 4.0]) == "OK {clock + 1}\n" }
}

// ## What's read

test "an operator reads the parameters in either format, and leaves no trace" with scenarios {
  starting_from([1.5, -2.0], () => {
    since = checkpoint()
    expect parameters("ann") == "OK 0 8 [1.5, -2]"
    expect parameters("ann", :f16) == "OK 0 4 [1.5, -2]"
    expect count_files_containing("SSP1") == 0
    expect since.log_lines() == []
  })
}

test "workers and operators read the newest version, and change nothing" with scenarios {
  with_server(usual, () => {
    expect push("a", 0, [2.0, 4.0]) == "OK 1\n"
    expect parameters("a") == "OK 0 8 [0, 0]"
    expect push("b", 0, [4.0, 8.0]) == "OK 1\n"
    before = status()
    since = checkpoint()
    for reader in ["a", "b", "ann"] {
      expect parameters(reader) == "OK 1 8 [-3, -6]"
      expect parameters(reader, :f16) == "OK 1 4 [-3, -6]"
    }

    expect status() == before
    expect since.log_lines() == []
    expect push("a", 1, [2.0, 4.0]) == "OK 2\n"
  })
}

test "a reading neither waits nor ends a pull's wait" with scenarios {
  with_server(usual, () => {
    push_past_bound()
    expect pull("a", 2) == ""
    for reader in ["ann", "b"] {
      expect clients.read_version(reader, "PARAMETERS f32\n", timeout: 10ms) == "OK 0 8 [0, 0]"
    }

    expect receive_version("a") == ""
    expect push("b", 0, [4.0, 8.0]) == "OK 1\n"
    expect receive_version("a") == "OK 1 8 [-3, -6]"
  })
}

test "a reading ends a worker's silence, until it has timed out" with scenarios {
  with_server(Setup { ..usual, options: "--worker-timeout 2" }, () => {
    push_past_bound()
    expect pull("a", 2) == ""
    for _ in 0..5 {
      expect parameters("b") == "OK 0 8 [0, 0]"
      wait(900ms)  // The request took the rest of the second.
    }

    expect receive_version("a") == ""
    wait(1980ms)
    expect receive_version("a") == "OK 2 8 [-4, -8]"
    expect parameters("b") == "ERR timed_out\n"
  })
}

test "a reading is in order among the replies around it" with scenarios {
  with_server(usual, () => {
    expect send("ann", "REMOVE b\nPARAMETERS f16\nSTATUS\n")
      == "OK\nOK 0 4\n\0\0\0\0OK 0 1\na 0 -\n"
  })
}

// The server's sends wait once 64 KB is unread, so most of this reply is sent after the pushes.
test "the bytes are the named version's, though clocks are applied meanwhile" with scenarios {
  size = 100_000
  with_server(Setup { ..usual, parameters: size }, () => {
    expect write_bytes("ann", "PARAMETERS f32\n", 0s).bytes().is_empty()
    wait(1s)
    for clock in 0..3 {
      for name in ["a", "b"] {
        expect push(name, clock, List.filled(size, F32(1))) == "OK {clock + 1}\n"
      }
    }

    expect clients.receive_version("ann") == "OK 0 400000 {List.filled(size, 0)}"
    expect parameters("ann") == "OK 3 400000 {List.filled(size, -3)}"
  })
}

test "a worker's reading is cut off only if that worker joins again" with scenarios {
  with_server(Setup { ..usual, parameters: 100_000 }, () => {
    for reader in ["a", "b", "ann"] {
      expect write_bytes(reader, "PARAMETERS f32\n", 0s).bytes().is_empty()
    }

    wait(1s)
    expect join("a again", "a") == "OK 0 100000\n"
    expect sign_in_operator("ann again") == "OK\n"
    whole = concat(["OK 0 400000\n", List.filled(400_000, u8(0))])
    for reader in ["b", "ann"] { expect write_bytes(reader, "", 1s).bytes() == whole }
    cut_off = write_bytes("a", "", 1s)
    expect cut_off.is_closed()
    expect cut_off.bytes().size < whole.size and whole.starts_with(cut_off.bytes())
  })
}

// ## Refusals

test "a worker that's past the bound is refused at once, until it's within it" with scenarios {
  with_server(usual, () => {
    push_past_bound()
    expect alive("a") == "OK\n"
    expect parameters("a", each(Format.all)) == "ERR too_far_ahead\n"
    expect push("b", 0, [4.0, 8.0]) == "OK 1\n"
    expect parameters("a") == "OK 1 8 [-3, -6]"
  })
}

test "a worker that's replaced or removed is refused as its ALIVE is" with scenarios {
  with_server(usual, () => {
    if each(false, true) { push_past_bound() }
    expect join("a again", "a").starts_with("OK")
    expect parameters("a") == "ERR replaced\n"
    expect remove("b") == "OK\n"
    expect parameters("b") == "ERR not_live\n"
    expect remove("a") == "OK\n"
    for connection in ["a", "a again", "b"] { expect parameters(connection) == alive(connection) }
  })
}

test "a parameter that's too large for the format leaves the connection open" with scenarios {
  starting_from([70_000.0, 1.0], () => {
    expect join("a", "a") == "OK 0 2\n"
    for reader in ["ann", "a"] {
      expect parameters(reader, :f16) == "ERR overflow\n"
      expect parameters(reader) == "OK 0 8 [70000, 1]"
    }
  })
}

test "PARAMETERS needs one known format, and a connection that has signed in" with scenarios {
  with_server(usual, () => {
    malformed = each("PARAMETERS\n", "PARAMETERS f64\n", "PARAMETERS f32 0\n")
    for (connection, request) in [("ann", malformed), ("a", malformed), ("x", "PARAMETERS f32\n")] {
      reply = write_bytes(connection, request, 1s)
      expect reply.bytes() == "ERR bad_request\n" and reply.is_closed()
    }
  })
}
