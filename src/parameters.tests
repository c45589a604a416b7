// PARAMETERS, through the real main. Unless a test says otherwise, the workers are a and b, s is 1
// and the rate is 1.
import server/scenarios { checkpoint, count_files_containing, wait, write_bytes, write_file }
import ./clients { join, parameters, push, restart_with, send, token, with_server }
import ./vectors

const usual: Text = "--staleness 1 --learning-rate 1 WORKER_TOKENS=a:{token("a")},b:{token("b")}"

// Only the operator signs in.
fn starting_from(values: [F32], scenario: fn()) {
  with_server(() => {
    write_file("initial", vectors.encode(values, :f32) else panic("they're finite"))
    restart_with("{usual} --initial initial")
    scenario()
  })
}

fn with_both_joined(options: Str = "", size: Int = 2, scenario: fn()) {
  with_server(() => {
    restart_with("{usual} --parameters {size} {options}")
    for name in ["a", "b"] { expect join(name, name) == "OK 0 {size}\n" }
    scenario()
  })
}

// ## What's read

test "an operator reads the parameters in either format, and leaves no trace" with scenarios {
  starting_from([1.5, -2.0], () => {
    since = checkpoint()
    expect parameters("ann") == "OK 0 8 [1.5, -2]"
    expect parameters("ann", :f16) == "OK 0 4 [1.5, -2]"
    expect count_files_containing("SSP1") == 0
    expect since.log_lines() == []
  })
}

test "a reading is in order among the replies around it" with scenarios {
  with_both_joined(() => {
    expect send("ann", "REMOVE b\nPARAMETERS f16\nSTATUS\n")
      == "OK\nOK 0 4\n\0\0\0\0OK 0 1\na 0 -\n"
  })
}

// The server's sends wait once 64 KB is unread, so most of this reply is sent after the pushes.
test "the bytes are the named version's, though clocks are applied meanwhile" with scenarios {
  size = 100_000
  with_both_joined(size: size, () => {
    expect write_bytes("ann", "PARAMETERS f32\n", 0s).bytes().is_empty()
    wait(1s)
    for clock in 0..3 {
      for name in ["a", "b"] {
        expect push(name, clock, List.filled(size, F32(1))) == "OK {clock + 1}\n"
      }
    }

    expect clients.receive_version("ann") == "OK 0 400000 {List.filled(size, 0)}"
    expect parameters("ann") == "OK 3 400000 {List.filled(size, -3)}"
  })
}

// ## Refusals

test "a parameter that's too large for the format leaves the connection open" with scenarios {
  starting_from([70_000.0, 1.0], () => {
    expect parameters("ann", :f16) == "ERR overflow\n"
    expect parameters("ann") == "OK 0 8 [70000, 1]"
  })
}

test "PARAMETERS needs one known format, and a connection that has signed in" with scenarios {
  with_both_joined(() => {
    malformed = each("PARAMETERS\n", "PARAMETERS f64\n", "PARAMETERS f32 0\n")
    for (connection, request) in [("ann", malformed), ("stranger", "PARAMETERS f32\n")] {
      reply = write_bytes(connection, request, 1s)
      expect reply.bytes() == "ERR bad_request\n" and reply.is_closed()
    }
  })
}
