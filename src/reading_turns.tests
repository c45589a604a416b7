// How operators' PARAMETERS take turns when memory is short. A simulated server never runs short,
// so these give its operators the least room.
import io
import server/listener
import server/scenarios { wait, write_bytes }
import ./budget { Room }
import ./checkpoints { Store }
import ./clients { send }
import ./hub { Hub }
import ./operators
import ./talk
import ./training { Training, Version }

// Every connection is an operator's, and a reading is too large to be sent unless it's being read.
fn tight_main() -> u8 {
  version = Version { number: 0, parameters: Frozen.of(List.filled(100_000, F32(0))) }
  folder = io.Folder.open_or_create("saved") catch e { panic("{e}") }
  store = Store { folder, path: "saved" }
  room = Room { readings: budget.least_readings, checkpoints: 1 }
  with Hub = hub.State.new(Training.new(version, 0, 1.0), Clock.monotonic()) {
    _ = listener.serve(
      "127.0.0.1",
      8090,
      talk.options,
      _ => {},
      connection => operators.serve(edit connection, "ann", store, room),
      talk.send_goodbye,
    )
  }

  0
}

fn whole() -> List<u8> { concat(["OK 0 400000\n", List.filled(400_000, u8(0))]) }

fn begin_reading(connection: Str, earlier_requests: Str = "") {
  expect send(connection, "STATUS\n") == "OK\nOK 0 0\n"
  expect write_bytes(connection, "{earlier_requests}PARAMETERS f32\n", 0s).bytes().is_empty()
  wait(10ms)
}

fn receive(connection: Str) -> List<u8> { write_bytes(connection, "", 10ms).bytes() }

test "a reading waits for a place, which only the last to stall has to give up" with scenarios {
  scenarios.run(tight_main, () => {
    for connection in ["first", "last"] { begin_reading(connection) }
    begin_reading("waiting", "STATUS\n")
    expect receive("waiting") == "OK 0 0\n"
    wait(2s)
    expect receive("waiting") == ""
    wait(2s)
    expect receive("waiting") == whole()
    expect write_bytes("last", "", 1s).is_closed()
    wait(50s)
    expect receive("first") == whole()
  })
}

test "a reading that gets no place within a minute ends with try_later" with scenarios {
  scenarios.run(tight_main, () => {
    for index in 0..30 { begin_reading("stalled {index}") }
    begin_reading("waiting")
    wait(59s)
    expect receive("waiting") == ""
    wait(2s)
    expect receive("waiting") == "ERR try_later\n"
  })
}
