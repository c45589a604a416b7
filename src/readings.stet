// Answers an operator's PARAMETERS. Each such reading holds a copy of the parameters for as long as
// its client takes, and an operator may have many connections. So they take turns, since the
// listener alone would let them fill memory that training is going to need.
import server/listener
import server/slots
import ./hub { Hub }
import ./refusal { Refusal }
import ./vectors { Format }

// This many readings fit beside training, even in the least memory that the server starts with.
pub const least_room = 2

const max_wait = 60s

// A client that stalls in the last place keeps the other readings waiting, so it gets less time.
const last_place_write_timeout = 3s

// `room` is how many readings may be sent at once.
pub fn send_in_turn(edit connection: listener.Connection, format: Format, room: Int) {
  // It sends the number and the parameters of one version from the hub, and nothing else.
  claim before listener.Connection.send(_, bytes) {
    last Hub.version returned version
      and if listener.Connection.send.calls.size == 0 {
        bytes == "OK {version.number} {version.parameters.size * format.width}\n".bytes
      } else {
        vectors.holds_rounded(bytes, format, version.parameters.value)
      }
  }

  claim before Hub.version { listener.Connection.send never called }
  claim if succeeds { listener.Connection.send.calls.size == 2 }

  // It changes nothing.
  claim never uses Hub except [Hub.version]
  claim never uses files

  all_but_last = slots.Limit { name: "readings but the last", max_per_key: room - 1 }
  connection.flush()  // Earlier replies don't wait for this one.
  slots.run_when_free("readings", () => room, max_wait, () => {
    slots.try_run(all_but_last, "", () => send_newest(edit connection, format, none))
      else send_newest(edit connection, format, last_place_write_timeout)
  }) else fail listener.EndReason.full
}

fn send_newest(edit connection: listener.Connection, format: Format, write_timeout: Duration?) {
  size = Hub.version().parameters.size
  connection.reserve_memory(size * format.width)
  (number, bytes) = encode_newest(format)

  connection.write_timeout = write_timeout
  connection.send("OK {number} {bytes.size}\n")
  connection.send(bytes)
  connection.write_timeout = none
}

// The version is let go of here, so that a slow reader doesn't hold it as well as its bytes.
fn encode_newest(format: Format) -> (Int, List<u8>) {
  version = Hub.version()
  (version.number, vectors.encode(version.parameters.value, format) else fail Refusal.overflow)
}
