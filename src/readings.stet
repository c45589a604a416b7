// Answers an operator's PARAMETERS. Each such reading holds a copy of the parameters for as long as
// its client takes, and an operator may have many connections. So they take turns, since the
// listener alone would let them fill memory that training is going to need.
import server/listener
import server/slots
import ./budget
import ./hub { Hub }
import ./transfer
import ./vectors { Format }

const max_wait = 60s

// A client that stalls in the last place keeps the other readings waiting, so it gets less time.
const last_place_write_timeout = 3s

// `room` is how many readings may be sent at once.
pub fn send_in_turn(edit connection: listener.Connection, format: Format, room: Int) {
  // It sends the number and the parameters of one version from the hub, and nothing else.
  claim before listener.Connection.send(_, bytes) {
    last Hub.version returned version and transfer.is_next_part(bytes, version, format)
  }

  claim before Hub.version { listener.Connection.send never called }
  claim if succeeds { listener.Connection.send.calls.size == 2 }

  // It changes nothing.
  claim never uses Hub except [Hub.version]
  claim never uses files

  all_but_last = slots.Limit { name: "readings but the last", max_per_key: room - 1 }
  connection.flush()  // Earlier replies don't wait for this one.
  slots.run_when_free("readings", () => room, max_wait, () => {
    slots.try_run(
      all_but_last,
      budget.all_operators,
      () => send_newest(edit connection, format, none),
    ) else send_newest(edit connection, format, last_place_write_timeout)
  }) else fail listener.EndReason.full
}

fn send_newest(edit connection: listener.Connection, format: Format, write_timeout: Duration?) {
  size = Hub.version().parameters.size
  connection.reserve_memory(size * format.width)
  reply = encode_newest(format)

  connection.write_timeout = write_timeout
  reply.send(edit connection)
  connection.write_timeout = none
}

// The version is let go of here, so that a slow reader doesn't hold it as well as its bytes.
fn encode_newest(format: Format) -> transfer.Reply { transfer.encode(Hub.version(), format) }
