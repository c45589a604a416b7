// Serves an operator who has signed in.
import logging
import server/listener
import ./budget { Room }
import ./checkpoints { Store }
import ./hub { Health, Hub, Status, Visit }
import ./progress
import ./protocol
import ./readings
import ./refusal { Refusal }
import ./saving
import ./training { Name }
import ./transfer

// The reply is a refusal, or it comes from doing what the latest request asked.
spec fn answers_request(reply: [u8]) -> Bool {
  reply.starts_with("ERR ")
    or last protocol.parse_operator_request(_) returned some(request) and match request {
      :status => last status_reply(_) returned text and reply == text.bytes
      :health => last health_reply(_) returned text and reply == text.bytes
      :remove(worker) => last Hub.remove(removed) returned _ and removed == worker
      :checkpoint => last saving.save_in_turn returned number and reply == "OK {number}\n".bytes
      :parameters(format) =>
        last Hub.version returned version and transfer.is_part(reply, version, format)
    }
}

pub fn serve(edit connection: listener.Connection, operator: Str, store: Store, room: Room) {
  // An operator can't act as a worker.
  claim never uses Hub except [
    Hub.begin_visit,
    Hub.is_latest_visit,
    Hub.status,
    Hub.health,
    Hub.remove,
    Hub.version,
    Hub.note_saved,
  ]

  // The first reply is to the greeting.
  claim before listener.Connection.send(_, reply) {
    not protocol.parse_operator_request called or answers_request(reply)
  }

  // A worker is only removed when the operator has just asked for that.
  claim before Hub.remove(worker) {
    last protocol.parse_operator_request(_) returned some(:remove(asked)) and worker == asked
  }

  visit = Hub.begin_visit(operator)
  logging.info("operator signed in", [("operator", "{operator}")])
  connection.send("OK\n")
  loop {
    connection.mark_idle()  // A shutdown doesn't wait for a connection that is between requests.
    wait_for_request(edit connection, visit)
    line = connection.read_line(protocol.max_line_size)
    request = protocol.parse_operator_request(line) else return connection.send("ERR bad_request\n")
    reply = match request {
      :status => status_reply(Hub.status())
      :health => health_reply(Hub.health(Clock.monotonic()))
      :remove(worker) => remove(worker, operator)
      :checkpoint => {
        number = saving.save_in_turn(edit connection, store, operator, room.checkpoints)
        "OK {number}\n"
      }
      :parameters(format) => {
        readings.send_in_turn(edit connection, format, room.readings)
        continue
      }
    } catch Refusal(reason) {
      "ERR {reason.name}\n"
    }

    connection.send(reply)
  }
}

// Once its operator has signed in again, a connection gives up its place if the server is full. It
// only does so during this wait, so a request that has begun gets its reply.
fn wait_for_request(edit connection: listener.Connection, visit: Visit) {
  timeout = connection.idle_timeout
  deadline = Clock.monotonic() + timeout
  match connection.wait_for_input_or(
    visit.next_sign_in(),
    timeout,
    () => not Hub.is_latest_visit(visit),
  ) {
    :input => {}
    :timed_out => fail listener.EndReason.idle
    :condition_met => {
      // The listener never evicts from the wait above, so the rest of it is spent in a read.
      connection.idle_timeout = deadline - Clock.monotonic()
      connection.evict_when_full = :any_idle
      _ = connection.peek(1)
      connection.idle_timeout = timeout
      connection.evict_when_full = :never
    }
  }
}

fn remove(worker: Name, operator: Str) -> Text {
  progress.log_removal(worker, operator, Hub.remove(worker))
  "OK\n"
}

fn status_reply(status: Status) -> Text {
  var reply = "OK {status.version} {status.workers.size}\n"
  for worker in status.workers {
    loss = worker.loss.map(loss => "{loss}") else "-"
    reply.add("{worker.name} {worker.clock} {loss}\n")
  }

  reply
}

fn health_reply(health: Health) -> Text {
  var reply = "OK {health.version} {health.workers.size}\n"
  for (name, worker) in health.workers {
    reply.add(match worker {
      :live(link, clock, silence) => "{name} {link.name} {clock} {silence.seconds()}\n"
      :timed_out => "{name} timed_out - -\n"
      :removed => "{name} removed - -\n"
    })
  }

  reply
}
