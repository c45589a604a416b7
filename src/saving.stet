// Takes a checkpoint, when an operator asks for one and when the server is stopped.
import logging
import server/config
import server/listener
import server/slots
import ./budget
import ./checkpoints { Overflowed, Store }
import ./hub { Hub }
import ./refusal { Refusal }

// Returns the number of the version that was saved. At a stop there's no operator.
fn save_and_log(store: Store, operator: Str?) -> Int {
  number = checkpoints.save_newest(store)
  var fields: List<(LogLine, LogLine)> = [("version", "{number}")]
  if operator is some(name) { fields.push(("operator", "{name}")) }
  logging.info("checkpoint saved", fields)
  number
}

// ## For an operator

const max_wait = 60s

// Returns the number of the version that was saved. `room` is how many connections may be in here.
pub fn save_in_turn(
  edit connection: listener.Connection,
  store: Store,
  operator: Str,
  room: Int,
) -> Int {
  claim if succeeds {
    last checkpoints.save_newest returned number and result == number
  }

  // That would make workers' requests wait behind this one for the disk.
  claim never uses listener.Connection.reserve_memory

  connection.flush()  // Earlier replies don't wait for this one.

  // A connection that's waiting can't make way, so without room it's turned away at once.
  waiting = slots.Limit { name: "checkpoints asked for", max_per_key: room }
  slots.try_run(waiting, budget.all_operators, () => save_when_free(store, operator))
    else fail listener.EndReason.full
}

// Checkpoints go one at a time, since the budget only has memory for one.
fn save_when_free(store: Store, operator: Str) -> Int {
  slots.run_when_free("checkpoints", () => 1, max_wait, () => save_or_refuse(store, operator))
    else fail listener.EndReason.full
}

fn save_or_refuse(store: Store, operator: Str) -> Int {
  save_and_log(store, operator) catch failure {
    if failure is Overflowed(_) { fail Refusal.overflow }
    logging.error("checkpoint failed", [("reason", "{failure}")])
    fail Refusal.not_saved
  }
}

// ## At a stop

// Call this once nothing can change the version any more.
pub fn save_at_stop(store: Store) {
  // It only succeeds if there has been no training, or if the newest version is in the folder.
  claim if succeeds {
    checkpoints.save_newest returned _
      or last Hub.version returned version
        and (version.number == 0
          or last checkpoints.is_saved(_, number) returned true and number == version.number)
  }

  claim never uses Hub except [Hub.version, Hub.last_saved, Hub.note_saved]

  number = Hub.version().number
  if number == 0 { return }
  {
    if not checkpoints.is_saved(store, number) { _ = save_and_log(store, none) }
  } catch failure {
    fail config.exit_error(1, "version {number} wasn't saved: {failure}")
  }
}
