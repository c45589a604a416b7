// Keeps a run's training when the server is stopped.
import logging
import server/config
import ./checkpoints { Store }
import ./hub { Hub }
import ./refusal { Refusal }

// Call this once nothing can change the version any more.
pub fn save(store: Store) {
  // It only succeeds if there has been no training, or if the newest version is in the folder.
  claim if succeeds {
    checkpoints.save_newest returned _
      or last Hub.version returned version
        and (version.number == 0
          or last checkpoints.is_saved(_, number) returned true and number == version.number)
  }

  claim never uses Hub except [Hub.version, Hub.last_saved, Hub.note_saved]

  number = Hub.version().number
  if number == 0 { return }
  {
    if checkpoints.is_saved(store, number) { return }
    saved = checkpoints.save_newest(store)
    logging.info("checkpoint saved", [("version", "{saved}")])
  } catch failure {
    reason: LogLine = if failure is Refusal(:overflow) {
      "the parameters overflowed"
    } else {
      "{failure}"
    }

    fail config.exit_error(1, "version {number} wasn't saved: {reason}")
  }
}
