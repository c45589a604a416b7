// Records a training run's progress in the log.
import logging
import ./timeouts { Overdue }
import ./training { AppliedClock, Removal }

pub fn log_push(worker: Str, clock: Int, loss: F64, applied: [AppliedClock]) {
  logging.info("gradient pushed", [
    ("worker", "{worker}"),
    ("clock", "{clock}"),
    ("loss", "{loss}"),
  ])
  log_applied(applied)
}

pub fn log_removal(worker: Str, operator: Str, removal: Removal) {
  logging.warn("worker removed", [
    ("worker", "{worker}"),
    ("clock", "{removal.clock}"),
    ("dropped_gradients", "{removal.dropped_gradients}"),
    ("operator", "{operator}"),
  ])
  log_applied(removal.applied)
}

pub fn log_time_out(worker: Overdue, applied: [AppliedClock]) {
  logging.warn("worker timed out", [
    ("worker", "{worker.name}"),
    ("clock", "{worker.clock}"),
    ("silence", "{worker.silence.seconds()}"),
  ])
  log_applied(applied)
}

pub fn log_kept(worker: Overdue, min_workers: Int) {
  logging.warn("only --min-workers keeps a silent worker live", [
    ("worker", "{worker.name}"),
    ("clock", "{worker.clock}"),
    ("minimum", "{min_workers}"),
  ])
}

fn log_applied(clocks: [AppliedClock]) {
  for applied in clocks {
    logging.info("clock applied", [
      ("clock", "{applied.clock}"),
      ("gradients", "{applied.averages.gradient_count}"),
      ("mean_loss", "{applied.averages.loss}"),
      ("mean_gradient_norm", "{applied.averages.gradient_norm}"),
    ])
  }
}
