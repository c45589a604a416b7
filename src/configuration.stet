// The server's settings, from its command line and its environment.
import cli
import net
import server/config
import ./descent { LearningRate }
import ./talk { Access }
import ./timeouts { Policy }
import ./tokens
import ./training { Staleness }
import ./vectors { VectorSize }

pub type TimeoutSeconds = Int where 1 <= it <= 86_400

// Holds a model's parameters while workers train it. WORKER_TOKENS and OPERATOR_TOKENS each list
// NAME:TOKEN pairs, with commas between them. A token has at least 16 bytes.
pub data Options is cli.Cli {
  listen: net.Address,  // where workers and operators connect
  parameters: VectorSize,  // how many parameters the model has
  staleness: Staleness,  // how many clocks a worker may run ahead of the slowest
  learning_rate: LearningRate,  // what each clock's mean gradient is multiplied by
  checkpoints: cli.File,  // the folder to save checkpoints in, and to resume from
  initial: cli.File?,  // 32-bit floats to start from, in place of zeros, if there's no checkpoint
  worker_timeout: TimeoutSeconds?,  // seconds that a silent worker may hold the others back
  min_workers: Int?,  // the fewest live workers that a time-out leaves, by default half of them
}

pub fn read_access() -> Access {
  workers = tokens.read("WORKER_TOKENS")
  operators = tokens.read("OPERATOR_TOKENS")
  if workers.overlaps(operators) {
    fail config.invalid("WORKER_TOKENS", "has an operator's token")
  }

  Access { workers, operators }
}

// Returns none if nobody is to time out.
pub fn read_policy(options: Options, worker_count: Size) -> Policy? {
  seconds = options.worker_timeout else {
    if options.min_workers is none { return none }
    fail config.invalid("--min-workers", "needs --worker-timeout")
  }

  min_workers = options.min_workers else worker_count.ceil_div(2)
  if not (1 <= min_workers <= worker_count) {
    fail config.invalid(
      "--min-workers",
      "has to be from 1 to {worker_count}, the number of workers",
    )
  }

  Policy { timeout: Duration.from_seconds(seconds), min_workers }
}
