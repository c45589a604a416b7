// A stale-synchronous parameter server. README.md describes its settings and its protocol.
import cli
import file_changes
import io
import logging
import net
import serving
import server/config
import server/listener
import ./budget
import ./checkpoints
import ./descent { LearningRate }
import ./hub { Hub }
import ./lobby { Lobby }
import ./stopping
import ./talk { Access }
import ./timeouts { Policy }
import ./tokens
import ./training { Name, Staleness, Training, Version }
import ./vectors { VectorSize }
import ./watchdog

// Apart from time-outs and the save at a stop, the only way to the shared state is through a
// connection, which has to sign in first.
claim never uses Hub except [talk.handle_connection, watchdog.run, stopping.save]

// No token is taken without a check of its size.
claim never uses config.tokens_from_env except [tokens.read]

type TimeoutSeconds = Int where 1 <= it <= 86_400

// Holds a model's parameters while workers train it. WORKER_TOKENS and OPERATOR_TOKENS each list
// NAME:TOKEN pairs, with commas between them. A token has at least 16 bytes.
data Options is cli.Cli {
  listen: net.Address,  // where workers and operators connect
  parameters: VectorSize,  // how many parameters the model has
  staleness: Staleness,  // how many clocks a worker may run ahead of the slowest
  learning_rate: LearningRate,  // what each clock's mean gradient is multiplied by
  checkpoints: cli.File,  // the folder to save checkpoints in, and to resume from
  initial: cli.File?,  // 32-bit floats to start from, in place of zeros, if there's no checkpoint
  worker_timeout: TimeoutSeconds?,  // seconds that a silent worker may hold the others back
  min_workers: Int?,  // the fewest live workers that a time-out leaves, by default half of them
}

fn read_access() -> Access {
  workers = tokens.read("WORKER_TOKENS")
  operators = tokens.read("OPERATOR_TOKENS")
  if workers.overlaps(operators) {
    fail config.invalid("WORKER_TOKENS", "has an operator's token")
  }

  Access { workers, operators }
}

// Returns none if nobody is to time out.
fn read_policy(options: Options, worker_count: Size) -> Policy? {
  seconds = options.worker_timeout else {
    if options.min_workers is none { return none }
    fail config.invalid("--min-workers", "needs --worker-timeout")
  }

  min_workers = options.min_workers else worker_count.ceil_div(2)
  if not (1 <= min_workers <= worker_count) {
    fail config.invalid(
      "--min-workers",
      "has to be from 1 to {worker_count}, the number of workers",
    )
  }

  Policy { timeout: Duration.from_seconds(seconds), min_workers }
}

fn first_version(options: Options, folder: io.Folder) -> Version {
  if checkpoints.load_newest(folder, options.parameters) is some(version) {
    logging.info("resuming from a checkpoint", [("version", "{version.number}")])
    return version
  }

  parameters = match options.initial {
    some(file) => read_parameters(file.path(), options.parameters)
    none => List.filled(options.parameters, F32(0))
  }

  Version { number: 0, parameters: Frozen.of(parameters) }
}

fn read_parameters(path: Path, size: VectorSize) -> List<F32> {
  bytes = io.read(path, max_bytes: 4 * size) catch e {
    if e.reason is :too_large {
      fail config.invalid("--initial", "has more than {4 * size} bytes")
    }

    fail config.invalid("--initial", "{e}")
  }

  if bytes.size != 4 * size {
    fail config.invalid("--initial", "has {bytes.size} bytes, and needs {4 * size}")
  }

  vectors.decode(bytes, :f32) else fail config.invalid("--initial", "has an infinity or a NaN")
}

// Every worker is live from the start, so that the first to connect waits for the others.
fn start_training(options: Options, version: Version, names: [Text]) -> Training {
  var training = Training.new(version, options.staleness, options.learning_rate)
  for text in names.sorted() {
    // The message leaves the text out, since it may be a token in the wrong place.
    name = Name.of(text) else fail config.invalid(
      "WORKER_TOKENS",
      "has a name that isn't up to 64 letters, digits, -, _ and .",
    )

    _ = training.join(name)
  }

  training
}

// The exit code is 2 for a bad setting, and 1 for any other failure.
fn main() { run(talk.options) }

// The listener's options are a parameter so that tests can run a server with few connections.
pub fn run(listener_options: listener.Options) {
  // It only ends well after a save that began once the last connection had ended.
  claim if succeeds { serve returned _ }
  claim if succeeds {
    after serve(_, _, _, _) returned _ { stopping.save returned _ }
  }

  options = cli.read<Options>("parameter-server")
  access = read_access()
  worker_names = access.workers.names()
  policy = read_policy(options, worker_names.size)
  demand = budget.Demand {
    parameters: options.parameters,
    staleness: options.staleness,
    workers: worker_names.size,
    operators: access.operators.names().size,
  }

  room = budget.share_out(demand, listener_options.effective_max_connections())

  folder = io.Folder.open_or_create(options.checkpoints.path())
  _lock = folder.lock(0s) catch io.Error { reason: :busy, .. } {
    fail config.exit_error(1, "another server is using the folder of checkpoints")
  }

  // A crash during a checkpoint leaves a hidden file behind.
  _ = file_changes.remove_temps(options.checkpoints.path()) catch e {
    logging.warn("unfinished checkpoints weren't removed", [("reason", "{e}")])
  }

  training = start_training(options, first_version(options, folder), worker_names)
  store = checkpoints.Store { folder, path: options.checkpoints.path() }
  now = Clock.monotonic()
  with Hub = hub.State.new(training, now), Lobby = lobby.Callers.new(now) {
    serve(options.listen, listener_options, policy, connection => {
      talk.handle_connection(edit connection, access, store, room)
    })

    stopping.save(store)
  }
}

// Returns once the server has been told to stop, and every connection has ended.
fn serve(
  address: net.Address,
  options: listener.Options,
  policy: Policy?,
  handle: concurrent fn(edit listener.Connection) fails listener.EndReason,
) {
  _serving = serving.begin()
  socket = net.listen(address.host, address.port) catch e { fail config.exit_error(1, "{e}") }
  port = LocalPort.of_conn(socket) else panic("a TCP socket has a port")
  Console.line("listening on {address.line_with_port(port)}")
  match policy {
    none => listener.serve_on(socket, options, () => Net.accept(socket), handle, talk.send_goodbye)
    some(chosen) => listener.serve_on(
      socket,
      lobby.keeping_everyone(options),
      () => lobby.accept(socket),
      handle,
      talk.send_goodbye,
      background: () => watchdog.run(chosen),
    )
  }
}
