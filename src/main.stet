// A stale-synchronous parameter server. README.md describes its settings and its protocol.
import cli
import file_changes
import io
import logging
import net
import serving
import server/config
import server/listener
import ./budget
import ./checkpoints
import ./configuration { Options }
import ./hub { Hub }
import ./lobby { Lobby }
import ./saving
import ./starting
import ./talk
import ./timeouts { Policy }
import ./tokens
import ./watchdog

// Apart from time-outs and the save at a stop, the only way to the shared state is through a
// connection, which has to sign in first.
claim never uses Hub except [talk.handle_connection, watchdog.run, saving.save_at_stop]

// No token is taken without a check of its size.
claim never uses config.tokens_from_env except [tokens.read]

// The exit code is 2 for a bad setting, and 1 for any other failure.
fn main() { run(talk.options) }

// The listener's options are a parameter so that tests can run a server with few connections.
pub fn run(listener_options: listener.Options) {
  // It only ends well after a save that began once the last connection had ended.
  claim if succeeds { serve returned _ }
  claim if succeeds {
    after serve(_, _, _, _) returned _ { saving.save_at_stop returned _ }
  }

  options = cli.read<Options>("parameter-server")
  access = configuration.read_access()
  worker_names = access.workers.names()
  policy = configuration.read_policy(options, worker_names.size)
  demand = budget.Demand {
    parameters: options.parameters,
    staleness: options.staleness,
    workers: worker_names.size,
    operators: access.operators.names().size,
  }

  room = budget.share_out(demand, listener_options.effective_max_connections())

  folder = io.Folder.open_or_create(options.checkpoints.path())
  _lock = folder.lock(0s) catch io.Error { reason: :busy, .. } {
    fail config.exit_error(1, "another server is using the folder of checkpoints")
  }

  // A crash during a checkpoint leaves a hidden file behind.
  _ = file_changes.remove_temps(options.checkpoints.path()) catch e {
    logging.warn("unfinished checkpoints weren't removed", [("reason", "{e}")])
  }

  training = starting.begin_training(options, folder, worker_names)
  store = checkpoints.Store { folder, path: options.checkpoints.path() }
  now = Clock.monotonic()
  with Hub = hub.State.new(training, now), Lobby = lobby.Callers.new(now) {
    serve(options.listen, listener_options, policy, connection => {
      talk.handle_connection(edit connection, access, store, room)
    })

    saving.save_at_stop(store)
  }
}

// Returns once the server has been told to stop, and every connection has ended.
fn serve(
  address: net.Address,
  options: listener.Options,
  policy: Policy?,
  handle: concurrent fn(edit listener.Connection) fails listener.EndReason,
) {
  _serving = serving.begin()
  socket = net.listen(address.host, address.port) catch e { fail config.exit_error(1, "{e}") }
  port = LocalPort.of_conn(socket) else panic("a TCP socket has a port")
  Console.line("listening on {address.line_with_port(port)}")
  match policy {
    none => listener.serve_on(socket, options, () => Net.accept(socket), handle, talk.send_goodbye)
    some(chosen) => listener.serve_on(
      socket,
      lobby.without_queue_timeout(options),
      () => lobby.accept(socket),
      handle,
      talk.send_goodbye,
      background: () => watchdog.run(chosen),
    )
  }
}
