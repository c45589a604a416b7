// Handles a new connection: it checks who is calling, and hands over to the loop for that role.
import net
import tasks
import server/auth_throttle
import server/config
import server/listener
import ./budget { Room }
import ./checkpoints { Store }
import ./lobby
import ./operators
import ./protocol
import ./training { Name }
import ./workers
import ./hub

pub data Access { workers: config.Tokens, operators: config.Tokens }

// A worker is silent while it computes a gradient, which may take hours.
const signed_in_idle_timeout = 24h

pub const options: listener.Options = listener.Options {
  read_timeout: 60s,
  shutdown_timeout: 4s,
  memory_per_connection: budget.memory_per_connection,
  // One removal may apply as many gradients as memory holds, and mustn't be stopped partway.
  limits: tasks.Limits { cpu: :per_slice(10m) },
}

// The latest token that was checked is in this table, under this name.
spec fn is_signed_in(name: Str, tokens: config.Tokens) -> Bool {
  last auth_throttle.verify_token_text(_, _, checked) returned :valid(owner)
    and owner == name
    and identical(checked, tokens)
}

// The listener can't end it to make room, unless someone has signed in on a later connection.
spec fn keeps_place_while_latest(connection: listener.Connection) -> Bool {
  connection.evict_when_full == :never
    or listener.Connection.wait_for_input_or returned :condition_met
}

// A line that isn't a request ends the connection, since the client may be speaking some other
// protocol. So does a wrong token.
pub fn handle_connection(
  edit connection: listener.Connection,
  access: Access,
  store: Store,
  room: Room,
) {
  // Only a worker's own token lets a connection act under its name.
  claim before workers.serve(_, name) { is_signed_in(name, access.workers) }

  // Only an operator's token lets it watch, remove or checkpoint.
  claim before operators.serve(_, name, _, _) { is_signed_in(name, access.operators) }
  claim never uses hub.Hub except [workers.serve, operators.serve]
  claim never uses files except [operators.serve]

  // A worker's or an operator's latest connection keeps its place. The listener only evicts from a
  // read, so these cover each one after the sign-in.
  claim before listener.Connection.read_line(reader, _) {
    not sign_in called or keeps_place_while_latest(reader)
  }

  claim before listener.Connection.read_exact(reader, _) { keeps_place_while_latest(reader) }
  claim before listener.Connection.peek(reader, _) { keeps_place_while_latest(reader) }

  connection.mark_idle()
  line = lobby.read_first_line(edit connection)
  greeting = protocol.parse_greeting(line) else return connection.send("ERR bad_request\n")
  match greeting {
    :worker(token) => {
      name = sign_in(edit connection, token, access.workers) else return
      workers.serve(edit connection, Name.of(name) else panic("main checks the workers' names"))
    }
    :operator(token) => {
      name = sign_in(edit connection, token, access.operators) else return
      operators.serve(edit connection, name, store, room)
    }
  }
}

// Returns the name of the token's owner, or tells the client why not.
fn sign_in(edit connection: listener.Connection, token: Str, tokens: config.Tokens) -> Text? {
  match auth_throttle.verify_token_text(connection.socket, token, tokens) {
    :valid(name) => {
      connection.idle_timeout = signed_in_idle_timeout
      connection.evict_when_full = :never  // By default, a slow request may be evicted.
      return name
    }
    :invalid => connection.send("ERR denied\n")
    :try_later => connection.send("ERR try_later\n")
  }

  none
}

// The listener calls this whenever a connection ends, unless handle_connection returned normally.
pub fn send_goodbye(socket: net.Conn, reason: listener.EndReason) {
  match reason {
    :full => _ = Net.write(socket, "ERR try_later\n")
    :too_long => _ = Net.write(socket, "ERR bad_request\n")
    :draining | :idle | :stopped(_) | :closed | :aborted => {}
  }
}
