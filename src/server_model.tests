// What the server should reply to each request, from README.md, and a way to make the same request
// of the real one. A gradient is a value and its negation, so the two parameters mirror each other.
import server/scenarios { read_file_bytes, write_bytes_until }
import ./clients { push_request, token }
import ./slow_model { Model, Who }

// One of a worker's connections. Number 0 is the one that `with_server` opens.
pub data Client { who: Who, number: Int = 0 }

pub fn Client.connection(self) -> Text {
  if @number == 0 { @who.name } else { "{@who.name} {@number}" }
}

pub type Request =
  | join(Client)
  | pull(Client, clock: Int)
  | push(Client, clock: Int, value: Int)  // The value is also the loss.
  | alive(Client)
  | parameters(Client?)  // With no client, it's the operator's.
  | status
  | remove(Who)
  | checkpoint

// Returns none for an operator's request.
pub fn Request.client(self) -> Client? {
  match self {
    :join(client) | :pull(client, _) | :push(client, _, _) | :alive(client) => client
    :parameters(client) => client
    :status | :remove(_) | :checkpoint => none
  }
}

// ## The model

pub data ServerModel {
  training: Model,
  latest: Map<Who, Int> = Map(),  // the number of the connection that each worker joined on last
  losses: Map<Who, Int> = Map(),
  timed_out: Set<Who> = Set(),
}

// The state that `with_server` leaves.
pub fn ServerModel.new(staleness: Int) -> ServerModel {
  var model = ServerModel { training: Model { staleness, rate: 0.5 } }
  for who in Who.all { _ = model.answer(:join(Client { who })) }
  model
}

// Only the first `version_count` versions are left, and every worker is live at the last of them.
pub fn ServerModel.restart(edit self, version_count: Int) {
  @training = Model {
    staleness: @training.staleness,
    rate: @training.rate,
    versions: copy @training.versions[..version_count],
  }

  @losses.clear()
  @timed_out.clear()
  for who in Who.all { _ = @training.join(who) }
}

// Returns an empty reply for a pull that has to wait.
pub fn ServerModel.answer(edit self, request: Request) -> Text {
  version = @training.slowest()
  match request {
    :join(client) => {
      @latest[client.who] = client.number
      @timed_out.swap_remove(client.who)
      "OK {@training.join(client.who)} 2\n"
    }
    :pull(client, clock) => match @refusal(client, clock) {
      none => "OK {version} 8\n{@parameters()}"
      some("too_far_ahead") => ""
      some(reason) => "ERR {reason}\n"
    }
    :push(client, clock, value) => {
      if @refusal(client, clock) is some(reason) { return "ERR {reason}\n" }
      @training.push(client.who, clock, value)
      @losses[client.who] = value
      "OK {clock + 1}\n"
    }
    :alive(client) => @absence(client).map(reason => "ERR {reason}\n") else "OK\n"
    :parameters(reader) => {
      if reader is some(client) {
        if @absence(client) is some(reason) { return "ERR {reason}\n" }
        is_ahead = @training.clocks[client.who] > version + @training.staleness
        if is_ahead { return "ERR too_far_ahead\n" }
      }

      "OK {version} 8\n{@parameters()}"
    }
    :status => {
      lines = @training.clocks.map((who, clock) => {
        "{who.name} {clock} {@losses.get(who).map(loss => "{loss}") else "-"}\n"
      })

      "OK {version} {lines.size}\n{lines.sorted().join("")}"
    }
    :remove(who) => {
      if not @training.clocks.has(who) { return "ERR not_live\n" }
      @training.remove(who)
      @losses.swap_remove(who)
      "OK\n"
    }
    :checkpoint => "OK {version}\n{@parameters()}"
  }
}

pub fn ServerModel.time_out(edit self, who: Who) {
  _ = @answer(:remove(who))
  @timed_out.add(who)
}

fn ServerModel.absence(self, client: Client) -> Text? {
  if @latest.get(client.who) != client.number { return "replaced" }
  if @timed_out.has(client.who) { return "timed_out" }
  if @training.clocks.has(client.who) { none } else { "not_live" }
}

fn ServerModel.refusal(self, client: Client, clock: Int) -> Text? {
  if @absence(client) is some(reason) { return reason }
  if @training.clocks[client.who] != clock { return "wrong_clock" }
  if @training.allows(client.who, clock) { none } else { "too_far_ahead" }
}

fn ServerModel.parameters(self) -> List<F32> {
  first = @training.versions[@training.slowest()]
  [first, 0.0 - first]
}

// ## The real server

// Sends a request, and returns its reply in the model's form, or "" if none has come in time.
pub fn perform(request: Request, timeout: Duration) -> Text {
  exchange(request, timeout, match request {
    :join(client) => concat(["JOIN {token(client.who.name)}\n"])
    :pull(_, clock) => concat(["PULL {clock} f32\n"])
    :push(_, clock, value) => push_request(clock, [F32(value), F32(-value)], loss: F64(value))
    :alive(_) => concat(["ALIVE\n"])
    :parameters(_) => concat(["PARAMETERS f32\n"])
    :status => concat(["STATUS\n"])
    :remove(who) => concat(["REMOVE {who.name}\n"])
    :checkpoint => concat(["CHECKPOINT\n"])
  })
}

// Returns the reply to an earlier request, if it has been sent by now.
pub fn receive(request: Request) -> Text { exchange(request, 10ms, []) }

fn exchange(request: Request, timeout: Duration, bytes: [u8]) -> Text {
  connection = request.client()?.connection() else Text("ann")
  reply = write_bytes_until(connection, bytes, timeout, reply => reply.bytes().has('\n')).bytes()
  (line, some(rest)) = reply.cut('\n') else return reply.utf8_lossy()
  ["OK", version, ..] = line.utf8_lossy().words().list() else return reply.utf8_lossy()
  "{line.utf8_lossy()}\n" + match request {
    :pull(_, _) | :parameters(_) => "{floats_in(rest)}"
    :status => rest.utf8_lossy().lines().sorted().map(worker => "{worker}\n").join("")
    :checkpoint => {
      file = read_file_bytes("saved/version-{version}.checkpoint") else panic("it wasn't saved")
      "{floats_in(file[16..])}{rest.utf8_lossy()}"
    }
    :join(_) | :push(_, _, _) | :alive(_) | :remove(_) => rest.utf8_lossy()
  }
}

fn floats_in(bytes: [u8]) -> List<F32> {
  bytes.chunks(4).map(word => F32.from_bits(word.le32(0) else panic("a float is cut short")))
}
