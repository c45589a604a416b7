// Runs the server with room for only a few connections, to see which of them make way.
import tasks
import server/listener
import server/scenarios { close, set_disk_fault, wait, write_bytes }
import ./clients { push_request, send, token }
import ./main
import ./servers { Setup, tokens_of }
import ./talk

const room = 6

// An operator has the name of a worker, and is someone else all the same.
table Person   | greeting: Str | secret: Str  | welcome: Str {
  worker_a     | "JOIN"        | "a"          | "OK 0 2\n"
  worker_b     | "JOIN"        | "b"          | "OK 0 2\n"
  operator_a   | "OPERATOR"    | "operator-a" | "OK\n"
  operator_ann | "OPERATOR"    | "ann"        | "OK\n"
}

fn small_main() -> u8 {
  main.run(listener.Options { ..talk.options, max_connections: room }) catch e { panic("{e}") }
  0
}

fn with_small_server(scenario: fn()) {
  setup = Setup {
    worker_tokens: tokens_of("a b"),
    operator_tokens: "a:{token("operator-a")},ann:{token("ann")}",
    staleness: 0,
  }

  settings = setup.settings()
  scenarios.run(small_main, settings: settings.map(setting => setting[..]), scenario)
}

// Returns false if the server is full.
fn try_to_sign_in(connection: Str, person: Person) -> Bool {
  reply = send(connection, "{person.greeting} {token(person.secret)}\n")
  expect reply == person.welcome or reply == "ERR try_later\n"
  reply == person.welcome
}

// The server has nothing to say to a connection that's between requests, even when it closes it.
fn has_made_way(connection: Str) -> Bool {
  reply = write_bytes(connection, "", 1ms)
  expect reply.bytes().is_empty()
  reply.is_closed()
}

const first_status = "OK 0 2\na 0 -\nb 0 -\n"

// Ann signs in again and again, more slowly than silent connections make way, until every one
// that could make way has done so.
fn poll_for_a_while() {
  for _ in 0..2 * room {
    expect try_to_sign_in("poll at {Clock.now()}", :operator_ann)
    wait(2s)
  }
}

// ## Requests in progress

test "a connection doesn't make way while it waits for a reply, but does after it" with scenarios {
  with_small_server(() => {
    for connection in ["earlier", "later"] { expect try_to_sign_in(connection, :operator_ann) }
    set_disk_fault(:slow(1m))
    expect send("earlier", "STATUS\nCHECKPOINT\n") == first_status
    poll_for_a_while()
    expect write_bytes("earlier", "", 1h).bytes() == "OK 0\n"
    poll_for_a_while()
    expect has_made_way("earlier")
  })
}

test "an operator's connection doesn't make way partway through a request" with scenarios {
  with_small_server(() => {
    expect try_to_sign_in("earlier", :operator_ann)
    if each(false, true) { expect try_to_sign_in("later", :operator_ann) }
    wait(10s)
    expect send("earlier", "STA") == ""
    poll_for_a_while()
    expect send("earlier", "TUS\n") == first_status
  })
}

test "a latest connection keeps its place however slowly its request arrives" with scenarios {
  with_small_server(() => {
    (person, request, reply) = each(
      (Person.worker_a, push_request(0, [2.0, 4.0]), "OK 1\n"),
      (Person.operator_a, concat(["STATUS\n"]), first_status),
    )
    expect try_to_sign_in("slow", person)
    for byte in request[..request.size - 1] {
      expect send("slow", [byte]) == ""
      poll_for_a_while()
    }

    expect send("slow", request[request.size - 1..]) == reply
  })
}

test "a request that races a newcomer is answered, or else isn't carried out" with scenarios {
  with_small_server(() => {
    expect try_to_sign_in("earlier", :operator_ann)
    wait(10s)
    for person in Person.all { expect try_to_sign_in(person.name, person) }
    wait(10s)
    expect try_to_sign_in("the last place", :worker_a)
    (reply, _) = simulate(
      only: [],
      () => tasks.all(
        () => send("earlier", "REMOVE b\n"),
        () => try_to_sign_in("newcomer", :operator_a),
      ),
    )

    expect (reply, send("operator_ann", "STATUS\n")) is ("OK\n", "OK 0 1\na 0 -\n")
      | ("", "OK 0 2\na 0 -\nb 0 -\n")
  })
}

type CheckpointCount = Int where 1 <= it <= 2 * room

test "however many checkpoints wait for the disk, workers get in and are answered at once" (
  count: CheckpointCount,
  hangs: Bool,
) with scenarios {
  with_small_server(() => {
    set_disk_fault(if hangs { :stalled("saved") } else { :slow(20s) })
    for index in 0..count {
      if try_to_sign_in("checkpoint {index}", :operator_ann) {
        expect send("checkpoint {index}", "CHECKPOINT\n") is "" | "ERR try_later\n"
      }
    }

    wait(3s)
    for person in [Person.worker_a, :worker_b] { expect try_to_sign_in(person.name, person) }
    expect try_to_sign_in("takeover", :worker_a)
    for connection in ["takeover", "worker_b"] {
      expect clients.pull(connection, 0) == "OK 0 8 [0, 0]"
      expect clients.push(connection, 0, [2.0, 4.0]) == "OK 1\n"
    }
  })
}

// ## Drawn steps

type Slot = Int where 0 <= it < room
type Burst = Int where 1 <= it <= room
type Pause = Int where 1 <= it <= 12

type Step =
  | sign_in(Person, Burst)  // on that many new connections, which are left open
  | request(Slot)
  | hang_up(Slot)
  | pause(seconds: Pause)

type Steps = List<Step> where it.size <= 24

// A connection that has signed in and is still open.
data Caller {
  connection: Text,
  person: Person,
  spoke_at: MonotonicTime,
  outdated_at: MonotonicTime? = none,  // when its person signed in on a later connection
}

// "About 5 seconds" is from 4 to 6, and may count from when the later connection signed in.
fn Caller.may_make_way(self) -> Bool {
  @outdated_at is not none and Clock.monotonic() - @spoke_at >= 4s
}

fn Caller.must_make_way(self) -> Bool {
  @outdated_at is some(outdated_at) and Clock.monotonic() - max(@spoke_at, outdated_at) >= 6s
}

type Crowd { callers: List<Caller> = [], attempts: Int = 0 }

fn Crowd.sign_in(edit self, person: Person) {
  @attempts += 1
  connection = "connection {@attempts}"
  was_full = @callers.size == room
  must_get_in = not was_full or @callers.any(caller => caller.must_make_way())
  got_in = try_to_sign_in(connection, person)
  expect got_in or not must_get_in

  closed = @callers.filter(caller => has_made_way(caller.connection))
  expect closed.size == if was_full and got_in { 1 } else { 0 }
  expect closed.all(caller => caller.may_make_way())
  @callers.retain(caller => not closed.has(caller))
  if not got_in { return close(connection) }

  now = Clock.monotonic()
  for edit caller in @callers {
    if caller.person == person and caller.outdated_at is none { caller.outdated_at = now }
  }

  @callers.push(Caller { connection, person, spoke_at: now })
}

fn Caller.make_request(edit self) {
  if @person is :operator_a | :operator_ann {
    expect send(@connection, "STATUS\n") == first_status
  } else {
    expect clients.pull(@connection, 0)
      == if @outdated_at is none { "OK 0 8 [0, 0]" } else { "ERR replaced\n" }
  }

  @spoke_at = Clock.monotonic()
}

fn Crowd.take_step(edit self, step: Step) {
  match step {
    :sign_in(person, count) => for _ in 0..count { @sign_in(person) }
    :request(slot) => if edit @callers.get(slot) is some(caller) { caller.make_request() }
    :hang_up(slot) => if slot < @callers.size {
      close(@callers.remove(slot).connection)
      wait(10ms)
    }
    :pause(seconds) => wait(1s * seconds)
  }
}

test "silent connections keep nobody out, and only earlier ones make way" (steps: Steps)
    with scenarios {
  with_small_server(() => {
    var crowd = Crowd {}
    for step in steps { crowd.take_step(step) }

    // Whatever has been left open, everyone gets in.
    for person in Person.all {
      wait(6s)
      crowd.sign_in(person)
      expect crowd.callers.last()?.connection == "connection {crowd.attempts}"
    }

    for edit caller in crowd.callers { caller.make_request() }
  })
}
