// Simulates whole training runs, in which the clients all act at the same time.
import sim
import tasks
import server/scenarios { becomes_true, write_bytes_until }
import ./clients { pull, push_request, remove, status }
import ./servers { Setup, with_server }
import ./vectors

with scenarios, Witness = Sightings {}

const clocks_per_run = 5

// What the clients of a run have done and seen. It knows nothing of the server's state.
shared port Witness = Sightings { note_push, note_pull, note_removal, keeps_bound }

type Sightings {
  // Each live worker's clock. A push or a removal is noted before it's sent, so the server's
  // slowest clock is never above the lowest of these.
  clocks: Map<Text, Int> = Map.of_pairs([("a", 0), ("b", 0), ("c", 0)]),
  highest_pull: Int = 0,
}

fn Sightings.note_push(edit self, name: Str) {
  if @clocks.has(name) { @clocks.increment(name) }
}

fn Sightings.note_pull(edit self, clock: Int) { @highest_pull = max(@highest_pull, clock) }
fn Sightings.note_removal(edit self, name: Str) { @clocks.swap_remove(name) }

fn Sightings.keeps_bound(self, staleness: Int) -> Bool {
  @clocks.all((_, clock) => @highest_pull <= clock + staleness)
}

// Sends a request, and waits for as long as it takes to get a reply of this many bytes.
fn call(connection: Str, request: [u8], size: Int) -> List<u8> {
  write_bytes_until(connection, request, 5m, reply => reply.bytes().size >= size).bytes()
}

// Pulls and pushes for the first `clock_count` clocks. Returns each version that it got, as its
// number and its parameters.
fn work(name: Str, clock_count: Int, share: F32, pause: Duration) -> List<(Int, List<F32>)> {
  var versions = List<(Int, List<F32>)>()
  for clock in 0..clock_count {
    (line, rest) = call(name, "PULL {clock} f16\n", "OK 0 4\n".size + 4).cut('\n')
    number = line.words().get(1)?.to_int() else panic("the pull was refused")
    Witness.note_pull(clock)
    versions.push((number, vectors.decode(rest else [], :f16) else panic("it isn't finite")))

    _ = tasks.sleep(pause)
    Witness.note_push(name)
    reply = call(name, push_request(clock, [share, F32(clock)], :f16), "OK 0\n".size)
    expect reply == "OK {clock + 1}\n"
  }

  versions
}

// Workers a, b and c push 6, 12 and 36 for the first parameter, so a gradient that's lost or
// counted twice changes the mean. They push their clock for the second, which shows one that's
// misplaced.
fn expect_bound_and_right_versions(staleness: Int, clocks_of_c: Int) {
  with_server(Setup { staleness }, () => {
    seen = sim.always(
      () => Witness.keeps_bound(staleness),
      () => simulate(only: [], () => {
        tasks.map_index(3, index => match index {
          0 => work("a", clocks_per_run, 6.0, 0s)
          1 => work("b", clocks_per_run, 12.0, 500ms * Sim.below(4))
          else => {
            versions = work("c", clocks_of_c, 36.0, 1s * Sim.below(4))

            // Its gradients are only sure to count once the others have pushed for those clocks.
            expect becomes_true(1m, () => status().words().get(1)?.to_int() == clocks_of_c)
            Witness.note_removal("c")
            expect remove("c") == "OK\n"
            versions
          }
        })
      }),
    )

    for versions in seen {
      for clock, (number, parameters) in versions {
        expect clock - staleness <= number <= clock
        expect parameters == parameters_of_run(number, clocks_of_c)
      }
    }

    expect pull("a", clocks_per_run)
      == "OK {clocks_per_run} 8 {parameters_of_run(clocks_per_run, clocks_of_c)}"
  })
}

fn parameters_of_run(version: Int, clocks_of_c: Int) -> List<F32> {
  var first: F32 = 0.0, second: F32 = 0.0
  for clock in 0..version {
    first -= 0.5 * if clock < clocks_of_c { 18.0 } else { 9.0 }
    second -= 0.5 * F32(clock)
  }

  [first, second]
}

// Each case is a test of its own, since a test's simulated runs share one budget of steps.

test "a run in step keeps the bound at every step, and each version is the right one" {
  expect_bound_and_right_versions(0, clocks_per_run)
}

test "a run in step keeps the bound and has the right versions when a worker dies" {
  expect_bound_and_right_versions(0, 2)
}

test "a run with a staleness of 2 keeps the bound and has the right versions" {
  expect_bound_and_right_versions(2, clocks_per_run)
}

test "a run with a staleness of 2 keeps the bound and has the right versions when a worker dies" {
  expect_bound_and_right_versions(2, 2)
}
