// The rules of a training run. Nothing here waits or uses a port.
//
// These methods run on the shared state, where a panic would end the server.
must only panic explicitly

import ./descent { Averages, Gradient, LearningRate }
import ./refusal { Refusal }
import ./vectors { Vector }

pub type Name = Text where is_name(it)

fn is_name(text: Str) -> Bool {
  1 <= text.size <= 64
    and text.bytes.all(c => c is 'a'..='z' | 'A'..='Z' | '0'..='9' | '-' | '_' | '.')
}

// How many clocks a worker may run ahead of the slowest one. The spec calls it s.
pub type Staleness = Int where 0 <= it <= 10_000

pub type Worker {
  pub readonly name: Name,
  pub readonly clock: Int,         // The clock that it pushes next.
  pub readonly loss: F64? = none,  // What it reported with its latest push.
  // Its gradients for the clocks that are still open, oldest first. They aren't added to a running
  // sum, because they stop counting if the worker is removed.
  pending: List<Gradient> = [],
}

// The parameters after clocks 0 to `number - 1` have been applied.
pub data Version { number: Int, parameters: Vector }

pub data AppliedClock { clock: Int, averages: Averages }

pub type Training {
  pub readonly staleness: Staleness,
  rate: LearningRate,
  // A clock is applied as soon as every live worker has pushed for it, so this version's number is
  // also the slowest live worker's clock.
  pub readonly version: Version,
  pub readonly workers: List<Worker> = [],    // The live ones.
  pub readonly timed_out: Set<Name> = Set(),  // Those that timed out and haven't joined since.
}
  // No worker is listed twice.
  claim every i in 0..@workers.size {
    every j in 0..i { @workers[i].name != @workers[j].name }
  }

  // No live worker is behind the version, and the slowest is level with it.
  claim every worker in @workers { holds_open_clocks(worker, @version) }
  claim @workers.is_empty() or any worker in @workers { worker.clock == @version.number }

  // This bounds the memory that open gradients take.
  claim every worker in @workers { worker.pending.size <= @staleness + 1 }

  // The settings stay as the operator gave them.
  claim every method { @staleness == old @staleness and identical(@rate, old @rate) }

pub fn Training.new(version: Version, staleness: Staleness, rate: LearningRate) -> Training {
  claim result.staleness == staleness and identical(result.rate, rate)
  claim identical(result.version, version) and result.workers.is_empty()

  Training { version, staleness, rate }
}

// ## Terms for the claims

pub spec fn Training.has_worker_at(self, name: Str, clock: Int) -> Bool {
  any worker in @workers { worker.name == name and worker.clock == clock }
}

pub spec fn Training.is_within_bound(self, clock: Int) -> Bool {
  every worker in @workers { clock <= worker.clock + @staleness }
}

// The worker has pushed a gradient that hasn't been applied yet.
pub spec fn Training.has_open_gradient(self, name: Str) -> Bool {
  any worker in @workers { worker.name == name and not worker.pending.is_empty() }
}

spec fn names_of(workers: [Worker]) -> [Text] { workers.map(worker => worker.name) }

// The worker holds one gradient for each clock from the version's up to its own, and no other.
spec fn holds_open_clocks(worker: Worker, version: Version) -> Bool {
  worker.clock == version.number + worker.pending.size
    and every offset, gradient in worker.pending {
      gradient.clock == version.number + offset and gradient.values.size == version.parameters.size
    }
}

// The parameters after a step for each of the first `count` open clocks. Each queue is one worker's
// open gradients, and a step averages one gradient from every queue.
spec fn trained(parameters: [F32], queues: [[Gradient]], rate: F64, count: Int) -> [F32] {
  if count <= 0 or any queue in queues { queue.size < count } { return parameters }
  earlier = trained(parameters, queues, rate, count - 1)
  descent.stepped(earlier, queues.map(queue => queue[count - 1]), rate)
}

spec fn queues_of(workers: [Worker]) -> [[Gradient]] { workers.map(worker => worker.pending[..]) }

// Whether `version` and `workers` are what's left after some clocks of `queues` have been applied
// to `before`. Every gradient has either been used once or is still in its worker's queue.
spec fn follows(
  version: Version,
  workers: [Worker],
  before: Version,
  queues: [[Gradient]],
  rate: F64,
) -> Bool {
  count = version.number - before.number
  count >= 0
    and (count == 0 or not queues.is_empty())
    and identical(version.parameters.value, trained(before.parameters.value, queues, rate, count))
    and workers.size == queues.size
    and every i, queue in queues {
      count <= queue.size and identical(workers[i].pending, queue[count..])
    }
}

// The gradient has gone to the end of that worker's queue and nowhere else, and then some clocks
// may have been applied.
pub spec fn Training.follows_push(self, before: Training, name: Str, gradient: Gradient) -> Bool {
  queues = before.workers.map(worker => if worker.name == name {
    worker.pending[..] + [gradient]
  } else {
    worker.pending[..]
  })

  names_of(@workers) == names_of(before.workers)
    and follows(@version, @workers, before.version, queues, @rate)
}

// That worker is gone, and only the other workers' gradients count from here on.
pub spec fn Training.follows_removal(self, before: Training, name: Str) -> Bool {
  any index, worker in before.workers {
    others = before.workers[..index] + before.workers[index + 1..]
    worker.name == name
      and names_of(@workers) == names_of(others)
      and follows(@version, @workers, before.version, queues_of(others), @rate)
  }
}

// The worker is live. If it wasn't before, it's at the slowest clock with no gradients.
pub spec fn Training.follows_join(self, before: Training, name: Name) -> Bool {
  identical(@version, before.version)
    and if any worker in before.workers { worker.name == name } {
      identical(@workers, before.workers)
    } else {
      identical(@workers, before.workers + [Worker { name, clock: @version.number }])
    }
}

// ## Joining, pulling, pushing and removing

fn Training.find(self, name: Str) -> Size? { @workers.find_where(worker => worker.name == name) }

// Makes a worker live if it isn't, and returns its clock. One that was removed comes back at the
// slowest clock, since the earlier ones have been applied without it.
pub fn Training.join(edit self, name: Name) -> Int {
  claim @has_worker_at(name, result)
  claim @follows_join(old self, name)

  if @find(name) is some(index) { return @workers[index].clock }
  @timed_out.swap_remove(name)
  @workers.push(Worker { name, clock: @version.number })
  @version.number
}

// Returns a live worker's position.
pub fn Training.locate(self, name: Str) -> Size {
  @find(name) else fail if @timed_out.has(name) { Refusal.timed_out } else { Refusal.not_live }
}

// Returns the worker's position, if it may pull and push for this clock now.
fn Training.admit(self, name: Str, clock: Int) -> Size {
  claim succeeds == (@has_worker_at(name, clock) and @is_within_bound(clock))
  claim (fails :too_far_ahead) == (@has_worker_at(name, clock) and not @is_within_bound(clock))
  claim if succeeds {
    result < @workers.size and @workers[result].name == name and @workers[result].clock == clock
  }

  index = @locate(name)
  if clock != @workers[index].clock { fail Refusal.wrong_clock }
  if @is_too_far_ahead(clock) { fail Refusal.too_far_ahead }
  index
}

pub fn Training.is_too_far_ahead(self, clock: Int) -> Bool {
  i128(clock) - @version.number > @staleness
}

pub fn Training.pull(self, name: Str, clock: Int) -> Version {
  // A live worker gets parameters exactly when it's at most s clocks ahead of every other.
  claim succeeds == (@has_worker_at(name, clock) and @is_within_bound(clock))
  claim (fails :too_far_ahead) == (@has_worker_at(name, clock) and not @is_within_bound(clock))

  // They're the newest, and never miss more than the last s clocks.
  claim if succeeds {
    identical(result, @version) and clock - @staleness <= result.number <= clock
  }

  _ = @admit(name, clock)
  @version
}

// Takes a worker's gradient and moves it to its next clock. Returns the clocks that this completed.
pub fn Training.push(edit self, name: Str, gradient: Gradient) -> List<AppliedClock> {
  claim succeeds
    == (old @has_worker_at(name, gradient.clock)
      and old @is_within_bound(gradient.clock)
      and gradient.values.size == old @version.parameters.size)
  claim if fails { identical(self, old self) }
  claim if succeeds { @follows_push(old self, name, gradient) }
  claim if succeeds { result.size == @version.number - old @version.number }

  index = @admit(name, gradient.clock)
  if gradient.values.size != @version.parameters.size { fail Refusal.wrong_size }

  edit worker = @workers[index]
  worker.clock += 1
  worker.loss = gradient.loss
  worker.pending.push(gradient)
  apply_complete_clocks(edit @version, edit @workers, @rate)
}

pub data Removal { clock: Int, dropped_gradients: Size, applied: List<AppliedClock> }

// Stops waiting for a worker, and drops its gradients for the clocks that are still open.
pub fn Training.remove(edit self, name: Str) -> Removal {
  claim succeeds == any worker in old @workers { worker.name == name }
  claim if fails { identical(self, old self) }

  // The slowest clock doesn't go down.
  claim @version.number >= old @version.number
  claim if succeeds { @follows_removal(old self, name) }
  claim if succeeds { result.applied.size == @version.number - old @version.number }

  index = @find(name) else fail Refusal.not_live
  worker = @workers.remove(index)
  applied = apply_complete_clocks(edit @version, edit @workers, @rate)
  Removal { clock: worker.clock, dropped_gradients: worker.pending.size, applied }
}

// Removes a worker, and remembers why.
pub fn Training.time_out(edit self, name: Name) -> Removal {
  claim succeeds == any worker in old @workers { worker.name == name }
  claim if succeeds { @follows_removal(old self, name) and @timed_out.has(name) }
  claim if succeeds { result.applied.size == @version.number - old @version.number }

  removal = @remove(name)
  @timed_out.add(name)
  removal
}

// Applies, in order, each clock that all of the workers have pushed for.
fn apply_complete_clocks(
  edit version: Version,
  edit workers: [Worker],
  rate: LearningRate,
) -> List<AppliedClock> {
  proved require every worker in workers { holds_open_clocks(worker, version) }

  claim follows(version, workers, old version, queues_of(old workers), rate)
  claim result.size == version.number - old version.number
  claim version.parameters.size == (old version).parameters.size
  claim every i, worker in workers {
    worker.name == (old workers)[i].name and worker.clock == (old workers)[i].clock
  }

  claim every worker in workers { holds_open_clocks(worker, version) }
  claim workers.is_empty() or any worker in workers { worker.clock == version.number }
  claim if workers.is_empty() { identical(version, old version) }

  count = workers.map(worker => worker.pending.size).min() else return []
  var applied = List<AppliedClock>()
  for offset in 0..count {
    invariant version.number == old version.number + offset

    // The parameters have had one step for each clock so far.
    invariant identical(
      version.parameters.value,
      trained((old version).parameters.value, queues_of(workers), rate, offset),
    )

    gradients = workers.map(worker => worker.pending[offset])
    (parameters, averages) = descent.step(version.parameters.value, gradients, rate)
    applied.push(AppliedClock { clock: version.number, averages })
    version = Version { number: version.number + 1, parameters: Frozen.of(parameters) }
  }

  for edit worker in workers { worker.pending.remove_range(0, count) }
  applied
}
