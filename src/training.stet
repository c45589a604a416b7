// The rules of a training run. Nothing here waits or uses a port.
//
// These methods run on the shared state, where a panic would end the server.
must only panic explicitly

import ./descent { Averages, Gradient, LearningRate }
import ./refusal { Refusal }
import ./vectors { Vector }

pub type Name = Text where is_name(it)

fn is_name(text: Str) -> Bool {
  1 <= text.size <= 64
    and text.bytes.all(c => c is 'a'..='z' | 'A'..='Z' | '0'..='9' | '-' | '_' | '.')
}

// How many clocks a worker may run ahead of the slowest one. The spec calls it s.
pub type Staleness = Int where 0 <= it <= 1_000_000

pub type Worker {
  pub readonly name: Name,
  pub readonly clock: Int,         // The clock that it pushes next.
  pub readonly loss: F64? = none,  // What it reported with its latest push.
  // Its gradients for the clocks that are still open, oldest first. They aren't added to a running
  // sum, because they stop counting if the worker is removed.
  pending: List<Gradient> = [],
}

// The parameters after clocks 0 to `number - 1` have been applied.
pub data Version { number: Int, parameters: Vector }

pub data AppliedClock { clock: Int, averages: Averages }

pub type Training {
  pub readonly staleness: Staleness,
  rate: LearningRate,
  // A clock is applied as soon as every live worker has pushed for it, so this version's number is
  // also the slowest live worker's clock.
  pub readonly version: Version,
  pub readonly workers: List<Worker> = [],  // The live ones.
}
  // No worker is listed twice.
  claim every i in 0..@workers.size {
    every j in 0..i { @workers[i].name != @workers[j].name }
  }

pub fn Training.new(version: Version, staleness: Staleness, rate: LearningRate) -> Training {
  Training { version, staleness, rate }
}

fn Training.find(self, name: Str) -> Size? { @workers.find_where(worker => worker.name == name) }

// Makes a worker live if it isn't, and returns its clock. One that was removed comes back at the
// slowest clock, since the earlier ones have been applied without it.
pub fn Training.join(edit self, name: Name) -> Int {
  if @find(name) is some(index) { return @workers[index].clock }
  @workers.push(Worker { name, clock: @version.number })
  @version.number
}

// Returns the worker's position, if it may pull and push for this clock now.
fn Training.admit(self, name: Str, clock: Int) -> Size {
  index = @find(name) else fail Refusal.not_live
  if clock != @workers[index].clock { fail Refusal.wrong_clock }
  if @is_too_far_ahead(clock) { fail Refusal.too_far_ahead }
  index
}

pub fn Training.is_too_far_ahead(self, clock: Int) -> Bool {
  i128(clock) - @version.number > @staleness
}

pub fn Training.pull(self, name: Str, clock: Int) -> Version {
  _ = @admit(name, clock)
  @version
}

// Takes a worker's gradient and moves it to its next clock. Returns the clocks that this completed.
pub fn Training.push(edit self, name: Str, take gradient: Gradient) -> List<AppliedClock> {
  index = @admit(name, gradient.clock)
  if gradient.values.size != @version.parameters.size { fail Refusal.wrong_size }

  edit worker = @workers[index]
  worker.clock += 1
  worker.loss = gradient.loss
  worker.pending.push(gradient)
  apply_complete_clocks(edit @version, edit @workers, @rate)
}

pub data Removal { clock: Int, dropped_gradients: Size, applied: List<AppliedClock> }

// Stops waiting for a worker, and drops its gradients for the clocks that are still open.
pub fn Training.remove(edit self, name: Str) -> Removal {
  index = @find(name) else fail Refusal.not_live
  worker = @workers.remove(index)
  applied = apply_complete_clocks(edit @version, edit @workers, @rate)
  Removal { clock: worker.clock, dropped_gradients: worker.pending.size, applied }
}

// Applies, in order, each clock that all of the workers have pushed for.
fn apply_complete_clocks(
  edit version: Version,
  edit workers: [Worker],
  rate: LearningRate,
) -> List<AppliedClock> {
  count = workers.map(worker => worker.pending.size).min() else return []
  var applied = List<AppliedClock>()
  for offset in 0..count {
    gradients = workers.map(worker => worker.pending[offset])
    (parameters, averages) = descent.step(version.parameters.value, gradients, rate)
    applied.push(AppliedClock { clock: version.number, averages })
    version = Version { number: version.number + 1, parameters: Frozen.of(parameters) }
  }

  for edit worker in workers { worker.pending.remove_range(0, count) }
  applied
}
