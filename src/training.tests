// Compares Training with a slow model that's written from the spec's words. The model keeps every
// gradient that was pushed, and works out each clock and version from that history.

type Who = a | b | c
type Drift = Int where -1 <= it <= 1
type SmallStaleness = Int where 0 <= it <= 3

// A worker usually sends its own clock, and `stray` sends one that may be off by one.
type Step = push(Who, i8) | everyone_pushes(i8) | stray(Who, Drift) | remove(Who) | join(Who)

data Pushed { who: Who, clock: Int, value: F64 }

type Model {
  staleness: Int,
  clocks: Map<Who, Int> = Map(),  // of the live workers
  history: List<Pushed> = [],
  versions: List<F32> = [0.0],
}

fn Model.slowest(self) -> Int { @clocks.values().min() else @versions.size - 1 }

fn Model.allows(self, who: Who, clock: Int) -> Bool {
  @clocks.get(who) == clock and clock <= @slowest() + @staleness
}

fn Model.catch_up(edit self) {
  while @versions.size - 1 < @slowest() {
    clock = @versions.size - 1
    pushed = @history.filter(entry => entry.clock == clock)
    mean = pushed.sum(entry => entry.value) / F64(pushed.size)
    @versions.push(F32(F64(@versions[clock]) - 0.25 * mean))
  }
}

fn push_in_both(edit training: Training, edit model: Model, who: Who, drift: Int, value: Int) {
  clock = (model.clocks.get(who) else 0) + drift
  gradient = Gradient { clock, loss: 0.0, values: Frozen.of([F32(value)]) }
  if not model.allows(who, clock) {
    expect training.push(who.name, gradient) fails Refusal(_)
    return
  }

  _ = training.push(who.name, gradient)
  model.history.push(Pushed { who, clock, value: F64(value) })
  model.clocks[who] = clock + 1
}

fn take_step(edit training: Training, edit model: Model, step: Step) {
  match step {
    :push(who, value) => push_in_both(edit training, edit model, who, 0, value)
    :everyone_pushes(value) => for who in Who.all {
      push_in_both(edit training, edit model, who, 0, Int(value) + 7 * Int(who))
    }
    :stray(who, drift) => push_in_both(edit training, edit model, who, drift, 100)
    :remove(who) if model.clocks.has(who) => {
      _ = training.remove(who.name)
      model.clocks.swap_remove(who)
      model.history.retain(entry => entry.who != who)
    }
    :remove(who) => expect training.remove(who.name) fails :not_live
    :join(who) => {
      clock = model.clocks.get(who) else model.slowest()
      expect training.join(Name(who.name)) == clock
      model.clocks[who] = clock
    }
  }

  model.catch_up()
}

test "training agrees with the model" (staleness: SmallStaleness, steps: List<Step>) {
  var training = Training.new(Version { number: 0, parameters: Frozen.of([0.0]) }, staleness, 0.25)
  var model = Model { staleness }
  for who in Who.all { take_step(edit training, edit model, :join(who)) }

  for step in steps {
    slowest_before = model.slowest()
    take_step(edit training, edit model, step)
    expect training.version.number == model.slowest() >= slowest_before
    expect training.version.parameters.value == [model.versions[model.slowest()]]
    expect training.workers.size == model.clocks.size
    for who, clock in model.clocks {
      if model.allows(who, clock) {
        expect training.pull(who.name, clock) == training.version
      } else {
        expect training.pull(who.name, clock) fails :too_far_ahead
      }
    }
  }
}
