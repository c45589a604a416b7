// Compares Training with a slow model, over drawn steps.
import ./slow_model { Model, Who }

type Drift = Int where -1 <= it <= 1
type SmallStaleness = Int where 0 <= it <= 3

// A worker usually sends its own clock, and `stray` sends one that may be off by one.
type Step = push(Who, i8) | everyone_pushes(i8) | stray(Who, Drift) | remove(Who) | join(Who)

fn push_in_both(edit training: Training, edit model: Model, who: Who, drift: Int, value: Int) {
  clock = (model.clocks.get(who) else 0) + drift
  gradient = Gradient { clock, loss: 0.0, values: Frozen.of([F32(value)]) }
  if not model.allows(who, clock) {
    expect training.push(who.name, gradient) fails Refusal(_)
    return
  }

  _ = training.push(who.name, gradient)
  model.push(who, clock, value)
}

fn take_step(edit training: Training, edit model: Model, step: Step) {
  match step {
    :push(who, value) => push_in_both(edit training, edit model, who, 0, value)
    :everyone_pushes(value) => for who in Who.all {
      push_in_both(edit training, edit model, who, 0, Int(value) + 7 * Int(who))
    }
    :stray(who, drift) => push_in_both(edit training, edit model, who, drift, 100)
    :remove(who) if model.clocks.has(who) => {
      _ = training.remove(who.name)
      model.remove(who)
    }
    :remove(who) => expect training.remove(who.name) fails :not_live
    :join(who) => expect training.join(Name(who.name)) == model.join(who)
  }
}

test "training agrees with the model" (staleness: SmallStaleness, steps: List<Step>) {
  var training = Training.new(Version { number: 0, parameters: Frozen.of([0.0]) }, staleness, 0.25)
  var model = Model { staleness, rate: 0.25 }
  for who in Who.all { take_step(edit training, edit model, :join(who)) }

  for step in steps {
    slowest_before = model.slowest()
    take_step(edit training, edit model, step)
    expect training.version.number == model.slowest() >= slowest_before
    expect training.version.parameters.value == [model.versions[model.slowest()]]
    expect training.workers.size == model.clocks.size
    for who, clock in model.clocks {
      if model.allows(who, clock) {
        expect training.pull(who.name, clock) == training.version
      } else {
        expect training.pull(who.name, clock) fails :too_far_ahead
      }
    }
  }
}
