// One step of gradient descent.
must only panic explicitly

import ./vectors { Vector }

pub type LearningRate = F64 where it > 0.0 and it.is_finite(), "has to be above 0"

pub data Gradient { clock: Int, loss: F64, values: Vector }

// What a step averaged, for the log.
pub data Averages { gradient_count: Size, loss: F64, gradient_norm: F64 }

spec fn total_at(gradients: [Gradient], index: Int) -> F64 {
  last = gradients.last() else return 0.0
  total_at(gradients[..gradients.size - 1], index) + F64(last.values.value.get(index) else 0.0)
}

// A parameter, less the rate times the mean of the gradients at its position.
spec fn moved(parameter: F32, index: Int, gradients: [Gradient], rate: F64) -> F32 {
  count = min(gradients.size, Int.max_value())  // Only a proof's list can be longer than that.
  F32(F64(parameter) - rate * (total_at(gradients, index) / F64(count)))
}

pub spec fn stepped(parameters: [F32], gradients: [Gradient], rate: F64) -> [F32] {
  claim result.size == parameters.size

  range_list(0, parameters.size).map(index => moved(parameters[index], index, gradients, rate))
}

// Moves each parameter against the mean of the gradients. The sums are in 64 bits, where they
// can't overflow, and each parameter is rounded to 32 bits once.
pub fn step(parameters: [F32], gradients: [Gradient], rate: LearningRate) -> (List<F32>, Averages) {
  require gradients.size > 0
  require every gradient in gradients { gradient.values.size == parameters.size }

  claim identical(result.0, stepped(parameters, gradients, rate))

  count = F64(gradients.size)
  var next = List<F32>(), squares = 0.0
  next.reserve(parameters.size)
  for index, parameter in parameters {
    var total = 0.0
    for done, gradient in gradients {
      invariant identical(total, total_at(gradients[..done], index))

      total += F64(gradient.values[index])
    }

    mean = total / count
    squares += mean * mean
    next.push(F32(F64(parameter) - rate * mean))
  }

  loss = mean_of(gradients.map(gradient => gradient.loss))
  (next, Averages { gradient_count: gradients.size, loss, gradient_norm: squares.sqrt() })
}

// Rounding could take the sum outside the values, and so even to an infinity.
fn mean_of(values: [F64]) -> F64 {
  require values.size > 0

  mean = values.sum(value => value / F64(values.size))
  mean.clamp(values.min() else never, values.max() else never)
}
