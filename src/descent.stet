// One step of gradient descent.
must only panic explicitly

import ./vectors { Vector }

pub type LearningRate = F64 where it > 0.0 and it.is_finite(), "has to be above 0"

pub data Gradient { clock: Int, loss: F64, values: Vector }

// What a step averaged, for the log.
pub data Averages { gradient_count: Size, loss: F64, gradient_norm: F64 }

// Moves each parameter against the mean of the gradients. The sums are in 64 bits, where they
// can't overflow, and each parameter is rounded to 32 bits once.
pub fn step(parameters: [F32], gradients: [Gradient], rate: LearningRate) -> (List<F32>, Averages) {
  require gradients.size > 0
  require every gradient in gradients { gradient.values.size == parameters.size }

  count = F64(gradients.size)
  var next = List<F32>(), squares = 0.0
  next.reserve(parameters.size)
  for index, parameter in parameters {
    var total = 0.0
    for gradient in gradients { total += F64(gradient.values[index]) }
    mean = total / count
    squares += mean * mean
    next.push(F32(F64(parameter) - rate * mean))
  }

  loss = gradients.sum(gradient => gradient.loss / count)
  (next, Averages { gradient_count: gradients.size, loss, gradient_norm: squares.sqrt() })
}
