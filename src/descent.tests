fn gradient(loss: F64, values: List<F32>) -> Gradient {
  Gradient { clock: 0, loss, values: Frozen.of(values) }
}

test "a step subtracts the mean gradient times the rate" {
  (next, averages) =
    step([10.0, 20.0], [gradient(1.0, [2.0, -8.0]), gradient(2.0, [4.0, 0.0])], 0.5)
  expect next == [8.5, 22.0]
  expect averages == Averages { gradient_count: 2, loss: 1.5, gradient_norm: 5.0 }
}

test "the largest gradients and losses don't overflow on the way to their mean" {
  largest = gradient(F64.max_value(), [F32.max_value()])
  (next, averages) = step([F32.max_value()], List.filled(each(2, 3), largest), 1.0)
  expect next == [0.0]
  expect averages.loss == F64.max_value()
}

test "a small gradient isn't lost between large ones that cancel" {
  gradients = [gradient(0.0, [1e9]), gradient(0.0, [3.0]), gradient(0.0, [-1e9])]
  expect step([0.0], gradients, 1.0).0 == [-1.0]
}

test "the mean loss is between the lowest and the highest" (losses: List<F64>, copies: u8) {
  finite = losses.filter(loss => loss.is_finite())
  (some(lowest), some(highest)) = (finite.min(), finite.max()) else return
  gradients = finite.flat_map(loss => List.filled(1 + copies % 8, gradient(loss, [0.0])))
  expect lowest <= step([0.0], gradients, 1.0).1.loss <= highest
}
