fn estimate_after(measurements: [F64]) -> F64 {
  var estimate = Estimate.new(100.0)
  for measured in measurements { estimate.add(measured) }
  estimate.value
}

test "the first measurement replaces the guess" {
  expect estimate_after([]) == 100.0
  expect estimate_after([20.0]) == 20.0
  expect estimate_after([20.0, 30.0]) == 25.0
  expect estimate_after([-20.0]) == 0.0
}

test "two odd measurements are ignored, and three are followed" {
  expect estimate_after([20.0, 20.0, 20.0, 20.0, 20.0, 900.0, 900.0]) == 20.0
  expect estimate_after([20.0, 20.0, 20.0, 20.0, 20.0, 900.0, 900.0, 900.0]) == 900.0
}
