fn estimate_after(measurements: [F64]) -> F64 {
  var estimate = Estimate.new(100.0)
  for measured in measurements { estimate.add(measured) }
  estimate.value
}

test "the first measurement replaces the guess" {
  expect estimate_after([]) == 100.0
  expect estimate_after([20.0]) == 20.0
  expect estimate_after([-20.0]) == 0.0
}

test "two odd measurements are ignored, and three are followed" {
  expect estimate_after([20.0, 20.0, 20.0, 20.0, 20.0, 900.0, 900.0]) == 20.0
  expect estimate_after([20.0, 20.0, 20.0, 20.0, 20.0, 900.0, 900.0, 900.0]) == 900.0
}

test "of two measurements that disagree, the guess picks one or stands between them" {
  expect estimate_after([20.0, 30.0]) == 30.0
  expect estimate_after([900.0, 110.0]) == 110.0
  expect estimate_after([900.0, 20.0]) == 100.0
}

test "only a lone measurement above the guess can be doubted" {
  var high = Estimate(100.0), low = Estimate(100.0)
  high.add(900.0)
  low.add(20.0)
  high.doubt()
  low.doubt()
  expect high.value == 100.0 and low.value == 20.0
  high.add(900.0)
  high.doubt()
  expect high.value == 900.0
}
