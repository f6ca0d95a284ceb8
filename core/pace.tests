fn step_after(gaps: [Duration]) -> Duration {
  var pace = Pace {}, now = Moment.epoch()
  for gap in gaps {
    pace.observe(now, now + gap, 1m)
    now += gap
  }

  pace.step(now, 1m, 3m)
}

test "readings are expected at their own pace, through a late one and a little jitter" {
  expect step_after([]) == 1m
  expect step_after([30s, 30s, 5m]) == 30s
  expect step_after([30s, 31s, 30s]) == 30s
}

test "after uneven readings one may come at any moment, until they've been even for a window" {
  expect step_after([30s, 1m, 1m, 1m]) == 1us
  expect step_after([30s, 1m, 1m, 1m, 1m]) == 1m
}

test "readings that drift through the windows may come at any part that they reach" {
  expect step_after([40s, 40s]) == 20s and step_after([59s, 59s]) == 1s
}
