fn minute(n: Int) -> Moment { Moment.epoch() + n * 1m }

// It uses 100 units a minute, and 150 for the first five.
const boiler = Load { name: "boiler", priority: 1, draw: 6000.0, rebound: 3000.0 }

test "a run starts with its rebound, and each switch shows after the delay" {
  var profile = Profile.new(Load { ..boiler, is_paused: true, delay: 1m }, minute(0))
  expect profile.use(minute(0), minute(60)) == 0.0
  profile.note_switch(minute(10))
  expect profile.use(minute(10), minute(11)) == 0.0
  expect profile.use(minute(10), minute(20)).round() == 5.0 * 150.0 + 4.0 * 100.0
  profile.note_switch(minute(20))
  expect profile.use(minute(20), minute(60)).round() == 100.0
}

test "a running load is in its rebound only if it's known to have just been resumed" {
  expect Profile.new(boiler, minute(0)).use(minute(0), minute(1)).round() == 100.0
  recent = Profile.new(Load { ..boiler, since: minute(-4) }, minute(0))
  expect recent.use(minute(0), minute(2)).round() == 250.0
}

test "a rebound follows the draw until it has been measured itself" {
  var profile = Profile.new(boiler, minute(0))
  profile.learn(:steady, 4000.0)
  expect profile.rate(:steady) == 4000.0 and profile.rate(:resumed) == 7000.0
  profile.learn(:resumed, 4500.0)
  expect profile.rate(:steady) == 4000.0 and profile.rate(:resumed) == 4500.0
}
