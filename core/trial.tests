import ./settings { Load }

test "a pause during a rebound is a quick measurement of it, until there's another" {
  start = Moment.epoch()
  var heater = Profile.new(Load { name: "heater", priority: 1, draw: 6000.0, since: start }, start)
  subject = Subject.new(0, heater, start + 1m)
  expect subject.phase == :resumed
  expect Trial.new([subject], [heater], Average {}, 30s, :any_rate)?.ends_at == start + 90s

  heater.learn(:resumed, 7000.0)
  expect Subject.new(0, heater, start + 1m).phase is none
}
