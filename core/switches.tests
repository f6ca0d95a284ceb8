fn minute(n: Int) -> Moment { Moment.epoch() + n * 1m }

fn running(name: Str, priority: Int, min_on: Duration = 0s) -> Switch {
  Switch { name, priority, min_on, min_off: 3m, is_paused: false, since: minute(0) }
}

fn pause(load: Str) -> Order { Order { load, action: :pause } }
fn resume(load: Str) -> Order { Order { load, action: :resume } }

test "a load is switched the moment that its minimum is over, and no sooner" {
  var switches = [running("heater", 1, 5m)]
  off = Plan { shed: 1, resume: Set() }
  on = Plan { shed: 0, resume: Set.of([0]) }
  expect apply(edit switches, off, minute(5) - 1us).is_empty()
  expect apply(edit switches, off, minute(5)) == [pause("heater")]
  expect apply(edit switches, off, minute(6)).is_empty()
  expect apply(edit switches, on, minute(8) - 1us).is_empty()
  expect apply(edit switches, on, minute(8)) == [resume("heater")]
  expect apply(edit switches, off, minute(12)).is_empty()
}

test "a load that's held on doesn't shield those above it" {
  var switches = [running("pool", 1), running("car", 2, 1h), running("heat", 3), running("oven", 4)]
  orders = apply(edit switches, Plan { shed: 3, resume: Set() }, minute(1))
  expect orders == [pause("pool"), pause("heat")]
}

test "pauses come before resumes, and a load that's shed isn't resumed" {
  var switches = [running("pool", 1), running("car", 2), running("heat", 3), running("oven", 4)]
  for i in 1..4 { switches[i].is_paused = true }
  orders = apply(edit switches, Plan { shed: 2, resume: Set.of([1, 2, 3]) }, minute(3))
  expect orders == [pause("pool"), resume("oven"), resume("heat")]
}
