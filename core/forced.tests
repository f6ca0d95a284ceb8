import ./settings { Load }

fn minute(n: Int) -> Moment { Moment.epoch() + n * 1m }

// It's minute 5 of a window, and readings may be 5 minutes apart.
fn at_minute_5() -> Horizon {
  Horizon { now: minute(5), end: minute(15), next_end: minute(30), interval: 5m, step: 5m }
}

// It uses a unit a minute.
const pump = Load { name: "pump", priority: 1, draw: 60.0, is_paused: true, max_pause: 15m }

type Minutes = Int where 0 <= it <= 35
type Rebound = Int where -1 <= it <= 2

test "a run needs what its worst start would use in the next window" (
  wait: Minutes,
  spread: Minutes,
  run: Minutes,
  rebound: Rebound,
  rebound_time: Minutes,
) {
  load = Load { ..pump, rebound: 60.0 * F64(rebound), rebound_time: 1m * rebound_time }
  first = 5 + wait
  var most = 0
  for start in first..=first + spread {
    var used = 0
    for at in max(start, 15)..min(start + run, 30) {
      used += if at - start < rebound_time { 1 + rebound } else { 1 }
    }

    most = max(most, used)
  }

  profile = Profile.new(load, minute(5))
  need = need_of_run(at_minute_5(), profile, minute(first), minute(first + spread), 1m * run)
  expect (need.next - F64(most)).abs() < 0.001
}

test "a forced run may start as soon as it's due, or an interval later" {
  // It's due at minute 12, and may run for 7 minutes. The run after that is out of reach.
  load = Load { ..pump, since: minute(-4), min_on: 2m, max_pause: 16m, min_off: 16m }
  switch = Switch.new(load, minute(5))
  need = forced_need(switch, Profile.new(load, minute(5)), at_minute_5(), minute(30))
  expect (need.open.round(), need.next.round(), need.later) == (3.0, 7.0, 0.0)
}

test "a run before the latest needs room, if its delay takes it past the next window" {
  // A run of 20 minutes was ordered, and then a forced one. The first shows from minute 40.
  load = Load { ..pump, since: minute(-60), delay: 70m }
  var profile = Profile.new(load, minute(-30))
  for at in [-30, -10, 5] { profile.note_switch(minute(at)) }
  switch = Switch { ..Switch.new(load, minute(5)), is_paused: false, since: minute(5) }
  expect forced_need(switch, profile, at_minute_5(), minute(90)).later.round() == 15.0
}
