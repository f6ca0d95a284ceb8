// Loads that are resumed after their longest pause, whether or not there's room.

import peaklimiter { BadSetting, Limiter, Load, Settings }
import ./helpers { after, each_minute, heater, is_near, paused, running }
import ./site { Site }

const forced_heater = Load {
  ..heater,
  priority: 2,
  draw: 6000.0,
  min_on: 5m,
  is_paused: true,
  since: after(0s),
  max_pause: 20m,
}

const forced_car = Load { ..forced_heater, name: "car", priority: 1, draw: 4800.0, min_on: 0s }

// Other use alone is over the cap.
fn run_in_a_peak(loads: [Load], time: Duration) -> Site {
  var site = Site.new(each_minute, loads, 10_800.0)
  site.run(time)
  site
}

test "a load is resumed after each longest pause, and paused again after its minimum on time" {
  site = run_in_a_peak([forced_heater], 1h)
  expect site.story() == [
    "resume heater at {20m}",
    "pause heater at {25m}",
    "resume heater at {45m}",
    "pause heater at {50m}",
  ]
  expect site.windows == [2700, 3200, 2700, 3200]
}

test "a load without a longest pause stays paused through a peak" {
  site = run_in_a_peak([Load { ..forced_heater, max_pause: none }], 1h)
  expect site.events.is_empty() and site.windows == [2700, 2700, 2700, 2700]
}

test "with no minimum on time, a forced run lasts until the next reading" {
  expect run_in_a_peak([Load { ..forced_heater, min_on: 0s }], 1h).story() == [
    "resume heater at {20m}",
    "pause heater at {21m}",
    "resume heater at {41m}",
    "pause heater at {42m}",
  ]
}

test "an idle load is resumed after its longest pause too" {
  site = run_in_a_peak([Load { ..forced_heater, is_idle: true }], 30m)
  expect site.story() == ["resume heater at {20m}", "pause heater at {25m}"]
  expect site.windows == [2700, 2700]
}

test "the resume comes at the first reading that has had the whole of the longest pause" {
  (max_pause, minute) = each((15m, 15), (20m + 1us, 21), (20m + 30s, 21))
  expect run_in_a_peak([Load { ..forced_heater, max_pause }], 21m).story()[0]
    == "resume heater at {1m * minute}"
}

test "a pause overruns while readings are missing" {
  var site = run_in_a_peak([forced_heater], 19m)
  site.run_unread(3m)
  site.run(1m)
  expect site.story() == ["resume heater at {23m}"]
}

test "a pause overruns while readings are refused" {
  var site = run_in_a_peak([forced_heater], 19m)
  site.run_unread(1m)
  expect site.limiter.update(after(20m), site.total(), idle: ["pool"]) fails :unknown_load("pool")
  site.run(1m)
  expect site.story() == ["resume heater at {21m}"]
}

test "restarts don't make a pause longer, even one just before it's over" {
  var site = run_in_a_peak([forced_heater], 12m)
  site.restart(each_minute)
  site.run(7m + 50s)
  site.limiter = Limiter.new(each_minute, site.limiter.loads(), after(site.now), site.total())
  site.run(10s)
  expect site.story() == ["resume heater at {20m}"] and site.learned().max_pause == 20m
}

test "a pause with no `since` runs from the start, and not from a restart" {
  var site = run_in_a_peak([Load { ..forced_heater, since: none }], 10m)
  if each(false, true) { site.restart(each_minute) }
  site.run(10m)
  expect site.story() == ["resume heater at {20m}"]
}

test "a pause runs from its `since`, even one in the future" {
  early = paused(forced_heater, 30m)
  peak = run_in_a_peak([early], 1h)
  expect peak.story() == ["resume heater at {50m}", "pause heater at {55m}"]
  expect peak.windows == [2700, 2700, 2700, 3200]

  var quiet = Site.new(each_minute, [early], 1200.0)
  quiet.run(1h)
  expect quiet.story() == ["resume heater at {30m}"] and quiet.windows == [300, 300, 1800, 1800]
}

test "a load that's overdue at the start is resumed at the first reading" {
  expect run_in_a_peak([Load { ..forced_heater, since: after(-1h) }], 30m).story()
    == ["resume heater at {1m}", "pause heater at {6m}", "resume heater at {26m}"]
}

test "forced resumes go from the highest priority down, and wait for no higher load" {
  expect run_in_a_peak([forced_car, forced_heater], 20m).story()
    == ["resume heater at {20m}", "resume car at {20m}"]
  expect run_in_a_peak([forced_car, Load { ..forced_heater, max_pause: none }], 20m).story()
    == ["resume car at {20m}"]
}

test "a forced resume follows the pauses of its report, and doesn't wait for them to settle" {
  held = Load { ..forced_heater, is_paused: false, min_on: each(19m, 20m), delay: 2m }
  expect run_in_a_peak([forced_car, held], 20m).story()
    == ["pause heater at {held.min_on}", "resume car at {20m}"]
}

test "before its longest pause, a load comes back when there's room" {
  var site = Site.new(each_minute, [Load { ..forced_heater, min_off: 5m }], 1200.0)
  site.run(1h)
  expect site.story() == ["resume heater at {5m}"]
}

test "a forced resume starts the rebound" {
  site = run_in_a_peak([Load { ..forced_heater, rebound: 1200.0 }], 20m)
  expect is_near(site.reports[19].projected, 2700.0 + 1000.0 + 100.0)
}

test "a minimum off time that's longer than the longest pause is still kept" {
  expect run_in_a_peak([Load { ..forced_heater, min_off: 30m }], 70m).story() == [
    "resume heater at {30m}",
    "pause heater at {35m}",
    "resume heater at {65m}",
    "pause heater at {70m}",
  ]
}

test "a longest pause that's shorter than a window is refused" {
  short = Load { ..forced_heater, max_pause: each(15m - 1s, 0s, -1h) }
  expect Limiter.new(each_minute, [short], after(0s), 0) fails BadSetting {
    name: "heater.max_pause",
    must: "not be shorter than the window",
  }

  expect Limiter.new(each_minute, [Load { ..forced_heater, max_pause: 15m }], after(0s), 0) succeeds
}

test "a saved longest pause is refused only if the window has been made longer than it" {
  saved = Limiter.new(each_minute, [forced_heater], after(0s), 0).loads()
  expect Limiter.new(Settings { ..each_minute, window: 20m }, saved, after(0s), 0) succeeds
  expect Limiter.new(
    Settings { ..each_minute, window: 30m },
    saved,
    after(0s),
    0,
  ) fails BadSetting { name: "heater.max_pause", .. }
}

// The least that each report says its window can use, or 0 if it gives no early warning.
fn Site.early_warnings(self) -> List<F64> {
  @reports.map(report => {
    if report.warnings.last() is some(:cannot_meet_cap(least)) { least.round() } else { 0.0 }
  })
}

test "a forced run that will break the cap is warned of from its window's start" {
  (min_on, least) = each((5m, 2930.0), (0s, 2530.0))
  var site = Site.new(each_minute, [Load { ..forced_heater, min_on }], 9720.0)
  site.run(24m)
  expect site.early_warnings() == List.filled(14, 0.0) + List.filled(10, least)

  // The projection is still for no more orders.
  expect is_near(site.reports[18].projected, 2430.0)
}

test "the warning counts just the part of a forced run that's in the window, rebound and all" {
  late = Load { ..forced_heater, max_pause: 26m + 30s, delay: 1m, rebound: 1200.0 }
  var site = Site.new(each_minute, [late], 9600.0)
  site.run(15m)
  expect site.early_warnings()[14] == 2400.0 + 2.0 * 120.0
}

test "an idle load's forced run is no cause for a warning" {
  var site = Site.new(each_minute, [Load { ..forced_heater, is_idle: true }], 9720.0)
  site.run(30m)
  expect site.reports.all(report => report.warnings.is_empty())
}

const oven = Load { name: "oven", priority: 3, draw: 6000.0, since: after(-1h) }

test "room is kept for a forced run, even from a higher load, and even if it's idle" {
  // The heater is due at minute 10, and 500 Wh are kept for it. That leaves 445 for the oven.
  was_idle = each(false, true)
  var site = Site.new(
    each_minute,
    [Load { ..forced_heater, since: after(-10m), is_idle: was_idle }, oven],
    5820.0,
  )
  site.run(10m)
  site.loads[0].is_idle = false
  site.run(5m)
  expect site.story()[..2] == ["pause oven at {4m}", "resume heater at {10m}"]
  expect site.windows == [2355] and site.reports.all(report => report.warnings.is_empty())
}

test "the room that's kept for a forced run doesn't stop that load from coming back sooner" {
  // There's room for one run of the heater, but not for two.
  var site = Site.new(each_minute, [Load { ..forced_heater, since: after(-12m) }], 7000.0)
  site.run(1m)
  expect site.story() == ["resume heater at {1m}"]
}

test "a load isn't resumed for a run that a forced one would take past the next window's cap" {
  // Without the heater, the oven's run fits in both windows.
  slow = Load { ..oven, draw: 3600.0, min_on: 20m, min_off: 5m, is_paused: true, since: after(0s) }
  max_pause: Duration? = if each(true, false) { 20m } else { none }
  var site =
    Site.new(each_minute, [Load { ..forced_heater, min_off: 20m, max_pause }, slow], 6000.0)
  site.run(30m)
  expect (site.story()[0] == "resume oven at {5m}") == (max_pause is none)
  expect site.windows.all(used => used <= 2400)
}

test "a forced run keeps a long run from starting only if that could reach it" {
  long = Load { ..oven, draw: 3000.0, min_on: 1h, is_paused: true }
  (pause, is_resumed) = each((50m, false), (74m, false), (75m, true), (8h, true))
  var site = Site.new(
    each_minute,
    [Load { ..forced_heater, min_off: pause, max_pause: pause }, long],
    6000.0,
  )
  site.run(1m)
  expect site.is_paused(long) != is_resumed
}

test "room is kept for the forced run that follows a pause which is still to come" {
  // The heater will be paused as soon as the oven is resumed, and be back before the oven can stop.
  long = Load { ..oven, draw: 3000.0, min_on: 1h, is_paused: true }
  var site = Site.new(each_minute, [running(forced_heater), long], 6000.0)
  site.run(2h)
  expect site.is_paused(long) and site.windows.all(used => used <= 2400)
}

test "room is kept for a forced run that never comes, even from a higher load" {
  pump = running(Load { name: "pump", priority: 1, draw: 2400.0, rebound: 1200.0, min_on: 15m })
  high = paused(Load { ..heater, priority: 2, draw: 960.0, min_on: 45m }, -1h)
  var site = Site.new(each_minute, [Load { ..pump, max_pause: 30m }, high], 5400.0)
  site.run(2h)
  expect site.events.is_empty() and site.windows == List.filled(8, 1950)

  var without = Site.new(each_minute, [pump, high], 5400.0)
  without.run(2h)
  expect without.story() == ["resume heater at {1m}"]
  expect without.windows == [2174] + List.filled(7, 2190)
}

test "a resume that's forced just after a start isn't measured against so little of other use" {
  // By the first reading, the meter may not have counted a single unit.
  first = each(100ms, 30s - 1ms, 30s)
  var limiter =
    Limiter.new(each_minute, [Load { ..forced_heater, since: after(-1h) }], after(0s), 0)
  expect limiter.update(after(first), u64(3 * first.ms() / 1000)).orders.size == 1
  for minute in 1..=5 {
    _ = limiter.update(after(first + 1m * minute), u64(3 * first.ms() / 1000 + 280 * minute))
  }

  learned = limiter.loads()[0].learned else panic("`loads` fills it in")
  expect is_near(learned.resumed.value, 6000.0)
  expect learned.resumed.latest.is_empty() == (first < 30s)
}

test "once a load is forced back on, a lower one doesn't get the room that it needs to stay on" {
  // The oven is waiting for room, and what's left of the window is just enough for the heater.
  waiting = Load { ..oven, draw: 8000.0, min_on: 13m, is_paused: true }
  low = Load { ..forced_car, is_paused: false, max_pause: none }
  loads = [low, Load { ..forced_heater, since: after(-1h) }, waiting]
  var limiter = Limiter.new(each_minute, loads, after(0s), 0, used_so_far: 900)
  orders = limiter.update(after(1m), 80).orders
  expect orders.map(order => "{order.action} {order.load}") == ["pause car", "resume heater"]
}
