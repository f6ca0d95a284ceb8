// Loads that would draw nothing even if they were allowed to run.

import peaklimiter { BadReading, Estimate, Learned, Limiter, Load, Report, Settings }
import ./helpers { Tens, after, each_minute, heater, is_near, paused, running, tariff }
import ./site { Site }

fn low_car(draw: F64) -> Load { running(Load { name: "car", priority: 1, draw }) }

fn high_heater(draw: F64) -> Load { running(Load { ..heater, priority: 2, draw }) }

fn idle(load: Load) -> Load { Load { ..load, is_idle: true } }

fn Site.report_at(self, minute: Int) -> Report { @reports[minute - 1] }

fn Site.is_measured(self, load: Int) -> Bool {
  learned = @learned(load).learned else panic("`loads` fills it in")
  not (learned.steady.latest.is_empty() and learned.resumed.latest.is_empty())
}

fn idle_names(limiter: Limiter) -> List<Text> {
  limiter.loads().filter(load => load.is_idle).map(load => load.name)
}

test "each reading's list replaces the one before, and may name a paused load" {
  loads = [idle(high_heater(6000.0)), Load { ..low_car(4800.0), is_paused: true, min_off: 2h }]
  var limiter = Limiter.new(each_minute, loads, after(0s), 0)
  expect idle_names(limiter) == ["heater"]
  _ = limiter.update(after(1m), 10, idle: ["car", "car"])
  expect idle_names(limiter) == ["car"]
  _ = limiter.update(after(2m), 20)
  expect idle_names(limiter).is_empty()
}

test "an unknown name refuses a reading, if nothing else does" {
  settings = Settings { ..each_minute, max_gap: 1h, max_rate: 40_000 }
  var limiter = Limiter.new(settings, [low_car(4800.0), idle(high_heater(6000.0))], after(0s), 100)
  names: List<Text> = ["car", "boiler", "pool"]
  expect limiter.update(after(1m), 200, idle: names) fails :unknown_load("boiler")
  expect limiter.update(after(0m), 200, idle: names) fails :out_of_order
  expect limiter.update(after(1m), 99, idle: names) fails :went_back
  expect limiter.update(after(1m), 9000, idle: names) fails :too_fast
  expect limiter.update(after(2h), 200, idle: names) fails :gap_too_long
  expect limiter.update(after(2h), 200, is_vouched: true, idle: names) fails :unknown_load("boiler")
  expect limiter.update(after(2h), 200, idle: ["car"]) fails :gap_too_long
  expect idle_names(limiter) == ["heater"]
  expect "{BadReading.unknown_load("boiler")}"
    == "boiler is listed as idle, but there's no load of that name"
}

test "a load that goes idle between readings isn't taken for a change in other use" {
  var site = Site.new(each_minute, [high_heater(6000.0)], 3000.0)
  site.run(270s)
  site.loads[0].is_idle = true
  site.run(30s)
  expect site.report_at(5).used == 700 and is_near(site.report_at(5).projected, 1200.0)
}

test "what no time of going idle can explain is put down to other use" {
  var site = Site.new(each_minute, [high_heater(6000.0)], 3000.0)
  site.run(4m)
  site.base = 9000.0
  site.run(30s)
  site.loads[0].is_idle = true
  site.run(90s)
  expect site.report_at(5).used == 800 and is_near(site.report_at(5).projected, 1800.0)
  expect is_near(site.report_at(6).projected, 2300.0)
}

test "a fall that no time of waking can explain is put down to other use" {
  var limiter = Limiter.new(each_minute, [idle(high_heater(6000.0))], after(0s), 0)
  _ = limiter.update(after(1m), 50, idle: ["heater"])
  expect is_near(limiter.update(after(2m), 70).projected, 70.0 + 13.0 * 120.0)
}

test "the first list is taken to have held since the start" {
  start = Load { ..high_heater(6000.0), is_idle: each(false, true) }
  var listed = Limiter.new(each_minute, [start], after(0s), 0), unlisted = copy listed
  expect is_near(listed.update(after(1m), 120, idle: ["heater"]).projected, 1800.0)
  expect is_near(unlisted.update(after(1m), 120).projected, 1800.0)
}

test "a load that wakes after hours in which nothing was used is projected in full" {
  var site = Site.new(tariff, [high_heater(3600.0)], 0.0)
  site.loads[0].draw = 360.0
  site.run(1m)
  site.loads[0] = idle(high_heater(3600.0))
  site.run(2h)
  report = site.limiter.update(after(2h + 70s), u64(site.windows.sum()))
  expect is_near(report.projected, 830.0)
}

test "a list that comes with the reading after a reset still counts" {
  var limiter = Limiter.new(each_minute, [high_heater(6000.0)], after(0s), 0)
  _ = limiter.update(after(1m), 150)
  limiter.reset_counter(0)
  expect is_near(limiter.update(after(2m), 10, idle: ["heater"]).projected, 160.0 + 13.0 * 50.0)
  expect is_near(limiter.update(after(3m), 60, idle: ["heater"]).projected, 210.0 + 12.0 * 50.0)
}

test "waking starts no minimum time and no rebound" {
  load = Load { ..high_heater(6000.0), rebound: 3000.0, min_on: 20m }
  var site = Site.new(each_minute, [idle(load)], 3000.0)
  site.run(90s)
  site.loads[0].is_idle = false
  site.run(30s)
  expect is_near(site.report_at(2).projected, 150.0 + 13.0 * 150.0)
  site.limiter.set_cap(0, 0)
  site.run(1m)
  expect site.story() == ["pause heater at {3m}"]
}

test "the warning doesn't count on pausing an idle load" {
  var site = Site.new(each_minute, [idle(low_car(7200.0)), high_heater(3000.0)], 10_800.0)
  site.loads[1].draw = 4800.0
  site.run(1m)
  expect site.story() == ["pause car at 60s", "pause heater at 60s"]
  expect site.report_at(1).warnings is [:cannot_meet_cap(least)] and is_near(least, 3200.0)

  // The heater gets the whole of the measurement.
  site.run(1m)
  expect is_near(site.learned(1).draw, 4800.0) and site.learned(0).draw == 7200.0
}

fn site_with_an_idle_heater() -> Site {
  Site.new(each_minute, [low_car(4800.0), idle(high_heater(6000.0))], 7200.0)
}

fn check_that_one_minute_was_kept(site: Site) {
  expect is_near(site.report_at(1).projected, 3000.0)
  expect site.story() == ["pause car at {6m}", "resume car at {15m}"] and site.windows == [2280]
}

test "room is kept for an idle load until a pause could stop it, restart or not" {
  var site = site_with_an_idle_heater()
  site.run(3m)
  expect site.report_at(3).used == 600 and idle_names(site.limiter) == ["heater"]
  if each(false, true) { site.restart(each_minute) }
  site.run(12m)
  check_that_one_minute_was_kept(site)
}

test "a reading that's refused for a name leaves no trace" {
  var site = site_with_an_idle_heater()
  site.run(2m)
  saved = site.limiter.loads()
  names: List<Text> = ["car", "boiler", "pool"]
  expect site.limiter.update(after(3m), 600, idle: names) fails :unknown_load("boiler")
  expect site.limiter.loads() == saved
  expect site.limiter.update(after(2m), 600, idle: names) fails :out_of_order

  // The site's own reading is left out, so that this one can take its place.
  site.run_unread(1m)
  site.reports.push(site.limiter.update(after(3m), 600, idle: ["heater", "heater"]))
  expect site.report_at(3).orders.is_empty()
  site.run(12m)
  check_that_one_minute_was_kept(site)
}

test "a load that wakes is paused before it has used more than was kept" {
  var site = site_with_an_idle_heater()
  site.run(630s)
  site.loads[1].is_idle = false
  site.run(270s)
  expect site.story()[..2] == ["pause car at {6m}", "pause heater at {11m}"]
  expect site.report_at(11).used == 1850 and is_near(site.report_at(11).projected, 2330.0)
  expect site.windows == [2330]
}

test "a load that wakes for the last minute has room for it" {
  var site = site_with_an_idle_heater()
  site.run(14m)
  site.loads[1].is_idle = false
  site.run(1m)
  expect site.events.all(event => event.load == "car" or event.at == 15m) and site.windows == [2380]
}

fn site_with_a_held_heater(base: F64) -> Site {
  held = Load { ..high_heater(6000.0), since: after(0s), min_on: 20m }
  Site.new(each_minute, [low_car(4800.0), idle(held)], base)
}

test "room is kept for an idle load's minimum on time, and handed back as that passes" {
  var site = site_with_a_held_heater(3600.0)
  site.run(15m)
  expect site.story() == ["pause car at {1m}", "resume car at {3m}"] and site.windows == [1940]
  expect is_near(site.report_at(1).projected, 980.0)
}

test "a load that wakes in its minimum on time has room for all of it" {
  var site = site_with_a_held_heater(3600.0)
  site.run(1m)
  site.loads[1].is_idle = false
  site.run(14m)
  expect site.events.filter(event => event.at < 15m).map(event => event.at) == [1m]
  expect not site.is_paused(high_heater(6000.0)) and site.windows == [2380]
}

test "room that can't be kept is no cause for a warning" {
  var site = site_with_a_held_heater(6000.0)
  site.run(15m)
  expect site.reports.all(report => report.warnings.is_empty())
}

test "no room is kept for an idle load that's paused, and its resume measures nothing" {
  resting = Load { ..paused(high_heater(6000.0), 0s), min_off: 5m }
  var site = Site.new(each_minute, [paused(low_car(4800.0), -1h), idle(resting)], 6000.0)
  site.run(5m)
  expect site.story() == ["resume car at {1m}", "resume heater at {5m}"]
  site.run(10m)
  expect site.learned(1).draw == 6000.0 and site.learned(1).rebound == 0.0
}

test "a lower load doesn't wait for an idle one that has no room" {
  waiting = Load { ..paused(high_heater(6000.0), -1h), min_on: 10m }
  loads = [paused(low_car(600.0), -1h), idle(waiting)]
  var limiter = Limiter.new(each_minute, loads, after(0s), 0, used_so_far: 2000)
  var awake = copy limiter
  expect limiter.update(after(1m), 0, idle: ["heater"]).orders.map(order => order.load) == ["car"]
  expect awake.update(after(1m), 0).orders.is_empty()
}

test "once an idle load's pause has taken effect, only it and those above wait for smoothing" {
  slow = Load { ..paused(high_heater(600.0), 0s), delay: 1m }
  oven = Load { ..paused(low_car(600.0), -1h), name: "oven", priority: 3 }
  var site = Site.new(each_minute, [paused(low_car(600.0), -1h), idle(slow), oven], 0.0)
  site.run(2m)
  expect site.story() == ["resume car at {1m}", "resume oven at {2m}", "resume heater at {2m}"]
}

test "room is kept for an idle load from the reading that resumes it" {
  // There's room for 1160 units, of which the heater's minimum and an interval take 1100.
  returning = Load { ..paused(high_heater(6000.0), -1h), min_on: 10m }
  loads = [low_car(4800.0), idle(returning)]
  var limiter = Limiter.new(each_minute, loads, after(0s), 0, used_so_far: 1160)
  orders = limiter.update(after(1m), 80, idle: ["heater"]).orders
  expect orders.map(order => "{order.action} {order.load}") == ["pause car", "resume heater"]
}

test "an unplugged car costs neither the cap nor its own draw" {
  var site = Site.new(each_minute, [idle(low_car(7200.0)), high_heater(4800.0)], 7200.0)
  site.run(15m)
  expect site.story()[..2] == ["pause car at {1m}", "pause heater at {7m}"]
  expect site.windows == [2360] and site.reports.all(report => report.warnings.is_empty())
  expect site.learned(0).draw == 7200.0
}

test "a load that goes idle while it's paused isn't measured, and leaves the others their shares" {
  var site = Site.new(each_minute, [low_car(3000.0), high_heater(3000.0)], 10_800.0)
  for edit load in site.loads { load.draw = 3600.0 }
  site.run(1m)
  expect site.events.size == 2
  site.loads[0].is_idle = true
  site.run(1m)
  expect not site.is_measured(0) and is_near(site.learned(1).draw, 3600.0)
}

test "a load that's idle at just one reading of its measurement isn't measured" {
  var site = Site.new(tariff, [Load { ..high_heater(3600.0), min_on: 1h + 30s }], 10_800.0)
  idle_at = each(30s, 40s, 50s, 60s, 70s)
  while site.now < 80s {
    site.loads[0].is_idle = site.now + 10s == idle_at
    site.run(10s)
  }

  // The measurement ends at 60 seconds.
  expect site.story() == ["pause heater at 30s"] and site.is_measured(0) == (idle_at > 60s)
}

test "a running load that goes idle or wakes spoils a measurement, or keeps it from starting" {
  was_idle = each(false, true)
  change_at = each(90s, 150s, 210s)
  held = Load { ..high_heater(3000.0), min_on: 2h, is_idle: was_idle }
  var site = Site.new(each_minute, [Load { ..low_car(3600.0), min_on: 62m }, held], 10_800.0)
  site.run(change_at)
  site.loads[1].is_idle = not was_idle
  site.run(3m)
  expect site.story() == ["pause car at {2m}"] and site.is_measured(0) == (change_at > 3m)
}

test "a paused load that goes idle or wakes spoils a measurement only while it could still draw" {
  was_idle = each(false, true)
  delay = each(1m, 61s)
  resting = Load { ..paused(high_heater(0.0), 0s), min_off: 1h, delay, is_idle: was_idle }
  measured = Estimate { value: 0.0, guess: 0.0, latest: [0.0] }
  known = Load { ..resting, learned: Learned { steady: measured, resumed: measured } }
  var site = Site.new(each_minute, [low_car(3600.0), known], 10_800.0)
  site.run(1m)
  site.loads[1].is_idle = not was_idle
  site.run(1m)
  expect site.story() == ["pause car at {1m}"] and site.is_measured(0) == (delay == 1m)
}

test "a load that started idle isn't measured against a first reading that it may have slept in" {
  var site = Site.new(each_minute, [idle(low_car(7200.0))], 14_400.0)
  site.run(30s)
  site.loads[0].is_idle = false
  site.run(90s)
  expect site.story() == ["pause car at {1m}"] and not site.is_measured(0)
}

test "a load that the first list names needn't have started idle for another to be measured" {
  var site = Site.new(each_minute, [low_car(7200.0), high_heater(3000.0)], 10_800.0)
  site.loads = [idle(low_car(7200.0)), high_heater(4800.0)]
  site.run(2m)
  expect is_near(site.learned(1).draw, 4800.0) and not site.is_measured(0)
}

type Second = Int where 0 <= it <= 9

// The car wakes `second` into the interval that ends at 70s, and is paused `wait` after that.
fn site_paused_after_waking(guess: F64, second: Int, wait: Duration) -> Site {
  held = Load { ..low_car(guess), since: after(0s), min_on: 70s + wait }
  var site = Site.new(tariff, [idle(held)], 18_000.0)
  site.loads[0].draw = 7200.0
  site.run(60s + 1s * second)
  site.loads[0].is_idle = false
  site.run(5m)
  expect site.story() == ["pause car at {70s + wait}"]
  site
}

test "a load isn't measured against rates that are averaged over the time when it woke" {
  wait = 10s * each(0..12)
  expect site_paused_after_waking(3600.0, 2, wait).is_measured(0) == (wait >= 90s)
}

test "however soon after waking a load is paused, it's measured well or not at all" (
  guess: Tens,
  second: Second,
  wait: Tens,
) {
  site = site_paused_after_waking(720.0 * F64(guess), second, 10s * wait)

  // The guess is out by 7200 at most, and a hundredth of that may get through. The pause comes
  // within the car's `rebound_time`, so that's the rate which it measures.
  Load { draw, rebound, .. } = site.learned(0)
  if site.is_measured(0) { expect is_near(draw + rebound, 7200.0, 72.0) }
}

test "a load that wakes near a boundary has its units allowed for in the window that they're in" {
  // The readings are at 14m 30s and 15m 30s, and the count splits the heater's units evenly.
  (units, really_after, counted_after) = each((0, 0, 0), (40, 40, 20), (50, 50, 25), (80, 50, 40))
  var limiter =
    Limiter.new(each_minute, [idle(high_heater(6000.0))], after(810s), 0, used_so_far: 0)
  _ = limiter.update(after(870s), 20, idle: ["heater"])
  report = limiter.update(after(930s), u64(40 + units))
  expect report.used == 10 + counted_after
  expect is_near(report.projected, F64(10 + really_after) + 14.5 * 120.0)
}

test "a load that goes idle near a boundary adds nothing to what's counted" {
  units = each(0, 40, 80, 100)
  var limiter = Limiter.new(each_minute, [high_heater(6000.0)], after(810s), 0, used_so_far: 0)
  _ = limiter.update(after(870s), 120)
  report = limiter.update(after(930s), u64(140 + units), idle: ["heater"])
  expect is_near(report.projected, F64(report.used) + 14.5 * 20.0)
}

test "a reset just after the start doesn't make the second list count as the first" {
  held = Load { ..high_heater(3000.0), min_on: 2h }
  var limiter =
    Limiter.new(each_minute, [Load { ..low_car(3600.0), min_on: 62m }, held], after(0s), 0)
  limiter.reset_counter(0)
  _ = limiter.update(after(1m), 290)

  // The heater goes idle halfway to the reading that pauses the car.
  expect limiter.update(after(2m), 555, idle: ["heater"]).orders.size == 1
  _ = limiter.update(after(3m), 735, idle: ["heater"])
  expect limiter.loads()[0].draw == 3600.0
}
