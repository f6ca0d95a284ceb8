// Loads that would draw nothing even if they were allowed to run.

import peaklimiter { BadReading, Limiter, Load, Report, Settings }
import ./helpers { after, is_near, tariff }
import ./site { Site }

const each_minute = Settings { ..tariff, interval: 1m }

fn car(draw: F64) -> Load { Load { name: "car", priority: 1, draw, since: after(-1h) } }

fn heater(draw: F64) -> Load {
  Load { name: "heater", priority: 2, draw, since: after(-1h) }
}

fn idle(load: Load) -> Load { Load { ..load, is_idle: true } }

fn Site.report_at(self, minute: Int) -> Report { @reports[minute - 1] }

fn idle_names(limiter: Limiter) -> List<Text> {
  limiter.loads().filter(load => load.is_idle).map(load => load.name)
}

test "each reading's list replaces the one before, and may name a paused load" {
  loads = [idle(heater(6000.0)), Load { ..car(4800.0), is_paused: true, min_off: 2h }]
  var limiter = Limiter.new(each_minute, loads, after(0s), 0)
  expect idle_names(limiter) == ["heater"]
  _ = limiter.update(after(1m), 10, idle: ["car", "car"])
  expect idle_names(limiter) == ["car"]
  _ = limiter.update(after(2m), 20)
  expect idle_names(limiter).is_empty()
}

test "an unknown name refuses a reading, if nothing else does" {
  settings = Settings { ..each_minute, max_gap: 1h, max_rate: 40_000 }
  var limiter = Limiter.new(settings, [car(4800.0), idle(heater(6000.0))], after(0s), 100)
  names: List<Text> = ["car", "boiler", "pool"]
  expect limiter.update(after(1m), 200, idle: names) fails :unknown_load("boiler")
  expect limiter.update(after(0m), 200, idle: names) fails :out_of_order
  expect limiter.update(after(1m), 99, idle: names) fails :went_back
  expect limiter.update(after(1m), 9000, idle: names) fails :too_fast
  expect limiter.update(after(2h), 200, idle: names) fails :gap_too_long
  expect limiter.update(after(2h), 200, is_vouched: true, idle: names) fails :unknown_load("boiler")
  expect limiter.update(after(2h), 200, idle: ["car"]) fails :gap_too_long
  expect idle_names(limiter) == ["heater"]
  expect "{BadReading.unknown_load("boiler")}"
    == "boiler is listed as idle, but there's no load of that name"
}

test "a load that goes idle between readings isn't taken for a change in other use" {
  var site = Site.new(each_minute, [heater(6000.0)], 3000.0)
  site.run(270s)
  site.loads[0].is_idle = true
  site.run(30s)
  expect site.report_at(5).used == 700 and is_near(site.report_at(5).projected, 1200.0)
}

test "what no time of going idle can explain is put down to other use" {
  var site = Site.new(each_minute, [heater(6000.0)], 3000.0)
  site.run(4m)
  site.base = 9000.0
  site.run(30s)
  site.loads[0].is_idle = true
  site.run(90s)
  expect site.report_at(5).used == 800 and is_near(site.report_at(5).projected, 1800.0)
  expect is_near(site.report_at(6).projected, 2300.0)
}

test "a fall that no time of waking can explain is put down to other use" {
  var limiter = Limiter.new(each_minute, [idle(heater(6000.0))], after(0s), 0)
  _ = limiter.update(after(1m), 50, idle: ["heater"])
  expect is_near(limiter.update(after(2m), 70).projected, 70.0 + 13.0 * 120.0)
}

test "the first list is taken to have held since the start" {
  start = Load { ..heater(6000.0), is_idle: each(false, true) }
  var listed = Limiter.new(each_minute, [start], after(0s), 0), unlisted = copy listed
  expect is_near(listed.update(after(1m), 120, idle: ["heater"]).projected, 1800.0)
  expect is_near(unlisted.update(after(1m), 120).projected, 1800.0)
}

test "a load that wakes after hours in which nothing was used is projected in full" {
  var site = Site.new(tariff, [heater(3600.0)], 0.0)
  site.loads[0].draw = 360.0
  site.run(1m)
  site.loads[0] = idle(heater(3600.0))
  site.run(2h)
  report = site.limiter.update(after(2h + 70s), u64(site.windows.sum()))
  expect is_near(report.projected, 830.0)
}

test "a list that comes with the reading after a reset still counts" {
  var limiter = Limiter.new(each_minute, [heater(6000.0)], after(0s), 0)
  _ = limiter.update(after(1m), 150)
  limiter.reset_counter(0)
  expect is_near(limiter.update(after(2m), 10, idle: ["heater"]).projected, 160.0 + 13.0 * 50.0)
  expect is_near(limiter.update(after(3m), 60, idle: ["heater"]).projected, 210.0 + 12.0 * 50.0)
}

test "waking starts no minimum time and no rebound" {
  load = Load { ..heater(6000.0), rebound: 3000.0, min_on: 20m }
  var site = Site.new(each_minute, [idle(load)], 3000.0)
  site.run(90s)
  site.loads[0].is_idle = false
  site.run(30s)
  expect is_near(site.report_at(2).projected, 150.0 + 13.0 * 150.0)
  site.limiter.set_cap(0, 0)
  site.run(1m)
  expect site.story() == ["pause heater at {3m}"]
}

test "the warning doesn't count on pausing an idle load" {
  var site = Site.new(each_minute, [idle(car(7200.0)), heater(3000.0)], 10_800.0)
  site.loads[1].draw = 4800.0
  site.run(1m)
  expect site.story() == ["pause car at 60s", "pause heater at 60s"]
  expect site.report_at(1).warnings is [:cannot_meet_cap(least)] and is_near(least, 3200.0)
}
