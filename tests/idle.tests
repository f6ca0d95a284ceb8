// Loads that would draw nothing even if they were allowed to run.

import peaklimiter { BadReading, Limiter, Load, Settings }
import ./helpers { after, tariff }

const each_minute = Settings { ..tariff, interval: 1m }

fn car(draw: F64) -> Load { Load { name: "car", priority: 1, draw, since: after(-1h) } }

fn heater(draw: F64) -> Load {
  Load { name: "heater", priority: 2, draw, since: after(-1h) }
}

fn idle(load: Load) -> Load { Load { ..load, is_idle: true } }

fn idle_names(limiter: Limiter) -> List<Text> {
  limiter.loads().filter(load => load.is_idle).map(load => load.name)
}

test "each reading's list replaces the one before, and may name a paused load" {
  loads = [idle(heater(6000.0)), Load { ..car(4800.0), is_paused: true, min_off: 2h }]
  var limiter = Limiter.new(each_minute, loads, after(0s), 0)
  expect idle_names(limiter) == ["heater"]
  _ = limiter.update(after(1m), 10, idle: ["car", "car"])
  expect idle_names(limiter) == ["car"]
  _ = limiter.update(after(2m), 20)
  expect idle_names(limiter).is_empty()
}

test "an unknown name refuses a reading, if nothing else does" {
  settings = Settings { ..each_minute, max_gap: 1h, max_rate: 40_000 }
  var limiter = Limiter.new(settings, [car(4800.0), idle(heater(6000.0))], after(0s), 100)
  names: List<Text> = ["car", "boiler", "pool"]
  expect limiter.update(after(1m), 200, idle: names) fails :unknown_load("boiler")
  expect limiter.update(after(0m), 200, idle: names) fails :out_of_order
  expect limiter.update(after(1m), 99, idle: names) fails :went_back
  expect limiter.update(after(1m), 9000, idle: names) fails :too_fast
  expect limiter.update(after(2h), 200, idle: names) fails :gap_too_long
  expect limiter.update(after(2h), 200, is_vouched: true, idle: names) fails :unknown_load("boiler")
  expect limiter.update(after(2h), 200, idle: ["car"]) fails :gap_too_long
  expect idle_names(limiter) == ["heater"]
  expect "{BadReading.unknown_load("boiler")}"
    == "boiler is listed as idle, but there's no load of that name"
}
