// A limiter that starts from saved loads carries on with their times, runs and measurements.

import bytes { Bytes }
import codec
import peaklimiter { Estimate, Learned, Limiter, Load, Settings }
import ./helpers { after, each_minute, heater, is_near, tariff }
import ./judging { is_measuring, overcount, position }
import ./model { Building, check_batch, window }
import ./site { Site }

// Resumes wait for 30 seconds of readings after a start.
fn resume_time(due: Duration, restart_at: Duration) -> Duration {
  if restart_at < due { max(due, restart_at + 30s) } else { due }
}

test "several loads keep their minimum on and off times, whenever the restart comes" {
  loads = [
    Load { ..heater, name: "high", priority: 2, min_on: 2m, min_off: 20m },
    Load { ..heater, name: "first", min_on: 5m, min_off: 19m },
    Load { ..heater, name: "second", draw: 360.0, min_on: 6m, min_off: 21m, since: after(-1m) },
  ]

  restart_at = 10s * each(0..180)
  var site = Site.new(tariff, loads, 10_800.0)
  while site.now < 30m {
    if site.now == restart_at { site.restart(tariff) }
    if site.now == 10m { site.base = 0.0 }
    site.run(10s)
  }

  expect site.story() == [
    "pause high at 120s",
    "pause first at 300s",
    "pause second at 300s",
    "resume high at {resume_time(1320s, restart_at)}",
    "resume first at {resume_time(1440s, restart_at)}",
    "resume second at {resume_time(1560s, restart_at)}",
  ]
}

test "a clock that's behind after a restart doesn't shorten a minimum time" {
  first = Limiter.new(tariff, [Load { ..heater, min_on: 1m }], after(10m), 0)
  var limiter = Limiter.new(tariff, first.loads(), after(0s), 0)
  expect limiter.update(after(11m - 1us), 9000).orders.is_empty()
  expect limiter.update(after(11m), 9000).orders.size == 1
}

test "what's learned from a vanishingly small guess can be passed back to `new`" {
  var limiter = Limiter.new(tariff, [Load { ..heater, draw: 1e-306 }], after(0s), 0)
  expect limiter.update(after(30s), 120).orders.size == 1
  expect limiter.update(after(60s), 210).projected.is_finite()
  expect Limiter.new(tariff, limiter.loads(), after(60s), 210) succeeds
  expect limiter.loads()[0].draw.round() == 3600.0
}

test "what's learned from the largest guess can be passed back to `new`" {
  huge = Load { ..heater, draw: 0.0, rebound: 1e29 }
  var limiter = Limiter.new(Settings { ..tariff, smoothing: 1us }, [huge], after(0s), 0)
  expect limiter.update(after(1us), 1 << 62).orders.size == 1
  _ = limiter.update(after(2us), 1 << 62)
  expect Limiter.new(tariff, limiter.loads(), after(1s), 0) succeeds
}

test "a restart before a slow load has stopped doesn't pause a higher one, or warn" {
  loads = [
    Load { ..heater, draw: 7200.0, delay: 90s },
    Load { name: "high", priority: 2, draw: 1800.0 },
  ]

  var site = Site.new(tariff, loads, 5400.0)
  site.run(210s)
  site.restart(tariff)
  site.run(5m)
  expect site.story() == ["pause heater at 210s"]
  expect site.reports.all(report => report.warnings.is_empty())
}

test "a clock that's behind after a restart doesn't count a running load twice" {
  started: Moment? = if each(true, false) { after(5m) } else { none }
  var limiter = Limiter.new(tariff, [Load { ..heater, since: after(5m), started }], after(0s), 0)
  expect is_near(limiter.update(after(1m), 120).projected, 1800.0)
}

test "a restart doesn't make up a rebound or a run for a load that has never been switched" {
  load = each(Load { ..heater, rebound: 3600.0 }, Load { ..heater, delay: 5m, is_paused: true })
  var site = Site.new(tariff, [Load { ..load, min_off: 1h }], 3600.0)
  site.run(1m)
  site.restart(tariff)
  site.run(1m)
  expect site.reports.all(report => is_near(report.projected, site.reports[0].projected))
}

test "a restart doesn't take a run to have begun, if it was ended before it showed" {
  var site = Site.new(tariff, [Load { ..heater, delay: 2m, is_paused: true }], 3600.0)
  site.run(50s)
  site.limiter.set_cap(0, 0)
  site.run(10s)
  site.restart(tariff)
  site.run(10s)
  expect site.story() == ["resume heater at 30s", "pause heater at 60s"]
  expect is_near(site.reports[6].projected, 930.0)
}

// A report doesn't say what was miscounted at its window's start, so these restart in the first.
fn restarting(seed: u64) -> Building {
  building = Building.random(seed)
  early = building.readings.filter(at => at < window)
  Building { ..building, restart_at: early[Int(seed % u64(early.size))] }
}

fn check_a_restart(take building: Building) {
  var before = copy building
  building.run((after, now, report) => {
    real = overcount(after, now, report) + after.window_use(now / window)
    expect -0.001 < report.projected - F64(real) < 1.0
    expect report.orders.all(order => {
      order.action == :pause or not is_measuring(before, position(before, order), now)
    })

    before = after
  })
}

test "a restart doesn't upset the projection, or the wait for earlier orders" (seed: u64) {
  check_batch(seed, restarting, check_a_restart)
}

// What has been learned of a load outlasts a restart.

test "a restart keeps what was learned, and the minimum off time" {
  var site = Site.new(tariff, [Load { ..heater, draw: 1800.0, min_off: 20m }], 7200.0)
  site.loads[0].draw = 3600.0
  site.run(15m)
  saved = site.limiter.loads()
  site.limiter = Limiter.new(tariff, saved, after(15m), u64(site.windows[0]))
  expect site.limiter.loads() == saved
  site.run(15m)
  expect site.events[1].at == site.events[0].at + 20m
}

fn running_heater(min_on: Duration) -> Load {
  Load { ..heater, min_on, min_off: 5m, since: after(-1h) }
}

// An oven goes off just as the heater is paused, at minute 1. This returns at minute 60.
fn site_with_a_spoiled_measurement() -> Site {
  var site = Site.new(each_minute, [running_heater(30m)], 10_200.0)
  site.run(1m)
  site.base = 1200.0
  site.run(59m)
  expect is_near(site.learned().draw, 12_600.0)
  site
}

test "a load that one bad measurement made too large is tried after a day, restarts or not" {
  restarts = each(List<Int>(), [60], [360, 720, 1080, 1440])
  var site = site_with_a_spoiled_measurement()
  for minute in restarts {
    site.run(1m * minute - site.now)
    site.restart(each_minute)
  }

  site.run(1450m - site.now)
  expect site.story() == ["pause heater at 60s", "resume heater at {1441m}"]
}

test "good measurements from before a restart outvote a spoiled one after it" {
  var site = Site.new(each_minute, [running_heater(10m)], 6600.0)
  site.run(125m)
  if each(false, true) { site.restart(each_minute) }
  site.run(22m)
  pauses = site.events.filter(event => event.action == :pause)
  expect pauses.size == 7 and pauses[6].at == 147m

  site.base = 600.0
  site.run(33m)
  learned = site.learned()
  expect is_near(learned.draw, 3600.0) and is_near(learned.rebound, 0.0)
}

test "a saved draw that's changed is used at once" {
  var site = site_with_a_spoiled_measurement()
  changed = Load { ..site.learned(), draw: 3000.0 }
  site.limiter = Limiter.new(each_minute, [changed], after(60m), 1410, used_so_far: 0)
  expect site.learned().draw == 3000.0
  site.run(1m)
  expect site.story() == ["pause heater at 60s", "resume heater at {61m}"]
}

fn all_guess(draw: F64, rebound: F64) -> Learned {
  Learned {
    steady: Estimate { value: draw, guess: draw },
    resumed: Estimate { value: draw + rebound, guess: draw + rebound },
  }
}

fn after_restart(load: Load) -> Load { Limiter.new(each_minute, [load], after(60m), 0).loads()[0] }

test "changing a saved draw or rebound makes both fresh guesses" {
  saved = site_with_a_spoiled_measurement().learned()

  // Going back to the first guess is a change too.
  changed = each(Load { ..saved, draw: 3600.0 }, Load { ..saved, rebound: 500.0 })
  expect after_restart(changed).learned == all_guess(changed.draw, changed.rebound)
}

test "changing anything else in a saved load keeps its measurements" {
  saved = site_with_a_spoiled_measurement().learned()
  changed = Load { ..saved, priority: 5, min_on: 1m, min_off: 1m, rebound_time: 1m, delay: 1s }
  expect after_restart(changed) == changed
}

data Saved is Bytes { loads: List<Load> }

test "what was learned can be saved as bytes" {
  saved = Saved { loads: site_with_a_spoiled_measurement().limiter.loads() }
  loaded = bytes.try_decode<Saved>(bytes.encode(saved)) else panic("it reads back")
  expect after_restart(loaded.loads[0]) == saved.loads[0]
}

// The heater with its spoiled measurement, as it was saved before a Load had `learned`.
const old_file = "gfy6oQuLAKscOCXfMB1RmFztd7WEVZgJv8fbARsAh5MDGwDSSWtGaGVhdGVyGwCj4RHiAAAAAACcyEAB4gAAAAAAAAAAGwCj4REAO/+jk9Y="

test "a load that was saved without its measurements is all guess" {
  file = codec.from_base64(old_file) else panic("it's base64")
  loaded = bytes.try_decode<Saved>(file) else panic("it still opens")
  expect after_restart(loaded.loads[0]).learned == all_guess(12_600.0, 0.0)
}

// The same heater, as it was saved before a Load had `is_idle`.
const file_without_idle = "gfy6oQyLAKscOCXfMB1RmFztd7WEVZgJv9HIx9sBGwCHkwMbANJJa0ZoZWF0ZXIbAKPhEeIAAAAAAJzIQAHiAAAAAAAAAAAbAKPhEQCC2FyxeoM2A44glJHxAQAAAAAAnMhA4gAAAAAAIKxA4gAAAAAAnMhAgzYDjiCUkfEA4gAAAAAAnMhA4gAAAAAAnMhAO/+jk9Y="

test "a load that was saved without `is_idle` is awake, and keeps its measurements" {
  file = codec.from_base64(file_without_idle) else panic("it's base64")
  loaded = bytes.try_decode<Saved>(file) else panic("it still opens")
  restarted = after_restart(loaded.loads[0])
  expect not restarted.is_idle and restarted == site_with_a_spoiled_measurement().learned()
}

test "that a load is idle can be saved as bytes" {
  saved = Saved { loads: [after_restart(Load { ..heater, is_idle: true })] }
  loaded = bytes.try_decode<Saved>(bytes.encode(saved)) else panic("it reads back")
  expect after_restart(loaded.loads[0]).is_idle
}

test "a longest pause can be saved as bytes" {
  saved = Saved { loads: [after_restart(Load { ..heater, max_pause: 20m })] }
  loaded = bytes.try_decode<Saved>(bytes.encode(saved)) else panic("it reads back")
  expect after_restart(loaded.loads[0]).max_pause == 20m
}

// A heater of 6000 W that was paused at minute 0, as it was saved before a Load had `max_pause`.
const file_without_max_pause = "gfy6oQ2LABoLqxw4Jd8wHVGYXO13tYRVmAm/0cjH2wEAABsAo+ERRmhlYXRlchsAo+ER4gAAAAAAcLdAAuIAAAAAAAAAAAAAgthcsXqDNgOOIJSR8QDiAAAAAABwt0DiAAAAAABwt0CDNgOOIJSR8QDiAAAAAABwt0DiAAAAAABwt0A7/6LhEQ=="

test "a load that was saved without `max_pause` has none" {
  file = codec.from_base64(file_without_max_pause) else panic("it's base64")
  loaded = bytes.try_decode<Saved>(file) else panic("it still opens")
  var site = Site.new(each_minute, loaded.loads, 10_800.0)
  site.run(1h)
  expect site.events.is_empty() and site.learned().max_pause is none
}

type Minute = Int where 2 <= it <= 1440

test "whenever the restarts come, the day runs from the pause" (restarts: List<Minute>) {
  var limiter = Limiter.new(each_minute, [running_heater(30m)], after(0s), 0)
  for minute in 1..=1441 {
    at = after(1m * minute)
    total = u64(210 + 20 * minute)
    report = limiter.update(at, total)
    expect report.orders.size == if minute == 1 or minute == 1441 { 1 } else { 0 }
    if restarts.any(due => due == minute) {
      limiter = Limiter.new(each_minute, limiter.loads(), at, total, report.used)
    }
  }
}
