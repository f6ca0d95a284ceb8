// What has been learned of a load outlasts a restart.

import bytes { Bytes }
import codec
import peaklimiter { Estimate, Learned, Limiter, Load }
import ./helpers { after, each_minute, heater, is_near }
import ./site { Site }

fn running_heater(min_on: Duration) -> Load {
  Load { ..heater, min_on, min_off: 5m, since: after(-1h) }
}

// An oven goes off just as the heater is paused, at minute 1. This returns at minute 60.
fn site_with_a_spoiled_measurement() -> Site {
  var site = Site.new(each_minute, [running_heater(30m)], 10_200.0)
  site.run(1m)
  site.base = 1200.0
  site.run(59m)
  expect is_near(site.learned().draw, 12_600.0)
  site
}

test "a load that one bad measurement made too large is tried after a day, restarts or not" {
  restarts = each(List<Int>(), [60], [360, 720, 1080, 1440])
  var site = site_with_a_spoiled_measurement()
  for minute in restarts {
    site.run(1m * minute - site.now)
    site.restart(each_minute)
  }

  site.run(1450m - site.now)
  expect site.story() == ["pause heater at 60s", "resume heater at {1441m}"]
}

test "good measurements from before a restart outvote a spoiled one after it" {
  var site = Site.new(each_minute, [running_heater(10m)], 6600.0)
  site.run(125m)
  if each(false, true) { site.restart(each_minute) }
  site.run(22m)
  pauses = site.events.filter(event => event.action == :pause)
  expect pauses.size == 7 and pauses[6].at == 147m

  site.base = 600.0
  site.run(33m)
  learned = site.learned()
  expect is_near(learned.draw, 3600.0) and is_near(learned.rebound, 0.0)
}

test "a saved draw that's changed is used at once" {
  var site = site_with_a_spoiled_measurement()
  changed = Load { ..site.learned(), draw: 3000.0 }
  site.limiter = Limiter.new(each_minute, [changed], after(60m), 1410, used_so_far: 0)
  expect site.learned().draw == 3000.0
  site.run(1m)
  expect site.story() == ["pause heater at 60s", "resume heater at {61m}"]
}

fn all_guess(draw: F64, rebound: F64) -> Learned {
  Learned {
    steady: Estimate { value: draw, guess: draw },
    resumed: Estimate { value: draw + rebound, guess: draw + rebound },
  }
}

fn after_restart(load: Load) -> Load { Limiter.new(each_minute, [load], after(60m), 0).loads()[0] }

test "changing a saved draw or rebound makes both fresh guesses" {
  saved = site_with_a_spoiled_measurement().learned()

  // Going back to the first guess is a change too.
  changed = each(Load { ..saved, draw: 3600.0 }, Load { ..saved, rebound: 500.0 })
  expect after_restart(changed).learned == all_guess(changed.draw, changed.rebound)
}

test "changing anything else in a saved load keeps its measurements" {
  saved = site_with_a_spoiled_measurement().learned()
  changed = Load { ..saved, priority: 5, min_on: 1m, min_off: 1m, rebound_time: 1m, delay: 1s }
  expect after_restart(changed) == changed
}

data Saved is Bytes { loads: List<Load> }

test "what was learned can be saved as bytes" {
  saved = Saved { loads: site_with_a_spoiled_measurement().limiter.loads() }
  loaded = bytes.try_decode<Saved>(bytes.encode(saved)) else panic("it reads back")
  expect after_restart(loaded.loads[0]) == saved.loads[0]
}

// The heater with its spoiled measurement, as it was saved before a Load had `learned`.
const old_file = "gfy6oQuLAKscOCXfMB1RmFztd7WEVZgJv8fbARsAh5MDGwDSSWtGaGVhdGVyGwCj4RHiAAAAAACcyEAB4gAAAAAAAAAAGwCj4REAO/+jk9Y="

test "a load that was saved without its measurements is all guess" {
  file = codec.from_base64(old_file) else panic("it's base64")
  loaded = bytes.try_decode<Saved>(file) else panic("it still opens")
  expect after_restart(loaded.loads[0]).learned == all_guess(12_600.0, 0.0)
}

// The same heater, as it was saved before a Load had `is_idle`.
const file_without_idle = "gfy6oQyLAKscOCXfMB1RmFztd7WEVZgJv9HIx9sBGwCHkwMbANJJa0ZoZWF0ZXIbAKPhEeIAAAAAAJzIQAHiAAAAAAAAAAAbAKPhEQCC2FyxeoM2A44glJHxAQAAAAAAnMhA4gAAAAAAIKxA4gAAAAAAnMhAgzYDjiCUkfEA4gAAAAAAnMhA4gAAAAAAnMhAO/+jk9Y="

test "a load that was saved without `is_idle` is awake, and keeps its measurements" {
  file = codec.from_base64(file_without_idle) else panic("it's base64")
  loaded = bytes.try_decode<Saved>(file) else panic("it still opens")
  restarted = after_restart(loaded.loads[0])
  expect not restarted.is_idle and restarted == site_with_a_spoiled_measurement().learned()
}

test "that a load is idle can be saved as bytes" {
  saved = Saved { loads: [after_restart(Load { ..heater, is_idle: true })] }
  loaded = bytes.try_decode<Saved>(bytes.encode(saved)) else panic("it reads back")
  expect after_restart(loaded.loads[0]).is_idle
}

test "a longest pause can be saved as bytes" {
  saved = Saved { loads: [after_restart(Load { ..heater, max_pause: 20m })] }
  loaded = bytes.try_decode<Saved>(bytes.encode(saved)) else panic("it reads back")
  expect after_restart(loaded.loads[0]).max_pause == 20m
}

// A heater of 6000 W that was paused at minute 0, as it was saved before a Load had `max_pause`.
const file_without_max_pause = "gfy6oQ2LABoLqxw4Jd8wHVGYXO13tYRVmAm/0cjH2wEAABsAo+ERRmhlYXRlchsAo+ER4gAAAAAAcLdAAuIAAAAAAAAAAAAAgthcsXqDNgOOIJSR8QDiAAAAAABwt0DiAAAAAABwt0CDNgOOIJSR8QDiAAAAAABwt0DiAAAAAABwt0A7/6LhEQ=="

test "a load that was saved without `max_pause` has none" {
  file = codec.from_base64(file_without_max_pause) else panic("it's base64")
  loaded = bytes.try_decode<Saved>(file) else panic("it still opens")
  var site = Site.new(each_minute, loaded.loads, 10_800.0)
  site.run(1h)
  expect site.events.is_empty() and site.learned().max_pause is none
}

type Minute = Int where 2 <= it <= 1440

test "whenever the restarts come, the day runs from the pause" (restarts: List<Minute>) {
  var limiter = Limiter.new(each_minute, [running_heater(30m)], after(0s), 0)
  for minute in 1..=1441 {
    at = after(1m * minute)
    total = u64(210 + 20 * minute)
    report = limiter.update(at, total)
    expect report.orders.size == if minute == 1 or minute == 1441 { 1 } else { 0 }
    if restarts.any(due => due == minute) {
      limiter = Limiter.new(each_minute, limiter.loads(), at, total, report.used)
    }
  }
}
