// A lower load doesn't take the room that a higher one is waiting for.

import peaklimiter { Limiter, Load, Settings }
import random
import ./helpers { after, each_minute, heater, running, tariff }
import ./model { Appliance, Building, check_batch, window }
import ./site { Site }

// Beside 7200 W of other use, its shortest run only fits across a window's end.
const tight_heater = Load {
  ..heater,
  priority: 2,
  draw: 4800.0,
  min_on: 10m,
  is_paused: true,
  since: after(-6m),
}

const car = Load { name: "car", priority: 1, draw: 4800.0, is_paused: true, since: after(-2h) }

fn Site.minutes_run(self, load: Load) -> Int {
  var time = 0s, from = 0s
  for event in @events.filter(event => event.load == load.name) {
    if event.action == :resume { from = event.at } else { time += event.at - from }
  }

  (time + if @is_paused(load) { 0s } else { @now - from }) / 1m
}

test "a load whose runs cross a window's end has the same runs beside a lower one" {
  max_pause: Duration? = if each(false, true) { 20m } else { none }
  var site = Site.new(each_minute, [Load { ..tight_heater, max_pause }, car], 7200.0)
  site.run(24h)
  expect site.story() == List.filled_by(48, i => 30m * i).flat_map(from => {
    ["resume heater at {from + 8m}", "pause heater at {from + 22m}"]
  })

  expect site.windows == List.filled(96, 2360)
}

test "a load keeps its turns through restarts" {
  var site = Site.new(each_minute, [tight_heater, car], 7200.0)
  for at in [4m, 12m, 25m] {
    site.run(at - site.now)
    site.restart(each_minute)
  }

  site.run(35m)
  expect site.story() == [
    "resume heater at {8m}",
    "pause heater at {22m}",
    "resume heater at {38m}",
    "pause heater at {52m}",
  ]
  expect site.windows == List.filled(4, 2360)
}

test "a lower load waits for a higher one's turn only once that has woken" {
  var site = Site.new(each_minute, [Load { ..tight_heater, is_idle: true }, car], 7200.0)
  site.run(29m)
  site.loads[0].is_idle = false
  site.run(31m)
  expect site.story() == [
    "resume car at {1m}",
    "pause car at {8m}",
    "resume car at {15m}",
    "pause car at {22m}",
    "resume heater at {38m}",
    "pause heater at {52m}",
  ]
  expect site.windows == List.filled(4, 2360)
}

test "a load that never fits leaves the room to a lower one" {
  var site = Site.new(each_minute, [Load { ..tight_heater, min_on: 30m }, car], 7200.0)
  site.run(24h)
  expect site.minutes_run(tight_heater) == 0 and site.minutes_run(car) == 672
  expect site.windows == List.filled(96, 2360)
}

test "a lower load that's running is paused to keep a higher one's turn" {
  // Alone, it would never have to be.
  var site = Site.new(each_minute, [tight_heater, running(Load { ..car, draw: 2400.0 })], 7200.0)
  site.run(30m)
  expect site.story() == ["pause car at {1m}", "resume heater at {8m}", "pause heater at {22m}"]
}

test "a lower load keeps the rest of a window, if the next will do for a higher one" {
  loads = [Load { ..tight_heater, min_on: 5m }, running(Load { ..car, draw: 600.0 })]
  var site = Site.new(each_minute, loads, 7200.0)
  site.limiter = Limiter.new(each_minute, loads, after(0s), 0, used_so_far: 400)
  site.run(15m)
  expect site.story() == ["pause car at {15m}", "resume heater at {15m}"]
}

test "while a lower load that's held on is in a higher one's way, only short runs start" {
  held = Load { ..car, name: "held", draw: 1200.0, min_on: 2h, is_paused: false, since: after(0s) }
  fan = Load { ..car, name: "fan", draw: 300.0, min_on: each(10m, 2h) }
  var site = Site.new(each_minute, [tight_heater, held, fan], 7200.0)
  site.run(1h)
  expect site.minutes_run(tight_heater) == 0
    and site.minutes_run(fan) == if fan.min_on == 2h { 0 } else { 59 }
  site.run(90m)
  expect site.minutes_run(tight_heater) > 0
}

test "a lower load doesn't wait for one that only fits until it's up to speed" {
  pump = Load { ..tight_heater, draw: 3600.0, rebound: -1800.0, min_on: 25m }
  var site =
    Site.new(Settings { ..tariff, interval: 5m }, [pump, Load { ..car, draw: 600.0 }], 6360.0)
  site.run(2h)
  expect site.story() == ["resume car at {5m}"]
}

test "a reading that's too soon to show other use pauses nothing for a turn" {
  huge = Load { ..tight_heater, draw: 24_000.0 }
  var limiter = Limiter.new(each_minute, [huge, running(car)], after(0s), 0)
  expect limiter.update(after(500ms), 1).orders.is_empty()
}

test "the meter's rounding doesn't let a lower load into a turn that only just fits" {
  // It needs 550 of the 566 that two windows have, and rounding moves that by up to 60.
  tight = Load { ..tight_heater, draw: 3600.0, min_on: 9m }
  var site = Site.new(tariff, [tight, Load { ..car, draw: 6000.0, min_on: 1m }], 8468.0)
  var alone = Site.new(tariff, [tight], 8468.0)
  site.run(2h)
  alone.run(2h)
  expect alone.events.size == 8 and site.events == alone.events
}

const hour = 4 * window

// Four hours of a random building, with a highest load added that may or may not fit. Its shortest
// run takes from a half of what other use leaves of a window to two and a half times that.
fn contested(seed: u64) -> Building {
  var building = Building.random(seed), rng = random.new(~seed)
  building.margin = 0
  building.base = 40 + rng.below(50)
  building.interval = [30, 60, 100, 300][rng.below(4)]
  first = [0, rng.below(window)][rng.below(2)]
  building.readings =
    List.filled_by(4 * hour / building.interval, i => first + i * building.interval)

  spare = 100 - building.base
  draw = spare * (8 + rng.below(20)) / 10
  building.appliances.push(Appliance {
    name: "high",
    priority: 9,
    draw,
    rebound: [0, rng.below(2 * draw) - draw][rng.below(2)],
    rebound_time: 300,
    delay: [0, rng.below(200)][rng.below(2)],
    min_on: spare * window * (50 + rng.below(200)) / (100 * draw),
    min_off: [0, rng.below(2 * window)][rng.below(2)],
    is_paused: true,
  })

  building
}

// The same, but read at a pace that isn't its `interval`, or drifts through the windows, or
// wanders.
fn contested_at_odd_times(seed: u64) -> Building {
  var building = contested(seed), rng = random.new(seed)
  (interval, kind) = (building.interval, rng.below(3))
  building.readings.truncate(1)
  while building.readings.last() is some(now) and now < 4 * hour {
    building.readings.push(now + [interval / 2, interval - 1, interval - rng.below(interval)][kind])
  }

  building
}

// What some of a building's loads do, if the others aren't there.
fn run_only(building: Building, is_there: fn(Appliance) -> Bool) -> List<Appliance> {
  var part = Building { ..building, appliances: building.appliances.filter(is_there) }
  part.run((_, _, _) => {})
  part.appliances
}

fn runs_in_hour(load: Appliance, nth: Int) -> Bool { load.use(nth * hour, (nth + 1) * hour) > 0 }

// Rule 7. The first two hours are left for the lower loads to get out of its way.
fn check_its_turns(building: Building) {
  alone = run_only(building, each => each.name == "high")[0]
  if not runs_in_hour(alone, 2) or not runs_in_hour(alone, 3) { return }
  beside = run_only(building, _ => true)[building.appliances.size - 1]
  expect runs_in_hour(beside, 2) or runs_in_hour(beside, 3)
}

test "a load that keeps getting turns alone gets them beside any lower loads" (seed: u64) {
  check_batch(seed, contested, check_its_turns, size: 8)
}

test "a load gets its turns whenever the readings come" (seed: u64) {
  check_batch(seed, contested_at_odd_times, check_its_turns, size: 8)
}

test "a load that fills each window exactly gets its turns" {
  check_its_turns(contested_at_odd_times(each(1069, 5692, 10_271)))
}

test "a load gets a turn that drifting readings only reach every few windows" {
  check_its_turns(contested_at_odd_times(each(12_583, 13_831, 9_107_248_550_199_339_891)))
}

test "a turn that's only open for a moment is kept if a reading comes then, and otherwise not" {
  // The heater's run of 15 minutes only fits if it starts at 7m 30s.
  (gap, is_kept) = each((30s, true), (1m, false))
  var site =
    Site.new(each_minute, [Load { ..tight_heater, draw: 4790.0, min_on: 14m }, car], 7200.0)
  site.interval = gap
  site.run(1h)
  expect (site.minutes_run(tight_heater) > 0) == is_kept and (site.minutes_run(car) == 0) == is_kept
}

fn check_it_is_harmless(building: Building) {
  alone = run_only(building, each => each.name == "high")[0]
  if not alone.is_paused or not alone.past.is_empty() { return }
  expect run_only(building, _ => true) == run_only(building, each => each.name != "high") + [alone]
}

test "a load that gets no turn alone changes nothing for the lower loads" (seed: u64) {
  check_batch(seed, contested, check_it_is_harmless, size: 8)
}
