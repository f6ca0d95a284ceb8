// The rules in NOTES.md, tried on generated sites. These checks know only what a caller can see.

import peaklimiter { Limiter, Load, Order, Settings }
import random
import ./helpers { Base, after, is_near, tariff }
import ./site { Site }

type Few = Int where 0 <= it <= 3
type Minutes = Int where 0 <= it <= 20

data Sketch {
  priority: Few,
  size: Few,
  rebound: Few,
  delay: Few,
  min_on: Minutes,
  min_off: Minutes,
  is_paused: Bool,
}

fn loads_from(sketches: [Sketch]) -> List<Load> {
  List.filled_by(sketches.size, i => {
    sketch = sketches[i]
    Load {
      name: "load {i}",
      priority: sketch.priority,
      draw: 1800.0 * F64(sketch.size),
      rebound: 720.0 * F64(sketch.rebound),
      delay: 5s * sketch.delay,
      min_on: 1m * sketch.min_on,
      min_off: 1m * sketch.min_off,
      is_paused: sketch.is_paused,
    }
  })
}

fn is_free(load: Load, now: Moment) -> Bool {
  now >= (load.since else after(0s)) + if load.is_paused { load.min_off } else { load.min_on }
}

// Some of the loads get a longest pause, which may be shorter than their minimum off time.
fn with_max_pauses(take loads: List<Load>, extras: [Minutes?]) -> List<Load> {
  for i, edit load in loads {
    if i < extras.size and extras[i] is some(extra) { load.max_pause = tariff.window + 1m * extra }
  }

  loads
}

fn is_overdue(load: Load, now: Moment) -> Bool {
  load.is_paused
    and load.max_pause is some(longest)
    and now >= (load.since else after(0s)) + longest
}

// Carries out one order, and checks it against the loads as the earlier orders left them.
fn obey(edit loads: [Load], order: Order, now: Moment) {
  i = loads.find_where(load => load.name == order.load) else panic("there's no such load")
  expect is_free(loads[i], now)
  expect loads[i].is_paused == (order.action == :resume)
  if order.action == :pause {
    lower = loads.filter(load => load.priority < loads[i].priority)
    expect lower.all(load => load.is_paused or not is_free(load, now))
  }

  loads[i].is_paused = order.action == :pause
  loads[i].since = now
}

// The loads to call idle at one turn, with no regard to what the meter shows.
fn names_at(turn: Size, lists: [List<u8>], loads: [Load]) -> List<Text> {
  if lists.is_empty() or loads.is_empty() { return [] }
  lists[turn % lists.size].map(i => loads[Int(i) % loads.size].name)
}

test "whatever the meter does, minimum times and priorities hold, and each unit is counted once" (
  sketches: List<Sketch>,
  pauses: List<Minutes?>,
  readings: List<(u8, u8)>,
  restarts: List<Bool>,
  lists: List<List<u8>>,
) {
  var loads = with_max_pauses(loads_from(sketches), pauses)
  var now = after(0s), total = 9000, counted = 0, windows = 0
  settings = Settings { ..tariff, counter_max: 9999 }
  var limiter = Limiter.new(settings, loads, now, u64(total))
  for turn, (time, rate) in readings {
    // Gaps run from a second to more than two windows, and a few use nearly the whole counter.
    seconds = 1 + Int(time) * if time % 4 == 0 { 8 } else { 1 }
    now += 1s * seconds
    total += if rate == 255 { 9999 } else { seconds * Int(rate % 9) / 2 }
    report = limiter.update(now, u64(total % 10_000), idle: names_at(turn, lists, loads))
    for order in report.orders { obey(edit loads, order, now) }
    expect not loads.any(load => is_overdue(load, now) and is_free(load, now))
    for closed in report.closed {
      expect closed.start == after(15m * windows)
      windows += closed.count
      counted += closed.count * closed.used
    }

    expect report.window_start == after(15m * windows) and windows == (now - after(0s)) / 15m
    expect counted + report.used == total - 9000
    if restarts.get(turn) == true {
      limiter = Limiter.new(settings, limiter.loads(), now, u64(total % 10_000), report.used)
    }
  }
}

test "any readings at all give a refusal or a finite projection" (
  sketches: List<Sketch>,
  pauses: List<Minutes?>,
  counter_max: u64?,
  readings: List<(Moment, u64)>,
  lists: List<List<u8>>,
) {
  loads = with_max_pauses(loads_from(sketches), pauses)
  var limiter = Limiter.new(Settings { ..tariff, counter_max }, loads, after(0s), 0)
  for turn, (at, total) in readings {
    report = limiter.update(at, total, idle: names_at(turn, lists, loads)) catch _ { continue }
    expect report.projected.is_finite() and report.projected >= F64(report.used)
  }
}

test "with a steady base under the target and loads as described, no window passes the cap" (
  sketches: [Sketch; 4],
  base: Base,
) {
  // Loads that start out running are free to pause, so that the first window can be saved too.
  loads = loads_from(sketches).map(load => Load { ..load, since: after(-1h) })
  var site = Site.new(tariff, loads, 360.0 * F64(base))
  site.run(1h)

  // Until the first reading, and for their delays, the loads run unchecked.
  first = site.reports[0]
  if first.warnings.is_empty() { expect site.windows[0] <= tariff.cap }
  expect site.windows[1..].all(used => used <= tariff.cap)
}

test "with room for everything, nothing is paused and everything comes back" (
  sketches: [Sketch; 4],
) {
  var site = Site.new(Settings { ..tariff, cap: 9000 }, loads_from(sketches), 3600.0)
  site.run(25m)
  expect site.events.all(event => event.action == :resume)
  expect site.loads.all(load => not site.is_paused(load))
}

test "an idle load gets just the order that it would if it woke at that reading" (
  sketches: [Sketch; 4],
  are_idle: [Bool; 4],
  base: Base,
) {
  // A waking would explain a unit that the meter had rounded, and so tip a close call. Here every
  // use is a whole, even number of units, and the target is odd.
  var loads = loads_from(sketches)
  for i, edit load in loads {
    load = Load { ..load, draw: 4.0 * load.draw, rebound: 4.0 * load.rebound, is_idle: are_idle[i] }
  }

  idle = loads.filter(load => load.is_idle).map(load => load.name)
  var site = Site.new(Settings { ..tariff, cap: 10_000, margin: 399 }, loads, 1440.0 * F64(base))

  // A load that's left off the first list has been awake since the start.
  site.run(10s)
  while site.now < 35m {
    before = copy site.limiter
    site.run(10s)
    orders = site.reports[site.reports.size - 1].orders
    for name in idle {
      var woken = copy before
      report = woken.update(after(site.now), site.total(), idle: idle.filter(each => each != name))
      expect report.orders.filter(order => order.load == name)
        == orders.filter(order => order.load == name)
    }
  }
}

test "over a noisy day with wrong guesses, the cap holds and the loads are learned" {
  guessed = [
    Load { name: "car", priority: 1, draw: 3000.0, min_on: 2m, min_off: 2m, delay: 10s },
    Load { name: "water", priority: 2, draw: 3000.0, min_on: 1m, min_off: 1m },
    Load { name: "heat", priority: 3, draw: 1500.0, min_on: 5m, min_off: 3m },
  ]

  var site = Site.new(Settings { ..tariff, interval: each(10s, 1m) }, guessed, 0.0)
  for i, draw in [3700.0, 2000.0, 2500.0] { site.loads[i].draw = draw }
  site.loads[2].rebound = 1000.0

  var rng = random.new(1), kettle_off = 0s
  while site.now < 24h {
    if site.now >= kettle_off and rng.below(200) == 0 { kettle_off = site.now + 150s }
    swell = (site.now.float_seconds() / 7000.0).cos()
    kettle = if site.now < kettle_off { 2000.0 } else { 0.0 }
    site.base = 4000.0 - 3500.0 * swell + 300.0 * rng.float() + kettle
    site.run(10s)
  }

  // It stays under the cap without leaving much of the target unused, or switching all the time.
  expect site.windows.all(used => used <= tariff.cap)
  expect site.windows.sum() >= 96 * 2340 and site.events.size <= 96 * 3
  for i, load in site.limiter.loads() {
    expect is_near(load.draw, site.loads[i].draw, 200.0)
    expect is_near(load.rebound, site.loads[i].rebound, 300.0)
  }
}
