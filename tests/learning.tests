// How a load's draw and rebound are learned, and what keeps a true draw true.
//
// The meter counts whole units, so a rate that's measured over 30 seconds can be off by 120, and
// the baseline that it's compared with by as much again. Most rates here are multiples of 360,
// which are exact.

import peaklimiter { Limiter, Load, Settings }
import random { Rng }
import ./helpers { Base, Tens, after, each_minute, heater, is_near, paused, running, tariff }
import ./site { Site }

test "a wrong guess is corrected by the first pause, and later windows end on target" {
  guess = each(0.0, 1800.0, 4320.0)
  var site = Site.new(tariff, [Load { ..heater, draw: guess, min_on: 30s }], 7200.0)
  site.loads[0].draw = 3600.0
  site.run(14m)
  expect is_near(site.learned().draw, 3600.0, 1.0)
  site.run(46m)
  expect site.windows[1..].all(used => 2390 <= used <= 2400)
}

test "a rebound is learned from the first resume" {
  rebound = each(1800.0, 0.0, -1080.0)
  var site = Site.new(tariff, [heater], 7200.0)
  site.loads[0].rebound = rebound
  site.run(1h)
  expect is_near(site.learned().draw, 3600.0, 1.0) and is_near(site.learned().rebound, rebound, 1.0)
  expect site.windows[2..].all(used => 2390 <= used <= 2400)
}

test "a rebound that's shorter than expected is learned as the same number of units" {
  var site = Site.new(tariff, [heater], 7200.0)
  site.loads[0] = Load { ..heater, rebound: 1800.0, rebound_time: 1m }
  site.run(1h)
  expect is_near(site.learned().draw, 3600.0, 1.0) and is_near(site.learned().rebound, 360.0, 1.0)
}

test "a load that's slow to obey is measured in full" {
  var site = Site.new(tariff, [Load { ..heater, draw: 1800.0, delay: 20s }], 7200.0)
  site.loads[0].draw = 3600.0
  site.run(1h)
  expect is_near(site.learned().draw, 3600.0, 1.0) and is_near(site.learned().rebound, 0.0, 1.0)
}

test "loads that are paused together share what's measured" {
  small = Load { name: "small", priority: 0, draw: 360.0, min_on: 30s }
  var site = Site.new(tariff, [small, Load { ..heater, draw: 1440.0, min_on: 30s }], 10_800.0)
  for edit load in site.loads { load.draw *= 2.0 }
  site.run(1m)
  expect site.limiter.loads().map(load => load.draw.round()) == [720.0, 2880.0]
}

test "a jump in other use that sets off a pause isn't taken for part of the load" {
  var site = Site.new(Settings { ..tariff, interval: each(10s, 1m) }, [heater], 3600.0)
  site.run(330s)
  site.base = 18_000.0
  site.run(5m)
  expect site.events.size == 1 and site.learned().draw == 3600.0
}

test "a kettle that comes on just after a pause is outvoted" {
  var site = Site.new(tariff, [heater], 7200.0)
  site.run(45m)
  while not site.is_paused(heater) { site.run(10s) }
  site.base += 2160.0
  site.run(1m)
  expect is_near(site.learned().draw, 3600.0, 1.0)
}

test "a load that changes is learned again" {
  var site = Site.new(tariff, [heater], 7200.0)
  site.run(2h)
  site.loads[0].draw = 2880.0
  site.run(1h)
  expect is_near(site.learned().draw, 2880.0, 1.0)
}

test "nothing is learned across a gap in the readings" {
  var limiter = Limiter.new(tariff, [heater], after(0s), 0)
  expect limiter.update(after(30s), 300).orders.size == 1
  _ = limiter.update(after(10m), 300)
  expect limiter.loads()[0].draw == 3600.0
}

test "a switch at the very end of time measures nothing" {
  last = after(1h * 1_000_000_000)
  slow = Load { ..heater, delay: 5s, is_paused: true }
  var limiter = Limiter.new(tariff, [slow], after(0s), 0)
  expect limiter.update(last - 5s, 0).orders.size == 1
  expect limiter.update(last, 0).projected == 0.0
}

test "a load that one bad measurement made too large to fit is tried again after a day" {
  var site = Site.new(tariff, [Load { ..heater, min_on: 1h, since: after(30s - 1h) }], 10_800.0)
  site.run(30s)

  // An oven goes off just as the heater is paused.
  site.base = 2160.0
  site.run(1h)
  expect is_near(site.learned().draw, 12_240.0, 1.0)
  site.run(24h)
  expect site.story() == ["pause heater at 30s", "resume heater at 86430s"]
  expect is_near(site.learned().draw, 3600.0, 1.0)
}

test "a pause that's ordered in the last seconds of a rebound doesn't spoil the draw" {
  slow = Load { name: "a", priority: 0, draw: 5400.0, delay: 15s, since: after(-1h) }
  loads = [
    slow,
    Load { ..slow, name: "b", priority: 1, rebound: 2160.0, is_paused: true },
    Load { ..slow, name: "c", draw: 0.0, delay: 0s },
    Load { ..slow, name: "d", draw: 3600.0, delay: 0s },
  ]

  var site = Site.new(tariff, loads, 6840.0)
  site.run(1h)
  expect site.story().has("resume b at 60s") and site.story().has("pause b at 360s")
  expect is_near(site.learned(3).draw, 5400.0, 120.0)
  expect site.windows.all(used => used <= tariff.cap)
}

test "a slow load's pause isn't taken for part of a load that's paused as it shows" {
  pump = Load { name: "pump", priority: 2, draw: 720.0, min_on: 70s }
  var site = Site.new(tariff, [Load { ..heater, draw: 1800.0, delay: 1m }, pump], 10_800.0)
  site.loads[0].draw = 3600.0
  site.run(5m)
  expect site.story() == ["pause heater at 10s", "pause pump at 70s"]
  expect is_near(site.learned(1).draw, 720.0)
}

test "a load that's described truly stays near that, however wrong the one paused before it" (
  guess: Tens,
  delay: Tens,
  gap: Tens,
) {
  wrong = Load { ..heater, draw: 360.0 * F64(guess), delay: 10s * delay }
  pump = Load { name: "pump", priority: 2, draw: 720.0, min_on: 20s + 10s * gap }
  var site = Site.new(tariff, [wrong, pump], 18_000.0)
  site.loads[0].draw = 3600.0
  site.run(10m)

  // Other use may have been moving by a tenth of the change that's measured.
  expect site.events.size == 2 and is_near(site.learned(1).draw, 720.0, 72.0)
}

// Runs that end within `rebound_time` can't tell a wrong draw from a rebound, so the guess stays.
fn check_short_runs(site: Site, guess: F64) {
  Load { draw, rebound, rebound_time, .. } = site.learned()
  expect is_near(draw + rebound, site.loads[0].draw, 1.0)
  expect is_near(draw, if rebound_time == 0s { site.loads[0].draw } else { guess }, 1.0)
}

test "a load that's paused again soon after each resume is still learned" {
  (draw, guess, delay) = each((6480.0, 4860.0, 0s), (6480.0, 432.0, 20s), (3600.0, 360.0, 0s))
  told = Load { ..heater, draw: guess, delay, rebound_time: each(0s, 5m), is_paused: true }
  var site = Site.new(tariff, [told], 8640.0)
  site.loads[0].draw = draw
  site.run(2h)
  check_short_runs(site, guess)
}

test "a load that's always paused before its resume has shown is still learned" {
  told = Load { ..heater, delay: 100s, rebound_time: each(0s, 5m), is_paused: true }
  var site = Site.new(tariff, [told], 9360.0)
  site.loads[0].draw = 0.0
  site.run(1h)
  check_short_runs(site, heater.draw)
}

test "a draw that's still a guess doesn't spoil what's known of the rebound" {
  // Each long run is cut short just after its rebound, and a short one follows.
  var site = Site.new(tariff, [Load { ..heater, draw: 720.0, is_paused: true }], 7920.0)
  site.loads[0].draw = 4320.0
  site.run(1h)
  expect is_near(site.learned().draw + site.learned().rebound, 4320.0, 1.0)
}

test "a low guess is learned even if it has the load paused as soon as its rebound is over" {
  var site = Site.new(tariff, [Load { ..heater, draw: 720.0, is_paused: true }], 6120.0)
  site.loads[0].draw = 6120.0
  site.run(1h)
  expect is_near(site.learned().draw, 6120.0, 1.0)
}

test "a slow load's draw is learned from the time between its pause and its stopping" {
  var site =
    Site.new(tariff, [Load { ..heater, draw: 7200.0, delay: 100s, is_paused: true }], 7200.0)
  site.loads[0].draw = 5040.0
  site.run(8m)

  // It starts at 130s, so the pause is ordered just as its rebound ends.
  expect site.story() == ["resume heater at 30s", "pause heater at 430s"]
  expect is_near(site.learned().draw, 5040.0, 1.0)
}

test "a slow load with no rebound is measured by its pause, however short the run" {
  told = Load { ..heater, draw: 0.0, rebound_time: 0s, delay: 10s, is_paused: true }
  var site = Site.new(tariff, [told], 7560.0)
  site.loads[0].draw = 6480.0
  site.run(2m)
  expect is_near(site.learned().draw, 6480.0, 1.0)
}

// Whether a lone load has had a run that outlasted its rebound by `smoothing`, after a pause that
// was long enough for the run before to have left the averaged rates.
fn has_shown_its_draw(site: Site) -> Bool {
  delay = site.loads[0].delay
  for i, event in site.events {
    if event.action == :pause { continue }
    is_rested = i == 0 or event.at - site.events[i - 1].at >= delay + 2m
    stop = min(site.events.get(i + 1)?.at else site.now, site.now - delay)
    if is_rested and stop - event.at >= 5m + 30s { return true }
  }

  false
}

test "with steady other use, a load that keeps being switched is learned, whatever its guess" (
  draw: Tens,
  guess: Tens,
  delay: Tens,
  base: Base,
  is_paused: Bool,
  may_rebound: Bool,
) {
  told = Load {
    ..heater,
    draw: 360.0 * F64(guess),
    rebound_time: if may_rebound { 5m } else { 0s },
    delay: 10s * delay,
    is_paused,
  }

  real = 360.0 * F64(draw)
  var site = Site.new(tariff, [told], 360.0 * F64(base))
  site.loads[0].draw = real
  site.run(1h)
  if site.events.size < 4 { return }

  // The two rates are learned apart, and a hundredth of the error in one may get into the other.
  slip = 1.0 + if may_rebound { (told.draw - real).abs() / 100.0 } else { 0.0 }
  found = site.learned()
  expect is_near(found.draw + found.rebound, real, slip)
  expect min(told.draw, real) - slip <= found.draw <= max(told.draw, real) + slip
  if not may_rebound or has_shown_its_draw(site) { expect is_near(found.draw, real, slip) }
}

// A load's rebound is kept apart from its draw.

fn paused_heater(draw: F64) -> Load { paused(Load { ..heater, draw }, 0s) }

test "a rebound that's left to be learned isn't taken for the draw, and a wrong guess is learned" {
  (guess, rebound) = each((3000.0, 3000.0), (2400.0, 3000.0), (1500.0, 0.0), (6000.0, 0.0))
  var site = Site.new(each_minute, [paused_heater(guess)], 1200.0)
  site.loads[0] = Load { ..paused_heater(3000.0), rebound }
  site.run(29m)
  expect is_near(site.learned().draw, 3000.0) and is_near(site.learned().rebound, rebound)
  site.run(1m)
  site.base = 8400.0
  site.run(1h)
  expect site.story()[..2] == ["resume heater at {1m}", "pause heater at {36m}"]
  expect site.windows.all(used => used <= 2400)
}

test "runs that end with their rebound measure only that" {
  told = Load { ..paused_heater(3000.0), min_on: 5m, max_pause: 20m }
  var site = Site.new(each_minute, [told], 10_800.0)
  site.loads[0].rebound = 3000.0
  site.run(4h)
  expect site.learned().draw == 3000.0 and is_near(site.learned().rebound, 3000.0)
  expect site.learned().learned is some(saved) and saved.steady.latest.is_empty()
}

fn Site.run_with_draw(edit self, time: Duration, draw: F64) {
  for _ in 0..time / 1m {
    @run(1m)
    expect is_near(@learned().draw, draw)
  }
}

test "a true draw stays true if the rebound is all in its first minute" {
  big = running(Load { ..heater, draw: 6000.0, min_on: 2m })
  var site = Site.new(each_minute, [Load { ..big, rebound: 600.0 }], 7800.0)
  site.loads[0] = Load { ..big, rebound: 3000.0, rebound_time: 1m }
  site.run_with_draw(24h, 6000.0)
  expect site.windows.all(used => used <= 2500)
}

test "a true draw stays true if the load takes 30 seconds to start" {
  forced = Load { ..paused_heater(6000.0), min_on: 5m, max_pause: 20m }
  var site = Site.new(each_minute, [Load { ..forced, rebound: -600.0 }], 10_800.0)
  site.loads[0] = Load { ..forced, rebound: -6000.0, rebound_time: 30s }
  for (base, time) in [(10_800.0, 8h), (1200.0, 12h), (7200.0, 4h)] {
    site.base = base
    site.run_with_draw(time, 6000.0)
  }

  expect site.windows[80..].all(used => used <= 2500)
}

// With steady other use, a true draw stays true. The meters from here on count tenths of a
// watt-hour, so they show each load well, but they still show only whole units.

fn random_settings(edit rng: Rng) -> Settings {
  Settings { window: 15m, cap: 25_000, margin: 1000, interval: [10s, 20s, 1m][rng.below(3)] }
}

// Its rebound is anything from nothing at all to three times its draw.
fn random_load(edit rng: Rng, priority: Int) -> Load {
  draw = 30_000 + rng.below(40_000)
  Load {
    name: "load {priority}",
    priority,
    draw: F64(draw),
    rebound: F64(rng.below(3 * draw) - draw),
    min_on: [0s, 2m, 5m, 1s * rng.below(600)][rng.below(4)],
    min_off: [0s, 1s * rng.below(600)][rng.below(2)],
    delay: [0s, 1s * rng.below(90)][rng.below(2)],
    is_paused: rng.below(2) == 0,
    since: after(-1h),
    max_pause: if rng.below(3) == 0 { 20m } else { none },
  }
}

fn random_base(edit rng: Rng) -> F64 { F64(30_000 + rng.below(70_000)) }

fn Site.check_draws(self) {
  for i, load in @limiter.loads() { expect (load.draw / @loads[i].draw - 1.0).abs() <= 0.05 }
}

fn Site.run_checked(edit self, time: Duration) {
  for _ in 0..time / @interval {
    @run(@interval)
    @check_draws()
  }
}

test "a true draw is kept while the load's rebound is learned" (seed: u64) {
  var rng = random.new(seed)
  real = random_load(edit rng, 0)
  told = Load { ..real, rebound: 0.0 }
  var site = Site.new(random_settings(edit rng), [told], random_base(edit rng))
  site.loads[0] = real
  site.run_checked(2h)
}

// Five minutes of surges and lulls, in steps of 10 seconds.
fn random_start(edit rng: Rng, draw: F64) -> List<F64> {
  var rates = List.filled(30, draw)
  for _ in 0..=rng.below(3) {
    length = 1 + rng.below(12)
    first = [0, 30 - length, rng.below(30 - length)][rng.below(3)]
    rate = draw * F64(rng.below(9)) / 2.0
    for i in first..first + length { rates[i] = rate }
  }

  rates
}

// Up to three loads, each of which is described by its rebound's true average, or has none.
fn uneven_site(edit rng: Rng, settings: Settings) -> Site {
  var loads = List<Load>(), starts = Map<Text, List<F64>>()
  for priority in 0..=rng.below(3) {
    load = random_load(edit rng, priority)
    if rng.below(5) == 0 {
      loads.push(Load { ..load, rebound: 0.0, rebound_time: 0s })
      continue
    }

    start = random_start(edit rng, load.draw)
    loads.push(Load { ..load, rebound: start.sum() / 30.0 - load.draw })
    starts[load.name] = start
  }

  Site { ..Site.new(settings, loads, random_base(edit rng)), starts }
}

test "each truly described load keeps its draw, however uneven the rebounds" (seed: u64) {
  var rng = random.new(seed)
  settings = random_settings(edit rng)
  var site = uneven_site(edit rng, settings)
  site.run_checked(2h)
}

// A restart, a reset, or an outage with a reset in it or not. A reading follows.
fn Site.interrupt(edit self, edit rng: Rng, settings: Settings) {
  kind = rng.below(4)
  gap = if kind < 2 { 1 + rng.below(@interval.seconds()) } else { 1 + rng.below(1800) }
  early = rng.below(gap)
  if kind == 0 { @restart(settings) }
  @run_unread(1s * early)
  if kind % 2 == 1 { @reset_meter() }
  @run_unread(1s * (gap - early))
  @take_reading()
}

test "true draws are kept through restarts, outages and resets" (seed: u64) {
  var rng = random.new(seed)
  settings = random_settings(edit rng)
  var site = uneven_site(edit rng, settings)
  for _ in 0..40 {
    site.interrupt(edit rng, settings)
    site.check_draws()
    site.run_checked(site.interval * [0, 1, rng.below(30)][rng.below(3)])
  }
}
