// With steady other use, a true draw stays true. These meters count tenths of a watt-hour, so they
// show each load well, but they still show only whole units.

import peaklimiter { Load, Settings }
import random { Rng }
import ./helpers { after }
import ./site { Site }

fn random_settings(edit rng: Rng) -> Settings {
  Settings { window: 15m, cap: 25_000, margin: 1000, interval: [10s, 20s, 1m][rng.below(3)] }
}

// Its rebound is anything from nothing at all to three times its draw.
fn random_load(edit rng: Rng, priority: Int) -> Load {
  draw = 30_000 + rng.below(40_000)
  Load {
    name: "load {priority}",
    priority,
    draw: F64(draw),
    rebound: F64(rng.below(3 * draw) - draw),
    min_on: [0s, 2m, 5m, 1s * rng.below(600)][rng.below(4)],
    min_off: [0s, 1s * rng.below(600)][rng.below(2)],
    delay: [0s, 1s * rng.below(90)][rng.below(2)],
    is_paused: rng.below(2) == 0,
    since: after(-1h),
    max_pause: if rng.below(3) == 0 { 20m } else { none },
  }
}

fn random_base(edit rng: Rng) -> F64 { F64(30_000 + rng.below(70_000)) }

fn Site.check_draws(self) {
  for i, load in @limiter.loads() { expect (load.draw / @loads[i].draw - 1.0).abs() <= 0.05 }
}

fn Site.run_checked(edit self, time: Duration) {
  for _ in 0..time / @interval {
    @run(@interval)
    @check_draws()
  }
}

test "a true draw is kept while the load's rebound is learned" (seed: u64) {
  var rng = random.new(seed)
  real = random_load(edit rng, 0)
  told = Load { ..real, rebound: 0.0 }
  var site = Site.new(random_settings(edit rng), [told], random_base(edit rng))
  site.loads[0] = real
  site.run_checked(2h)
}

// Five minutes of surges and lulls, in steps of 10 seconds.
fn random_start(edit rng: Rng, draw: F64) -> List<F64> {
  var rates = List.filled(30, draw)
  for _ in 0..=rng.below(3) {
    length = 1 + rng.below(12)
    first = [0, 30 - length, rng.below(30 - length)][rng.below(3)]
    rate = draw * F64(rng.below(9)) / 2.0
    for i in first..first + length { rates[i] = rate }
  }

  rates
}

// Up to three loads, each of which is described by its rebound's true average, or has none.
fn uneven_site(edit rng: Rng, settings: Settings) -> Site {
  var loads = List<Load>(), starts = Map<Text, List<F64>>()
  for priority in 0..=rng.below(3) {
    load = random_load(edit rng, priority)
    if rng.below(5) == 0 {
      loads.push(Load { ..load, rebound: 0.0, rebound_time: 0s })
      continue
    }

    start = random_start(edit rng, load.draw)
    loads.push(Load { ..load, rebound: start.sum() / 30.0 - load.draw })
    starts[load.name] = start
  }

  Site { ..Site.new(settings, loads, random_base(edit rng)), starts }
}

test "each truly described load keeps its draw, however uneven the rebounds" (seed: u64) {
  var rng = random.new(seed)
  settings = random_settings(edit rng)
  var site = uneven_site(edit rng, settings)
  site.run_checked(2h)
}

// A restart, a reset, or an outage with a reset in it or not. A reading follows.
fn Site.interrupt(edit self, edit rng: Rng, settings: Settings) {
  kind = rng.below(4)
  gap = if kind < 2 { 1 + rng.below(@interval.seconds()) } else { 1 + rng.below(1800) }
  early = rng.below(gap)
  if kind == 0 { @restart(settings) }
  @run_unread(1s * early)
  if kind % 2 == 1 { @reset_meter() }
  @run_unread(1s * (gap - early))
  @take_reading()
}

test "true draws are kept through restarts, outages and resets" (seed: u64) {
  var rng = random.new(seed)
  settings = random_settings(edit rng)
  var site = uneven_site(edit rng, settings)
  for _ in 0..40 {
    site.interrupt(edit rng, settings)
    site.check_draws()
    site.run_checked(site.interval * [0, 1, rng.below(30)][rng.below(3)])
  }
}
