// With steady other use, a true draw stays true. These meters count tenths of a watt-hour, so they
// show each load well, but they still show only whole units.

import peaklimiter { Load, Settings }
import random { Rng }
import ./helpers { after }
import ./site { Site }

fn random_settings(edit rng: Rng) -> Settings {
  Settings { window: 15m, cap: 25_000, margin: 1000, interval: [10s, 20s, 1m][rng.below(3)] }
}

// Its rebound is anything from nothing at all to three times its draw.
fn random_load(edit rng: Rng, priority: Int) -> Load {
  draw = 30_000 + rng.below(40_000)
  Load {
    name: "load {priority}",
    priority,
    draw: F64(draw),
    rebound: F64(rng.below(3 * draw) - draw),
    min_on: [0s, 2m, 5m, 1s * rng.below(600)][rng.below(4)],
    min_off: [0s, 1s * rng.below(600)][rng.below(2)],
    delay: [0s, 1s * rng.below(90)][rng.below(2)],
    is_paused: rng.below(2) == 0,
    since: after(-1h),
    max_pause: if rng.below(3) == 0 { 20m } else { none },
  }
}

fn random_base(edit rng: Rng) -> F64 { F64(30_000 + rng.below(70_000)) }

fn Site.check_draws(self) {
  for i, load in @limiter.loads() { expect (load.draw / @loads[i].draw - 1.0).abs() <= 0.05 }
}

fn Site.run_checked(edit self, time: Duration) {
  for _ in 0..time / @interval {
    @run(@interval)
    @check_draws()
  }
}

test "a true draw is kept while the load's rebound is learned" (seed: u64) {
  var rng = random.new(seed)
  real = random_load(edit rng, 0)
  told = Load { ..real, rebound: 0.0 }
  var site = Site.new(random_settings(edit rng), [told], random_base(edit rng))
  site.loads[0] = real
  site.run_checked(2h)
}
