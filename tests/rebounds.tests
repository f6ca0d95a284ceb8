// A load's rebound is kept apart from its draw.

import peaklimiter { Load, Settings }
import ./helpers { after, is_near, tariff }
import ./site { Site }

const each_minute = Settings { ..tariff, interval: 1m }

fn paused_heater(draw: F64) -> Load {
  Load { name: "heater", priority: 1, draw, is_paused: true, since: after(0s) }
}

fn Site.learned(self) -> Load { @limiter.loads()[0] }

test "a rebound that's left to be learned isn't taken for the draw, and a wrong guess is learned" {
  (guess, rebound) = each((3000.0, 3000.0), (2400.0, 3000.0), (1500.0, 0.0), (6000.0, 0.0))
  var site = Site.new(each_minute, [paused_heater(guess)], 1200.0)
  site.loads[0] = Load { ..paused_heater(3000.0), rebound }
  site.run(29m)
  expect is_near(site.learned().draw, 3000.0) and is_near(site.learned().rebound, rebound)
  site.run(1m)
  site.base = 8400.0
  site.run(1h)
  expect site.story()[..2] == ["resume heater at {1m}", "pause heater at {36m}"]
  expect site.windows.all(used => used <= 2400)
}

test "runs that end with their rebound measure only that" {
  told = Load { ..paused_heater(3000.0), min_on: 5m, max_pause: 20m }
  var site = Site.new(each_minute, [told], 10_800.0)
  site.loads[0].rebound = 3000.0
  site.run(4h)
  expect site.learned().draw == 3000.0 and is_near(site.learned().rebound, 3000.0)
  expect site.learned().learned is some(saved) and saved.steady.latest.is_empty()
}
