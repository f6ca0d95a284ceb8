// A load's rebound is kept apart from its draw.

import peaklimiter { Load }
import ./helpers { each_minute, heater, is_near, paused, running }
import ./site { Site }

fn paused_heater(draw: F64) -> Load { paused(Load { ..heater, draw }, 0s) }

test "a rebound that's left to be learned isn't taken for the draw, and a wrong guess is learned" {
  (guess, rebound) = each((3000.0, 3000.0), (2400.0, 3000.0), (1500.0, 0.0), (6000.0, 0.0))
  var site = Site.new(each_minute, [paused_heater(guess)], 1200.0)
  site.loads[0] = Load { ..paused_heater(3000.0), rebound }
  site.run(29m)
  expect is_near(site.learned().draw, 3000.0) and is_near(site.learned().rebound, rebound)
  site.run(1m)
  site.base = 8400.0
  site.run(1h)
  expect site.story()[..2] == ["resume heater at {1m}", "pause heater at {36m}"]
  expect site.windows.all(used => used <= 2400)
}

test "runs that end with their rebound measure only that" {
  told = Load { ..paused_heater(3000.0), min_on: 5m, max_pause: 20m }
  var site = Site.new(each_minute, [told], 10_800.0)
  site.loads[0].rebound = 3000.0
  site.run(4h)
  expect site.learned().draw == 3000.0 and is_near(site.learned().rebound, 3000.0)
  expect site.learned().learned is some(saved) and saved.steady.latest.is_empty()
}

fn Site.run_with_draw(edit self, time: Duration, draw: F64) {
  for _ in 0..time / 1m {
    @run(1m)
    expect is_near(@learned().draw, draw)
  }
}

test "a true draw stays true if the rebound is all in its first minute" {
  big = running(Load { ..heater, draw: 6000.0, min_on: 2m })
  var site = Site.new(each_minute, [Load { ..big, rebound: 600.0 }], 7800.0)
  site.loads[0] = Load { ..big, rebound: 3000.0, rebound_time: 1m }
  site.run_with_draw(24h, 6000.0)
  expect site.windows.all(used => used <= 2500)
}

test "a true draw stays true if the load takes 30 seconds to start" {
  forced = Load { ..paused_heater(6000.0), min_on: 5m, max_pause: 20m }
  var site = Site.new(each_minute, [Load { ..forced, rebound: -600.0 }], 10_800.0)
  site.loads[0] = Load { ..forced, rebound: -6000.0, rebound_time: 30s }
  for (base, time) in [(10_800.0, 8h), (1200.0, 12h), (7200.0, 4h)] {
    site.base = base
    site.run_with_draw(time, 6000.0)
  }

  expect site.windows[80..].all(used => used <= 2500)
}
