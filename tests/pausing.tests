// The target is 2400 units in 900 seconds, and a rate of 3600 is one unit a second.

import peaklimiter { Limiter, Load, Settings }
import ./helpers { after, heater, tariff }
import ./site { Site }

const pool = Load { name: "pool", priority: 0, draw: 3600.0 }

test "nothing is paused while the window is headed for its target" {
  var site = Site.new(tariff, [heater], 5760.0)
  site.run(1h)
  expect site.story().is_empty() and site.windows == [2340, 2340, 2340, 2340]
}

test "a load runs until its last safe reading, and comes back with the next window" {
  // The base takes 1800, which leaves the heater 605 seconds.
  var site = Site.new(Settings { ..tariff, margin: 95 }, [heater], 7200.0)
  site.run(15m)
  expect site.story() == ["pause heater at 600s", "resume heater at 900s"]
  expect site.windows == [2400]
}

test "a larger margin makes the pause earlier" {
  var site = Site.new(Settings { ..tariff, margin: 295 }, [heater], 7200.0)
  site.run(14m)
  expect site.story() == ["pause heater at 400s"]
}

test "a slow load gets its order sooner" {
  var site = Site.new(Settings { ..tariff, margin: 95 }, [Load { ..heater, delay: 30s }], 7200.0)
  site.run(15m)
  expect site.story()[0] == "pause heater at 570s" and site.windows == [2400]
}

test "a higher load keeps running if pausing a lower one is enough" {
  var site = Site.new(Settings { ..tariff, margin: 95 }, [heater, pool], 3600.0)
  site.run(14m)
  expect site.story() == ["pause pool at 600s"]
}

test "when both have to go, the lower one goes first and the higher one waits" {
  var site = Site.new(Settings { ..tariff, margin: 95 }, [heater, pool], 7200.0)
  site.run(15m)
  expect site.story() == ["pause pool at 10s", "pause heater at 590s", "resume heater at 900s"]
  expect site.windows == [2400]
}

test "of two equal loads, the one listed first is paused first" {
  var site = Site.new(tariff, [heater, Load { ..pool, priority: 1 }], 3600.0)
  site.run(14m)
  expect site.events.map(event => event.load) == ["heater"]
}

test "a higher load makes up for a lower one that's held on" {
  var site =
    Site.new(Settings { ..tariff, margin: 95 }, [heater, Load { ..pool, min_on: 1h }], 3600.0)
  site.run(14m)
  expect site.story() == ["pause heater at 600s"]
}

test "minimum times hold even when that costs the cap" {
  var site = Site.new(tariff, [Load { ..heater, min_on: 14m, min_off: 20m }], 7200.0)
  site.run(15m)
  site.base = 0.0
  site.run(30m)
  expect site.story() == ["pause heater at 840s", "resume heater at 2040s"]
  expect site.windows[0] == 2640
}

test "a load comes back in the same window if other use falls" {
  var site = Site.new(tariff, [heater], 10_800.0)
  site.run(1m)
  site.base = 0.0
  site.run(14m)
  expect site.story() == ["pause heater at 10s", "resume heater at 70s"]
}

test "a load isn't resumed for a run that would break the next window" {
  var site = Site.new(tariff, [Load { ..heater, min_on: 1h, is_paused: true }], 7200.0)
  site.run(1h)
  expect site.story().is_empty()
}

test "a load that can never fit doesn't starve those below it" {
  giant = Load { ..heater, draw: 36_000.0, min_on: 1h, is_paused: true }
  var site = Site.new(tariff, [giant, Load { ..pool, is_paused: true }], 3600.0)
  site.run(1h)
  expect site.story() == ["resume pool at 30s"]
}

test "a small load doesn't come back ahead of a higher one that's waiting for room" {
  loads = [
    Load { ..heater, min_on: 5m, is_paused: true, since: after(-1h) },
    Load { ..pool, draw: 360.0, is_paused: true },
  ]

  // There's room for 100 units, and the heater needs 310.
  var limiter = Limiter.new(tariff, loads, after(0s), 0, used_so_far: 2300)
  expect limiter.update(after(30s), 0).orders.is_empty()
}

test "a rebound is allowed for" {
  var site = Site.new(tariff, [Load { ..heater, rebound: 1800.0, min_on: 2m }], 7200.0)
  site.run(1h)
  expect site.windows.all(used => 2385 <= used <= 2400)
}

test "a higher cap lets a load back in the same window" {
  var site = Site.new(tariff, [heater], 7200.0)
  site.run(12m)
  expect site.limiter.set_cap(3000, 3001) fails _
  site.run(1m)
  site.limiter.set_cap(3000, 100)
  site.run(1m)
  expect site.events.size == 2 and site.story()[1] == "resume heater at 790s"
}

test "a later order doesn't end the wait for a slow load's pause to show" {
  slow = Load { ..heater, delay: 2m }
  var site = Site.new(tariff, [slow, Load { ..pool, min_on: 20s }], 10_800.0)
  site.run(20s)
  site.limiter.set_cap(9000, 0)
  site.run(3m)
  expect site.story()
    == ["pause heater at 10s", "pause pool at 20s", "resume heater at 160s", "resume pool at 160s"]
}

test "a slow load is paused in time after hours in which nothing was used" {
  kiln = Load {
    ..heater,
    draw: 36_000.0,
    min_off: 6h,
    delay: 5m,
    is_paused: true,
    since: after(-6h),
  }

  var site = Site.new(tariff, [kiln], 0.0)
  site.run(7h)
  expect site.windows.filter(used => used > 0) == [2400, 2400]
}
