// When a paused load comes back.
//
// The target is 2400 units in 900 seconds, and a rate of 3600 is one unit a second.

import peaklimiter { Limiter, Load }
import ./helpers { after, heater, pool, tariff }
import ./judging { is_measuring, position }
import ./model { Building, check_batch, window }
import ./site { Site }

test "a load comes back in the same window if other use falls" {
  var site = Site.new(tariff, [heater], 10_800.0)
  site.run(1m)
  site.base = 0.0
  site.run(14m)
  expect site.story() == ["pause heater at 10s", "resume heater at 70s"]
}

test "a load isn't resumed for a run that would break the next window" {
  var site = Site.new(tariff, [Load { ..heater, min_on: 1h, is_paused: true }], 7200.0)
  site.run(1h)
  expect site.story().is_empty()
}

test "a load that can never fit doesn't starve those below it" {
  giant = Load { ..heater, draw: 36_000.0, min_on: 1h, is_paused: true }
  var site = Site.new(tariff, [giant, Load { ..pool, is_paused: true }], 3600.0)
  site.run(1h)
  expect site.story() == ["resume pool at 30s"]
}

test "a small load doesn't come back ahead of a higher one that's waiting for room" {
  loads = [
    Load { ..heater, min_on: 5m, is_paused: true, since: after(-1h) },
    Load { ..pool, draw: 360.0, is_paused: true },
  ]

  // There's room for 100 units, and the heater needs 310.
  var limiter = Limiter.new(tariff, loads, after(0s), 0, used_so_far: 2300)
  expect limiter.update(after(30s), 0).orders.is_empty()
}

test "a higher cap lets a load back in the same window" {
  var site = Site.new(tariff, [heater], 7200.0)
  site.run(12m)
  expect site.limiter.set_cap(3000, 3001) fails _
  site.run(1m)
  site.limiter.set_cap(3000, 100)
  site.run(1m)
  expect site.events.size == 2 and site.story()[1] == "resume heater at 790s"
}

test "a later order doesn't end the wait for a slow load's pause to show" {
  slow = Load { ..heater, delay: 2m }
  var site = Site.new(tariff, [slow, Load { ..pool, min_on: 20s }], 10_800.0)
  site.run(20s)
  site.limiter.set_cap(9000, 0)
  site.run(3m)
  expect site.story()
    == ["pause heater at 10s", "pause pool at 20s", "resume heater at 160s", "resume pool at 160s"]
}

// From here on, the buildings' use is known exactly, and their readings come unevenly.

// The second half of rule 5, under a cap that has one unit to spare with every load at its highest.
pub fn check_the_resumes(take building: Building) {
  most = building.base + building.appliances.sum(each => each.draw + max(each.rebound, 0))
  building.cap = most * window + building.margin + 1
  var before = copy building
  building.run((after, now, report) => {
    expect report.orders.all(order => order.action == :resume)
    for order in report.orders {
      load = position(before, order)
      expect before.appliances[load].is_due(now) or not is_measuring(before, load, now)
    }

    for i, each in after.appliances {
      expect is_measuring(before, i, now) or not each.is_paused or now < each.free_at()
    }

    before = after
  })
}

test "with just enough room for everything, each load comes back at its first chance" (seed: u64) {
  check_batch(seed, Building.random, check_the_resumes)
}

test "with just enough room for everything, going idle and waking hold no load back" (seed: u64) {
  check_batch(seed, Building.napping, check_the_resumes)
}

test "with just enough room for everything, longest pauses hold no load back" (seed: u64) {
  check_batch(seed, Building.impatient, check_the_resumes, size: 10)
}
