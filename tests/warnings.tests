// The warnings, and the projection that comes with them.

import peaklimiter { Closed, Limiter, Load, Warning }
import ./helpers { after, heater, is_near, tariff }
import ./judging { is_starting, last_first_chance, overcount }
import ./model { Building, check_batch, window }
import ./site { Site }

test "there's no warning while pausing can still meet the cap" {
  var site = Site.new(tariff, [heater], 7200.0)
  site.run(30m)
  expect site.reports[0].projected > 2500.0
  expect site.reports.all(report => report.warnings.is_empty())
}

test "using up the margin, to the last unit, isn't missing the cap" {
  var limiter = Limiter.new(tariff, [], after(0s), 0)
  expect limiter.update(after(9m), 1500).warnings.is_empty()
  expect limiter.update(after(15m), 2500).warnings.is_empty()
}

test "a minimum on time that will cost the cap is warned of at the first reading" {
  var site = Site.new(tariff, [Load { ..heater, min_on: 14m }], 7200.0)
  site.run(30s)

  // At first one unit in 10 seconds is in doubt, which makes 89 in the rest of the window.
  expect site.reports[0].warnings is [:cannot_meet_cap(first)] and is_near(first, 2640.0 - 89.0)
  expect site.reports[2].warnings is [:cannot_meet_cap(least)] and is_near(least, 2640.0)
}

test "a window that's lost is warned of until it ends, and is still kept as low as it can be" {
  var site = Site.new(tariff, [heater], 10_800.0)
  site.run(15m)
  expect site.story() == ["pause heater at 10s"]
  expect site.reports[..83].all(report => report.warnings is [:cannot_meet_cap(_)])
  expect site.reports[83].warnings == [:over_cap(2530)]
  expect site.reports[89].warnings
    is [:closed_over_cap(Closed { used: 2710, .. }), :cannot_meet_cap(_)]
}

test "the warning ends if other use falls in time" {
  var site = Site.new(tariff, [], 10_800.0)
  site.run(1m)
  site.base = 0.0
  site.run(1m)
  expect site.reports[5].warnings.size == 1 and site.reports[11].warnings.is_empty()
}

test "windows that went over while the meter was silent are warned of" {
  var limiter = Limiter.new(tariff, [], after(0s), 0)
  expect limiter.update(after(1h), 12_000).warnings.map(warning => "{warning}") == [
    "1 window from 1970-01-01T00:00:00.000Z ended over the cap, at 3000",
    "3 windows from 1970-01-01T00:15:00.000Z ended over the cap, at 3000",
    "the cap can't be met: the window will use 3000 at best",
  ]

  expect "{Warning.over_cap(2501)}" == "the window is over the cap: it has used 2501"
}

test "a window that's headed one unit over the cap is warned of" {
  var limiter = Limiter.new(tariff, [], after(0s), 0, used_so_far: 1)
  expect limiter.update(after(9m), 1500).warnings is [:cannot_meet_cap(least)]
    and is_near(least, 2501.0)
}

test "what's assumed of the first window counts toward a pause and a warning" {
  // It's assumed to have used 1600 by now, and the base takes another 1200, with 29 in doubt.
  var limiter = Limiter.new(tariff, [heater], after(10m), 0)
  report = limiter.update(after(610s), 50)
  expect report.orders.map(order => order.action) == [:pause]
  expect report.warnings is [:cannot_meet_cap(least)] and is_near(least, 2810.0 - 29.0)
}

// From here on, the buildings' use is known exactly, and their readings come unevenly.

// What that unit makes of the rate, in units a second.
fn doubt(building: Building, now: Int) -> F64 {
  if is_starting(building, now) { 1.0 / F64(now - building.readings[0]) } else { 0.0 }
}

// The open window's use if each load runs for as little as it may, with the readings that make that
// least or most. Luck starts a forced run late, and ends every run as soon as it may end.
fn use_if_paused(building: Building, now: Int, is_lucky: Bool) -> Int {
  var frugal = copy building
  for edit each in frugal.appliances {
    if each.due_at() is some(due) {
      each.switch(if is_lucky { due + building.interval } else { due })
    }

    if each.is_paused { continue }
    each.switch(
      if is_lucky {
        max(each.free_at(), now)
      } else if each.forced.last() == each.since and each.since >= now {
        each.free_at() + building.interval
      } else {
        last_first_chance(building, each, now)
      }
    )
  }

  frugal.window_use(now / window)
}

// Rule 6. The least that a window can use depends on when the readings will come, so it's known to
// be between the luckiest case and the unluckiest. Those are the same unless a load is held on, or
// will be forced on.
pub fn check_the_warnings(take building: Building) {
  building.run((real, now, report) => {
    after = real.without_later_naps(now)
    extra = overcount(after, now, report)
    doubted = doubt(after, now) * F64(window - now % window)
    lucky = F64(extra + use_if_paused(after, now, is_lucky: true)) - doubted
    unlucky = extra + use_if_paused(after, now, is_lucky: false)

    // The count at a window's start is rounded up, which can add a part of a unit.
    match report.warnings.filter(warning => warning is not :closed_over_cap(_)) {
      [] => expect lucky <= F64(after.cap) + 0.5
      [:over_cap(used)] => expect used == report.used and used > after.cap
      [:cannot_meet_cap(least)] => {
        expect report.used <= after.cap and least > F64(after.cap)
        expect lucky - 0.001 < least < F64(unlucky + 1)
      }
      else => panic("the open window has more than one warning")
    }

    expect -0.001 < report.projected - F64(extra + after.window_use(now / window)) < 1.0
  })
}

test "there's a warning whenever the cap can no longer be met, and none while it surely can" (
  seed: u64,
) {
  check_batch(seed, Building.random, check_the_warnings)
}

test "the projection and the warning count an idle load as nothing, whenever it changed" (
  seed: u64,
) {
  check_batch(seed, Building.napping, check_the_warnings)
}

test "the warning counts forced runs, and the projection doesn't until they start" (seed: u64) {
  check_batch(seed, Building.impatient, check_the_warnings, size: 10)
}
