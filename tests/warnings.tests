import peaklimiter { Closed, Limiter, Load, Warning }
import ./helpers { after, heater, is_near, tariff }
import ./site { Site }

test "there's no warning while pausing can still meet the cap" {
  var site = Site.new(tariff, [heater], 7200.0)
  site.run(30m)
  expect site.reports[0].projected > 2500.0
  expect site.reports.all(report => report.warnings.is_empty())
}

test "using up the margin, to the last unit, isn't missing the cap" {
  var limiter = Limiter.new(tariff, [], after(0s), 0)
  expect limiter.update(after(9m), 1500).warnings.is_empty()
  expect limiter.update(after(15m), 2500).warnings.is_empty()
}

test "a minimum on time that will cost the cap is warned of at the first reading" {
  var site = Site.new(tariff, [Load { ..heater, min_on: 14m }], 7200.0)
  site.run(30s)

  // At first one unit in 10 seconds is in doubt, which makes 89 in the rest of the window.
  expect site.reports[0].warnings is [:cannot_meet_cap(first)] and is_near(first, 2640.0 - 89.0)
  expect site.reports[2].warnings is [:cannot_meet_cap(least)] and is_near(least, 2640.0)
}

test "a window that's lost is warned of until it ends, and is still kept as low as it can be" {
  var site = Site.new(tariff, [heater], 10_800.0)
  site.run(15m)
  expect site.story() == ["pause heater at 10s"]
  expect site.reports[..83].all(report => report.warnings is [:cannot_meet_cap(_)])
  expect site.reports[83].warnings == [:over_cap(2530)]
  expect site.reports[89].warnings
    is [:closed_over_cap(Closed { used: 2710, .. }), :cannot_meet_cap(_)]
}

test "the warning ends if other use falls in time" {
  var site = Site.new(tariff, [], 10_800.0)
  site.run(1m)
  site.base = 0.0
  site.run(1m)
  expect site.reports[5].warnings.size == 1 and site.reports[11].warnings.is_empty()
}

test "windows that went over while the meter was silent are warned of" {
  var limiter = Limiter.new(tariff, [], after(0s), 0)
  expect limiter.update(after(1h), 12_000).warnings.map(warning => "{warning}") == [
    "1 window from 1970-01-01T00:00:00.000Z ended over the cap, at 3000",
    "3 windows from 1970-01-01T00:15:00.000Z ended over the cap, at 3000",
    "the cap can't be met: the window will use 3000 at best",
  ]

  expect "{Warning.over_cap(2501)}" == "the window is over the cap: it has used 2501"
}

test "a window that's headed one unit over the cap is warned of" {
  var limiter = Limiter.new(tariff, [], after(0s), 0, used_so_far: 1)
  expect limiter.update(after(9m), 1500).warnings is [:cannot_meet_cap(least)]
    and is_near(least, 2501.0)
}

test "what's assumed of the first window counts toward a pause and a warning" {
  // It's assumed to have used 1600 by now, and the base takes another 1200, with 29 in doubt.
  var limiter = Limiter.new(tariff, [heater], after(10m), 0)
  report = limiter.update(after(610s), 50)
  expect report.orders.map(order => order.action) == [:pause]
  expect report.warnings is [:cannot_meet_cap(least)] and is_near(least, 2810.0 - 29.0)
}
