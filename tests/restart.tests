import peaklimiter { Limiter, Load, Settings }
import ./helpers { after, heater, is_near, tariff }
import ./site { Site }

// Resumes wait for 30 seconds of readings after a start.
fn resume_time(due: Duration, restart_at: Duration) -> Duration {
  if restart_at < due { max(due, restart_at + 30s) } else { due }
}

test "several loads keep their minimum on and off times, whenever the restart comes" {
  loads = [
    Load { ..heater, name: "high", priority: 2, min_on: 2m, min_off: 20m },
    Load { ..heater, name: "first", min_on: 5m, min_off: 19m },
    Load { ..heater, name: "second", draw: 360.0, min_on: 6m, min_off: 21m, since: after(-1m) },
  ]

  restart_at = 10s * each(0..180)
  var site = Site.new(tariff, loads, 10_800.0)
  while site.now < 30m {
    if site.now == restart_at { site.restart(tariff) }
    if site.now == 10m { site.base = 0.0 }
    site.run(10s)
  }

  expect site.story() == [
    "pause high at 120s",
    "pause first at 300s",
    "pause second at 300s",
    "resume high at {resume_time(1320s, restart_at)}",
    "resume first at {resume_time(1440s, restart_at)}",
    "resume second at {resume_time(1560s, restart_at)}",
  ]
}

test "a clock that's behind after a restart doesn't shorten a minimum time" {
  first = Limiter.new(tariff, [Load { ..heater, min_on: 1m }], after(10m), 0)
  var limiter = Limiter.new(tariff, first.loads(), after(0s), 0)
  expect limiter.update(after(11m - 1us), 9000).orders.is_empty()
  expect limiter.update(after(11m), 9000).orders.size == 1
}

test "what's learned from a vanishingly small guess can be passed back to `new`" {
  var limiter = Limiter.new(tariff, [Load { ..heater, draw: 1e-306 }], after(0s), 0)
  expect limiter.update(after(30s), 120).orders.size == 1
  expect limiter.update(after(60s), 210).projected.is_finite()
  expect Limiter.new(tariff, limiter.loads(), after(60s), 210) succeeds
  expect limiter.loads()[0].draw.round() == 3600.0
}

test "what's learned from the largest guess can be passed back to `new`" {
  huge = Load { ..heater, draw: 0.0, rebound: 1e29 }
  var limiter = Limiter.new(Settings { ..tariff, smoothing: 1us }, [huge], after(0s), 0)
  expect limiter.update(after(1us), 1 << 62).orders.size == 1
  _ = limiter.update(after(2us), 1 << 62)
  expect Limiter.new(tariff, limiter.loads(), after(1s), 0) succeeds
}

test "a restart before a slow load has stopped doesn't pause a higher one, or warn" {
  loads = [
    Load { ..heater, draw: 7200.0, delay: 90s },
    Load { name: "high", priority: 2, draw: 1800.0 },
  ]

  var site = Site.new(tariff, loads, 5400.0)
  site.run(210s)
  site.restart(tariff)
  site.run(5m)
  expect site.story() == ["pause heater at 210s"]
  expect site.reports.all(report => report.warnings.is_empty())
}

test "a clock that's behind after a restart doesn't count a running load twice" {
  started: Moment? = if each(true, false) { after(5m) } else { none }
  var limiter = Limiter.new(tariff, [Load { ..heater, since: after(5m), started }], after(0s), 0)
  expect is_near(limiter.update(after(1m), 120).projected, 1800.0)
}

test "a restart doesn't make up a rebound or a run for a load that has never been switched" {
  load = each(Load { ..heater, rebound: 3600.0 }, Load { ..heater, delay: 5m, is_paused: true })
  var site = Site.new(tariff, [Load { ..load, min_off: 1h }], 3600.0)
  site.run(1m)
  site.restart(tariff)
  site.run(1m)
  expect site.reports.all(report => is_near(report.projected, site.reports[0].projected))
}

test "a restart doesn't take a run to have begun, if it was ended before it showed" {
  var site = Site.new(tariff, [Load { ..heater, delay: 2m, is_paused: true }], 3600.0)
  site.run(50s)
  site.limiter.set_cap(0, 0)
  site.run(10s)
  site.restart(tariff)
  site.run(10s)
  expect site.story() == ["resume heater at 30s", "pause heater at 60s"]
  expect is_near(site.reports[6].projected, 930.0)
}
