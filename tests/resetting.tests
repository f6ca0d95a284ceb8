// The reading after a reset lacks whatever the old counter had added since its last one.

import peaklimiter { Limiter, Load, Settings }
import ./helpers { after, each_minute, heater, is_near, paused, tariff }
import ./site { Site }

test "the units that a reset loses don't make room for a load" {
  waiting = Load { ..heater, min_on: 1h, is_paused: true }
  var limiter = Limiter.new(each_minute, [waiting], after(0s), 0)
  expect limiter.update(after(1m), 120).orders.is_empty()
  limiter.reset_counter(0)
  expect limiter.update(after(2m), 10).orders.is_empty()
}

test "the units that a reset loses aren't taken for part of a paused load" {
  var limiter = Limiter.new(each_minute, [heater], after(0s), 0)
  expect limiter.update(after(1m), 240).orders.size == 1
  limiter.reset_counter(0)
  _ = limiter.update(after(2m), 10)
  expect limiter.loads()[0].draw == 3600.0
}

type Minute = Int where 1 <= it <= 45
type Lost = Int where 0 <= it <= 120

test "whenever a reset comes, it costs only the units that were lost" (minute: Minute, lost: Lost) {
  var site = Site.new(each_minute, [heater], 7200.0)
  site.run(1m * minute)
  site.limiter.reset_counter(0)
  site.metered = -3600.0 * F64(lost)
  for _ in 0..20 {
    site.run(1m)
    learned = site.learned()
    expect is_near(learned.draw, 3600.0) and is_near(learned.rebound, 0.0)

    report = site.reports[site.reports.size - 1]
    to_come = (15m - site.now % 15m).seconds() * if site.is_paused(heater) { 2 } else { 3 }
    expect is_near(report.projected, F64(report.used + to_come))
  }
}

test "a meter that's reset after every reading still has its rate followed" {
  var limiter = Limiter.new(each_minute, [], after(0s), 0), projected = 0.0
  for i, units in [180, 180, 60, 60] {
    limiter.reset_counter(0)
    projected = limiter.update(after(1m * (i + 1)), u64(units)).projected
  }

  expect is_near(projected, 480.0 + 11.0 * 60.0)
}

test "a meter that's reset after every reading doesn't keep a load waiting after a late one" {
  var site = Site.new(each_minute, [Load { ..heater, is_paused: true }], 0.0)
  for gap in [2m, 1m, 1m, 1m] {
    site.reset_meter()
    site.run_unread(gap)
    site.take_reading()
  }

  expect site.story() == ["resume heater at {5m}"]
}

test "a reset delays a resume only if its gap is longer than the interval" {
  (reset_at, resumed_at, used) = each((4m, 5m, 900), (3m, 6m, 840))
  var site = Site.new(each_minute, [paused(Load { ..heater, min_off: 5m }, 0s)], 1200.0)
  site.run(reset_at)
  site.reset_meter()
  site.run_unread(4m - reset_at)
  site.run(11m)
  expect site.story() == ["resume heater at {resumed_at}"] and site.windows == [used]
}

const big_heater = Load { ..heater, draw: 6000.0, min_on: 10m, is_paused: true, since: after(0s) }

// Readings stop after minute 10, as other use changes. The meter is reset at minute 120, and this
// returns once the reading at minute 180 has been vouched for.
fn site_after_an_outage(load: Load, before: F64, since: F64) -> Site {
  var site = Site.new(Settings { ..each_minute, max_gap: 1h }, [load], before)
  site.run(10m)
  site.base = since
  site.run_unread(110m)
  site.reset_meter()
  site.run_unread(1h)
  expect F64(site.total()) == since
  site.take_reading(is_vouched: true)
  site.windows.clear()
  site
}

test "a resume that's forced after a reset in an outage isn't measured against the use before it" {
  var site = site_after_an_outage(Load { ..big_heater, max_pause: 20m }, 10_800.0, 1200.0)
  site.run(29m)
  expect site.learned().draw == 6000.0 and site.learned().rebound == 0.0
  site.run(1m)
  site.base = 7200.0
  site.run(15m)
  expect site.story()[..2] == ["resume heater at {180m}", "pause heater at {216m}"]
  expect site.windows[2] == 2400
}

test "after a reset in an outage, a load isn't resumed by the use before it" {
  var site = site_after_an_outage(Load { ..big_heater, min_off: 20m }, 1200.0, 8400.0)
  site.run(90m)
  expect site.events.is_empty() and site.windows == List.filled(6, 2100)
  expect site.learned().draw == 6000.0 and site.learned().rebound == 0.0
}

type Thousands = Int where 0 <= it <= 12
type Seconds = Int where 1 <= it <= 60
type Outage = Int where 61 <= it <= 3000

// Other use changes, and the meter is reset a second before the reading that ends the outage. It
// may be reset again before the next. Rates are multiples of 3600, which the meter counts exactly.
test "whatever other use becomes in an outage with a reset, no rate or resume goes by the old one" (
  before: Thousands,
  since: Thousands,
  outage: Outage,
  gap: Seconds,
  is_reset_again: Bool,
  is_forced: Bool,
) {
  // It fits just if other use is under 18,000, and its first chance is the reading after the
  // outage.
  settings = Settings { ..each_minute, cap: 9000, margin: 0, interval: 1s * gap }
  wait = 15m + 1s * outage
  load = Load {
    ..big_heater,
    draw: 18_000.0,
    min_on: 1h,
    min_off: wait,
    max_pause: if is_forced { wait } else { none },
  }

  var site = Site.new(settings, [load], 3600.0 * F64(before))
  site.run(15m)
  site.base = 3600.0 * F64(since)
  site.run_unread(1s * outage - 1s)
  site.reset_meter()
  site.run_unread(1s)
  site.take_reading()
  expect site.is_paused(load) != is_forced
  if is_reset_again {
    site.run_unread(1s * gap)
    site.reset_meter()
    site.take_reading()
    expect site.is_paused(load) != is_forced
  }

  site.run(30m)
  learned = site.learned()
  expect is_near(learned.draw, 18_000.0, 900.0) and is_near(learned.rebound, 0.0, 900.0)
  if not is_forced and since != 5 { expect site.is_paused(load) == (since > 5) }
}

test "after a reset in an outage, a pause comes when it's needed, and isn't measured" {
  // The heater has room for 10 minutes of each window.
  ends_at = 10s * each(50..=60)
  var site = Site.new(tariff, [heater], 7200.0)
  site.run(1m)
  site.limiter.reset_counter(site.total())
  site.run_unread(ends_at - 1m)
  site.take_reading()
  site.run(14m - ends_at)
  expect site.story() == ["pause heater at {10m}"]
  expect site.learned().learned is some(saved) and saved.steady.latest.is_empty()
}

test "a reading at which a load has gone idle doesn't show other use after an outage" {
  // The car's going idle could explain the reading, if other use were still 1200.
  car = Load { name: "car", priority: 2, draw: 7200.0, min_on: 24h, since: after(-1h) }
  var site = Site.new(each_minute, [Load { ..big_heater, min_off: 20m }, car], 1200.0)
  site.run(10m)
  site.base = 8400.0
  site.reset_meter()
  site.run_unread(20m)
  site.take_reading()
  site.loads[1].is_idle = true
  site.limiter.set_cap(4300, 100)

  // There's no room until some of what's kept for the car has been handed back.
  site.run(15m)
  expect site.story() == ["resume heater at {36m}"]
}
