// Counting and projecting the units, and refusing readings and settings that make no sense.

import peaklimiter { BadSetting, Closed, Limiter, Load, Report, Settings }
import ./helpers { after, each_minute, heater, is_near, tariff }

test "a steady rate is projected to the end of the window" {
  var limiter = Limiter.new(tariff, [], after(0s), 5000)
  expect is_near(limiter.update(after(10s), 5020).projected, 1800.0)
  report = limiter.update(after(10m), 6200)
  expect report.used == 1200 and is_near(report.projected, 1800.0)
}

test "a change of rate comes through over the smoothing time" {
  var limiter = Limiter.new(tariff, [], after(0s), 0)
  _ = limiter.update(after(290s), 290)

  // The rate goes from 1 to 4 units a second, and a third of that change shows.
  expect is_near(limiter.update(after(300s), 330).projected, 330.0 + 2.0 * 600.0)
}

test "a wrap at the end of a window loses no units" {
  var limiter = Limiter.new(Settings { ..tariff, counter_max: 9999 }, [], after(0s), 9000)
  _ = limiter.update(after(14m), 9990)
  report = limiter.update(after(16m), 30)
  expect report.closed == [Closed { start: after(0s), count: 1, used: 1010 }]
  expect report.used == 20 and report.window_start == after(15m)
}

test "windows follow their origin, while the counter wraps every ten minutes" {
  settings = Settings { ..each_minute, origin: after(5m), counter_max: 999 }
  var limiter = Limiter.new(settings, [], after(0s), 900, used_so_far: 0)
  var reports = List<Report>()
  for minute in 1..=20 {
    reports.push(limiter.update(after(1m * minute), u64((900 + 100 * minute) % 1000)))
  }

  expect reports[0].window_start == after(-10m) and reports[0].used == 100
  expect is_near(reports[0].projected, 500.0)
  expect reports[4].closed == [Closed { start: after(-10m), count: 1, used: 500 }]
  expect reports[19].closed == [Closed { start: after(5m), count: 1, used: 1500 }]
  expect reports.all(report => report.warnings.is_empty())
}

test "what a window used before the first reading is assumed, but never counted" {
  var limiter = Limiter.new(tariff, [], after(5m), 0)
  first = limiter.update(after(6m), 60)
  expect first.used == 60 and is_near(first.assumed, 800.0) and is_near(first.projected, 1400.0)
  next = limiter.update(after(15m), 600)
  expect next.closed[0].used == 600 and next.assumed == 0.0
}

test "what a window is known to have used is counted" {
  var limiter = Limiter.new(tariff, [], after(5m), 0, used_so_far: 100)
  report = limiter.update(after(6m), 60)
  expect report.used == 160 and report.assumed == 0.0
}

test "a refused reading loses nothing" {
  var limiter = Limiter.new(tariff, [], after(0s), 100)
  expect limiter.update(after(0s), 110) fails :out_of_order
  expect limiter.update(after(-1s), 110) fails :out_of_order
  expect limiter.update(after(20s), 99) fails :went_back
  expect limiter.update(after(20s), u64.max_value()) fails :too_much
  expect limiter.update(after(10s), 130).used == 30

  var wrapping = Limiter.new(Settings { ..tariff, counter_max: 999 }, [], after(0s), 100)
  expect wrapping.update(after(10s), 1000) fails :above_counter_max
}

test "with a max_rate, a reset isn't mistaken for a wrap" {
  settings = Settings { ..tariff, counter_max: 999_999, max_rate: 36_000 }
  var limiter = Limiter.new(settings, [], after(0s), 999_950)
  expect limiter.update(after(10s), 51) fails :too_fast
  expect limiter.update(after(10s), 50).used == 100
  expect limiter.update(after(20s), 7) fails :too_fast
  expect limiter.reset_counter(1_000_000) fails :above_counter_max
  limiter.reset_counter(0)
  expect limiter.update(after(20s), 7).used == 107
}

test "a supply that stays under max_rate isn't refused for how the meter rounds" {
  // 39.96 kW is 11.1 Wh a second, so every tenth reading shows 12.
  var limiter = Limiter.new(Settings { ..tariff, max_rate: 40_000 }, [], after(0s), 0)
  for second in 1..=10 {
    expect limiter.update(after(1s * second), u64(second * 111 / 10)) succeeds
  }
}

fn complaint(settings: Settings, at: Moment = after(0s), used_so_far: Int? = none) -> Text? {
  _ = Limiter.new(settings, [], at, 100, used_so_far) catch e { return e.name }
  none
}

test "a setting that makes no sense is named" {
  expect complaint(tariff) is none
  expect complaint(Settings { ..tariff, window: 0s }) == "window"
  expect complaint(Settings { ..tariff, cap: -1 }) == "cap"
  expect complaint(Settings { ..tariff, margin: each(-1, 2501) }) == "margin"
  expect complaint(Settings { ..tariff, interval: each(0s, 16m) }) == "interval"
  expect complaint(Settings { ..tariff, max_rate: 0 }) == "max_rate"
  expect complaint(Settings { ..tariff, smoothing: 0s }) == "smoothing"
  expect complaint(Settings { ..tariff, counter_max: 99 }) == "total"
  expect complaint(tariff, used_so_far: -1) == "used_so_far"
  expect complaint(tariff, after(-1h * 1_000_000_000)) == "at"
  expect "{BadSetting { name: "window", must: "be positive" }}" == "window must be positive"
}

test "max_gap can't be shorter than the interval" {
  expect complaint(Settings { ..each_minute, max_gap: each(59s, 1m - 1us, 0s, -1h) }) == "max_gap"
  expect complaint(Settings { ..each_minute, max_gap: 1m }) is none
}

fn load_complaint(loads: [Load]) -> Text? {
  _ = Limiter.new(tariff, loads, after(0s), 0) catch e { return e.name }
  none
}

test "a load that makes no sense is named" {
  bad_rate = each(-3601.0, F64.infinity(), 0.0 / 0.0)
  expect load_complaint([heater]) is none
  expect load_complaint([heater, heater]) == "heater.name"
  expect load_complaint([Load { ..heater, draw: bad_rate }]) == "heater.draw"
  expect load_complaint([Load { ..heater, rebound: bad_rate }]) == "heater.rebound"
  expect load_complaint([Load { ..heater, min_on: -1s }]) == "heater.min_on"
  expect load_complaint([Load { ..heater, min_off: -1s }]) == "heater.min_off"
  expect load_complaint([Load { ..heater, rebound_time: -1s }]) == "heater.rebound_time"
  expect load_complaint([Load { ..heater, delay: -1s }]) == "heater.delay"
}

test "the values at the very edge of what makes sense are accepted" {
  least = Settings {
    window: 1us,
    cap: 0,
    margin: 0,
    interval: 1us,
    counter_max: 0,
    max_rate: 1,
    smoothing: 1us,
  }

  loads = [
    Load { name: "", priority: Int.min_value(), draw: 0.0, rebound: 1e29, rebound_time: 0s },
    Load { name: " ", priority: Int.max_value(), draw: 1e29, rebound: -1e29 },
  ]

  var limiter = Limiter.new(least, loads, after(0s), 0, used_so_far: 0)
  expect limiter.set_cap(0, 0) succeeds
  expect limiter.set_cap(Int.max_value(), Int.max_value()) succeeds
  expect limiter.reset_counter(0) succeeds
  expect limiter.update(after(1us), 0).closed == [Closed { start: after(0s), count: 1, used: 0 }]
}

test "a rebound is projected to end" {
  rebounding = Load { ..heater, rebound: 3600.0, since: after(0s) }
  var limiter = Limiter.new(tariff, [rebounding], after(0s), 0)
  expect is_near(limiter.update(after(10s), 30).projected, 3.0 * 300.0 + 2.0 * 600.0)
}

test "a running load that the meter doesn't show isn't projected to use anything" {
  var limiter = Limiter.new(tariff, [heater], after(0s), 0)
  expect is_near(limiter.update(after(10s), 0).projected, 0.0)
}

type Small = Int where 0 <= it <= 9

test "a load that's resumed is projected in full until it shows, however little the others draw" (
  metered: Small,
  described: Small,
  delay: Small,
) {
  other = Load { ..heater, name: "other", draw: 3600.0 * F64(described) }
  resumed = Load { ..heater, is_paused: true, delay: 1m * delay }
  var limiter = Limiter.new(Settings { ..tariff, cap: 90_000 }, [other, resumed], after(0s), 0)
  for minute in 1..=1 + delay {
    report = limiter.update(after(1m * minute), u64(60 * minute * metered))
    expect is_near(report.projected, F64(900 * metered + 840 - 60 * delay))
  }
}
