// Readings that come long after the last one, by a wrong clock, a reset meter or a real outage.

import peaklimiter { Limiter, Settings }
import ./helpers { after, tariff }

const hourly = Settings { ..tariff, interval: 1m, max_gap: 1h }
const year = 24h * 365

test "one time far in the future doesn't block the true readings" {
  var limiter = Limiter.new(hourly, [], after(0s), 0)
  expect limiter.update(after(1m), 100) succeeds
  expect limiter.update(after(year), 200) fails :gap_too_long
  report = limiter.update(after(3m), 300)
  expect report.used == 300 and report.closed.is_empty()
}

test "without max_gap, a gap of any length is accepted" {
  var limiter = Limiter.new(Settings { ..hourly, max_gap: none }, [], after(0s), 0)
  expect limiter.update(after(1m), 100) succeeds
  expect limiter.update(after(year), 200) succeeds
  expect limiter.update(after(3m), 300) fails :out_of_order
}

test "a reset that nobody reports is never counted as a wrap" {
  settings = Settings { ..hourly, counter_max: 999_999, max_rate: 40_000 }
  var limiter = Limiter.new(settings, [], after(0s), 500_000)
  for minute in 1..=882 {
    expect limiter.update(after(1m * minute), u64(100 * minute)) fails :too_fast
  }

  for minute in 883..=1440 {
    expect limiter.update(after(1m * minute), u64(100 * minute)) fails :gap_too_long
  }

  limiter.reset_counter(0)
  expect limiter.update(after(1441m), 144_100) fails :gap_too_long
}
