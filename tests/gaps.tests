// Readings that come long after the last one, by a wrong clock, a reset meter or a real outage.

import peaklimiter { BadReading, Closed, Limiter, Load, Report, Settings }
import ./helpers { after, each_minute, heater }

const hourly = Settings { ..each_minute, max_gap: 1h }
const year = 24h * 365

// A gap's windows of 1500 units. The one that was open is listed by itself.
fn even_windows(from: Duration, count: Int) -> List<Closed> {
  [
    Closed { start: after(from), count: 1, used: 1500 },
    Closed { start: after(from + 15m), count: count - 1, used: 1500 },
  ]
}

test "one time far in the future doesn't block the true readings" {
  var limiter = Limiter.new(hourly, [], after(0s), 0)
  expect limiter.update(after(1m), 100) succeeds
  expect limiter.update(after(year), 200) fails :gap_too_long
  report = limiter.update(after(3m), 300)
  expect report.used == 300 and report.closed.is_empty()
}

test "without max_gap, a gap of any length is accepted" {
  var limiter = Limiter.new(Settings { ..hourly, max_gap: none }, [], after(0s), 0)
  expect limiter.update(after(1m), 100) succeeds
  expect limiter.update(after(year), 200) succeeds
  expect limiter.update(after(3m), 300) fails :out_of_order
}

test "a reset that nobody reports is never counted as a wrap" {
  settings = Settings { ..hourly, counter_max: 999_999, max_rate: 40_000 }
  var limiter = Limiter.new(settings, [], after(0s), 500_000)
  for minute in 1..=882 {
    expect limiter.update(after(1m * minute), u64(100 * minute)) fails :too_fast
  }

  for minute in 883..=1440 {
    expect limiter.update(after(1m * minute), u64(100 * minute)) fails :gap_too_long
  }

  limiter.reset_counter(0)
  expect limiter.update(after(1441m), 144_100) fails :gap_too_long
  report = limiter.update(after(1441m), 144_100, is_vouched: true)
  expect report.closed == even_windows(0m, 96) and report.used == 100 and report.warnings.is_empty()
}

test "an outage that's vouched for loses no unit or window" {
  var limiter = Limiter.new(hourly, [], after(0s), 0)
  expect limiter.update(after(60m + 1us), 6000) fails :gap_too_long
  expect limiter.update(after(60m), 6000).closed == even_windows(0m, 4)
  expect limiter.update(after(180m), 18_000) fails :gap_too_long
  expect limiter.update(after(180m), 18_000, is_vouched: true).closed == even_windows(60m, 8)
  expect limiter.update(after(241m), 24_100) fails :gap_too_long
  expect limiter.update(after(241m), 17_000, is_vouched: true) fails :went_back
}

test "any other reason comes before the gap, and can't be vouched away" {
  is_vouched = each(false, true)
  var limiter = Limiter.new(hourly, [], after(0s), 100)
  expect limiter.update(after(-2h), 100, is_vouched) fails :out_of_order
  expect limiter.update(after(2h), 99, is_vouched) fails :went_back
  expect limiter.update(after(2h), u64.max_value(), is_vouched) fails :too_much

  var wrapping = Limiter.new(Settings { ..hourly, counter_max: 999, max_rate: 9 }, [], after(0s), 0)
  expect wrapping.update(after(2h), 1000, is_vouched) fails :above_counter_max
  expect wrapping.update(after(2h), 999, is_vouched) fails :too_fast
}

type Outcome = accepted(Report) | refused(BadReading)

fn outcome(edit limiter: Limiter, at: Moment, total: u64, is_vouched: Bool = false) -> Outcome {
  :accepted(limiter.update(at, total, is_vouched) catch e { return :refused(e) })
}

type Minutes = Int where -2 <= it <= 12
type Rate = Int where 0 <= it <= 11
data Reading { gap: Minutes, rate: Rate, is_vouched: Bool }

test "apart from the readings that it refuses, max_gap changes nothing" (readings: List<Reading>) {
  settings = Settings { ..hourly, max_gap: 5m, counter_max: 9999, max_rate: 18_000 }
  loads = [Load { ..heater, min_on: 3m }, Load { ..heater, name: "high", priority: 2, min_off: 9m }]
  var limiter = Limiter.new(settings, loads, after(0s), 9000)
  var plain = Limiter.new(Settings { ..settings, max_gap: none }, loads, after(0s), 9000)
  var now = after(0s), ever_used = 9000
  for reading in readings {
    at = now + 1m * reading.gap
    used = ever_used + 30 * reading.rate * reading.gap.abs()
    var ahead = copy plain
    expected = outcome(edit ahead, at, u64(used % 10_000))
    actual = outcome(edit limiter, at, u64(used % 10_000), reading.is_vouched)
    if expected is :accepted(_) and reading.gap > 5 and not reading.is_vouched {
      expect actual == :refused(:gap_too_long)
    } else {
      expect actual == expected
    }

    if actual is :accepted(_) {
      plain = ahead
      now = at
      ever_used = used
    }

    expect limiter.loads() == plain.loads()
  }
}
