// A meter counts whole units, so the first readings say little about the rate if they come soon.

import peaklimiter { Limiter, Load, Report, Settings }
import ./helpers { after, each_minute, heater, is_near, tariff }

test "a first reading that's too soon to show a unit doesn't resume a load" {
  var limiter = Limiter.new(tariff, [Load { ..heater, min_on: 1h, is_paused: true }], after(0s), 0)
  expect limiter.update(after(50ms), 0).orders.is_empty()
}

test "one unit just after the start doesn't pause a load or set off a warning" {
  var limiter = Limiter.new(tariff, [heater], after(0s), 0)
  report = limiter.update(after(50ms), 1)
  expect report.orders.is_empty() and report.warnings.is_empty()
}

test "a pause just after the start comes at once, and doesn't spoil the draw" {
  held = Load { ..heater, min_on: 10m, since: after(0s) }
  var limiter = Limiter.new(each_minute, [held], after(14m), 0, used_so_far: 2420)

  // This is in watt-milliseconds. The meter has just turned, or is 0.8 of the way to the next unit.
  var metered = each(0, 2_880_000), now = 14m, is_on = true
  var orders = List<Text>(), windows = List<Int>()
  for at in [14m + 100ms] + List.filled_by(47, i => 1m * (15 + i)) {
    metered += ((if now < 1h { 8400 } else { 1200 }) + if is_on { 3600 } else { 0 })
      * (at - now).ms()
    now = at
    report = limiter.update(after(now), u64(metered / 3_600_000))
    for order in report.orders {
      orders.push("{order.action} at {now}")
      is_on = order.action == :resume
    }

    windows += report.closed.map(closed => closed.used)
    expect limiter.loads()[0].draw == 3600.0
  }

  expect orders == ["pause at {14m + 100ms}", "resume at {61m}"]
    and windows[1..] == [2100, 2100, 2100]
}

type Thousandths = Int where 0 <= it <= 999

// The meter starts `hidden` into a unit and `start` into a window. It's read at least every 10s.
data Start { start: Thousandths, hidden: Thousandths, gaps: List<Thousandths> }

// The reports from a building whose use stays at `rate`.
fn Start.reports(self, load: Load, rate: Int) -> List<Report> {
  first = after(900ms * @start)
  var limiter = Limiter.new(tariff, [load], first, 0, used_so_far: 0)
  var elapsed = 0s, reports = List<Report>()
  for gap in @gaps {
    elapsed += 10us * (gap + 1) * (gap + 1)
    total = (@hidden + rate * elapsed.micros() / 3_600_000) / 1000
    reports.push(limiter.update(first + elapsed, u64(total)))
  }

  reports
}

// How far a rate is from the 9600 that the tariff allows. The least is two units in `smoothing`.
type Distance = Int where 240 <= it <= 3600

test "however soon the readings come, a building that's under its target is left alone" (
  start: Start,
  under: Distance,
) {
  for report in start.reports(heater, 9600 - under) {
    expect report.orders.is_empty() and report.warnings.is_empty()
  }
}

test "however soon the readings come, a load that doesn't fit stays paused" (
  start: Start,
  over: Distance,
) {
  waiting = Load { ..heater, min_on: 1h, is_paused: true }
  for report in start.reports(waiting, 9600 - 3600 + over) { expect report.orders.is_empty() }
}

test "however soon after the start a load is paused, its true draw is kept" (
  start: Start,
  held_for: Thousandths,
  base: Distance,
) {
  // The window is lost already, so it's paused at its first chance. It's read for two minutes more.
  first = after(900ms * start.start)
  load = Load {
    ..heater,
    draw: 7200.0,
    min_on: 1h + 60ms * held_for,
    min_off: 1h,
    since: first - 1h,
  }

  var limiter = Limiter.new(Settings { ..tariff, cap: 100 }, [load], first, 0, used_so_far: 100)
  var elapsed = 0s, time_on = 0s
  for gap in start.gaps + List.filled(12, 999) {
    if not limiter.loads()[0].is_paused { time_on += 10us * (gap + 1) * (gap + 1) }
    elapsed += 10us * (gap + 1) * (gap + 1)
    thousandths = (base * elapsed.micros() + 7200 * time_on.micros()) / 3_600_000
    _ = limiter.update(first + elapsed, u64((start.hidden + thousandths) / 1000))
    expect is_near(limiter.loads()[0].draw, 7200.0, 360.0)
  }

  expect limiter.loads()[0].is_paused
}
