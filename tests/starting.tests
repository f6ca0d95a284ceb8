// A meter counts whole units, so the first readings say little about the rate if they come soon.

import peaklimiter { Limiter, Load }
import ./helpers { after, heater, tariff }

test "a first reading that's too soon to show a unit doesn't resume a load" {
  var limiter = Limiter.new(tariff, [Load { ..heater, min_on: 1h, is_paused: true }], after(0s), 0)
  expect limiter.update(after(50ms), 0).orders.is_empty()
}

test "one unit just after the start doesn't pause a load or set off a warning" {
  var limiter = Limiter.new(tariff, [heater], after(0s), 0)
  report = limiter.update(after(50ms), 1)
  expect report.orders.is_empty() and report.warnings.is_empty()
}
