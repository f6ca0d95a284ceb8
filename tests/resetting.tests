// The reading after a reset lacks whatever the old counter had added since its last one.

import peaklimiter { Limiter, Load, Settings }
import ./helpers { after, heater, tariff }

const each_minute = Settings { ..tariff, interval: 1m }

test "the units that a reset loses don't make room for a load" {
  waiting = Load { ..heater, min_on: 1h, is_paused: true }
  var limiter = Limiter.new(each_minute, [waiting], after(0s), 0)
  expect limiter.update(after(1m), 120).orders.is_empty()
  limiter.reset_counter(0)
  expect limiter.update(after(2m), 10).orders.is_empty()
}

test "the units that a reset loses aren't taken for part of a paused load" {
  var limiter = Limiter.new(each_minute, [heater], after(0s), 0)
  expect limiter.update(after(1m), 240).orders.size == 1
  limiter.reset_counter(0)
  _ = limiter.update(after(2m), 10)
  expect limiter.loads()[0].draw == 3600.0
}
