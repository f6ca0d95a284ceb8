// Loads that are resumed after their longest pause, whether or not there's room.

import peaklimiter { BadSetting, Limiter, Load, Settings }
import ./helpers { after, tariff }

const each_minute = Settings { ..tariff, interval: 1m }

const heater = Load {
  name: "heater",
  priority: 2,
  draw: 6000.0,
  min_on: 5m,
  is_paused: true,
  since: after(0s),
  max_pause: 20m,
}

test "a longest pause that's shorter than a window is refused" {
  short = Load { ..heater, max_pause: each(15m - 1s, 0s, -1h) }
  expect Limiter.new(each_minute, [short], after(0s), 0) fails BadSetting {
    name: "heater.max_pause",
    must: "not be shorter than the window",
  }

  expect Limiter.new(each_minute, [Load { ..heater, max_pause: 15m }], after(0s), 0) succeeds
}

test "a saved longest pause is refused only if the window has been made longer than it" {
  saved = Limiter.new(each_minute, [heater], after(0s), 0).loads()
  expect Limiter.new(Settings { ..each_minute, window: 20m }, saved, after(0s), 0) succeeds
  expect Limiter.new(
    Settings { ..each_minute, window: 30m },
    saved,
    after(0s),
    0,
  ) fails BadSetting { name: "heater.max_pause", .. }
}
