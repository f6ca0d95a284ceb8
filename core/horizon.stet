// The windows that a plan looks at, and when readings and orders can come in them.

import ./profile { Profile, hours }
import ./switches { Switch }

// `end` is the end of the open window. The next one matters too, since a run can't always be
// stopped at the boundary. Readings are at most `interval` apart, and may come at each `step`.
pub data Horizon { now: Moment, end: Moment, next_end: Moment, interval: Duration, step: Duration }
  where interval > 0s and step > 0s

// The first time that a reading may come, from `at` on.
fn Horizon.reading_from(self, at: Moment) -> Moment { @now + max(at - @now, 0s).round_up(@step) }

// The horizon of the next window's first reading.
pub fn Horizon.ahead(self) -> Horizon {
  Horizon {
    ..self,
    now: @reading_from(@end),
    end: @next_end,
    next_end: @next_end + (@next_end - @end),
  }
}

// The first reading from `from` on at which a test holds, given that it then goes on holding. If
// there's none in the open window, it's the first after that.
pub fn Horizon.first_reading(self, from: Moment, holds: fn(Moment) -> Bool) -> Moment {
  first = @reading_from(from)
  var low = 0, high = max(@end - first, 0s).micros().ceil_div(@step.micros())
  while low < high {
    decreases high - low

    middle = low + (high - low) / 2
    if holds(first + @step * middle) { high = middle } else { low = middle + 1 }
  }

  first + @step * low
}

// The most that a run, which is held on until `stop`, can use in any one window after the next.
pub fn Horizon.later_use(self, profile: Profile, started: Moment, stop: Moment) -> F64 {
  if stop <= @next_end { return 0.0 }
  from = max(started, @next_end)
  profile.highest_rate(started, from) * hours(min(stop - from, @next_end - @end))
}

// When an order would show on the meter, if it's given at the first reading that allows one, and
// the readings come evenly.
pub fn earliest_change(switch: Switch, delay: Duration, horizon: Horizon) -> Moment {
  held = switch.held_for(horizon.now)
  wait = if held == 0s { 0s } else { held.round_up(horizon.interval) }
  horizon.now + wait + delay
}

// The same, but a plan can't count on even readings to stop a load. One may come just before its
// minimum on time is over, and the next a whole interval later.
pub fn planned_change(switch: Switch, delay: Duration, horizon: Horizon) -> Moment {
  if switch.is_paused { return earliest_change(switch, delay, horizon) }
  held = switch.held_for(horizon.now)
  wait = if held == 0s { 0s } else { held + horizon.interval }
  horizon.now + wait + delay
}

// How long a run lasts if it's stopped as soon as it may be, and the readings come evenly.
pub fn even_run(switch: Switch, interval: Duration) -> Duration {
  require interval > 0s

  max(switch.min_on, interval).round_up(interval)
}

// The run that a resume has to have room for. The spare interval keeps a load that was just paused
// from coming straight back on a flicker of the meter.
pub fn shortest_run(switch: Switch, interval: Duration) -> Duration {
  require interval > 0s

  even_run(switch, interval) + interval
}

// The most that a load's latest run uses in any window after the next. `stop` is when that ends, if
// the load is still running.
pub fn later_use_so_far(switch: Switch, profile: Profile, horizon: Horizon, stop: Moment) -> F64 {
  run_end = if switch.is_paused { profile.changes_at() } else { stop }
  horizon.later_use(profile, profile.started, run_end)
}
