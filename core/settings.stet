// What the caller says about the tariff, the meter and the loads.

import ./estimate { Learned }

// Amounts are in the meter's own units, such as watt-hours or bytes.
pub data Settings {
  // The length of a billing window.
  window: Duration,
  // The most that a window may use.
  cap: Int,
  // How far under the cap to aim, to leave room for surprises late in a window.
  margin: Int,
  // The longest time that normally passes between readings. A pause is put off only if it can
  // wait this long.
  interval: Duration,
  // The start of any one window. With the default, quarter hours and hours follow the UTC clock.
  origin: Moment = Moment.epoch(),
  // The highest total that the meter shows before it wraps around to 0, if it ever does.
  counter_max: u64? = none,
  // A rate that the supply can't reach, in units per hour. A reading that's faster is refused.
  // Without it, a counter that was reset can't be told from one that has wrapped around.
  max_rate: Int? = none,
  // The time that rates are averaged over. The meter should count many units in it.
  smoothing: Duration = 30s,
  // The longest time from one accepted reading to the next, unless you vouch for the next. It's
  // at least `interval`. Without it, one time far in the future blocks all the true readings, and a
  // counter that was reset is in the end taken to have wrapped around.
  max_gap: Duration? = none,
}

pub data BadSetting { name: Text, must: Text }

pub BadSetting is Shown {
  fn text(self) -> Text { "{@name} must {@must}" }
}

pub spec fn Settings.is_valid(self) -> Bool {
  0s < @interval <= @window
    and 0 <= @margin <= @cap
    and (@max_rate else 1) > 0
    and @smoothing > 0s
    and (@max_gap else @interval) >= @interval
}

pub fn Settings.validate(self) fails BadSetting {
  claim succeeds == @is_valid()

  if @window <= 0s { fail BadSetting { name: "window", must: "be positive" } }
  if @cap < 0 { fail BadSetting { name: "cap", must: "not be negative" } }
  if not (0 <= @margin <= @cap) {
    fail BadSetting { name: "margin", must: "be from 0 to the cap" }
  }

  if not (0s < @interval <= @window) {
    fail BadSetting { name: "interval", must: "be positive, and no longer than the window" }
  }

  if @max_rate is some(rate) and rate <= 0 {
    fail BadSetting { name: "max_rate", must: "be positive" }
  }

  if @smoothing <= 0s { fail BadSetting { name: "smoothing", must: "be positive" } }
  if @max_gap is some(gap) and gap < @interval {
    fail BadSetting { name: "max_gap", must: "not be shorter than the interval" }
  }
}

// Whether the meter could have counted this many units in this time. The first of them may have
// been all but used already.
pub fn Settings.is_plausible(self, units: u64, time: Duration) -> Bool {
  @max_rate is not some(rate) or (i128(units) - 1) * 1h.micros() < i128(rate) * time.micros()
}

// A meter shows only the whole units of what has been used. `hidden` is the part of a unit that the
// last reading didn't show. It and `used` are in units per hour times microseconds.
pub proof fn a_true_reading_is_plausible(
  settings: Settings,
  hidden: Int,
  used: Int,
  units: u64,
  time: Duration,
) {
  require 0 <= hidden < 1h.micros(), units == (hidden + used) / 1h.micros()
  require settings.max_rate is some(rate) and 0 <= used <= rate * time.micros()

  claim settings.is_plausible(units, time)
}

// Something that can be paused. Rates are in the meter's units per hour.
pub data Load {
  // What orders call it.
  name: Text,
  // Loads with lower numbers are paused first. Among equals, the one listed first is.
  priority: Int,
  // Its rate while it runs. A guess will do, since this and `rebound` are measured as it's
  // switched. Guess low if in doubt: a high guess puts the first pause off for too long. But a
  // guess of 0 gets no share of a measurement, when the load is switched along with others.
  draw: F64,
  min_on: Duration = 0s,
  min_off: Duration = 0s,
  // What it draws on top of that, on average, for `rebound_time` after it's resumed. It's negative
  // for a load that starts slowly.
  rebound: F64 = 0.0,
  // Only a run that outlasts this can measure `draw`, so make it 0 for a load that has no rebound.
  rebound_time: Duration = 5m,
  // How long an order takes to show on the meter.
  delay: Duration = 0s,
  is_paused: Bool = false,
  // When it was last switched. If that's unknown, its minimum time runs from the first reading.
  since: Moment? = none,
  // When its latest run began to show on the meter. `loads()` fills this in for a restart.
  started: Moment? = none,
  // The guesses and measurements behind `draw` and `rebound`. `loads()` fills this in too. If you
  // change either of those, it's dropped, and both are fresh guesses.
  learned: Learned? = none,
  // Whether it would draw nothing even if it were allowed to run. Each reading's list replaces
  // this.
  is_idle: Bool = false,
  // The longest that it's left paused, from the order to pause it. It's then resumed whatever that
  // costs, though never before its `min_off` is over. It's at least a window.
  max_pause: Duration? = none,
}

// A little above the fastest rate that readings can show, which is 2^63 units in a microsecond.
const max_draw = 1e29

// How long something takes or has to last.
pub type Span = Duration where it >= 0s

// What a load can draw.
pub type Rate = F64 where 0.0 <= it <= max_draw

// A measurement can be negative if other use moved against it, but no load generates. Nor does one
// draw more than a meter can show.
pub fn nearest_rate(rate: F64) -> Rate { min(rate.max_ignoring_nan(0.0), max_draw) }

pub spec fn Load.is_valid(self) -> Bool {
  0.0 <= @draw <= 1e29
    and -@draw <= @rebound <= 1e29 - @draw
    and @min_on >= 0s
    and @min_off >= 0s
    and @rebound_time >= 0s
    and @delay >= 0s
}

pub fn Load.validate(self) fails BadSetting {
  claim succeeds == @is_valid()

  if not (0.0 <= @draw <= max_draw) {
    fail BadSetting { name: "{@name}.draw", must: "be from 0 to 1e29" }
  }

  // Their sum could round up past the limit, and refuse a load that the limiter gave out.
  if not (-@draw <= @rebound <= max_draw - @draw) {
    fail BadSetting { name: "{@name}.rebound", must: "leave the draw from 0 to 1e29" }
  }

  for (field, time) in [
    ("min_on", @min_on),
    ("min_off", @min_off),
    ("rebound_time", @rebound_time),
    ("delay", @delay),
  ] {
    if time < 0s {
      fail BadSetting { name: "{@name}.{field}", must: "not be negative" }
    }
  }
}

pub fn validate_loads(loads: [Load], window: Duration) fails BadSetting {
  claim succeeds == (are_valid(loads) and can_pause_for(loads, window))

  var names = Set<Text>()
  for load in loads {
    load.validate()
    if load.max_pause is some(longest) and longest < window {
      fail BadSetting { name: "{load.name}.max_pause", must: "not be shorter than the window" }
    }

    if not names.add(load.name) {
      fail BadSetting { name: "{load.name}.name", must: "be unique" }
    }
  }
}

pub spec fn are_valid(loads: [Load]) -> Bool {
  have_unique_names(loads) and every load in loads { load.is_valid() }
}

pub spec fn can_pause_for(loads: [Load], window: Duration) -> Bool {
  every load in loads { (load.max_pause else window) >= window }
}

pub spec fn have_unique_names(loads: [Load]) -> Bool {
  every j in 0..loads.size {
    every i in 0..j { loads[i].name != loads[j].name }
  }
}

pub spec fn are_ranked(loads: [Load]) -> Bool {
  every j in 0..loads.size {
    every i in 0..j { loads[i].priority <= loads[j].priority }
  }
}
