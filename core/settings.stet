// What the caller says about the tariff and the meter.

// Amounts are in the meter's own units, such as watt-hours or bytes.
pub data Settings {
  // The length of a billing window.
  window: Duration,
  // The most that a window may use.
  cap: Int,
  // How far under the cap to aim, to leave room for surprises late in a window.
  margin: Int,
  // The longest time that normally passes between readings. A pause is put off only if it can
  // wait this long.
  interval: Duration,
  // The start of any one window. With the default, quarter hours and hours follow the UTC clock.
  origin: Moment = Moment.epoch(),
  // The highest total that the meter shows before it wraps around to 0, if it ever does.
  counter_max: u64? = none,
  // The time that rates are averaged over. The meter should count many units in it.
  smoothing: Duration = 30s,
}

pub data BadSetting { name: Text, must: Text }

pub BadSetting is Shown {
  fn text(self) -> Text { "{@name} must {@must}" }
}

pub fn Settings.validate(self) fails BadSetting {
  if @window <= 0s { fail BadSetting { name: "window", must: "be positive" } }
  if @cap < 0 { fail BadSetting { name: "cap", must: "not be negative" } }
  if not (0 <= @margin <= @cap) {
    fail BadSetting { name: "margin", must: "be from 0 to the cap" }
  }

  if not (0s < @interval <= @window) {
    fail BadSetting { name: "interval", must: "be positive, and no longer than the window" }
  }

  if @smoothing <= 0s { fail BadSetting { name: "smoothing", must: "be positive" } }
}
