// Estimates how fast units are being used, and by what. Rates are in units per hour.

import ./profile { Profile, hours }
import ./settings { Load }
import ./switches { Switch }

// `flexible` is the rate that the profiles account for, and `base` is the rest of what's metered.
// Each is averaged over about `smoothing`, of which the readings have covered `seen` so far.
pub type Forecast {
  smoothing: Duration,
  pub readonly profiles: List<Profile>,
  flexible: F64 = 0.0,
  base: F64 = 0.0,
  seen: Duration = 0s,
}

pub fn Forecast.new(smoothing: Duration, loads: [Load], now: Moment) -> Forecast {
  Forecast { smoothing, profiles: loads.map(load => Profile.new(load, now)) }
}

// Takes in the units that were metered between two readings.
pub fn Forecast.observe(edit self, from: Moment, to: Moment, units: Int) {
  elapsed = hours(to - from)
  expected = @profiles.sum(each => each.use(from, to))
  @seen = min(@seen + (to - from), @smoothing)
  weight = min(elapsed / hours(@seen), 1.0)
  @flexible += weight * (expected / elapsed - @flexible)
  @base += weight * ((F64(units) - expected) / elapsed - @base)
}

// The units that can't be paused, between two times.
pub fn Forecast.base_use(self, from: Moment, to: Moment) -> F64 {
  max(@base, 0.0) * hours(to - from)
}

// The units that a load uses between two times, if it gets no more orders.
pub fn Forecast.load_use(self, load: Size, from: Moment, to: Moment) -> F64 {
  @activity() * @profiles[load].use(from, to)
}

// All the units that are expected between two times, if there are no more orders.
pub fn Forecast.total_use(self, from: Moment, to: Moment) -> F64 {
  @base_use(from, to) + @activity() * @profiles.sum(each => each.use(from, to))
}

// A load that may run doesn't have to, as when its thermostat is satisfied. Where the meter shows
// less than the profiles add up to, this is the part of them that's real.
fn Forecast.activity(self) -> F64 {
  if @base < 0.0 and @flexible > 0.0 { max(1.0 + @base / @flexible, 0.0) } else { 1.0 }
}

// Brings the profiles up to date with the orders that were just given.
pub fn Forecast.note_switches(edit self, switches: [Switch], now: Moment) {
  for i, switch in switches {
    if switch.is_paused != @profiles[i].is_paused() { @profiles[i].note_switch(now) }
  }
}
