// Estimates how fast units are being used. Rates are in units per hour.

// `base` is the rate of everything that can't be paused, averaged over about `smoothing`. `seen` is
// how much of that time the readings have covered so far.
pub type Forecast { smoothing: Duration, base: F64 = 0.0, seen: Duration = 0s }

pub fn Forecast.new(smoothing: Duration) -> Forecast { Forecast { smoothing } }

pub fn hours(time: Duration) -> F64 { time.float_seconds() / 3600.0 }

// Takes in the units that were metered between two readings.
pub fn Forecast.observe(edit self, from: Moment, to: Moment, units: Int) {
  elapsed = hours(to - from)
  @seen = min(@seen + (to - from), @smoothing)
  weight = min(elapsed / hours(@seen), 1.0)
  @base += weight * (F64(units) / elapsed - @base)
}

// The units that are expected between two times.
pub fn Forecast.base_use(self, from: Moment, to: Moment) -> F64 { @base * hours(to - from) }
