// A moving average. `lagging` is an average of its earlier values, so the two are close only when
// it's steady.
pub data Average { value: F64 = 0.0, lagging: F64 = 0.0, is_empty: Bool = true }

// `weight` is from 0 to 1, and says how much of the past the sample replaces.
pub fn Average.add(edit self, sample: F64, weight: F64) {
  if @is_empty {
    self = Average { value: sample, lagging: sample, is_empty: false }
    return
  }

  // This comes first, or at a weight of 1 there would be no lag.
  @lagging += weight * (@value - @lagging)
  @value += weight * (sample - @value)
}

pub fn Average.plus(self, other: Average, times: F64) -> Average {
  Average {
    value: @value + other.value * times,
    lagging: @lagging + other.lagging * times,
    is_empty: @is_empty and other.is_empty,
  }
}

pub fn Average.drift(self) -> F64 { (@value - @lagging).abs() }

// A longer average, of a rate that a meter's rounding makes flicker. It has `lasted` since the rate
// last moved by more than that. `flicker` is how far the latest sample is above it.
pub data Level { value: F64 = 0.0, flicker: F64 = 0.0, lasted: Duration = 0s }

// Takes in the rate after some more `time`. The average is over about `span` at most.
pub fn Level.add(edit self, sample: F64, time: Duration, span: Duration, rounding: F64) {
  if (sample - @value).abs() > rounding { @lasted = 0s }
  @lasted = min(@lasted + time, span)
  @value += min(time.float_seconds() / @lasted.float_seconds(), 1.0) * (sample - @value)
  @flicker = sample - @value
}
