// A moving average. `lagging` is an average of its earlier values, so the two are close only when
// it's steady.
pub data Average { value: F64 = 0.0, lagging: F64 = 0.0, is_empty: Bool = true }

// `weight` is from 0 to 1, and says how much of the past the sample replaces.
pub fn Average.add(edit self, sample: F64, weight: F64) {
  if @is_empty {
    self = Average { value: sample, lagging: sample, is_empty: false }
    return
  }

  // This comes first, or at a weight of 1 there would be no lag.
  @lagging += weight * (@value - @lagging)
  @value += weight * (sample - @value)
}

pub fn Average.plus(self, other: Average, times: F64) -> Average {
  Average {
    value: @value + other.value * times,
    lagging: @lagging + other.lagging * times,
    is_empty: @is_empty and other.is_empty,
  }
}

pub fn Average.drift(self) -> F64 { (@value - @lagging).abs() }

// The part of a moving average, from 0 to 1, that comes from samples of some kind.
pub data Share { value: F64 = 0.0 }

// Follows the average as it takes in a sample with this `weight`.
pub fn Share.add(edit self, is_of_kind: Bool, weight: F64) {
  @value = (1.0 - weight) * @value + if is_of_kind { weight } else { 0.0 }
}

// Has all of the average count as of that kind.
pub fn Share.fill(edit self) { @value = 1.0 }

// A longer average, of a rate that a meter's rounding makes flicker. It has `lasted` since the rate
// last moved by more than that. `flicker` is how far the latest sample is above it.
pub data Level { value: F64 = 0.0, flicker: F64 = 0.0, lasted: Duration = 0s }

// Takes in the rate after some more `time`. The average is over about `span` at most.
pub fn Level.add(edit self, sample: F64, time: Duration, span: Duration, rounding: F64) {
  if (sample - @value).abs() > rounding { @lasted = 0s }
  @lasted = min(@lasted + time, span)
  @value += min(time.float_seconds() / @lasted.float_seconds(), 1.0) * (sample - @value)
  @flicker = sample - @value
}
