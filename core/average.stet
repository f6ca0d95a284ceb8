// A moving average. `lagging` is an average of its earlier values, so the two are close only when
// it's steady.
pub data Average { value: F64 = 0.0, lagging: F64 = 0.0, is_empty: Bool = true }

// `weight` is from 0 to 1, and says how much of the past the sample replaces.
pub fn Average.add(edit self, sample: F64, weight: F64) {
  if @is_empty {
    self = Average { value: sample, lagging: sample, is_empty: false }
    return
  }

  // This comes first, or at a weight of 1 there would be no lag.
  @lagging += weight * (@value - @lagging)
  @value += weight * (sample - @value)
}

pub fn Average.plus(self, other: Average, times: F64) -> Average {
  Average {
    value: @value + other.value * times,
    lagging: @lagging + other.lagging * times,
    is_empty: @is_empty and other.is_empty,
  }
}

pub fn Average.drift(self) -> F64 { (@value - @lagging).abs() }
