// A moving average. `lagging` is `value` averaged again, so the two are close only when it's
// steady.
pub data Average { value: F64 = 0.0, lagging: F64 = 0.0 }

// `weight` is from 0 to 1, and says how much of the past the sample replaces.
pub fn Average.add(edit self, sample: F64, weight: F64) {
  @value += weight * (sample - @value)
  @lagging += weight * (@value - @lagging)
}

pub fn Average.plus(self, other: Average, times: F64) -> Average {
  Average { value: @value + other.value * times, lagging: @lagging + other.lagging * times }
}

pub fn Average.drift(self) -> F64 { (@value - @lagging).abs() }
