// A rate that's learned from noisy measurements.

import ./settings { Rate, nearest_rate }

// Five can outvote two that were spoiled, and still follow a load that changes within three.
const kept = 5

// `value` is a guess until there's a measurement, and then the median of the latest ones. A mean
// would be thrown off by every kettle that came on just as a load was switched.
pub data Estimate { value: Rate, guess: Rate, latest: List<Rate> = [] } where latest.size <= kept

// A load's rate once its rebound is over, and during it. Callers save these, so the fields here and
// in Estimate are public, and have to stay readable from what earlier versions gave out.
pub data Learned { steady: Estimate, resumed: Estimate }

pub fn Learned.draw(self) -> F64 { @steady.value }

pub fn Learned.rebound(self) -> F64 { @resumed.value - @steady.value }

pub spec fn Learned.gives(self, draw: F64, rebound: F64) -> Bool {
  draw == @steady.value and rebound == @resumed.value - @steady.value
}

pub spec fn Estimate.is_only(self, guess: F64) -> Bool {
  @value == guess and @guess == guess and @latest.size == 0
}

pub fn Estimate.new(guess: Rate) -> Estimate { Estimate { value: guess, guess } }

pub fn Estimate.add(edit self, measured: F64) {
  if @latest.size == kept { _ = @latest.remove(0) }
  @latest.push(nearest_rate(measured))

  // Two measurements can't outvote each other, so the guess settles it.
  votes = if @latest.size == 2 { @latest + [@guess] } else { @latest }
  sorted = votes.sorted_by(rate => rate)
  @value = nearest_rate((sorted[(sorted.size - 1) / 2] + sorted[sorted.size / 2]) / 2.0)
}

pub fn Estimate.is_guess(self) -> Bool { @latest.is_empty() }

// Moves the value, if it's still only a guess.
pub fn Estimate.shift_guess(edit self, change: F64) {
  if @is_guess() { self = Estimate(nearest_rate(@guess + change)) }
}

// Goes back to the guess, if all that raised the value above it was one measurement.
pub fn Estimate.doubt(edit self) {
  if @latest.size == 1 { @value = min(@value, @guess) }
}
