// Follows how far apart the readings come, since only a reading can bring an order.

// `gap` is the latest time between two readings, and `changed_at` is when that last differed from
// the one before by much. It `is_exact` if it didn't differ at all.
pub data Pace { gap: Duration = 0s, is_exact: Bool = false, changed_at: Moment? = none }

// Takes in the times of two readings in a row. One that's late says nothing of the usual pace.
pub fn Pace.observe(edit self, from: Moment, to: Moment, interval: Duration) {
  gap = to - from
  if gap > interval { return }

  // A timer that's a little early or late still keeps to the same parts of each window.
  if @gap > 0s and max(gap - @gap, @gap - gap) > @gap / 20 { @changed_at = to }
  @is_exact = gap == @gap
  @gap = gap
}

// The time from one moment that may have a reading to the next. If the readings have been uneven
// within the last window, any moment may.
pub fn Pace.step(self, now: Moment, interval: Duration, window: Duration) -> Duration {
  require interval > 0s, window > 0s

  claim result > 0s

  if @changed_at is some(at) and now - at < window { return 1us }
  if @gap <= 0s { return interval }

  // A pace that doesn't divide the window brings the readings to other parts of each one.
  if @is_exact { 1us * @gap.micros().gcd(window.micros()) } else { @gap }
}
