// Assigns metered units to billing windows.

// `count` windows in a row that have ended, each of which used `used` units. The count is 1 unless
// readings stopped for several windows. Grouping those keeps a gap of any length cheap.
pub data Closed { start: Moment, count: Int, used: Int }

// The window that's open. `at` is the time of the latest reading.
pub type Ledger {
  pub readonly length: Duration,
  pub readonly start: Moment,
  pub readonly at: Moment,
  pub readonly used: Int,
}
  claim @start <= @at and @at - @start < @length and @used >= 0

// Opens the window that `at` is in, given that one of the windows starts at `origin`. Returns none
// if it would start before the earliest Moment.
pub fn Ledger.new(length: Duration, origin: Moment, at: Moment, used: Int) -> Ledger? {
  require length > 0s, used >= 0

  claim (result is not none) == has_window(length, origin, at)
  claim if result is some(ledger) {
    ledger.length == length
      and ledger.at == at
      and ledger.used == used
      and (ledger.start - origin).micros().floor_mod(length.micros()) == 0
  }

  elapsed = (at - origin).micros().floor_mod(length.micros())
  start = try Moment.checked_from_micros(at.micros() - elapsed)
  Ledger { length, start, at, used }
}

// The time from the latest reading to the end of the window.
pub fn Ledger.left(self) -> Duration { @length - (@at - @start) }

// Records the units that were used since the latest reading, as if at an even pace, and returns the
// windows that have ended, oldest first.
pub fn Ledger.record(edit self, at: Moment, units: Int) -> List<Closed> {
  require at > @at, 0 <= units <= Int.max_value() - @used

  claim @at == at and @length == old @length
  claim units_in(result) + @used == old @used + units
  claim covers(result, old @start, @start, @length)

  // A window keeps what it had, and gets the part of the new units that its time has earned.
  claim if result.first() is some(first) {
    first.count == 1
      and first.used == old @used + units * (old self).left().micros() / (at - old @at).micros()
  }

  ended = (at - @start) / @length
  if ended == 0 {
    self = Ledger { ..self, at, used: @used + units }
    return []
  }

  start = @start + @length * ended
  by_first_end = share(units, @left(), at - @at)
  by_last_end = share(units, start - @at, at - @at)
  var closed: List<Closed> = [Closed { start: @start, count: 1, used: @used + by_first_end }]
  if ended > 1 {
    closed.append(spread(by_last_end - by_first_end, @start + @length, ended - 1, @length))
  }

  self = Ledger { length: @length, start, at, used: units - by_last_end }
  closed
}

fn share(units: Int, part: Duration, whole: Duration) -> Int {
  require units >= 0, 0s < part <= whole

  Int(i128(units) * part.micros() / whole.micros())
}

// Divides units among `count` windows, as evenly as whole numbers allow.
fn spread(units: Int, start: Moment, count: Int, length: Duration) -> List<Closed> {
  require units >= 0, count >= 1

  used = units / count
  extra = units % count
  if extra == 0 { return [Closed { start, count, used }] }

  [
    Closed { start, count: extra, used: used + 1 },
    Closed { start: start + length * extra, count: count - extra, used },
  ]
}

// Whether the window that `at` is in starts no sooner than the earliest Moment, 18,000 years ago.
pub spec fn has_window(length: Duration, origin: Moment, at: Moment) -> Bool {
  length > 0s and at.micros() - (at - origin).micros().floor_mod(length.micros()) >= -(1 << 59)
}

pub spec fn units_in(closed: [Closed]) -> Int { closed.sum(run => run.count * run.used) }

// Whether these are all the windows from one time to another, in order and each just once.
pub spec fn covers(closed: [Closed], from: Moment, to: Moment, length: Duration) -> Bool {
  (closed.first()?.start else to) == from and every i, run in closed {
    run.count >= 1
      and run.used >= 0
      and (closed.get(i + 1)?.start else to).micros() - run.start.micros()
        == run.count * length.micros()
  }
}
