// Assigns metered units to billing windows.

// `count` windows in a row that have ended, each of which used `used` units. The count is 1 unless
// readings stopped for several windows. Grouping those keeps a gap of any length cheap.
pub data Closed { start: Moment, count: Int, used: Int }

// The window that's open. `at` is the time of the latest reading.
pub type Ledger {
  pub readonly length: Duration,
  pub readonly start: Moment,
  pub readonly at: Moment,
  pub readonly used: Int,
}
  claim @start <= @at and @at - @start < @length and @used >= 0

// Opens the window that `at` is in, given that one of the windows starts at `origin`. Returns none
// if it would start before the earliest Moment.
pub fn Ledger.new(length: Duration, origin: Moment, at: Moment, used: Int) -> Ledger? {
  require length > 0s, used >= 0

  claim (result is not none) == has_window(length, origin, at)
  claim if result is some(ledger) {
    ledger.length == length
      and ledger.at == at
      and ledger.used == used
      and (ledger.start - origin).micros().floor_mod(length.micros()) == 0
  }

  elapsed = (at - origin).micros().floor_mod(length.micros())
  start = try Moment.checked_from_micros(at.micros() - elapsed)
  Ledger { length, start, at, used }
}

// The time from the latest reading to the end of the window.
pub fn Ledger.left(self) -> Duration { @length - (@at - @start) }

// Records the units that were used since the latest reading, as if at an even pace, and returns the
// windows that have ended, oldest first.
pub fn Ledger.record(edit self, at: Moment, units: Int) -> List<Closed> {
  require at > @at, 0 <= units <= Int.max_value() - @used

  claim @at == at and @length == old @length
  claim units_in(result) + @used == old @used + units
  claim covers(result, old @start, @start, @length)

  // A window keeps what it had, and gets the part of the new units that its time has earned.
  claim (old self).is_shared_by_time(units, at, result, @start, @used)
  claim if result.first() is some(first) {
    first.count == 1
      and first.used == old @used + units * (old self).left().micros() / (at - old @at).micros()
  }

  ended = (at - @start) / @length
  if ended == 0 {
    self = Ledger { ..self, at, used: @used + units }
    return []
  }

  start = @start + @length * ended
  prove start.micros() == @start.micros() + @length.micros() * ended
  by_first_end = share(units, @left(), at - @at)
  by_last_end = share(units, start - @at, at - @at)
  var closed: List<Closed> = [Closed { start: @start, count: 1, used: @used + by_first_end }]
  prove @has_its_share(units, at, @start.micros(), @used + by_first_end)
  prove @has_its_share(units, at, start.micros(), units - by_last_end)
  if ended > 1 {
    unread = spread(by_last_end - by_first_end, @start + @length, ended - 1, @length)
    proof spreading_is_fair(self, units, at, start, ended - 1, by_last_end - by_first_end, unread)
    closed.append(unread)
  }

  self = Ledger { length: @length, start, at, used: units - by_last_end }
  closed
}

fn share(units: Int, part: Duration, whole: Duration) -> Int {
  require units >= 0, 0s < part <= whole

  Int(i128(units) * part.micros() / whole.micros())
}

// Divides units among `count` windows, as evenly as whole numbers allow.
fn spread(units: Int, start: Moment, count: Int, length: Duration) -> List<Closed> {
  require units >= 0, count >= 1
  proved require length > 0s, start.micros() + count * length.micros() <= 1 << 59

  claim are_even_parts(result, units, start.micros(), count, length.micros())

  used = units / count
  extra = units % count
  if extra == 0 { return [Closed { start, count, used }] }

  [
    Closed { start, count: extra, used: used + 1 },
    Closed { start: start + length * extra, count: count - extra, used },
  ]
}

// Whether the window that `at` is in starts no sooner than the earliest Moment, 18,000 years ago.
pub spec fn has_window(length: Duration, origin: Moment, at: Moment) -> Bool {
  length > 0s and at.micros() - (at - origin).micros().floor_mod(length.micros()) >= -(1 << 59)
}

pub spec fn units_in(closed: [Closed]) -> Int { closed.sum(run => run.count * run.used) }

// Whether these are all the windows from one time to another, in order and each just once.
pub spec fn covers(closed: [Closed], from: Moment, to: Moment, length: Duration) -> Bool {
  (closed.first()?.start else to) == from and every i, run in closed {
    run.count >= 1
      and run.used >= 0
      and (closed.get(i + 1)?.start else to).micros() - run.start.micros()
        == run.count * length.micros()
  }
}

// Whether each window, closed or open, has its part of the `units` that were used up to `at`.
pub spec fn Ledger.is_shared_by_time(
  self,
  units: Int,
  at: Moment,
  closed: [Closed],
  open_start: Moment,
  open_used: Int,
) -> Bool {
  @has_its_share(units, at, open_start.micros(), open_used)
    and @have_their_shares(units, at, closed)
}

spec fn Ledger.have_their_shares(self, units: Int, at: Moment, closed: [Closed]) -> Bool {
  every run in closed {
    every nth in 0..run.count {
      @has_its_share(units, at, run.start.micros() + nth * @length.micros(), run.used)
    }
  }
}

// A window's part of the new units is its part of the time since the latest reading, rounded up or
// down. Only the window that was open then has any others.
spec fn Ledger.has_its_share(self, units: Int, at: Moment, start: Int, used: Int) -> Bool {
  gap = (at - @at).micros()
  overlap = min(at.micros(), start + @length.micros()) - max(@at.micros(), start)
  gained = used - if start == @start.micros() { @used } else { 0 }
  is_rounded(gained, units * overlap, gap)
}

// Whether `whole` is `top / bottom`, rounded up or down.
spec fn is_rounded(whole: Int, top: Int, bottom: Int) -> Bool {
  (whole - 1) * bottom < top < (whole + 1) * bottom
}

// Rounding the total of some equal parts, and then each one's part of that, is no worse than
// rounding once.
proof fn rounding_twice(part: Int, total: Int, count: Int, top: Int, bottom: Int) {
  require count >= 1, bottom >= 1
  require is_rounded(total, count * top, bottom), is_rounded(part, total, count)

  claim is_rounded(part, top, bottom)
}

// The windows that a gap in the readings covers from end to end each get their share.
proof fn spreading_is_fair(
  ledger: Ledger,
  units: Int,
  at: Moment,
  start: Moment,
  count: Int,
  total: Int,
  unread: [Closed],
) {
  require units >= 0, count >= 1, ledger.at < start <= at
  require (start - ledger.at).micros() == ledger.left().micros() + count * ledger.length.micros()
  require total
    == share(units, start - ledger.at, at - ledger.at) - share(units, ledger.left(), at - ledger.at)
  require are_even_parts(
    unread,
    total,
    ledger.start.micros() + ledger.length.micros(),
    count,
    ledger.length.micros(),
  )

  claim ledger.have_their_shares(units, at, unread)

  length = ledger.length.micros()
  gap = (at - ledger.at).micros()
  prove every run in unread { is_rounded(run.used, units * length, gap) } by {
    rounding_twice(run.used, total, count, units * length, gap)
  }
}

// Whether each of these windows is one of the `count` from `start`, and has its part of the units.
spec fn are_even_parts(closed: [Closed], units: Int, start: Int, count: Int, length: Int) -> Bool {
  every run in closed {
    is_rounded(run.used, units, count) and every nth in 0..run.count {
      start <= run.start.micros() + nth * length <= start + (count - 1) * length
    }
  }
}
