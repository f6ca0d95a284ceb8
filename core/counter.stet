// Turns the totals that a meter shows into the units that were used between them.

pub type CounterError = above_max | went_back

// `max` is the highest total that the meter shows before it returns to 0. It's none for a meter
// that never wraps around.
pub type Counter { pub readonly max: u64?, pub readonly total: u64 }
  claim can_show(@max, @total)

pub fn can_show(max: u64?, total: u64) -> Bool { max is not some(highest) or total <= highest }

pub fn Counter.new(max: u64?, total: u64) -> Counter fails CounterError {
  claim fails == (max is some(highest) and total > highest)
  claim if succeeds { result.max == max and result.total == total }

  if not can_show(max, total) { fail :above_max }
  Counter { max, total }
}

// Moves on to a new total, and returns the units that were used since the last one. A lower total
// means that the counter has wrapped around once.
pub fn Counter.advance(edit self, total: u64) -> u64 fails CounterError {
  claim fails == match @max {
    some(highest) => total > highest
    none => total < old @total
  }

  claim @max == old @max and @total == if succeeds { total } else { old @total }
  claim if succeeds { result == units_between(@max, old @total, total) }

  if not can_show(@max, total) { fail :above_max }
  units = if total >= @total {
    total - @total
  } else {
    highest = @max else fail :went_back
    highest - @total + total + 1
  }

  @total = total
  units
}

// How many times a counter has to tick to get from one total to another.
pub spec fn units_between(max: u64?, from: Int, to: Int) -> Int {
  match max {
    some(highest) => (to - from).floor_mod(highest + 1)
    none => to - from
  }
}

// Wherever a wrap falls, the units that are counted are the units that were really used, provided
// that the meter is read before it has gone all the way around.
pub proof fn counts_what_was_used(max: u64, ever_used: Int, used: Int) {
  require ever_used >= 0, 0 <= used <= max

  claim units_between(max, ever_used % (max + 1), (ever_used + used) % (max + 1)) == used
}
