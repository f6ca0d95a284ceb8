fn minute(n: Int) -> Moment { Moment.epoch() + n * 1m }

fn quarter_hours(at: Moment) -> Ledger {
  Ledger.new(15m, Moment.epoch(), at, 0) else panic("the time is in range")
}

test "windows line up with the origin, on either side of it" {
  expect quarter_hours(minute(20)).start == minute(15)
  expect quarter_hours(minute(15)).start == minute(15)
  expect quarter_hours(minute(-1)).start == minute(-15)
  expect Ledger.new(1h, minute(630), minute(20), 0)?.start == minute(-30)
  expect Ledger.new(1h, Moment.epoch(), Moment.epoch() - 1h * 1_000_000_000, 0) is none
}

test "a reading on the boundary belongs to the window that it ends" {
  var ledger = quarter_hours(minute(0))
  expect ledger.record(minute(14), 70).is_empty()
  expect ledger.record(minute(15), 5) == [Closed { start: minute(0), count: 1, used: 75 }]
  expect ledger.used == 0 and ledger.left() == 15m
}

test "units that straddle the boundary are split by time" {
  var ledger = quarter_hours(minute(14))
  expect ledger.record(minute(17), 10) == [Closed { start: minute(0), count: 1, used: 3 }]
  expect ledger.used == 7
}

test "a gap is spread over the windows that it covers" {
  var ledger = quarter_hours(minute(10))
  expect ledger.record(minute(65), 12) == [
    Closed { start: minute(0), count: 1, used: 1 },
    Closed { start: minute(15), count: 3, used: 3 },
  ]

  expect ledger.used == 2 and ledger.start == minute(60)
}

test "a gap of ten thousand years costs no more than a short one" {
  var ledger = quarter_hours(minute(0))
  closed = ledger.record(minute(15 * 350_000_000), Int.max_value())
  expect closed.size == 3 and closed.sum(run => run.count) == 350_000_000
  expect closed.sum(run => run.count * run.used) == Int.max_value()
}

type Minutes = Int where 1 <= it <= 100

// The model meters each minute by itself, in fractions of a unit.
test "each window gets what was used during it" (readings: List<(Minutes, u16)>) {
  var ledger = quarter_hours(minute(0)), booked = List<Int>(), by_minute = List<F64>()
  for (minutes, units) in readings {
    by_minute.grow_by(minutes, F64(units) / F64(minutes))
    for run in ledger.record(minute(by_minute.size), units) {
      expect run.start == minute(15 * booked.size)
      booked.grow_by(run.count, run.used)
    }
  }

  expect booked.size == by_minute.size / 15
  expect booked.sum() + ledger.used == readings.sum(((_, units)) => Int(units))
  for i, used in booked {
    expect (F64(used) - by_minute[15 * i..15 * i + 15].sum()).abs() < 2.0
  }
}
