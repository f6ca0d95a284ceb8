test "a six-digit counter wraps from 999999 to 0" {
  var counter = Counter.new(999_999, 999_990)
  expect counter.advance(999_999) == 9
  expect counter.advance(0) == 1
  expect counter.advance(0) == 0
  expect counter.advance(999_000) == 999_000
  expect counter.advance(5) == 1005
}

test "a 64-bit counter wraps without overflow" {
  var counter = Counter.new(u64.max_value(), u64.max_value() - 1)
  expect counter.advance(3) == 5
  expect counter.advance(2) == u64.max_value()
}

test "a total that the meter can't have reached is refused" {
  expect Counter.new(99, 100) fails :above_max

  var wrapping = Counter.new(99, 50)
  expect wrapping.advance(100) fails :above_max
  expect wrapping.advance(51) == 1

  var endless = Counter.new(none, 50)
  expect endless.advance(49) fails :went_back
  expect endless.advance(51) == 1
}

test "it recovers what was really used, however often it wraps" (first: u8, uses: List<u8>) {
  var counter = Counter.new(255, first), shown = first
  for used in uses {
    shown = shown +% used
    expect counter.advance(shown) == used
  }
}
