// The rules in NOTES.md that rest on estimates, tried on buildings whose use is known exactly. The
// readings come unevenly and miss the boundaries.

import peaklimiter { Report }
import ./model { Appliance, Building, window }

// What the building would use if each load were paused for good at the first reading that allows
// it.
fn with_everything_paused(building: Building) -> Building {
  var frugal = copy building
  for edit each in frugal.appliances {
    if each.is_paused { continue }
    if building.readings[1..].first_where(at => at >= each.free_at()) is some(at) {
      each.switch(at)
    }
  }

  frugal
}

// Rule 4. A window ends within the cap less the margin, or else as low as any orders could keep it.
fn check_the_cap(take building: Building) {
  frugal = with_everything_paused(building)
  building.run((_, _, _) => {})
  for nth in 0..(building.readings.last() else 0) / window {
    expect building.window_use(nth) <= max(building.cap - building.margin, frugal.window_use(nth))
  }
}

// Times a minute apart, from `first` until one has reached `last`.
fn each_minute(first: Int, last: Int) -> List<Int> {
  List.filled_by((last - first).ceil_div(60) + 1, i => first + 60 * i)
}

test "a reading that comes just before a minimum on time is over doesn't cost the cap" {
  check_the_cap(Building {
    interval: 60,
    readings: each_minute(0, 540) + each_minute(599, window),
    base: 50,
    appliances: [
      Appliance { name: "low", priority: 0, draw: 40, min_on: 600, since: 0 },
      Appliance { name: "high", priority: 1, draw: 49 },
    ],
  })
}

test "a load that starts between the readings on either side of a boundary doesn't cost the cap" {
  // It starts just as the second window does, but half of its first units are counted in the first.
  late = Appliance {
    name: "late",
    priority: 0,
    draw: 100,
    delay: 30,
    min_off: 870,
    is_paused: true,
    since: 0,
  }

  check_the_cap(Building {
    interval: 60,
    readings: each_minute(30, 2 * window),
    base: 48,
    appliances: [late],
  })
}

test "a slow starter isn't resumed for a run that would break the window after next" {
  // Either one fits, but the two together only fit until they're up to speed.
  slow = Appliance {
    name: "a",
    priority: 0,
    draw: 30,
    rebound: -20,
    rebound_time: 1500,
    min_on: 3600,
    is_paused: true,
  }

  check_the_cap(Building {
    interval: 60,
    readings: each_minute(0, 4 * window),
    base: 50,
    appliances: [slow, Appliance { ..slow, name: "b", since: 0, min_off: each(0, 120) }],
  })
}

// A seed stands for this many buildings, since the rarest fault found so far showed in one of 600.
const batch = 40

test "a window that pausing can keep under the cap stays under" (seed: u64) {
  for i in 0..batch { check_the_cap(Building.random(seed *% batch +% u64(i))) }
}
