// Staying under the cap, in buildings whose use is known exactly. The readings come unevenly and
// miss the boundaries.

import ./judging { is_starting }
import ./model { Appliance, Building, Run, check_batch, window }
import ./resuming { check_the_resumes }
import ./warnings { check_the_warnings }

// What the building would use if each load were paused for good at the first of `readings` that
// allows it.
fn with_everything_paused(building: Building, readings: [Int]) -> Building {
  var frugal = copy building
  for edit each in frugal.appliances {
    if each.is_paused { continue }
    if readings.first_where(at => at >= each.free_at()) is some(at) { each.switch(at) }
  }

  frugal
}

// Adds the runs that were forced in `real`, each paused at the first of `readings` that allows it.
fn add_forced_runs(edit frugal: Building, real: Building, readings: [Int]) {
  for i, each in real.appliances {
    for from in each.forced {
      stop = readings.first_where(at => at > from and at >= from + each.min_on)
      frugal.appliances[i].past.push(if stop is some(to) { Run { from, to } } else { Run { from } })
    }
  }
}

// Rule 4. A window ends within the cap less the margin, or else as low as any orders could keep it.
// Doubt at the start may put a pause off, but only until it's over, and for no more than is in
// doubt.
fn check_the_cap(take building: Building) {
  readings = copy building.readings[1..]
  settled = readings.filter(at => not is_starting(building, at))
  var frugal = with_everything_paused(building, readings)
  var patient = with_everything_paused(building, settled)
  first_gap = readings[0] - building.readings[0]
  target = building.cap - building.margin
  building.run((_, _, _) => {})
  add_forced_runs(edit frugal, building, readings)
  add_forced_runs(edit patient, building, settled)
  for nth in 0..(building.readings.last() else 0) / window {
    with_doubt = min(target + window / first_gap, patient.window_use(nth))
    expect building.window_use(nth) <= max(max(target, frugal.window_use(nth)), with_doubt)
  }
}

// Times a minute apart, from `first` until one has reached `last`.
fn minutes_apart(first: Int, last: Int) -> List<Int> {
  List.filled_by((last - first).ceil_div(60) + 1, i => first + 60 * i)
}

test "a reading that comes just before a minimum on time is over doesn't cost the cap" {
  check_the_cap(Building {
    interval: 60,
    readings: minutes_apart(0, 540) + minutes_apart(599, window),
    base: 50,
    appliances: [
      Appliance { name: "low", priority: 0, draw: 40, min_on: 600, since: 0 },
      Appliance { name: "high", priority: 1, draw: 49 },
    ],
  })
}

test "a load that starts between the readings on either side of a boundary doesn't cost the cap" {
  // It starts just as the second window does, but half of its first units are counted in the first.
  late = Appliance {
    name: "late",
    priority: 0,
    draw: 100,
    delay: 30,
    min_off: 870,
    is_paused: true,
    since: 0,
  }

  check_the_cap(Building {
    interval: 60,
    readings: minutes_apart(30, 2 * window),
    base: 48,
    appliances: [late],
  })
}

test "a slow starter isn't resumed for a run that would break the window after next" {
  // Either one fits, but the two together only fit until they're up to speed.
  slow = Appliance {
    name: "a",
    priority: 0,
    draw: 30,
    rebound: -20,
    rebound_time: 1500,
    min_on: 3600,
    is_paused: true,
  }

  check_the_cap(Building {
    interval: 60,
    readings: minutes_apart(0, 4 * window),
    base: 50,
    appliances: [slow, Appliance { ..slow, name: "b", since: 0, min_off: each(0, 120) }],
  })
}

test "a load whose delay reaches past the next window is paused in time" {
  check_the_cap(Building {
    interval: 60,
    readings: minutes_apart(0, 3 * window),
    base: 50,
    appliances: [Appliance { name: "slow", priority: 0, draw: 70, delay: 1900, is_paused: true }],
  })
}

test "a window that pausing can keep under the cap stays under" (seed: u64) {
  check_batch(seed, Building.random, check_the_cap)
}

// A quarter of these have long delays too.
fn napping_in_groups(seed: u64) -> Building {
  building = Building.napping(seed, in_groups: true)
  if seed % 4 == 0 { building.slowed() } else { building }
}

test "no waking takes a window past its target, if pausing could have prevented it" (seed: u64) {
  check_batch(seed, napping_in_groups, check_the_cap)
}

test "a window ends over its target only by what forced runs and minimum times add" (seed: u64) {
  check_batch(seed, Building.impatient, check_the_cap)
}

test "with delays of up to three windows, the cap holds and no load is paused while all fit" (
  seed: u64,
) {
  check_batch(seed, Building.random, building => {
    check_the_cap(building.slowed())
    check_the_resumes(building.slowed())
  })
}

test "with delays longer than a longest pause, the cap, the warning and the projection hold" (
  seed: u64,
) {
  check_batch(seed, Building.impatient, building => {
    check_the_cap(building.slowed())
    check_the_resumes(building.slowed())
    check_the_warnings(building.slowed())
  }, size: 10)
}
