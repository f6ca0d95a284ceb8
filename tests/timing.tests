// The rules in NOTES.md that rest on estimates, tried on buildings whose use is known exactly. The
// readings come unevenly and miss the boundaries.

import peaklimiter { Order, Report }
import ./model { Appliance, Building, Run, check_batch, window }

// For its first 30 seconds, the limiter takes it that the meter may have counted a unit too many.
fn is_starting(building: Building, now: Int) -> Bool { now < building.readings[0] + 30 }

// What that unit makes of the rate, in units a second.
fn doubt(building: Building, now: Int) -> F64 {
  if is_starting(building, now) { 1.0 / F64(now - building.readings[0]) } else { 0.0 }
}

// What the building would use if each load were paused for good at the first of `readings` that
// allows it.
fn with_everything_paused(building: Building, readings: [Int]) -> Building {
  var frugal = copy building
  for edit each in frugal.appliances {
    if each.is_paused { continue }
    if readings.first_where(at => at >= each.free_at()) is some(at) { each.switch(at) }
  }

  frugal
}

// Adds the runs that were forced in `real`, each paused at the first of `readings` that allows it.
fn add_forced_runs(edit frugal: Building, real: Building, readings: [Int]) {
  for i, each in real.appliances {
    for from in each.forced {
      stop = readings.first_where(at => at > from and at >= from + each.min_on)
      frugal.appliances[i].past.push(if stop is some(to) { Run { from, to } } else { Run { from } })
    }
  }
}

// Rule 4. A window ends within the cap less the margin, or else as low as any orders could keep it.
// Doubt at the start may put a pause off, but only until it's over, and for no more than is in
// doubt.
fn check_the_cap(take building: Building) {
  readings = copy building.readings[1..]
  settled = readings.filter(at => not is_starting(building, at))
  var frugal = with_everything_paused(building, readings)
  var patient = with_everything_paused(building, settled)
  first_gap = readings[0] - building.readings[0]
  target = building.cap - building.margin
  building.run((_, _, _) => {})
  add_forced_runs(edit frugal, building, readings)
  add_forced_runs(edit patient, building, settled)
  for nth in 0..(building.readings.last() else 0) / window {
    with_doubt = min(target + window / first_gap, patient.window_use(nth))
    expect building.window_use(nth) <= max(max(target, frugal.window_use(nth)), with_doubt)
  }
}

// Times a minute apart, from `first` until one has reached `last`.
fn minutes_apart(first: Int, last: Int) -> List<Int> {
  List.filled_by((last - first).ceil_div(60) + 1, i => first + 60 * i)
}

test "a reading that comes just before a minimum on time is over doesn't cost the cap" {
  check_the_cap(Building {
    interval: 60,
    readings: minutes_apart(0, 540) + minutes_apart(599, window),
    base: 50,
    appliances: [
      Appliance { name: "low", priority: 0, draw: 40, min_on: 600, since: 0 },
      Appliance { name: "high", priority: 1, draw: 49 },
    ],
  })
}

test "a load that starts between the readings on either side of a boundary doesn't cost the cap" {
  // It starts just as the second window does, but half of its first units are counted in the first.
  late = Appliance {
    name: "late",
    priority: 0,
    draw: 100,
    delay: 30,
    min_off: 870,
    is_paused: true,
    since: 0,
  }

  check_the_cap(Building {
    interval: 60,
    readings: minutes_apart(30, 2 * window),
    base: 48,
    appliances: [late],
  })
}

test "a slow starter isn't resumed for a run that would break the window after next" {
  // Either one fits, but the two together only fit until they're up to speed.
  slow = Appliance {
    name: "a",
    priority: 0,
    draw: 30,
    rebound: -20,
    rebound_time: 1500,
    min_on: 3600,
    is_paused: true,
  }

  check_the_cap(Building {
    interval: 60,
    readings: minutes_apart(0, 4 * window),
    base: 50,
    appliances: [slow, Appliance { ..slow, name: "b", since: 0, min_off: each(0, 120) }],
  })
}

test "a load whose delay reaches past the next window is paused in time" {
  check_the_cap(Building {
    interval: 60,
    readings: minutes_apart(0, 3 * window),
    base: 50,
    appliances: [Appliance { name: "slow", priority: 0, draw: 70, delay: 1900, is_paused: true }],
  })
}

test "a window that pausing can keep under the cap stays under" (seed: u64) {
  check_batch(seed, Building.random, check_the_cap)
}

// A quarter of these have long delays too.
fn napping_in_groups(seed: u64) -> Building {
  building = Building.napping(seed, in_groups: true)
  if seed % 4 == 0 { building.slowed() } else { building }
}

test "no waking takes a window past its target, if pausing could have prevented it" (seed: u64) {
  check_batch(seed, napping_in_groups, check_the_cap)
}

test "a window ends over its target only by what forced runs and minimum times add" (seed: u64) {
  check_batch(seed, Building.impatient, check_the_cap)
}

// What the open window's count is above its real use, by how the units at its start were split.
fn overcount(building: Building, now: Int, report: Report) -> Int {
  max(report.used - building.use(now - now % window, now), 0)
}

// The last time that a running load can be paused at, if it's paused as soon as it may be.
fn last_first_chance(building: Building, load: Appliance, now: Int) -> Int {
  if load.free_at() <= now { now } else { load.free_at() + building.interval }
}

// Whether a load's resume is waiting, as it does for 30 seconds after the start or after an order's
// delay. It doesn't wait for a higher load that's idle, once that one's pause has taken effect.
fn is_measuring(building: Building, load: Int, now: Int) -> Bool {
  for i, each in building.appliances {
    shows = each.since + each.delay
    is_excused = i > load and each.is_idle(now) and each.is_paused and now >= shows
    if now < shows + 30 and not is_excused { return true }
  }

  is_starting(building, now)
}

fn position(building: Building, order: Order) -> Int {
  building.appliances.find_where(each => each.name == order.load) else panic("there's no such load")
}

// What would happen if one load ran for another interval, those below it were paused, and those
// above it ran whenever only a lack of room would stop them. Every idle load wakes, but a higher
// one runs only until a pause could stop it.
fn with_pause_put_off(before: Building, after: Building, load: Int, now: Int) -> Building {
  var other = before.without_later_naps(now, all_wake: true)
  for i, edit each in other.appliances {
    if i == load {
      each.switch(now + before.interval)
    } else if i < load {
      if not each.is_paused { each.switch(last_first_chance(before, each, now)) }
    } else if each.is_idle(now) {
      if after.appliances[i].is_paused { continue }
      if each.is_paused { each.switch(now) }
      each.switch(max(each.free_at(), now) + before.interval)
    } else if each.is_paused {
      wait = max(each.free_at() - now, 0).round_up(before.interval)
      if wait > 0 or is_measuring(before, i, now) or not after.appliances[i].is_paused {
        each.switch(now + wait)
      }
    }
  }

  other
}

// The most that a run which is forced on a load can use in a window, whenever the readings come. It
// either ends the pause that the load is in, or follows its next one.
fn most_forced_use(load: Appliance, now: Int, interval: Int, nth: Int) -> Int {
  longest = load.max_pause else return 0
  next_pause = max(load.free_at(), now) + if load.is_paused { load.min_on } else { 0 }
  var starts: List<Int> = [next_pause + max(longest, load.min_off)]
  if load.due_at() is some(due) {
    starts.push(max(due, now))

    // A later start can only add to a later window.
    if due > now and nth > now / window { starts += List.filled_by(interval, i => due + i + 1) }
  }

  uses = starts.map(from => {
    load.use_in(Run { from, to: from + load.min_on + interval }, nth * window, (nth + 1) * window)
  })

  uses.max() else 0
}

// What forced runs could add to a window of `other`, for the loads that use less than that there.
fn forced_excess(before: Building, other: Building, now: Int, nth: Int) -> Int {
  (from, to) = (nth * window, (nth + 1) * window)
  var excess = 0
  for i, each in before.without_later_naps(now, all_wake: true).appliances {
    if each.max_pause is none { continue }

    // The windows after the next are planned as one, with each run at its highest rate.
    if nth > now / window + 1 {
      excess += (each.draw + max(each.rebound, 0)) * min(each.min_on + before.interval, window)
      continue
    }

    var stopped = copy each
    if not stopped.is_paused { stopped.switch(last_first_chance(before, each, now)) }
    forced = stopped.use(from, to) + most_forced_use(each, now, before.interval, nth)
    excess += max(forced - other.appliances[i].use(from, to), 0)
  }

  excess
}

// Whether putting a pause off takes a window past its target, or the room for a forced run.
fn is_short(before: Building, other: Building, now: Int, report: Report, nth: Int) -> Bool {
  extra = if nth == now / window { overcount(before, now, report) } else { 0 }
  short = before.cap - before.margin - other.window_use(nth) - extra
  short <= 0 or forced_excess(before, other, now, nth) >= short
}

// Whether a load's run would fit wherever it reaches, to within a second's use, if every other load
// were paused now.
fn could_fit(building: Building, load: Int, run: Run, now: Int) -> Bool {
  var frugal = building.without_later_naps(now)
  for edit each in frugal.appliances {
    if not each.is_paused { each.switch(now) }
  }

  frugal.appliances[load].past.push(run)
  Appliance { draw, rebound, delay, .. } = building.appliances[load]
  for nth in (run.from + delay) / window..=(run.to + delay - 1) / window {
    if frugal.window_use(nth) > building.cap - building.margin + draw + max(rebound, 0) {
      return false
    }
  }

  true
}

// Whether a window is short of room once a higher load that's waiting has had a turn.
fn costs_a_turn(
  before: Building,
  other: Building,
  load: Int,
  now: Int,
  report: Report,
  nth: Int,
) -> Bool {
  for i, high in before.without_later_naps(now).appliances {
    if i <= load or not high.is_paused or high.is_idle(now) { continue }
    shortest = max(high.min_on, 1).round_up(before.interval) + before.interval
    for from in max(now, high.free_at())..(now / window + 2) * window {
      run = Run { from, to: from + shortest }
      var turn = copy other
      turn.appliances[i] = Appliance { ..high, past: high.past + [run] }
      if is_short(before, turn, now, report, nth) and could_fit(before, i, run, now) { return true }
    }
  }

  false
}

// The first half of rule 5. Only the highest pause of a report is judged, as rule 2 forces the
// rest.
fn check_the_pauses(take building: Building) {
  var before = copy building
  building.run((after, now, report) => {
    if report.orders.last_where(order => order.action == :pause) is some(order) {
      load = position(before, order)
      other = with_pause_put_off(before, after, load, now)
      shows = now + before.appliances[load].delay
      expect [shows / window, (shows + before.interval - 1) / window].any(nth => {
        is_short(before, other, now, report, nth)
          or costs_a_turn(before, other, load, now, report, nth)
      })
    }

    before = after
  })
}

test "no load is paused that could have waited for the next reading" (seed: u64) {
  check_batch(seed, Building.random, check_the_pauses)
}

test "no more room is kept for idle loads than they'd use if all woke" (seed: u64) {
  check_batch(seed, Building.napping, check_the_pauses)
}

test "no more room is kept for forced runs than they could use" (seed: u64) {
  check_batch(seed, Building.impatient, check_the_pauses, size: 10)
}

// The second half of rule 5, under a cap that has one unit to spare with every load at its highest.
fn check_the_resumes(take building: Building) {
  most = building.base + building.appliances.sum(each => each.draw + max(each.rebound, 0))
  building.cap = most * window + building.margin + 1
  var before = copy building
  building.run((after, now, report) => {
    expect report.orders.all(order => order.action == :resume)
    for order in report.orders {
      load = position(before, order)
      expect before.appliances[load].is_due(now) or not is_measuring(before, load, now)
    }

    for i, each in after.appliances {
      expect is_measuring(before, i, now) or not each.is_paused or now < each.free_at()
    }

    before = after
  })
}

test "with just enough room for everything, each load comes back at its first chance" (seed: u64) {
  check_batch(seed, Building.random, check_the_resumes)
}

test "with just enough room for everything, going idle and waking hold no load back" (seed: u64) {
  check_batch(seed, Building.napping, check_the_resumes)
}

test "with just enough room for everything, longest pauses hold no load back" (seed: u64) {
  check_batch(seed, Building.impatient, check_the_resumes, size: 10)
}

test "with delays of up to three windows, the cap holds and no load is paused while all fit" (
  seed: u64,
) {
  check_batch(seed, Building.random, building => {
    check_the_cap(building.slowed())
    check_the_resumes(building.slowed())
  })
}

test "with delays longer than a longest pause, the cap, the warning and the projection hold" (
  seed: u64,
) {
  check_batch(seed, Building.impatient, building => {
    check_the_cap(building.slowed())
    check_the_resumes(building.slowed())
    check_the_warnings(building.slowed())
  }, size: 10)
}

// The open window's use if each load runs for as little as it may, with the readings that make that
// least or most. Luck starts a forced run late, and ends every run as soon as it may end.
fn use_if_paused(building: Building, now: Int, is_lucky: Bool) -> Int {
  var frugal = copy building
  for edit each in frugal.appliances {
    if each.due_at() is some(due) {
      each.switch(if is_lucky { due + building.interval } else { due })
    }

    if each.is_paused { continue }
    each.switch(
      if is_lucky {
        max(each.free_at(), now)
      } else if each.forced.last() == each.since and each.since >= now {
        each.free_at() + building.interval
      } else {
        last_first_chance(building, each, now)
      }
    )
  }

  frugal.window_use(now / window)
}

// Rule 6. The least that a window can use depends on when the readings will come, so it's known to
// be between the luckiest case and the unluckiest. Those are the same unless a load is held on, or
// will be forced on.
fn check_the_warnings(take building: Building) {
  building.run((real, now, report) => {
    after = real.without_later_naps(now)
    extra = overcount(after, now, report)
    doubted = doubt(after, now) * F64(window - now % window)
    lucky = F64(extra + use_if_paused(after, now, is_lucky: true)) - doubted
    unlucky = extra + use_if_paused(after, now, is_lucky: false)

    // The count at a window's start is rounded up, which can add a part of a unit.
    match report.warnings.filter(warning => warning is not :closed_over_cap(_)) {
      [] => expect lucky <= F64(after.cap) + 0.5
      [:over_cap(used)] => expect used == report.used and used > after.cap
      [:cannot_meet_cap(least)] => {
        expect report.used <= after.cap and least > F64(after.cap)
        expect lucky - 0.001 < least < F64(unlucky + 1)
      }
      else => panic("the open window has more than one warning")
    }

    expect -0.001 < report.projected - F64(extra + after.window_use(now / window)) < 1.0
  })
}

test "there's a warning whenever the cap can no longer be met, and none while it surely can" (
  seed: u64,
) {
  check_batch(seed, Building.random, check_the_warnings)
}

test "the projection and the warning count an idle load as nothing, whenever it changed" (
  seed: u64,
) {
  check_batch(seed, Building.napping, check_the_warnings)
}

test "the warning counts forced runs, and the projection doesn't until they start" (seed: u64) {
  check_batch(seed, Building.impatient, check_the_warnings, size: 10)
}

// A report doesn't say what was miscounted at its window's start, so these restart in the first.
fn restarting(seed: u64) -> Building {
  building = Building.random(seed)
  early = building.readings.filter(at => at < window)
  Building { ..building, restart_at: early[Int(seed % u64(early.size))] }
}

fn check_a_restart(take building: Building) {
  var before = copy building
  building.run((after, now, report) => {
    real = overcount(after, now, report) + after.window_use(now / window)
    expect -0.001 < report.projected - F64(real) < 1.0
    expect report.orders.all(order => {
      order.action == :pause or not is_measuring(before, position(before, order), now)
    })

    before = after
  })
}

test "a restart doesn't upset the projection, or the wait for earlier orders" (seed: u64) {
  check_batch(seed, restarting, check_a_restart)
}
