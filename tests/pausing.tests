// When a load is paused.
//
// The target is 2400 units in 900 seconds, and a rate of 3600 is one unit a second.

import peaklimiter { Load, Report, Settings }
import ./helpers { after, each_minute, heater, pool, running, tariff }
import ./judging { is_measuring, last_first_chance, overcount, position }
import ./model { Appliance, Building, Run, check_batch, window }
import ./site { Site }

test "nothing is paused while the window is headed for its target" {
  var site = Site.new(tariff, [heater], 5760.0)
  site.run(1h)
  expect site.story().is_empty() and site.windows == [2340, 2340, 2340, 2340]
}

test "a load runs until its last safe reading, and comes back with the next window" {
  // The base takes 1800, which leaves the heater 605 seconds.
  var site = Site.new(Settings { ..tariff, margin: 95 }, [heater], 7200.0)
  site.run(15m)
  expect site.story() == ["pause heater at 600s", "resume heater at 900s"]
  expect site.windows == [2400]
}

test "a larger margin makes the pause earlier" {
  var site = Site.new(Settings { ..tariff, margin: 295 }, [heater], 7200.0)
  site.run(14m)
  expect site.story() == ["pause heater at 400s"]
}

test "a slow load gets its order sooner" {
  var site = Site.new(Settings { ..tariff, margin: 95 }, [Load { ..heater, delay: 30s }], 7200.0)
  site.run(15m)
  expect site.story()[0] == "pause heater at 570s" and site.windows == [2400]
}

test "a higher load keeps running if pausing a lower one is enough" {
  var site = Site.new(Settings { ..tariff, margin: 95 }, [heater, pool], 3600.0)
  site.run(14m)
  expect site.story() == ["pause pool at 600s"]
}

test "when both have to go, the lower one goes first and the higher one waits" {
  var site = Site.new(Settings { ..tariff, margin: 95 }, [heater, pool], 7200.0)
  site.run(15m)
  expect site.story() == ["pause pool at 10s", "pause heater at 590s", "resume heater at 900s"]
  expect site.windows == [2400]
}

test "of two equal loads, the one listed first is paused first" {
  var site = Site.new(tariff, [heater, Load { ..pool, priority: 1 }], 3600.0)
  site.run(14m)
  expect site.events.map(event => event.load) == ["heater"]
}

test "equal loads don't take turns" {
  first = running(Load { name: "first", priority: 1, draw: 7200.0 })
  var site = Site.new(each_minute, [first, Load { ..first, name: "second" }], 3000.0)
  site.run(1h)
  pauses = [(12m, 15m), (28m, 30m), (43m, 45m), (58m, 60m)]
  expect site.story()
    == ["pause first at {1m}"]
      + pauses.flat_map(((from, to)) => { ["pause second at {from}", "resume second at {to}"] })

  expect site.windows == List.filled(4, 2310)
}

test "a higher load makes up for a lower one that's held on" {
  var site =
    Site.new(Settings { ..tariff, margin: 95 }, [heater, Load { ..pool, min_on: 1h }], 3600.0)
  site.run(14m)
  expect site.story() == ["pause heater at 600s"]
}

test "minimum times hold even when that costs the cap" {
  var site = Site.new(tariff, [Load { ..heater, min_on: 14m, min_off: 20m }], 7200.0)
  site.run(15m)
  site.base = 0.0
  site.run(30m)
  expect site.story() == ["pause heater at 840s", "resume heater at 2040s"]
  expect site.windows[0] == 2640
}

test "a rebound is allowed for" {
  var site = Site.new(tariff, [Load { ..heater, rebound: 1800.0, min_on: 2m }], 7200.0)
  site.run(1h)
  expect site.windows.all(used => 2385 <= used <= 2400)
}

test "a slow load is paused in time after hours in which nothing was used" {
  kiln = Load {
    ..heater,
    draw: 36_000.0,
    min_off: 6h,
    delay: 5m,
    is_paused: true,
    since: after(-6h),
  }

  var site = Site.new(tariff, [kiln], 0.0)
  site.run(7h)
  expect site.windows.filter(used => used > 0) == [2400, 2400]
}

// From here on, the buildings' use is known exactly, and their readings come unevenly.

// What would happen if one load ran for another interval, those below it were paused, and those
// above it ran whenever only a lack of room would stop them. Every idle load wakes, but a higher
// one runs only until a pause could stop it.
fn with_pause_put_off(before: Building, after: Building, load: Int, now: Int) -> Building {
  var other = before.without_later_naps(now, all_wake: true)
  for i, edit each in other.appliances {
    if i == load {
      each.switch(now + before.interval)
    } else if i < load {
      if not each.is_paused { each.switch(last_first_chance(before, each, now)) }
    } else if each.is_idle(now) {
      if after.appliances[i].is_paused { continue }
      if each.is_paused { each.switch(now) }
      each.switch(max(each.free_at(), now) + before.interval)
    } else if each.is_paused {
      wait = max(each.free_at() - now, 0).round_up(before.interval)
      if wait > 0 or is_measuring(before, i, now) or not after.appliances[i].is_paused {
        each.switch(now + wait)
      }
    }
  }

  other
}

// The most that a run which is forced on a load can use in a window, whenever the readings come. It
// either ends the pause that the load is in, or follows its next one.
fn most_forced_use(load: Appliance, now: Int, interval: Int, nth: Int) -> Int {
  longest = load.max_pause else return 0
  next_pause = max(load.free_at(), now) + if load.is_paused { load.min_on } else { 0 }
  var starts: List<Int> = [next_pause + max(longest, load.min_off)]
  if load.due_at() is some(due) {
    starts.push(max(due, now))

    // A later start can only add to a later window.
    if due > now and nth > now / window { starts += List.filled_by(interval, i => due + i + 1) }
  }

  uses = starts.map(from => {
    load.use_in(Run { from, to: from + load.min_on + interval }, nth * window, (nth + 1) * window)
  })

  uses.max() else 0
}

// What forced runs could add to a window of `other`, for the loads that use less than that there.
fn forced_excess(before: Building, other: Building, now: Int, nth: Int) -> Int {
  (from, to) = (nth * window, (nth + 1) * window)
  var excess = 0
  for i, each in before.without_later_naps(now, all_wake: true).appliances {
    if each.max_pause is none { continue }

    // The windows after the next are planned as one, with each run at its highest rate.
    if nth > now / window + 1 {
      excess += (each.draw + max(each.rebound, 0)) * min(each.min_on + before.interval, window)
      continue
    }

    var stopped = copy each
    if not stopped.is_paused { stopped.switch(last_first_chance(before, each, now)) }
    forced = stopped.use(from, to) + most_forced_use(each, now, before.interval, nth)
    excess += max(forced - other.appliances[i].use(from, to), 0)
  }

  excess
}

// Whether putting a pause off takes a window past its target, or the room for a forced run.
fn is_short(before: Building, other: Building, now: Int, report: Report, nth: Int) -> Bool {
  extra = if nth == now / window { overcount(before, now, report) } else { 0 }
  short = before.cap - before.margin - other.window_use(nth) - extra
  short <= 0 or forced_excess(before, other, now, nth) >= short
}

// Whether a load's run would fit wherever it reaches, to within a second's use, if every other load
// were paused now.
fn could_fit(building: Building, load: Int, run: Run, now: Int) -> Bool {
  var frugal = building.without_later_naps(now)
  for edit each in frugal.appliances {
    if not each.is_paused { each.switch(now) }
  }

  frugal.appliances[load].past.push(run)
  Appliance { draw, rebound, delay, .. } = building.appliances[load]
  for nth in (run.from + delay) / window..=(run.to + delay - 1) / window {
    if frugal.window_use(nth) > building.cap - building.margin + draw + max(rebound, 0) {
      return false
    }
  }

  true
}

// Whether a window is short of room once a higher load that's waiting has had a turn.
fn costs_a_turn(
  before: Building,
  other: Building,
  load: Int,
  now: Int,
  report: Report,
  nth: Int,
) -> Bool {
  for i, high in before.without_later_naps(now).appliances {
    if i <= load or not high.is_paused or high.is_idle(now) { continue }
    shortest = max(high.min_on, 1).round_up(before.interval) + before.interval
    for from in max(now, high.free_at())..(now / window + 2) * window {
      run = Run { from, to: from + shortest }
      var turn = copy other
      turn.appliances[i] = Appliance { ..high, past: high.past + [run] }
      if is_short(before, turn, now, report, nth) and could_fit(before, i, run, now) { return true }
    }
  }

  false
}

// The first half of rule 5. Only the highest pause of a report is judged, as rule 2 forces the
// rest.
fn check_the_pauses(take building: Building) {
  var before = copy building
  building.run((after, now, report) => {
    if report.orders.last_where(order => order.action == :pause) is some(order) {
      load = position(before, order)
      other = with_pause_put_off(before, after, load, now)
      shows = now + before.appliances[load].delay
      expect [shows / window, (shows + before.interval - 1) / window].any(nth => {
        is_short(before, other, now, report, nth)
          or costs_a_turn(before, other, load, now, report, nth)
      })
    }

    before = after
  })
}

test "no load is paused that could have waited for the next reading" (seed: u64) {
  check_batch(seed, Building.random, check_the_pauses)
}

test "no more room is kept for idle loads than they'd use if all woke" (seed: u64) {
  check_batch(seed, Building.napping, check_the_pauses)
}

test "no more room is kept for forced runs than they could use" (seed: u64) {
  check_batch(seed, Building.impatient, check_the_pauses, size: 10)
}
