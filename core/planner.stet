// Decides which loads should run until the next reading.
//
// The units that a window has left are handed out from the highest priority down. Each load may run
// while its next stretch fits in what remains, and the rest of its run is then set aside before any
// lower load is looked at. So a load runs until its last safe reading, and never at the cost of a
// higher one.
//
// An idle load is judged as if it woke now. But all that's set aside for it is the stretch that no
// pause could stop, since the lower loads can make way once it has woken.
//
// Nor can a pause stop a run that a longest pause forces, so room is kept for those before any is
// handed out.
//
// A paused load that has no room yet may get a turn later, with a fresh window or across a
// boundary. Its shortest run is set aside there, and no lower load is resumed while it waits.

import ./forced { forced_needs, forced_run }
import ./forecast { Forecast }
import ./horizon { Horizon, earliest_change, later_use_so_far, planned_change, shortest_run }
import ./profile { Profile }
import ./room { Need, Room }
import ./switches { Plan, Switch }
import ./turns { Turn, find_turn }

// The fewest units that the rest of the open window can use, once this reading's orders are given.
// An idle load has as good as stopped.
pub fn least_use(switches: [Switch], forecast: Forecast, horizon: Horizon) -> F64 {
  require switches.size == forecast.profiles.size

  Horizon { now, end, .. } = horizon
  var least = forecast.sure_base_use(now, end)
  for i, switch in switches {
    profile = forecast.profiles[i]
    if profile.is_idle { continue }
    stop = forced_run(switch, profile.delay, horizon)?.stopped
      else earliest_change(switch, profile.delay, horizon)

    least += forecast.expected_use(profile, now, min(stop, end))
  }

  // The forecast has no run that's yet to be ordered. A longest pause is at least a window, so only
  // a load that's paused already can have one in this window.
  for i, switch in switches {
    profile = forecast.profiles[i]
    if profile.is_idle or not switch.is_paused { continue }
    run = forced_run(switch, profile.delay, horizon) else continue
    least += profile.use_of_run(run.started, run.started, min(run.stopped, end))
  }

  least
}

// What's left of `target` if every load stops as soon as a plan can count on, and stays so.
fn free_room(
  switches: [Switch],
  forecast: Forecast,
  horizon: Horizon,
  target: F64,
  spent: F64,
) -> Room {
  require switches.size == forecast.profiles.size

  later = target - forecast.sure_base_use(horizon.end, horizon.next_end)
  var room = Room { horizon, open: target - spent, next: target, later }
  room.set_aside(horizon.now, horizon.next_end, (from, to) => forecast.sure_base_use(from, to))
  for i, switch in switches {
    profile = forecast.profiles[i]
    stop = planned_change(switch, profile.delay, horizon)
    room.set_aside(horizon.now, stop, (from, to) => forecast.expected_use(profile, from, to))
    room.later -= later_use_so_far(switch, profile, horizon, stop)
  }

  room
}

// `switches` go from the lowest priority to the highest. The open window has used `spent` of its
// `target`.
pub fn plan(
  switches: [Switch],
  forecast: Forecast,
  horizon: Horizon,
  target: F64,
  spent: F64,
) -> Plan {
  require switches.size == forecast.profiles.size

  var room = free_room(switches, forecast, horizon, target, spent)

  // What the loads that have yet to be looked at use after the open window, however soon they stop.
  empty = target - forecast.sure_base_use(horizon.end, horizon.next_end)
  var below = Need { next: empty - room.next, later: empty - room.later }

  forced = forced_needs(switches, forecast, horizon)
  for need in forced { room.subtract(need) }
  var before_turn = room

  var resume = Set<Int>()

  // A load that's larger than we think looks like a fall in other use when it's paused. If it came
  // straight back, it would be switched at every reading and never be measured.
  settled = forecast.settled_count(horizon.now)
  var is_one_waiting = false
  for i, switch in reverse switches {
    // A load may use the room that's kept for its own forced runs, but never passes it on.
    if forced.get(i) is some(need) {
      room.limit_to(before_turn)
      before_turn = room
      room.add(need)
    }

    profile = forecast.profiles[i]
    is_free = switch.held_for(horizon.now) == 0s
    change = planned_change(switch, profile.delay, horizon)
    if change > horizon.end {
      below.next -= forecast.expected_use(profile, horizon.end, min(change, horizon.next_end))
      below.later -= later_use_so_far(switch, profile, horizon, change)
    }

    if not switch.is_paused {
      next_chance = change + horizon.interval
      more_later = horizon.later_use(profile, profile.started, next_chance)
        - horizon.later_use(profile, profile.started, change)
      can_wait = room.fits(
        change,
        next_chance,
        (from, to) => forecast.expected_use(profile, from, to),
      ) and (next_chance <= horizon.next_end or more_later <= room.later)
      if is_free and not can_wait { return Plan { shed: i + 1, resume } }

      // While it's held on, the room up to `change` already allows for an interval.
      if profile.is_idle and not is_free { continue }
      stop = if profile.is_idle { next_chance } else { horizon.next_end }
      room.set_aside(change, stop, (from, to) => forecast.expected_use(profile, from, to))
      room.later -= more_later
      continue
    }

    // It's resumed whatever the plan says, and then comes before those below like any that runs.
    if switch.is_due(horizon.now) {
      // Its room in the later windows is among what's kept for forced runs.
      if not profile.is_idle { room.set_aside_open_run(profile, change, commits: 0s) }

      continue
    }

    // Loads come back in order of priority.
    if is_one_waiting { continue }

    run = shortest_run(switch, horizon.interval)
    has_room = room.fits_run(profile, change, run)
    if profile.is_idle {
      // It needs no room unless it's resumed now, and those below never wait for it.
      if is_free and has_room and i < settled {
        resume.add(i)
        room.set_aside_run(profile, change, change + switch.min_on + horizon.interval)
      }

      continue
    }

    // If its last run reaches the later windows, it has room there already, and can't resume yet.
    if profile.changes_at() > horizon.next_end { continue }

    if is_free and has_room {
      if i < settled { resume.add(i) }
      room.set_aside_open_run(profile, change, commits: run)
    } else {
      turn = find_turn(room, switch, profile, forecast, below)
      keep_turn(edit room, turn, profile, change, run)

      // If it has no turn it may never have one, and waiting for it would starve the lower loads.
      is_one_waiting = is_free and turn is :starts_at(_)
    }
  }

  Plan { shed: 0, resume }
}

// Keeps room for a load's turn. `change` is when it could be back at the soonest.
fn keep_turn(edit room: Room, turn: Turn, profile: Profile, change: Moment, run: Duration) {
  match turn {
    // The lower loads only make way once that time is over, and it's committed to nothing yet.
    :after_min_off => room.set_aside_open_run(profile, change, commits: 0s)
    :starts_at(start) => room.set_aside_run(profile, start, start + run)
    // No lower run may start that would keep them in its way.
    :blocked_by_lower_loads => room.later = min(room.later, 0.0)
    :no_turn => {}
  }
}
