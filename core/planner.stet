// Decides which loads should run until the next reading.
//
// The units that a window has left are handed out from the highest priority down. Each load may run
// while its next stretch fits in what remains, and the rest of its run is then set aside before any
// lower load is looked at. So a load runs until its last safe reading, and never at the cost of a
// higher one.
//
// An idle load is judged as if it woke now. But all that's set aside for it is the stretch that no
// pause could stop, since the lower loads can make way once it has woken.

import ./forecast { Forecast }
import ./profile { Profile, hours }
import ./switches { Plan, Switch }

// `end` is the end of the open window. The next one matters too, since a run can't always be
// stopped at the boundary.
pub data Horizon { now: Moment, end: Moment, next_end: Moment, interval: Duration }
  where interval > 0s

// The most that a run, which is held on until `stop`, can use in any one window after the next.
fn Horizon.later_use(self, profile: Profile, started: Moment, stop: Moment) -> F64 {
  if stop <= @next_end { return 0.0 }
  from = max(started, @next_end)
  profile.highest_rate(started, from) * hours(min(stop - from, @next_end - @end))
}

// The units that are still free in the open window and in the next. They go negative when more is
// wanted than there is. `later` is the least that any window after those has left, once minimum on
// times and delays are served.
type Room { horizon: Horizon, open: F64, next: F64, later: F64 }

// `use` gives a load's units between two times.
fn Room.fits(self, from: Moment, to: Moment, use: fn(Moment, Moment) -> F64) -> Bool {
  end = @horizon.end
  (from >= end or use(from, min(to, end)) <= @open)
    and (to <= end or use(max(from, end), min(to, @horizon.next_end)) <= @next)
}

// Whether a run would fit if it began with the next window.
fn Room.fits_next_window(self, profile: Profile, run: Duration) -> Bool {
  start = @horizon.end
  @fits(start, start + run, (from, to) => profile.use_of_run(start, from, to))
}

// This runs several times for each load, and a call would make `update` about 5% slower.
inline fn Room.set_aside(edit self, from: Moment, to: Moment, use: fn(Moment, Moment) -> F64) {
  end = @horizon.end
  if from < end { @open -= use(from, min(to, end)) }
  if to > end { @next -= use(max(from, end), min(to, @horizon.next_end)) }
}

// When an order would show on the meter, if it's given at the first reading that allows one, and
// the readings come evenly.
fn earliest_change(switch: Switch, delay: Duration, horizon: Horizon) -> Moment {
  held = switch.held_for(horizon.now)
  wait = if held == 0s { 0s } else { held.round_up(horizon.interval) }
  horizon.now + wait + delay
}

// The same, but a plan can't count on even readings to stop a load. One may come just before its
// minimum on time is over, and the next a whole interval later.
fn planned_change(switch: Switch, delay: Duration, horizon: Horizon) -> Moment {
  if switch.is_paused { return earliest_change(switch, delay, horizon) }
  held = switch.held_for(horizon.now)
  wait = if held == 0s { 0s } else { held + horizon.interval }
  horizon.now + wait + delay
}

// How long a run lasts if it's stopped as soon as it may be, and the readings come evenly.
fn even_run(switch: Switch, interval: Duration) -> Duration {
  require interval > 0s

  max(switch.min_on, interval).round_up(interval)
}

// The run that a resume has to have room for. The spare interval keeps a load that was just paused
// from coming straight back on a flicker of the meter.
fn shortest_run(switch: Switch, interval: Duration) -> Duration {
  require interval > 0s

  even_run(switch, interval) + interval
}

// What's left of `target` if every load stops at the time that `stop_at` gives, and stays so.
fn free_room(
  switches: [Switch],
  forecast: Forecast,
  horizon: Horizon,
  target: F64,
  spent: F64,
  stop_at: fn(Switch, Profile) -> Moment,
) -> Room {
  require switches.size == forecast.profiles.size

  later = target - forecast.sure_base_use(horizon.end, horizon.next_end)
  var room = Room { horizon, open: target - spent, next: target, later }
  room.set_aside(horizon.now, horizon.next_end, (from, to) => forecast.sure_base_use(from, to))
  for i, switch in switches {
    profile = forecast.profiles[i]
    stop = stop_at(switch, profile)
    room.set_aside(horizon.now, stop, (from, to) => forecast.load_use(i, from, to))
    run_end = if switch.is_paused { profile.changes_at() } else { stop }
    room.later -= horizon.later_use(profile, profile.started, run_end)
  }

  room
}

// The fewest units that the rest of the open window can use, once this reading's orders are given.
// An idle load has as good as stopped. A longest pause is at least a window, so only a load that's
// paused already can be forced back on in this one.
pub fn least_use(switches: [Switch], forecast: Forecast, horizon: Horizon) -> F64 {
  require switches.size == forecast.profiles.size

  var room = free_room(switches, forecast, horizon, 0.0, 0.0, (switch, profile) => {
    if profile.is_idle {
      horizon.now
    } else if switch.max_pause is not none
        and not switch.is_paused
        and switch.since == horizon.now {
      // Even with no minimum on time, a run that was just forced lasts until the next reading.
      horizon.now + even_run(switch, horizon.interval) + profile.delay
    } else {
      earliest_change(switch, profile.delay, horizon)
    }
  })

  for i, switch in switches {
    limit = switch.pause_limit() else continue
    profile = forecast.profiles[i]
    if profile.is_idle or not switch.is_paused { continue }
    wait = (switch.since + limit - horizon.now).round_up(horizon.interval)
    start = horizon.now + wait + profile.delay
    stop = start + even_run(switch, horizon.interval)
    room.set_aside(start, stop, (from, to) => profile.use_of_run(start, from, to))
  }

  -room.open
}

// `switches` go from the lowest priority to the highest. The open window has used `spent` of its
// `target`.
pub fn plan(
  switches: [Switch],
  forecast: Forecast,
  horizon: Horizon,
  target: F64,
  spent: F64,
) -> Plan {
  require switches.size == forecast.profiles.size

  var room = free_room(switches, forecast, horizon, target, spent, (switch, profile) => {
    planned_change(switch, profile.delay, horizon)
  })

  var resume = Set<Int>()

  // A load that's larger than we think looks like a fall in other use when it's paused. If it came
  // straight back, it would be switched at every reading and never be measured.
  settled = forecast.settled_count(horizon.now)
  var is_one_waiting = false
  for i, switch in reverse switches {
    profile = forecast.profiles[i]
    is_free = switch.held_for(horizon.now) == 0s
    change = planned_change(switch, profile.delay, horizon)
    if not switch.is_paused {
      next_chance = change + horizon.interval
      more_later = horizon.later_use(profile, profile.started, next_chance)
        - horizon.later_use(profile, profile.started, change)
      can_wait = room.fits(change, next_chance, (from, to) => forecast.load_use(i, from, to))
        and (next_chance <= horizon.next_end or more_later <= room.later)
      if is_free and not can_wait { return Plan { shed: i + 1, resume } }

      // While it's held on, the room up to `change` already allows for an interval.
      if profile.is_idle and not is_free { continue }
      stop = if profile.is_idle { next_chance } else { horizon.next_end }
      room.set_aside(change, stop, (from, to) => forecast.load_use(i, from, to))
      room.later -= more_later
      continue
    }

    // Loads come back in order of priority.
    if is_one_waiting { continue }

    run = shortest_run(switch, horizon.interval)

    // Keeping those below paused would make no more room in the later windows, so they don't wait.
    later_use = horizon.later_use(profile, change, change + run)
    if later_use > max(room.later, 0.0) { continue }

    has_room = room.fits(change, change + run, (from, to) => profile.use_of_run(change, from, to))
    if profile.is_idle {
      // It needs no room unless it's resumed now, and those below never wait for it.
      if is_free and has_room and i < settled {
        resume.add(i)
        stop = change + switch.min_on + horizon.interval
        room.set_aside(change, stop, (from, to) => profile.use_of_run(change, from, to))
        room.later -= horizon.later_use(profile, change, stop)
      }

      continue
    }

    if is_free and has_room {
      // If its last run reaches the later windows, it has room there already, and can't resume yet.
      if profile.changes_at() <= horizon.next_end { room.later -= later_use }
      if i < settled { resume.add(i) }
    } else if not room.fits_next_window(profile, run) {
      continue  // Its turn may never come, so waiting for it would starve those below.
    } else if is_free {
      is_one_waiting = true
      continue
    }

    room.set_aside(change, horizon.next_end, (from, to) => profile.use_of_run(change, from, to))
  }

  Plan { shed: 0, resume }
}
