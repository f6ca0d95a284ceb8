// Decides which loads should run until the next reading.
//
// The units that a window has left are handed out from the highest priority down. Each load may run
// while its next stretch fits in what remains, and the rest of its run is then set aside before any
// lower load is looked at. So a load runs until its last safe reading, and never at the cost of a
// higher one.
//
// An idle load is judged as if it woke now. But all that's set aside for it is the stretch that no
// pause could stop, since the lower loads can make way once it has woken.
//
// Nor can a pause stop a run that a longest pause forces, so room is kept for those before any is
// handed out.
//
// A paused load that has no room yet may get a turn later, with a fresh window or across a
// boundary. Its shortest run is set aside there, and no lower load is resumed while it waits.

import ./forecast { Forecast }
import ./profile { Profile, hours }
import ./switches { Plan, Switch }

// `end` is the end of the open window. The next one matters too, since a run can't always be
// stopped at the boundary. Readings are at most `interval` apart, and may come at each `step`.
pub data Horizon { now: Moment, end: Moment, next_end: Moment, interval: Duration, step: Duration }
  where interval > 0s and step > 0s

// The first time that a reading may come, from `at` on.
fn Horizon.reading_from(self, at: Moment) -> Moment { @now + max(at - @now, 0s).round_up(@step) }

// The horizon of the next window's first reading.
fn Horizon.ahead(self) -> Horizon {
  Horizon {
    ..self,
    now: @reading_from(@end),
    end: @next_end,
    next_end: @next_end + (@next_end - @end),
  }
}

// The first reading from `from` on at which a test holds, given that it then goes on holding. If
// there's none in the open window, it's the first after that.
fn Horizon.first_reading(self, from: Moment, holds: fn(Moment) -> Bool) -> Moment {
  first = @reading_from(from)
  var low = 0, high = max(@end - first, 0s).micros().ceil_div(@step.micros())
  while low < high {
    decreases high - low

    middle = low + (high - low) / 2
    if holds(first + @step * middle) { high = middle } else { low = middle + 1 }
  }

  first + @step * low
}

// The most that a run, which is held on until `stop`, can use in any one window after the next.
fn Horizon.later_use(self, profile: Profile, started: Moment, stop: Moment) -> F64 {
  if stop <= @next_end { return 0.0 }
  from = max(started, @next_end)
  profile.highest_rate(started, from) * hours(min(stop - from, @next_end - @end))
}

// The most units that something can use in the open window, the next, and any one after those.
data Need { open: F64 = 0.0, next: F64 = 0.0, later: F64 = 0.0 }

// What a run needs, if it may start at any time from `first` to `last`.
fn Horizon.need_of_run(self, profile: Profile, first: Moment, last: Moment, run: Duration) -> Need {
  // The next window gets the most at one of those, or if the run starts or ends along with it.
  var next = 0.0
  for time in [first, last, @end, @next_end - run] {
    start = min(max(time, first), last)
    next = max(next, profile.use_of_run(start, @end, min(start + run, @next_end)))
  }

  Need {
    open: profile.use_of_run(first, first, min(first + run, @end)),
    next,
    later: @later_use(profile, last, last + run),
  }
}

// The units that are still free in the open window and in the next. They go negative when more is
// wanted than there is. `later` is the least that any window after those has left, once minimum on
// times and delays are served.
type Room { horizon: Horizon, open: F64, next: F64, later: F64 }

// `use` gives a load's units between two times.
fn Room.fits(self, from: Moment, to: Moment, use: fn(Moment, Moment) -> F64) -> Bool {
  end = @horizon.end
  (from >= end or use(from, min(to, end)) <= @open)
    and (to <= end or use(max(from, end), min(to, @horizon.next_end)) <= @next)
}

// Without this, float error would have a run that fits exactly do so only at some readings.
const nearly_all = 1.0 - 1e-12

// Whether a run fits in every window that it reaches.
fn Room.fits_run(self, profile: Profile, start: Moment, run: Duration) -> Bool {
  @fits_later(profile, start, run)
    and @fits(start, start + run, (from, to) => profile.use_of_run(start, from, to) * nearly_all)
}

fn Room.fits_later(self, profile: Profile, start: Moment, run: Duration) -> Bool {
  @horizon.later_use(profile, start, start + run) * nearly_all <= max(@later, 0.0)
}

// The start of a run that fits, if one of the open window's readings from `free` on can order one.
fn Room.find_turn(self, profile: Profile, run: Duration, free: Moment) -> Moment? {
  // Waiting takes use out of the open window, and adds to the later ones. Of the starts that those
  // allow, the next window gets the least from the soonest or from the last.
  soonest = @horizon.first_reading(free, at => {
    start = at + profile.delay
    stop = min(start + run, @horizon.end)
    @fits(start, stop, (from, to) => profile.use_of_run(start, from, to) * nearly_all)
  })

  if soonest >= @horizon.end { return none }
  if @fits_run(profile, soonest + profile.delay, run) { return soonest + profile.delay }
  too_late =
    @horizon.first_reading(soonest, at => not @fits_later(profile, at + profile.delay, run))
  last = too_late - @horizon.step + profile.delay
  if too_late > soonest and @fits_run(profile, last, run) { last } else { none }
}

// This runs several times for each load, and a call would make `update` about 5% slower.
inline fn Room.set_aside(edit self, from: Moment, to: Moment, use: fn(Moment, Moment) -> F64) {
  end = @horizon.end
  if from < end { @open -= use(from, min(to, end)) }
  if to > end { @next -= use(max(from, end), min(to, @horizon.next_end)) }
}

fn Room.add(edit self, need: Need, times: F64) {
  @open += need.open * times
  @next += need.next * times
  @later += need.later * times
}

fn Room.limit_to(edit self, other: Room) {
  @open = min(@open, other.open)
  @next = min(@next, other.next)
  @later = min(@later, other.later)
}

// When an order would show on the meter, if it's given at the first reading that allows one, and
// the readings come evenly.
fn earliest_change(switch: Switch, delay: Duration, horizon: Horizon) -> Moment {
  held = switch.held_for(horizon.now)
  wait = if held == 0s { 0s } else { held.round_up(horizon.interval) }
  horizon.now + wait + delay
}

// The same, but a plan can't count on even readings to stop a load. One may come just before its
// minimum on time is over, and the next a whole interval later.
fn planned_change(switch: Switch, delay: Duration, horizon: Horizon) -> Moment {
  if switch.is_paused { return earliest_change(switch, delay, horizon) }
  held = switch.held_for(horizon.now)
  wait = if held == 0s { 0s } else { held + horizon.interval }
  horizon.now + wait + delay
}

// How long a run lasts if it's stopped as soon as it may be, and the readings come evenly.
fn even_run(switch: Switch, interval: Duration) -> Duration {
  require interval > 0s

  max(switch.min_on, interval).round_up(interval)
}

// The run that a resume has to have room for. The spare interval keeps a load that was just paused
// from coming straight back on a flicker of the meter.
fn shortest_run(switch: Switch, interval: Duration) -> Duration {
  require interval > 0s

  even_run(switch, interval) + interval
}

// The most that a load's latest run uses in any window after the next. `stop` is when that ends, if
// the load is still running.
fn later_use_so_far(switch: Switch, profile: Profile, horizon: Horizon, stop: Moment) -> F64 {
  run_end = if switch.is_paused { profile.changes_at() } else { stop }
  horizon.later_use(profile, profile.started, run_end)
}

// The end of the last window that an order given now could commit any load to.
fn end_of_reach(switches: [Switch], forecast: Forecast, horizon: Horizon) -> Moment {
  require switches.size == forecast.profiles.size

  var furthest = horizon.next_end
  for i, switch in switches {
    run = shortest_run(switch, horizon.interval)
    furthest = max(furthest, horizon.now + forecast.profiles[i].delay + run)
  }

  length = horizon.next_end - horizon.end
  if length <= 0s { return furthest }  // Time has run out, at the last Moment.
  horizon.next_end + (furthest - horizon.next_end).round_up(length)
}

// What a load's forced runs need, beyond what its latest run does, if they can start before
// `reach`. A longest pause is at least a window, so no window has more than one of them.
fn forced_need(switch: Switch, profile: Profile, horizon: Horizon, reach: Moment) -> Need {
  limit = switch.pause_limit() else return Need {}
  run = switch.min_on + horizon.interval
  var need = Need {}

  // The run that ends this pause starts with the first reading at which it's due.
  due = max(switch.since + limit, horizon.now) + profile.delay
  if switch.is_paused and due < reach {
    wait = if switch.is_due(horizon.now) { 0s } else { horizon.interval }
    need = horizon.need_of_run(profile, due, due + wait, run)
  }

  // Its next pause may come at any time that its minimum times allow, and forces another.
  wait_for_pause = switch.held_for(horizon.now) + if switch.is_paused { switch.min_on } else { 0s }
  soonest = horizon.now + wait_for_pause + limit + profile.delay
  if soonest < reach {
    again = horizon.need_of_run(profile, soonest, max(soonest, horizon.next_end), run)
    need.next = max(need.next, again.next)
    need.later = max(need.later, again.later)
  }

  // With a long delay, runs before the latest may reach those windows too.
  for earlier in profile.earlier {
    need.later = max(need.later, horizon.later_use(profile, earlier.started, earlier.stopped))
  }

  stop = planned_change(switch, profile.delay, horizon)
  Need { ..need, later: max(need.later - later_use_so_far(switch, profile, horizon, stop), 0.0) }
}

// What each load's forced runs need. It's empty if no load has a longest pause.
fn forced_needs(switches: [Switch], forecast: Forecast, horizon: Horizon) -> List<Need> {
  require switches.size == forecast.profiles.size

  if switches.all(switch => switch.max_pause is none) { return [] }
  reach = end_of_reach(switches, forecast, horizon)
  List.filled_by(switches.size, i => forced_need(switches[i], forecast.profiles[i], horizon, reach))
}

// What's left of `target` if every load stops at the time that `stop_at` gives, and stays so.
fn free_room(
  switches: [Switch],
  forecast: Forecast,
  horizon: Horizon,
  target: F64,
  spent: F64,
  stop_at: fn(Switch, Profile) -> Moment,
) -> Room {
  require switches.size == forecast.profiles.size

  later = target - forecast.sure_base_use(horizon.end, horizon.next_end)
  var room = Room { horizon, open: target - spent, next: target, later }
  room.set_aside(horizon.now, horizon.next_end, (from, to) => forecast.sure_base_use(from, to))
  for i, switch in switches {
    profile = forecast.profiles[i]
    stop = stop_at(switch, profile)
    room.set_aside(horizon.now, stop, (from, to) => forecast.load_use(i, from, to))
    room.later -= later_use_so_far(switch, profile, horizon, stop)
  }

  room
}

// The fewest units that the rest of the open window can use, once this reading's orders are given.
// An idle load has as good as stopped. A longest pause is at least a window, so only a load that's
// paused already can be forced back on in this one.
pub fn least_use(switches: [Switch], forecast: Forecast, horizon: Horizon) -> F64 {
  require switches.size == forecast.profiles.size

  var room = free_room(switches, forecast, horizon, 0.0, 0.0, (switch, profile) => {
    if profile.is_idle {
      horizon.now
    } else if switch.max_pause is not none
        and not switch.is_paused
        and switch.since == horizon.now {
      // Even with no minimum on time, a run that was just forced lasts until the next reading.
      horizon.now + even_run(switch, horizon.interval) + profile.delay
    } else {
      earliest_change(switch, profile.delay, horizon)
    }
  })

  for i, switch in switches {
    limit = switch.pause_limit() else continue
    profile = forecast.profiles[i]
    if profile.is_idle or not switch.is_paused { continue }
    wait = (switch.since + limit - horizon.now).round_up(horizon.interval)
    start = horizon.now + wait + profile.delay
    stop = start + even_run(switch, horizon.interval)
    room.set_aside(start, stop, (from, to) => profile.use_of_run(start, from, to))
  }

  -room.open
}

// `switches` go from the lowest priority to the highest. The open window has used `spent` of its
// `target`.
pub fn plan(
  switches: [Switch],
  forecast: Forecast,
  horizon: Horizon,
  target: F64,
  spent: F64,
) -> Plan {
  require switches.size == forecast.profiles.size

  var room = free_room(switches, forecast, horizon, target, spent, (switch, profile) => {
    planned_change(switch, profile.delay, horizon)
  })

  // What the loads that have yet to be looked at use after the open window, however soon they stop.
  empty = target - forecast.sure_base_use(horizon.end, horizon.next_end)
  var below = Need { next: empty - room.next, later: empty - room.later }

  forced = forced_needs(switches, forecast, horizon)
  for need in forced { room.add(need, -1.0) }
  var before_turn = room

  var resume = Set<Int>()

  // A load that's larger than we think looks like a fall in other use when it's paused. If it came
  // straight back, it would be switched at every reading and never be measured.
  settled = forecast.settled_count(horizon.now)
  var is_one_waiting = false
  for i, switch in reverse switches {
    // A load may use the room that's kept for its own forced runs, but never passes it on.
    if forced.get(i) is some(need) {
      room.limit_to(before_turn)
      before_turn = room
      room.add(need, 1.0)
    }

    profile = forecast.profiles[i]
    is_free = switch.held_for(horizon.now) == 0s
    change = planned_change(switch, profile.delay, horizon)
    if change > horizon.end {
      below.next -= forecast.load_use(i, horizon.end, min(change, horizon.next_end))
      below.later -= later_use_so_far(switch, profile, horizon, change)
    }

    if not switch.is_paused {
      next_chance = change + horizon.interval
      more_later = horizon.later_use(profile, profile.started, next_chance)
        - horizon.later_use(profile, profile.started, change)
      can_wait = room.fits(change, next_chance, (from, to) => forecast.load_use(i, from, to))
        and (next_chance <= horizon.next_end or more_later <= room.later)
      if is_free and not can_wait { return Plan { shed: i + 1, resume } }

      // While it's held on, the room up to `change` already allows for an interval.
      if profile.is_idle and not is_free { continue }
      stop = if profile.is_idle { next_chance } else { horizon.next_end }
      room.set_aside(change, stop, (from, to) => forecast.load_use(i, from, to))
      room.later -= more_later
      continue
    }

    // It's resumed whatever the plan says, and then comes before those below like any that runs.
    if switch.is_due(horizon.now) {
      if not profile.is_idle {
        room.set_aside(change, horizon.next_end, (from, to) => profile.use_of_run(change, from, to))
      }

      continue
    }

    // Loads come back in order of priority.
    if is_one_waiting { continue }

    run = shortest_run(switch, horizon.interval)
    has_room = room.fits_run(profile, change, run)
    if profile.is_idle {
      // It needs no room unless it's resumed now, and those below never wait for it.
      if is_free and has_room and i < settled {
        resume.add(i)
        stop = change + switch.min_on + horizon.interval
        room.set_aside(change, stop, (from, to) => profile.use_of_run(change, from, to))
        room.later -= horizon.later_use(profile, change, stop)
      }

      continue
    }

    // If its last run reaches the later windows, it has room there already, and can't resume yet.
    if profile.changes_at() > horizon.next_end { continue }

    if is_free and has_room {
      if i < settled { resume.add(i) }
      room.set_aside(change, horizon.next_end, (from, to) => profile.use_of_run(change, from, to))
      room.later -= horizon.later_use(profile, change, change + run)
    } else {
      has_turn = room.keep_turn(switch, profile, forecast, below)
      is_one_waiting = has_turn and is_free
    }
  }

  Plan { shed: 0, resume }
}

// Keeps room for a paused load that can't be resumed yet, and returns whether it has a turn in this
// window or the next. If not, it may never have, and waiting for it would starve the lower loads.
// Those can't help using `below`.
fn Room.keep_turn(
  edit self,
  switch: Switch,
  profile: Profile,
  forecast: Forecast,
  below: Need,
) -> Bool {
  Horizon { now, end, next_end, interval, .. } = @horizon
  run = shortest_run(switch, interval)
  free = now + switch.held_for(now)

  // A tight turn mustn't come and go with the meter's rounding, or a lower load would slip in.
  flicker = forecast.base_level.flicker
  in_a_window = flicker * hours(next_end - end)
  var here = copy self
  here.add(Need { open: flicker * hours(end - now), next: in_a_window, later: in_a_window }, 1.0)

  // A window's worth of a run falls in two at most. That spares most loads in a peak the search.
  (whole, whole_later) = (here.next + below.next, here.later + below.later)
  most = max(max(here.open, whole), max(whole_later, 0.0))
  if profile.use_of_run(now, now, now + min(run, next_end - end)) * nearly_all > 2.0 * most {
    return false
  }

  // The windows after the next are taken to be like it, but for what the lower loads are held to.
  ahead = Room { ..here, horizon: @horizon.ahead(), open: here.next, next: whole - below.later }

  // If a fresh window will do, the lower loads only make way once its minimum off time is over.
  fresh = ahead.horizon.now + profile.delay
  fits_fresh = ahead.fits_run(profile, fresh, run)
  if fits_fresh and free > now {
    back = planned_change(switch, profile.delay, @horizon)
    @set_aside(back, next_end, (from, to) => profile.use_of_run(back, from, to))
    return true
  }

  // The room is overstated just after a start, so the turn may not be real.
  if forecast.is_starting() { return false }
  turn = if fits_fresh {
    fresh
  } else {
    here.find_turn(profile, run, free) else ahead.find_turn(profile, run, free)
  }

  if turn is some(start) {
    @set_aside(start, start + run, (from, to) => profile.use_of_run(start, from, to))
    @later -= @horizon.later_use(profile, start, start + run)
    return true
  }

  // If only the lower loads' runs are in its way, none may start that would keep them there.
  alone = Room { ..ahead, open: whole, next: whole, later: whole_later }
  if free == now and alone.find_turn(profile, run, free) is not none { @later = min(@later, 0.0) }
  false
}
