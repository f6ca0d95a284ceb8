// The room that's needed for the runs that longest pauses will force, since no plan can stop those.

import ./forecast { Forecast }
import ./horizon { Horizon, even_run, later_use_so_far, planned_change, shortest_run }
import ./profile { Profile, Run }
import ./room { Need }
import ./switches { Switch }

// The run that ends a load's pause by force, if the readings come evenly and it's kept as short as
// it can be. A load that has a longest pause, and has just been resumed, is taken to be in that
// run.
pub fn forced_run(switch: Switch, delay: Duration, horizon: Horizon) -> Run? {
  limit = try switch.pause_limit()
  wait = if switch.is_paused {
    (switch.since + limit - horizon.now).round_up(horizon.interval)
  } else if switch.since == horizon.now {
    0s
  } else {
    return none
  }

  started = horizon.now + wait + delay
  Run { started, stopped: started + even_run(switch, horizon.interval) }
}

// What a run needs, if it may start at any time from `first` to `last`.
fn need_of_run(
  horizon: Horizon,
  profile: Profile,
  first: Moment,
  last: Moment,
  run: Duration,
) -> Need {
  // The next window gets the most at one of those, or if the run starts or ends along with it.
  var next = 0.0
  for time in [first, last, horizon.end, horizon.next_end - run] {
    start = min(max(time, first), last)
    next = max(next, profile.use_of_run(start, horizon.end, min(start + run, horizon.next_end)))
  }

  Need {
    open: profile.use_of_run(first, first, min(first + run, horizon.end)),
    next,
    later: horizon.later_use(profile, last, last + run),
  }
}

// The end of the last window that an order given now could commit any load to.
fn end_of_reach(switches: [Switch], forecast: Forecast, horizon: Horizon) -> Moment {
  require switches.size == forecast.profiles.size

  var furthest = horizon.next_end
  for i, switch in switches {
    run = shortest_run(switch, horizon.interval)
    furthest = max(furthest, horizon.now + forecast.profiles[i].delay + run)
  }

  length = horizon.next_end - horizon.end
  if length <= 0s { return furthest }  // Time has run out, at the last Moment.
  horizon.next_end + (furthest - horizon.next_end).round_up(length)
}

// What a load's forced runs need, beyond what its latest run does, if they can start before
// `reach`. A longest pause is at least a window, so no window has more than one of them.
fn forced_need(switch: Switch, profile: Profile, horizon: Horizon, reach: Moment) -> Need {
  limit = switch.pause_limit() else return Need {}
  run = switch.min_on + horizon.interval
  var need = Need {}

  // The run that ends this pause starts with the first reading at which it's due.
  due = max(switch.since + limit, horizon.now) + profile.delay
  if switch.is_paused and due < reach {
    wait = if switch.is_due(horizon.now) { 0s } else { horizon.interval }
    need = need_of_run(horizon, profile, due, due + wait, run)
  }

  // Its next pause may come at any time that its minimum times allow, and forces another.
  wait_for_pause = switch.held_for(horizon.now) + if switch.is_paused { switch.min_on } else { 0s }
  soonest = horizon.now + wait_for_pause + limit + profile.delay
  if soonest < reach {
    again = need_of_run(horizon, profile, soonest, max(soonest, horizon.next_end), run)
    need.next = max(need.next, again.next)
    need.later = max(need.later, again.later)
  }

  // With a long delay, runs before the latest may reach those windows too.
  for earlier in profile.earlier {
    need.later = max(need.later, horizon.later_use(profile, earlier.started, earlier.stopped))
  }

  stop = planned_change(switch, profile.delay, horizon)
  Need { ..need, later: max(need.later - later_use_so_far(switch, profile, horizon, stop), 0.0) }
}

// What each load's forced runs need. It's empty if no load has a longest pause.
pub fn forced_needs(switches: [Switch], forecast: Forecast, horizon: Horizon) -> List<Need> {
  require switches.size == forecast.profiles.size

  if switches.all(switch => switch.max_pause is none) { return [] }
  reach = end_of_reach(switches, forecast, horizon)
  List.filled_by(switches.size, i => forced_need(switches[i], forecast.profiles[i], horizon, reach))
}
