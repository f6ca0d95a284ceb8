// Decides which loads should run until the next reading.
//
// The units that a window has left are handed out from the highest priority down. Each load may run
// while its next stretch fits in what remains, and the rest of its run is then set aside before any
// lower load is looked at. So a load runs until its last safe reading, and never at the cost of a
// higher one.
//
// An idle load is judged as if it woke now. But all that's set aside for it is the stretch that no
// pause could stop, since the lower loads can make way once it has woken.
//
// Nor can a pause stop a run that a longest pause forces, so room is kept for those before any is
// handed out.
//
// A paused load that has no room yet may get a turn later, with a fresh window or across a
// boundary. Its shortest run is set aside there, and no lower load is resumed while it waits.

import ./forced { forced_needs, forced_run }
import ./forecast { Forecast }
import ./horizon { Horizon, earliest_change, later_use_so_far, planned_change, shortest_run }
import ./profile { Profile }
import ./room { Need, Room }
import ./switches { Plan, Switch }
import ./turns { Turn, find_turn }

// `switches` go from the lowest priority to the highest. The open window has used `spent` of its
// `target`.
pub fn plan(
  switches: [Switch],
  forecast: Forecast,
  horizon: Horizon,
  target: F64,
  spent: F64,
) -> Plan {
  require switches.size == forecast.profiles.size

  var handout = Handout.new(switches, forecast, horizon, target, spent)
  forced = forced_needs(switches, forecast, horizon)
  for need in forced { handout.room.subtract(need) }

  settled = forecast.settled_count(horizon.now)
  var resume = Set<Int>()
  for i, switch in reverse switches {
    load = Candidate.new(switch, forecast.profiles[i], horizon, is_settled: i < settled)
    handout.move_down_to(load)

    // A load may borrow the room that's kept for its own forced runs, but never passes it on.
    loan = forced.get(i)
    without_loan = handout.room
    if loan is some(need) { handout.room.add(need) }

    verdict = handout.judge(load)
    if verdict == :pause { return Plan { shed: i + 1, resume } }
    if verdict == :resume { resume.add(i) }
    if load.profile.is_idle {
      handout.serve_idle(load, verdict)
    } else {
      handout.serve_awake(load, verdict)
    }

    if loan is not none { handout.room.limit_to(without_loan) }
  }

  Plan { shed: 0, resume }
}

// The load that a plan is looking at.
type Candidate {
  switch: read Switch,
  profile: read Profile,
  // Whether it has had its minimum time.
  is_free: Bool,
  // Whether a resume needn't wait for other use to be known, or for a switch to be measured.
  is_settled: Bool,
  // When its next order would show on the meter, if that's given as soon as a plan can count on.
  change: Moment,
}

fn Candidate.new(
  switch: Switch,
  profile: Profile,
  horizon: Horizon,
  is_settled: Bool,
) -> Candidate {
  Candidate {
    switch,
    profile,
    is_free: switch.held_for(horizon.now) == 0s,
    is_settled,
    change: planned_change(switch, profile.delay, horizon),
  }
}

// How much more of a later window a running load uses, if it's paused an interval after `change`.
fn Candidate.later_cost_of_waiting(self, horizon: Horizon) -> F64 {
  horizon.later_use(@profile, @profile.started, @change + horizon.interval)
    - horizon.later_use(@profile, @profile.started, @change)
}

// What's to become of a load. It's the same whether the load is idle or awake.
type Verdict =
  | pause
  | keep_running
  // It has had its longest pause, so it's resumed whatever the plan says.
  | forced_resume
  | resume
  // There's room for it. But a load that's larger than we think looks like a fall in other use when
  // it's paused. If it came straight back, it would be switched at every reading and never
  // measured.
  | resume_once_settled
  // It has no room yet, or it's in its minimum off time.
  | wait_for_turn
  // It can't be resumed whatever room there is, and asks for none.
  | stay_paused

// How far a plan has got, on its way from the highest load down. Some methods are inline, since
// calls to them would make `update` about 5% slower.
type Handout {
  forecast: read Forecast,
  room: Room,
  // What the loads that have yet to be looked at use after the open window, however soon they stop.
  below: Need,
  // Whether a higher load is waiting for its turn. Loads come back in order of priority.
  is_one_waiting: Bool = false,
}

// Starts with what's left of `target` if every load stops as soon as a plan can count on.
inline fn Handout.new(
  switches: [Switch],
  forecast: Forecast,
  horizon: Horizon,
  target: F64,
  spent: F64,
) -> Handout {
  require switches.size == forecast.profiles.size

  without_loads = target - forecast.sure_base_use(horizon.end, horizon.next_end)
  var room = Room { horizon, open: target - spent, next: target, later: without_loads }
  room.set_aside(horizon.now, horizon.next_end, (from, to) => forecast.sure_base_use(from, to))
  for i, switch in switches {
    profile = forecast.profiles[i]
    stop = planned_change(switch, profile.delay, horizon)
    room.set_aside(horizon.now, stop, (from, to) => forecast.expected_use(profile, from, to))
    room.later -= later_use_so_far(switch, profile, horizon, stop)
  }

  below = Need { next: without_loads - room.next, later: without_loads - room.later }
  Handout { forecast, room, below }
}

// Takes the next load out of those that are `below`.
fn Handout.move_down_to(edit self, load: Candidate) {
  horizon = @room.horizon
  if load.change <= horizon.end { return }
  @below.next -= @forecast.expected_use(
    load.profile,
    horizon.end,
    min(load.change, horizon.next_end),
  )
  @below.later -= later_use_so_far(load.switch, load.profile, horizon, load.change)
}

fn Handout.judge(self, load: Candidate) -> Verdict {
  Candidate { switch, profile, is_free, is_settled, change } = load
  horizon = @room.horizon
  if not switch.is_paused {
    return if is_free and not @can_put_off_pause(load) { :pause } else { :keep_running }
  }

  if switch.is_due(horizon.now) { return :forced_resume }

  // If its last run reaches the later windows, it has room there already, and can't resume yet.
  if @is_one_waiting or profile.changes_at() > horizon.next_end { return :stay_paused }
  if not is_free or not @room.fits_run(profile, change, shortest_run(switch, horizon.interval)) {
    return :wait_for_turn
  }

  if is_settled { :resume } else { :resume_once_settled }
}

// Whether there's room for a running load to go on until the next reading.
fn Handout.can_put_off_pause(self, load: Candidate) -> Bool {
  horizon = @room.horizon
  stop = load.change + horizon.interval
  @room.fits(load.change, stop, (from, to) => @forecast.expected_use(load.profile, from, to))
    and (stop <= horizon.next_end or load.later_cost_of_waiting(horizon) <= @room.later)
}

// Sets aside all the room that an awake load could use, before any lower one is looked at.
fn Handout.serve_awake(edit self, load: Candidate, verdict: Verdict) {
  Candidate { switch, profile, change, .. } = load
  match verdict {
    :keep_running => @extend_run(load, until: @room.horizon.next_end)
    // Its room in the later windows is among what's kept for forced runs.
    :forced_resume => @room.set_aside_open_run(profile, change, commits: 0s)
    :resume | :resume_once_settled => {
      @room.set_aside_open_run(
        profile,
        change,
        commits: shortest_run(switch, @room.horizon.interval),
      )
    }
    :wait_for_turn => @keep_turn(load, find_turn(@room, switch, profile, @forecast, @below))
    :pause | :stay_paused => {}
  }
}

// Sets aside just what an idle load would use if it woke now, before a pause could stop it.
fn Handout.serve_idle(edit self, load: Candidate, verdict: Verdict) {
  Candidate { switch, profile, is_free, change, .. } = load
  interval = @room.horizon.interval
  match verdict {
    // While it's held on, the room up to `change` already allows for an interval.
    :keep_running => if is_free { @extend_run(load, until: change + interval) }
    :resume => @room.set_aside_run(profile, change, change + switch.min_on + interval)
    // That stretch is what's kept for a forced run already.
    :forced_resume => {}
    // It needs no room while it's paused, and those below never wait for it.
    :pause | :resume_once_settled | :wait_for_turn | :stay_paused => {}
  }
}

// Sets aside a running load's use from `change` on. This plan commits it to just one more interval,
// so that's all that the later windows are charged.
inline fn Handout.extend_run(edit self, load: Candidate, until: Moment) {
  @room.set_aside(load.change, until, (from, to) => @forecast.expected_use(load.profile, from, to))
  @room.later -= load.later_cost_of_waiting(@room.horizon)
}

inline fn Handout.keep_turn(edit self, load: Candidate, turn: Turn) {
  Candidate { switch, profile, is_free, change, .. } = load
  match turn {
    // The lower loads only make way once that time is over, and it's committed to nothing yet.
    :after_min_off => @room.set_aside_open_run(profile, change, commits: 0s)
    :starts_at(start) => {
      @room.set_aside_run(profile, start, start + shortest_run(switch, @room.horizon.interval))
      @is_one_waiting = is_free
    }
    // No lower run may start that would keep them in its way.
    :blocked_by_lower_loads => @room.later = min(@room.later, 0.0)
    // It may never have one, and waiting for it would starve the lower loads.
    :no_turn => {}
  }
}

// The fewest units that the rest of the open window can use, once this reading's orders are given.
// An idle load has as good as stopped.
pub fn least_use(switches: [Switch], forecast: Forecast, horizon: Horizon) -> F64 {
  require switches.size == forecast.profiles.size

  Horizon { now, end, .. } = horizon
  var least = forecast.sure_base_use(now, end)
  for i, switch in switches {
    profile = forecast.profiles[i]
    if profile.is_idle or profile.has_stopped(now) { continue }
    stop = forced_run(switch, profile.delay, horizon)?.stopped
      else earliest_change(switch, profile.delay, horizon)

    if stop > now { least += forecast.expected_use(profile, now, min(stop, end)) }
  }

  // The forecast has no run that's yet to be ordered. A longest pause is at least a window, so only
  // a load that's paused already can have one in this window.
  for i, switch in switches {
    profile = forecast.profiles[i]
    if profile.is_idle or not switch.is_paused { continue }
    run = forced_run(switch, profile.delay, horizon) else continue
    least += profile.use_of_run(run.started, run.started, min(run.stopped, end))
  }

  least
}
