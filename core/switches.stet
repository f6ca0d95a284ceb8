// Switches loads. Whatever a plan asks for, this module keeps to minimum times and to priorities.

import ./settings { Load }

pub type Action = pause | resume

// Tells the caller to pause or resume the load with this name.
pub data Order { load: Text, action: Action }

// `since` is when the load was last switched.
pub data Switch {
  name: Text,
  priority: Int,
  min_on: Duration,
  min_off: Duration,
  is_paused: Bool,
  since: Moment,
}

pub fn Switch.new(load: Load, now: Moment) -> Switch {
  Switch {
    name: load.name,
    priority: load.priority,
    min_on: load.min_on,
    min_off: load.min_off,
    is_paused: load.is_paused,
    since: load.since else now,
  }
}

// How long the load has to stay as it is.
pub fn Switch.held_for(self, now: Moment) -> Duration {
  minimum = if @is_paused { @min_off } else { @min_on }
  elapsed = now - @since
  if elapsed >= minimum { 0s } else { minimum - elapsed }
}

// What the planner would like, by position in the list of switches. It can only ask for the first
// `shed` loads to be off, so it has no way to skip one of lower priority.
pub data Plan { shed: Size, resume: Set<Int> }

// Carries out as much of the plan as minimum times allow. Pauses come first, from the lowest
// priority up, so that the use never rises on the way. Resumes follow, from the highest down.
pub fn apply(edit switches: [Switch], plan: Plan, now: Moment) -> List<Order> {
  var pauses = List<Order>(), resumes = List<Order>()
  for i, edit switch in switches {
    is_wanted = if i < plan.shed {
      not switch.is_paused
    } else {
      switch.is_paused and plan.resume.has(i)
    }

    if not is_wanted or switch.held_for(now) > 0s { continue }
    switch.is_paused = not switch.is_paused
    switch.since = now
    if switch.is_paused {
      pauses.push(Order { load: switch.name, action: :pause })
    } else {
      resumes.push(Order { load: switch.name, action: :resume })
    }
  }

  pauses + resumes.reversed()
}
