// Switches loads. Whatever a plan asks for, this module keeps to minimum times and to priorities.

import ./settings { Load }

pub type Action = pause | resume

// Tells the caller to pause or resume the load with this name.
pub data Order { load: Text, action: Action }

// `since` is when the load was last switched.
pub data Switch {
  name: Text,
  priority: Int,
  min_on: Duration,
  min_off: Duration,
  is_paused: Bool,
  since: Moment,
}

pub fn Switch.new(load: Load, now: Moment) -> Switch {
  Switch {
    name: load.name,
    priority: load.priority,
    min_on: load.min_on,
    min_off: load.min_off,
    is_paused: load.is_paused,
    since: load.since else now,
  }
}

// How long the load has to stay as it is.
pub fn Switch.held_for(self, now: Moment) -> Duration {
  minimum = if @is_paused { @min_off } else { @min_on }
  elapsed = now - @since
  if elapsed >= minimum { 0s } else { minimum - elapsed }
}

// What the planner would like, by position in the list of switches. It can only ask for the first
// `shed` loads to be off, so it has no way to skip one of lower priority.
pub data Plan { shed: Size, resume: Set<Int> }

// Carries out as much of the plan as minimum times allow. Pauses come first, from the lowest
// priority up, so that the use never rises on the way. Resumes follow, from the highest down.
pub fn apply(edit switches: [Switch], plan: Plan, now: Moment) -> List<Order> {
  proved require is_ranked(switches)

  claim keeps_minimums(old switches, switches, now)
  claim keeps_priorities(old switches, switches, now)
  claim are_the_changes(result, old switches, switches)

  var pauses = List<Order>(), resumes = List<Order>()
  for i, edit switch in switches {
    is_wanted = if i < plan.shed {
      not switch.is_paused
    } else {
      switch.is_paused and plan.resume.has(i)
    }

    if not is_wanted or switch.held_for(now) > 0s { continue }
    switch.is_paused = not switch.is_paused
    switch.since = now
    if switch.is_paused {
      pauses.push(Order { load: switch.name, action: :pause })
    } else {
      resumes.push(Order { load: switch.name, action: :resume })
    }
  }

  pauses + resumes.reversed()
}

pub spec fn Switch.stands_for(self, load: Load, now: Moment) -> Bool {
  @name == load.name
    and @priority == load.priority
    and @is_paused == load.is_paused
    and @min_on == load.min_on
    and @min_off == load.min_off
    and @since == (load.since else now)
}

pub spec fn is_ranked(switches: [Switch]) -> Bool {
  every j in 0..switches.size {
    every i in 0..j { switches[i].priority <= switches[j].priority }
  }
}

// Each load is either as it was, or was switched just now, having had its minimum time.
pub spec fn keeps_minimums(before: [Switch], after: [Switch], now: Moment) -> Bool {
  after.size == before.size and every i, was in before {
    after[i] == was
      or (after[i] == Switch { ..was, is_paused: not was.is_paused, since: now }
        and now - was.since >= if was.is_paused { was.min_off } else { was.min_on })
  }
}

// If a load was paused just now, then each one of lower priority is paused too, or else is running
// as before and hasn't had its minimum on time.
pub spec fn keeps_priorities(before: [Switch], after: [Switch], now: Moment) -> Bool {
  after.size == before.size and every i, high in after {
    if high.is_paused and not before[i].is_paused {
      every j, low in after {
        if low.priority < high.priority {
          low.is_paused or (low == before[j] and now - low.since < low.min_on)
        }
      }
    }
  }
}

// There's an order for each load that was switched, and no others.
pub spec fn are_the_changes(orders: [Order], before: [Switch], after: [Switch]) -> Bool {
  after.size == before.size
    and (every i, now in after {
      if now.is_paused != before[i].is_paused {
        any order in orders { leads_to(order, now) }
      }
    })
    and every order in orders {
      any i, now in after {
        now.is_paused != before[i].is_paused and leads_to(order, now)
      }
    }
}

spec fn leads_to(order: Order, switch: Switch) -> Bool {
  order.load == switch.name and (order.action == :pause) == switch.is_paused
}
