// Switches loads. Whatever a plan asks for, this module keeps to minimum times, longest pauses and
// priorities.

import ./settings { Load, Span }

pub type Action = pause | resume

// Tells the caller to pause or resume the load with this name.
pub data Order { load: Text, action: Action }

// `since` is when the load was last switched.
pub data Switch {
  name: Text,
  priority: Int,
  min_on: Span,
  min_off: Span,
  is_paused: Bool,
  since: Moment,
  max_pause: Duration? = none,
}

pub fn Switch.new(load: Load, now: Moment) -> Switch {
  proved require load.is_valid()

  Switch {
    name: load.name,
    priority: load.priority,
    min_on: load.min_on,
    min_off: load.min_off,
    is_paused: load.is_paused,
    since: load.since else now,
    max_pause: load.max_pause,
  }
}

// How long the load has to stay as it is.
pub fn Switch.held_for(self, now: Moment) -> Duration {
  minimum = if @is_paused { @min_off } else { @min_on }
  elapsed = now - @since
  if elapsed >= minimum { 0s } else { minimum - elapsed }
}

// The time from a pause until the load has to be resumed. Its minimum off time always comes first.
pub fn Switch.pause_limit(self) -> Duration? { max(try @max_pause, @min_off) }

// Whether it has to be resumed now.
pub fn Switch.is_due(self, now: Moment) -> Bool {
  @is_paused and @pause_limit() is some(limit) and now - @since >= limit
}

// What the planner would like, by position in the list of switches. It can only ask for the first
// `shed` loads to be off, so it has no way to skip one of lower priority.
pub data Plan { shed: Size, resume: Set<Int> }

// Carries out as much of the plan as minimum times allow, and resumes each load that's due. Pauses
// come first, from the lowest priority up, so that the use never rises on the way. Resumes follow,
// from the highest down.
pub fn apply(edit switches: [Switch], plan: Plan, now: Moment) -> List<Order> {
  proved require is_ranked(switches), have_unique_names(switches)

  claim keeps_minimums(old switches, switches, now)
  claim keeps_priorities(old switches, switches, now)
  claim are_the_changes(result, old switches, switches)
  claim name_each_load_once(result)
  claim are_in_sequence(result, old switches)
  claim never_skip_a_lower_load(result, old switches, now)

  // Those would all hold with no orders. But a load that's had its minimum time follows the plan,
  // unless it's had its longest pause too.
  claim every i, was in old switches {
    if now - was.since >= if was.is_paused { was.min_off } else { was.min_on } {
      switches[i].is_paused
        == (not was.has_had_max_pause(now)
          and (i < plan.shed or (was.is_paused and not plan.resume.has(i))))
    }
  }

  var pauses = List<Order>(), resumes = List<Order>()
  spec var paused: [Int] = []
  spec var resumed: [Int] = []
  for i, edit switch in switches {
    invariant go_up(pauses, :pause, paused, (old switches)[..i])
    invariant go_up(resumes, :resume, resumed, (old switches)[..i])

    is_wanted = if switch.is_due(now) {
      true
    } else if i < plan.shed {
      not switch.is_paused
    } else {
      switch.is_paused and plan.resume.has(i)
    }

    if not is_wanted or switch.held_for(now) > 0s { continue }
    switch.is_paused = not switch.is_paused
    switch.since = now
    if switch.is_paused {
      pauses.push(Order { load: switch.name, action: :pause })
      spec paused = paused + [i]
    } else {
      resumes.push(Order { load: switch.name, action: :resume })
      spec resumed = resumed + [i]
    }
  }

  pauses + resumes.reversed()
}

// Whether the orders all give one action to the switches at these places, which go up the list.
spec fn go_up(orders: [Order], action: Action, places: [Int], switches: [Switch]) -> Bool {
  places.size == orders.size and every turn, order in orders {
    0 <= places[turn] < switches.size
      and order.action == action
      and order.load == switches[places[turn]].name
      and every earlier in 0..turn { places[earlier] < places[turn] }
  }
}

pub spec fn Switch.stands_for(self, load: Load, now: Moment) -> Bool {
  @name == load.name
    and @priority == load.priority
    and @is_paused == load.is_paused
    and @min_on == load.min_on
    and @min_off == load.min_off
    and @since == (load.since else now)
    and @max_pause == load.max_pause
}

pub spec fn Switch.has_had_max_pause(self, now: Moment) -> Bool {
  @is_paused and @max_pause is some(longest) and now - @since >= longest
}

pub spec fn is_ranked(switches: [Switch]) -> Bool {
  every j in 0..switches.size {
    every i in 0..j { switches[i].priority <= switches[j].priority }
  }
}

pub spec fn can_pause_for(switches: [Switch], window: Duration) -> Bool {
  every switch in switches { (switch.max_pause else window) >= window }
}

pub spec fn have_unique_names(switches: [Switch]) -> Bool {
  every j in 0..switches.size {
    every i in 0..j { switches[i].name != switches[j].name }
  }
}

// Each load is either as it was, or was switched just now, having had its minimum time.
pub spec fn keeps_minimums(before: [Switch], after: [Switch], now: Moment) -> Bool {
  after.size == before.size and every i, was in before {
    after[i] == was
      or (after[i] == Switch { ..was, is_paused: not was.is_paused, since: now }
        and now - was.since >= if was.is_paused { was.min_off } else { was.min_on })
  }
}

// No load that's had its longest pause is still paused, unless its minimum off time holds it.
pub spec fn keeps_max_pauses(switches: [Switch], now: Moment) -> Bool {
  every switch in switches {
    if switch.has_had_max_pause(now) { now - switch.since < switch.min_off }
  }
}

// If a load was paused just now, then each one of lower priority is paused too, or is running as
// before and hasn't had its minimum on time, or was paused until now and has had its longest pause.
pub spec fn keeps_priorities(before: [Switch], after: [Switch], now: Moment) -> Bool {
  after.size == before.size and every i, high in after {
    if high.is_paused and not before[i].is_paused {
      every j, low in after {
        if low.priority < high.priority {
          low.is_paused
            or (low == before[j] and now - low.since < low.min_on)
            or before[j].has_had_max_pause(now)
        }
      }
    }
  }
}

// There's an order for each load that was switched, and no others.
pub spec fn are_the_changes(orders: [Order], before: [Switch], after: [Switch]) -> Bool {
  after.size == before.size
    and (every i, now in after {
      if now.is_paused != before[i].is_paused {
        any order in orders { leads_to(order, now) }
      }
    })
    and every order in orders {
      any i, now in after {
        now.is_paused != before[i].is_paused and leads_to(order, now)
      }
    }
}

spec fn leads_to(order: Order, switch: Switch) -> Bool {
  order.load == switch.name and (order.action == :pause) == switch.is_paused
}

pub spec fn name_each_load_once(orders: [Order]) -> Bool {
  every later in 0..orders.size {
    every earlier in 0..later { orders[earlier].load != orders[later].load }
  }
}

// Pauses come first, going up the list of switches, and then resumes, going down it.
pub spec fn are_in_sequence(orders: [Order], switches: [Switch]) -> Bool {
  every later in 0..orders.size {
    every earlier in 0..later {
      match (orders[earlier].action, orders[later].action) {
        (:pause, :pause) => ranks_below(switches, orders[earlier].load, orders[later].load)
        (:pause, :resume) => true
        (:resume, :pause) => false
        (:resume, :resume) => ranks_below(switches, orders[later].load, orders[earlier].load)
      }
    }
  }
}

pub spec fn ranks_below(switches: [Switch], low: Str, high: Str) -> Bool {
  every i in 0..switches.size {
    every j in 0..switches.size {
      if switches[i].name == low and switches[j].name == high { i < j }
    }
  }
}

// A caller may be stopped partway through the orders. By the time that it gets to a pause, it has
// already paused each load of lower priority that was running and had had its minimum on time.
pub spec fn never_skip_a_lower_load(orders: [Order], before: [Switch], now: Moment) -> Bool {
  every turn, order in orders {
    every high in before {
      if order.action == :pause and order.load == high.name {
        every low in before {
          if low.priority < high.priority and not low.is_paused and now - low.since >= low.min_on {
            any earlier in 0..turn {
              orders[earlier].load == low.name and orders[earlier].action == :pause
            }
          }
        }
      }
    }
  }
}
