// What the checks of several subjects need to know of a building, to judge a report.

import peaklimiter { Order, Report }
import ./model { Appliance, Building, window }

// For its first 30 seconds, the limiter takes it that the meter may have counted a unit too many.
pub fn is_starting(building: Building, now: Int) -> Bool { now < building.readings[0] + 30 }

// What the open window's count is above its real use, by how the units at its start were split.
pub fn overcount(building: Building, now: Int, report: Report) -> Int {
  max(report.used - building.use(now - now % window, now), 0)
}

// The last time that a running load can be paused at, if it's paused as soon as it may be.
pub fn last_first_chance(building: Building, load: Appliance, now: Int) -> Int {
  if load.free_at() <= now { now } else { load.free_at() + building.interval }
}

// Whether a load's resume is waiting, as it does for 30 seconds after the start or after an order's
// delay. It doesn't wait for a higher load that's idle, once that one's pause has taken effect.
pub fn is_measuring(building: Building, load: Int, now: Int) -> Bool {
  for i, each in building.appliances {
    shows = each.since + each.delay
    is_excused = i > load and each.is_idle(now) and each.is_paused and now >= shows
    if now < shows + 30 and not is_excused { return true }
  }

  is_starting(building, now)
}

pub fn position(building: Building, order: Order) -> Int {
  building.appliances.find_where(each => each.name == order.load) else panic("there's no such load")
}
