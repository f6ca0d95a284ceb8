// Looks for a paused load's turn, which is a reading in the open window or the next at which its
// shortest run would fit, even across a boundary. Nothing here reserves any room.

import ./forecast { Forecast }
import ./horizon { Horizon, shortest_run }
import ./profile { Profile, hours }
import ./room { Need, Room, nearly_all }
import ./switches { Switch }

pub type Turn =
  // It's in its minimum off time, and a fresh window has room for it.
  | after_min_off
  // Its run can start at this time, as the meter sees it.
  | starts_at(Moment)
  // It would have a turn, but for the runs that lower loads are held to.
  | blocked_by_lower_loads
  | no_turn

// The turn of a load that can't be resumed yet. `room` is what the higher loads have left, and the
// lower ones can't help using `below`.
pub fn find_turn(
  room: Room,
  switch: Switch,
  profile: Profile,
  forecast: Forecast,
  below: Need,
) -> Turn {
  horizon = room.horizon
  run = shortest_run(switch, horizon.interval)
  free_at = horizon.now + switch.held_for(horizon.now)
  is_held = free_at > horizon.now
  from_now = without_flicker(room, forecast.base_level.flicker)
  unshared = Need { next: from_now.next + below.next, later: from_now.later + below.later }
  if is_far_from_fitting(profile, run, from_now, unshared) { return :no_turn }

  // The windows after the next are taken to be like it, but for what the lower loads are held to.
  from_next_window = Room {
    horizon: horizon.ahead(),
    open: from_now.next,
    next: unshared.next - below.later,
    later: from_now.later,
  }

  fresh_start = from_next_window.horizon.now + profile.delay
  fits_fresh = from_next_window.fits_run(profile, fresh_start, run)
  if fits_fresh and is_held { return :after_min_off }

  // The room is overstated just after a start, so the turn may not be real.
  if forecast.trust.is_starting() { return :no_turn }
  if fits_fresh { return :starts_at(fresh_start) }
  soonest = find_start(from_now, profile, run, free_at)
    else find_start(from_next_window, profile, run, free_at)

  if soonest is some(start) { return :starts_at(start) }
  if is_held { return :no_turn }
  without_lower_loads = Room {
    ..from_next_window,
    open: unshared.next,
    next: unshared.next,
    later: unshared.later,
  }

  if find_start(without_lower_loads, profile, run, free_at) is none { return :no_turn }
  :blocked_by_lower_loads
}

// A tight turn mustn't come and go with the meter's rounding, or a lower load would slip in. So
// this gives back the part of other use that's only `flicker`.
fn without_flicker(room: Room, flicker: F64) -> Room {
  Horizon { now, end, next_end, .. } = room.horizon
  in_a_window = flicker * hours(next_end - end)
  var steady = room
  steady.add(Need { open: flicker * hours(end - now), next: in_a_window, later: in_a_window })
  steady
}

// A window's worth of a run falls in two at most. That spares most loads in a peak the search.
// `unshared` is the room that the windows after the open one would have with no lower loads.
fn is_far_from_fitting(profile: Profile, run: Duration, room: Room, unshared: Need) -> Bool {
  Horizon { now, end, next_end, .. } = room.horizon
  most = max(max(room.open, unshared.next), max(unshared.later, 0.0))
  profile.use_of_run(now, now, now + min(run, next_end - end)) * nearly_all > 2.0 * most
}

// The start of a run that fits, if one of the open window's readings from `free_at` on can order
// one.
fn find_start(room: Room, profile: Profile, run: Duration, free_at: Moment) -> Moment? {
  // Waiting takes use out of the open window, and adds to the later ones. Of the starts that those
  // allow, the next window gets the least from the soonest or from the last.
  soonest = room.horizon.first_reading(free_at, at => {
    start = at + profile.delay
    stop = min(start + run, room.horizon.end)
    room.fits(start, stop, (from, to) => profile.use_of_run(start, from, to) * nearly_all)
  })

  if soonest >= room.horizon.end { return none }
  if room.fits_run(profile, soonest + profile.delay, run) { return soonest + profile.delay }
  too_late =
    room.horizon.first_reading(soonest, at => not room.fits_later(profile, at + profile.delay, run))
  last = too_late - room.horizon.step + profile.delay
  if too_late > soonest and room.fits_run(profile, last, run) { last } else { none }
}
