// The units that a plan has left to hand out.

import ./horizon { Horizon }
import ./profile { Profile }

// The most units that something can use in the open window, the next, and any one after those.
pub data Need { open: F64 = 0.0, next: F64 = 0.0, later: F64 = 0.0 }

// The units that are still free in the open window and in the next. They go negative when more is
// wanted than there is. `later` is the least that any window after those has left, once minimum on
// times and delays are served.
pub data Room { horizon: Horizon, open: F64, next: F64, later: F64 }

// `use` gives a load's units between two times.
pub fn Room.fits(self, from: Moment, to: Moment, use: fn(Moment, Moment) -> F64) -> Bool {
  end = @horizon.end
  (from >= end or use(from, min(to, end)) <= @open)
    and (to <= end or use(max(from, end), min(to, @horizon.next_end)) <= @next)
}

// Without this, float error would have a run that fits exactly do so only at some readings.
pub const nearly_all = 1.0 - 1e-12

// Whether a run fits in every window that it reaches.
pub fn Room.fits_run(self, profile: Profile, start: Moment, run: Duration) -> Bool {
  @fits_later(profile, start, run)
    and @fits(start, start + run, (from, to) => profile.use_of_run(start, from, to) * nearly_all)
}

pub fn Room.fits_later(self, profile: Profile, start: Moment, run: Duration) -> Bool {
  @horizon.later_use(profile, start, start + run) * nearly_all <= max(@later, 0.0)
}

// This runs several times for each load, and a call would make `update` about 5% slower.
pub inline fn Room.set_aside(edit self, from: Moment, to: Moment, use: fn(Moment, Moment) -> F64) {
  end = @horizon.end
  if from < end { @open -= use(from, min(to, end)) }
  if to > end { @next -= use(max(from, end), min(to, @horizon.next_end)) }
}

// Sets aside a run with a known end, in every window that it reaches.
pub fn Room.set_aside_run(edit self, profile: Profile, start: Moment, stop: Moment) {
  @set_aside(start, stop, (from, to) => profile.use_of_run(start, from, to))
  @later -= @horizon.later_use(profile, start, stop)
}

// Sets aside a run that goes on for as long as it fits, so it gets the rest of the open window and
// the next. Later plans will share out the windows after those, which are charged only for the time
// that this plan `commits` the load to.
pub fn Room.set_aside_open_run(edit self, profile: Profile, start: Moment, commits: Duration) {
  @set_aside(start, @horizon.next_end, (from, to) => profile.use_of_run(start, from, to))
  @later -= @horizon.later_use(profile, start, start + commits)
}

pub fn Room.add(edit self, need: Need) {
  @open += need.open
  @next += need.next
  @later += need.later
}

pub fn Room.subtract(edit self, need: Need) {
  @open -= need.open
  @next -= need.next
  @later -= need.later
}

pub fn Room.limit_to(edit self, other: Room) {
  @open = min(@open, other.open)
  @next = min(@next, other.next)
  @later = min(@later, other.later)
}
