// Estimates how fast units are being used, and by what. Rates are in units per hour.

import ./average { Average, Level }
import ./profile { Phase, Profile, hours }
import ./settings { Load, Settings }
import ./switches { Switch }
import ./trial { Measurement, Scope, Subject, Trial }

// The most that a misleading time, such as when a load woke, may still count for in the rates, if
// they're to be relied on. About that part of its error then gets through.
const negligible = 0.01

// Rates are averaged over about `smoothing`, of which the readings have covered `seen` so far. The
// profiles account for `flexible` of the `metered` rate, and the rest is the base rate.
pub type Forecast {
  smoothing: Duration,
  interval: Duration,
  window: Duration,
  pub readonly profiles: List<Profile>,
  metered: Average = Average {},
  flexible: Average = Average {},
  seen: Duration = 0s,
  pub readonly base_level: Level = Level {},
  // The part of the rates that comes from readings that lack units, or have a rebound in them. Only
  // a rebound's average is known, so what it drew above or below that has been taken for other use.
  time_blurred: F64 = 0.0,
  // The part that's from before the latest outage with a reset in it, and when that outage ended.
  time_stale: F64 = 0.0,
  outage_ended: Moment? = none,
  // The time of the latest reading that the rates include.
  read_at: Moment,
  trial: Trial? = none,
}
  claim @trial is not some(open) or every subject in open.subjects { subject.load < @profiles.size }

  // No idle load is being measured.
  claim @trial is not some(open) or every subject in open.subjects {
    subject.phase is none or not @profiles[subject.load].is_idle
  }

pub fn Forecast.new(settings: Settings, loads: [Load], now: Moment) -> Forecast {
  proved require every load in loads { load.is_valid() }

  claim result.profiles.size == loads.size and every i, load in loads {
    result.profiles[i].starts_from(load) and result.profiles[i].is_idle == load.is_idle
  }

  Forecast {
    smoothing: settings.smoothing,
    interval: settings.interval,
    window: settings.window,
    profiles: loads.map(load => Profile.new(load, now)),
    read_at: now,
  }
}

// Takes in whether each load is idle at a reading, before its units are observed. Those that have
// gone idle or woken are taken to have done so at whatever time best leaves other use as it was.
pub fn Forecast.note_idle(edit self, idle: [Bool], from: Moment, to: Moment, units: Int) {
  require idle.size == @profiles.size

  claim @profiles.size == idle.size and every i, was in old @profiles {
    @profiles[i].is_idle == idle[i] and @profiles[i].has_measurements_of(was)
  }

  is_first = @metered.is_empty and from == @read_at
  var has_any_changed = false
  for i, edit each in @profiles {
    each.note_idle(idle[i], from, is_first)
    if each.has_changed { has_any_changed = true }
  }

  if not has_any_changed {
    if edit @trial is some(open) { open.leave_out(idle) }
    return
  }

  @trial = none

  // Before the first reading there's no other use to go by, so its list has held since the start.
  most = @profiles.sum(each => if each.has_changed { each.use(from, to) } else { 0.0 })
  if most == 0.0 or @metered.is_empty { return }

  unchanged = @profiles.sum(each => if each.has_changed { 0.0 } else { drawn(each, from, to) })
  awake_part = ((F64(units) - @base_use(from, to) - unchanged) / most).clamp(0.0, 1.0)
  for edit each in @profiles { each.place_change(awake_part) }
}

// The units that a load drew between the last two readings.
fn drawn(load: Profile, from: Moment, to: Moment) -> F64 { load.use(from, to) * load.awake_part }

// Takes in the units that were metered between two readings.
pub fn Forecast.observe(edit self, from: Moment, to: Moment, units: Int) {
  claim leaves_idle_loads(old @profiles, @profiles)

  if @trial is some(open) and open.is_cut_short_by(to) { @finish_trial(from) }
  @read_at = to
  @seen = min(@seen + (to - from), @smoothing)
  weight = min(hours(to - from) / hours(@seen), 1.0)
  @metered.add(F64(units) / hours(to - from), weight)
  for edit each in @profiles { each.observe(from, to, weight) }
  @flexible = recent_rate(@profiles)

  // Rounding can put the base rate out by a unit either way.
  @base_level.add(@base().value, to - from, @window, rounding: 2.0 / hours(@smoothing))
  has_rebound = @profiles.any(each => each.has_rebound(from, to))
  @time_blurred = (1.0 - weight) * @time_blurred + if has_rebound { weight } else { 0.0 }

  // When a load goes idle or wakes, other use is taken to be as it was, and isn't shown afresh.
  if @time_stale > negligible and not @profiles.any(each => each.has_changed) {
    @time_stale *= 1.0 - weight
  }

  trial = @trial.take() else return
  unexplained = F64(units) - @profiled_use(from, to)
  outcome = trial.observe(unexplained, from, to, has_rebound, @interval, @profiles)
  @learn(outcome.measurements)
  @trial = outcome.next
}

// The same, for a count that may lack some units. They would look like a fall in use, so the rates
// stay as they were. That's never done twice in a row, or they might stay so for good.
pub fn Forecast.observe_part(edit self, from: Moment, to: Moment, units: Int) {
  claim leaves_idle_loads(old @profiles, @profiles)

  @trial = none
  if from > @read_at {
    @observe(from, to, units)
    @time_blurred = 1.0
  }

  // Other use may have become anything in an outage, and a second reset doesn't show what.
  is_outage = to - from > @interval
  if is_outage or @outage_ended == from { @time_stale = 1.0 }
  if is_outage { @outage_ended = to }
}

// The same loads are idle, and each of those has just the measurements that it had.
pub spec fn leaves_idle_loads(before: [Profile], after: [Profile]) -> Bool {
  after.size == before.size and every i, was in before {
    after[i].is_idle == was.is_idle and if was.is_idle { after[i].has_measurements_of(was) }
  }
}

fn Forecast.finish_trial(edit self, now: Moment) {
  claim leaves_idle_loads(old @profiles, @profiles)

  finished = @trial.take() else return
  @learn(finished.measurements(now))
}

fn Forecast.learn(edit self, measurements: [Measurement]) {
  proved require every found in measurements {
    found.load < @profiles.size and not @profiles[found.load].is_idle
  }

  claim leaves_idle_loads(old @profiles, @profiles)

  if measurements.is_empty() { return }
  for found in measurements {
    edit profile = @profiles[found.load]
    if found.is_rough {
      profile.guess_draw(found.rate)
    } else {
      profile.learn(found.phase, found.rate)
    }
  }

  @flexible = recent_rate(@profiles)
}

fn recent_rate(profiles: [Profile]) -> Average {
  var total = Average {}
  for each in profiles { total = total.plus(each.recent_rate(), 1.0) }
  total
}

fn Forecast.base(self) -> Average { @metered.plus(@flexible, -1.0) }

fn Forecast.profiled_use(self, from: Moment, to: Moment) -> F64 {
  @profiles.sum(each => drawn(each, from, to))
}

// Whether the readings since the start have yet to cover `smoothing`.
pub fn Forecast.is_starting(self) -> Bool { @seen < @smoothing }

// Whether the readings have shown other use well enough to resume or measure a load by.
fn Forecast.knows_other_use(self) -> Bool { not @is_starting() and @time_stale <= negligible }

// How many loads, from the lowest up, needn't wait for other use to be known, or for a switch to be
// measured. All wait together, but none for a higher load that's idle and has stopped.
pub fn Forecast.settled_count(self, now: Moment) -> Size {
  if not @knows_other_use() { return 0 }
  lowest = @profiles.find_where(each => @is_recent(each, now)) else return @profiles.size
  must_all_wait = @profiles[lowest..].any(
    each => @is_recent(each, now) and not (each.is_idle and each.has_stopped(now))
  )
  if must_all_wait { 0 } else { lowest }
}

// Whether a load's latest order has yet to show on the meter for `smoothing`.
fn Forecast.is_recent(self, load: Profile, now: Moment) -> Bool {
  now - load.changes_at() < @smoothing
}

// The units that can't be paused, between two times.
fn Forecast.base_use(self, from: Moment, to: Moment) -> F64 {
  max(@base().value, 0.0) * hours(to - from)
}

// The part of those that's sure enough to pause or warn for. The first unit that was counted may
// have been used before the first reading, which matters until the readings cover `smoothing`.
pub fn Forecast.sure_base_use(self, from: Moment, to: Moment) -> F64 {
  doubt = if @is_starting() { 1.0 / hours(@seen) } else { 0.0 }
  max(@base().value - doubt, 0.0) * hours(to - from)
}

// The units that a load uses between two times, if it's awake from now on and gets no more orders.
// The meter says nothing of how active a run is until some of it has been read. Nor does it of a
// load that's idle, or that has only just woken.
pub fn Forecast.expected_use(self, load: Profile, from: Moment, to: Moment) -> F64 {
  is_read = load.started < @read_at and load.awake_part == 1.0
  load.use(from, to) * if is_read { @activity() } else { 1.0 }
}

// All the units that are expected between two times, if there are no more orders and none wakes.
pub fn Forecast.total_use(self, from: Moment, to: Moment) -> F64 {
  @base_use(from, to)
    + @profiles.sum(each => if each.is_idle { 0.0 } else { @expected_use(each, from, to) })
}

// How many more of the units between two readings came after `boundary` than would at an even pace.
pub fn Forecast.use_above_even_pace(self, from: Moment, boundary: Moment, to: Moment) -> F64 {
  // Of the loads that went idle or woke, it's only known what they drew together.
  changed = @profiles.sum(each => if each.has_changed { drawn(each, from, to) } else { 0.0 })
  late = min(changed, @profiles.sum(each => most_after(each, changed, from, boundary, to)))
  even = (@unchanged_use(from, to) + changed) * hours(to - boundary) / hours(to - from)
  max(@unchanged_use(boundary, to) + late - even, 0.0)
}

// The units that are expected between two times, but for the loads that have just changed.
fn Forecast.unchanged_use(self, from: Moment, to: Moment) -> F64 {
  @base_use(from, to) + @profiles.sum(each => {
    if each.is_idle or each.has_changed { 0.0 } else { @expected_use(each, from, to) }
  })
}

// The most of `units` that a load can have drawn after `boundary`, if it has gone idle or woken.
// One that woke drew its units last, and one that went idle drew them first.
fn most_after(load: Profile, units: F64, from: Moment, boundary: Moment, to: Moment) -> F64 {
  if not load.has_changed { return 0.0 }
  left = if load.is_idle { max(units - load.use(from, boundary), 0.0) } else { units }
  min(left, load.use(boundary, to))
}

// A load that may run doesn't have to, as when its thermostat is satisfied. Where the meter shows
// less than the profiles add up to, this is the part of them that's real.
fn Forecast.activity(self) -> F64 {
  if @metered.value < @flexible.value { @metered.value / @flexible.value } else { 1.0 }
}

// Brings the profiles up to date with the orders that were just given, and starts to measure what
// they do. That cuts short any trial that's under way.
pub fn Forecast.note_switches(edit self, switches: [Switch], now: Moment) {
  require switches.size == @profiles.size

  claim leaves_idle_loads(old @profiles, @profiles)

  var switched = List<Size>(), is_a_guess_showing = false
  for i, switch in switches {
    if switch.is_paused != @profiles[i].is_paused() {
      switched.push(i)
      if @profiles[i].time_unmeasured() > negligible { is_a_guess_showing = true }
    } else if @is_recent(@profiles[i], now)
        and Phase.all.any(phase => @profiles[i].is_guess(phase)) {
      is_a_guess_showing = true
    }
  }

  shows_at = switched.map(i => now + @profiles[i].delay).min() else return

  // Pauses can't measure a draw so soon after a rebound, but the trial that's under way still may.
  if shows_at > now
      and switched.all(i => not @profiles[i].is_paused())
      and edit @trial is some(open)
      and open.go_on_until(shows_at, @profiles) {
    for i in switched { @profiles[i].note_switch(now) }
    return
  }

  @finish_trial(now)

  // When a load went idle or woke is only a guess too. For one that's switched, that matters for as
  // long as the rates are averaged over that time.
  awake = switched.filter(i => not @profiles[i].is_idle)
  is_a_change_showing = @profiles.any(each => each.has_changed)
    or awake.any(i => @profiles[i].time_changing > negligible)

  // The error in any of those would be put down to these. So would any in other use, and neither a
  // pause nor a forced resume waits for that to be known.
  if not is_a_guess_showing and not is_a_change_showing and @knows_other_use() {
    subjects = awake.map(i => Subject.new(i, @profiles[i], now))
    scope: Scope = if @time_blurred > negligible { :rebounds_only } else { :any_rate }
    @trial = Trial.new(subjects, @profiles, @base(), @smoothing, scope)
  }

  for i in switched { @profiles[i].note_switch(now) }
}
