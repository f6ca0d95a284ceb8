// Estimates how fast units are being used, and by what. Rates are in units per hour.

import ./average { Average, Level }
import ./profile { Profile, hours }
import ./settings { Load, Settings }
import ./switches { Switch }
import ./trial { Measurement, Scope, Subject, Trial }
import ./trust { Trust }

// Rates are averaged over about `smoothing`. The profiles account for `flexible` of the `metered`
// rate, and the rest is the base rate.
pub type Forecast {
  smoothing: Duration,
  interval: Duration,
  window: Duration,
  pub readonly profiles: List<Profile>,
  metered: Average = Average {},
  flexible: Average = Average {},
  pub readonly base_level: Level = Level {},
  pub readonly trust: Trust,
  // The time of the latest reading that the rates include.
  read_at: Moment,
  trial: Trial? = none,
}
  claim @trial is not some(open) or every subject in open.subjects { subject.load < @profiles.size }

  // No idle load is being measured.
  claim @trial is not some(open) or every subject in open.subjects {
    subject.phase is none or not @profiles[subject.load].is_idle
  }

pub fn Forecast.new(settings: Settings, loads: [Load], now: Moment) -> Forecast {
  proved require every load in loads { load.is_valid() }

  claim result.profiles.size == loads.size and every i, load in loads {
    result.profiles[i].starts_from(load) and result.profiles[i].is_idle == load.is_idle
  }

  Forecast {
    smoothing: settings.smoothing,
    interval: settings.interval,
    window: settings.window,
    profiles: loads.map(load => Profile.new(load, now)),
    trust: Trust.new(settings.smoothing),
    read_at: now,
  }
}

// Takes in whether each load is idle at a reading, before its units are observed. Those that have
// gone idle or woken are taken to have done so at whatever time best leaves other use as it was.
pub fn Forecast.note_idle(edit self, idle: [Bool], from: Moment, to: Moment, units: Int) {
  require idle.size == @profiles.size

  claim @profiles.size == idle.size and every i, was in old @profiles {
    @profiles[i].is_idle == idle[i] and @profiles[i].has_measurements_of(was)
  }

  is_first = @metered.is_empty and from == @read_at
  var has_any_changed = false
  for i, edit each in @profiles {
    each.note_idle(idle[i], from, is_first)
    if each.has_changed() { has_any_changed = true }
  }

  if not has_any_changed {
    if edit @trial is some(open) { open.leave_out(idle) }
    return
  }

  @trial = none

  // Before the first reading there's no other use to go by, so its list has held since the start.
  most = @profiles.sum(each => if each.has_changed() { each.use(from, to) } else { 0.0 })
  if most == 0.0 or @metered.is_empty { return }

  unchanged = @profiles.sum(each => if each.has_changed() { 0.0 } else { drawn(each, from, to) })
  awake_part = ((F64(units) - @base_use(from, to) - unchanged) / most).clamp(0.0, 1.0)
  for edit each in @profiles { each.place_change(awake_part) }
}

// The units that a load drew between the last two readings.
fn drawn(load: Profile, from: Moment, to: Moment) -> F64 { load.use(from, to) * load.awake_part() }

// Takes in the units that were metered between two readings.
pub fn Forecast.observe(edit self, from: Moment, to: Moment, units: Int) {
  claim leaves_idle_loads(old @profiles, @profiles)

  if @trial is some(open) and open.is_cut_short_by(to) { @finish_trial(from) }
  @read_at = to
  @trust.cover(to - from)
  weight = min(hours(to - from) / hours(@trust.seen), 1.0)
  @metered.add(F64(units) / hours(to - from), weight)
  for edit each in @profiles { each.observe(from, to, weight) }
  @flexible = recent_rate(@profiles)

  // Rounding can put the base rate out by a unit either way.
  @base_level.add(@base().value, to - from, @window, rounding: 2.0 / hours(@smoothing))
  has_rebound = @profiles.any(each => each.has_rebound(from, to))
  @trust.observe(@profiles, weight, has_rebound)

  trial = @trial.take() else return
  unexplained = F64(units) - @profiled_use(from, to)
  outcome = trial.observe(unexplained, from, to, has_rebound, @interval, @profiles)
  @learn(outcome.measurements)
  @trial = outcome.next
}

// The same, for a count that may lack some units. They would look like a fall in use, so the rates
// stay as they were. That's never done twice in a row, or they might stay so for good.
pub fn Forecast.observe_part(edit self, from: Moment, to: Moment, units: Int) {
  claim leaves_idle_loads(old @profiles, @profiles)

  @trial = none
  if from > @read_at {
    @observe(from, to, units)
    @trust.note_short_count()
  }

  @trust.note_reset(from, to, is_outage: to - from > @interval)
}

// The same loads are idle, and each of those has just the measurements that it had.
pub spec fn leaves_idle_loads(before: [Profile], after: [Profile]) -> Bool {
  after.size == before.size and every i, was in before {
    after[i].is_idle == was.is_idle and if was.is_idle { after[i].has_measurements_of(was) }
  }
}

fn Forecast.finish_trial(edit self, now: Moment) {
  claim leaves_idle_loads(old @profiles, @profiles)

  finished = @trial.take() else return
  @learn(finished.measurements(now))
}

fn Forecast.learn(edit self, measurements: [Measurement]) {
  proved require every found in measurements {
    found.load < @profiles.size and not @profiles[found.load].is_idle
  }

  claim leaves_idle_loads(old @profiles, @profiles)

  if measurements.is_empty() { return }
  for found in measurements {
    edit profile = @profiles[found.load]
    if found.is_rough {
      profile.guess_draw(found.rate)
    } else {
      profile.learn(found.phase, found.rate)
    }
  }

  @flexible = recent_rate(@profiles)
}

fn recent_rate(profiles: [Profile]) -> Average {
  var total = Average {}
  for each in profiles { total = total.plus(each.recent_rate(), 1.0) }
  total
}

fn Forecast.base(self) -> Average { @metered.plus(@flexible, -1.0) }

fn Forecast.profiled_use(self, from: Moment, to: Moment) -> F64 {
  @profiles.sum(each => drawn(each, from, to))
}

// How many loads, from the lowest up, needn't wait for other use to be known, or for a switch to be
// measured. All wait together, but none for a higher load that's idle and has stopped.
pub fn Forecast.settled_count(self, now: Moment) -> Size {
  if not @trust.knows_other_use() { return 0 }
  lowest = @profiles.find_where(each => @trust.is_recent(each, now)) else return @profiles.size
  must_all_wait = @profiles[lowest..].any(
    each => @trust.is_recent(each, now) and not (each.is_idle and each.has_stopped(now))
  )
  if must_all_wait { 0 } else { lowest }
}

// The units that can't be paused, between two times.
fn Forecast.base_use(self, from: Moment, to: Moment) -> F64 {
  max(@base().value, 0.0) * hours(to - from)
}

// The part of those that's sure enough to pause or warn for. The first unit that was counted may
// have been used before the first reading, which matters until the readings cover `smoothing`.
pub fn Forecast.sure_base_use(self, from: Moment, to: Moment) -> F64 {
  doubt = if @trust.is_starting() { 1.0 / hours(@trust.seen) } else { 0.0 }
  max(@base().value - doubt, 0.0) * hours(to - from)
}

// The units that a load uses between two times, if it's awake from now on and gets no more orders.
pub fn Forecast.expected_use(self, load: Profile, from: Moment, to: Moment) -> F64 {
  load.use(from, to) * if load.is_shown_by(@read_at) { @activity() } else { 1.0 }
}

// All the units that are expected between two times, if there are no more orders and none wakes.
pub fn Forecast.total_use(self, from: Moment, to: Moment) -> F64 {
  @base_use(from, to)
    + @profiles.sum(each => if each.is_idle { 0.0 } else { @expected_use(each, from, to) })
}

// How many more of the units between two readings came after `boundary` than would at an even pace.
pub fn Forecast.use_above_even_pace(self, from: Moment, boundary: Moment, to: Moment) -> F64 {
  // Of the loads that went idle or woke, it's only known what they drew together.
  changed = @profiles.sum(each => if each.has_changed() { drawn(each, from, to) } else { 0.0 })
  late = min(changed, @profiles.sum(each => most_after(each, changed, from, boundary, to)))
  even = (@unchanged_use(from, to) + changed) * hours(to - boundary) / hours(to - from)
  max(@unchanged_use(boundary, to) + late - even, 0.0)
}

// The units that are expected between two times, but for the loads that have just changed.
fn Forecast.unchanged_use(self, from: Moment, to: Moment) -> F64 {
  @base_use(from, to) + @profiles.sum(each => {
    if each.is_idle or each.has_changed() { 0.0 } else { @expected_use(each, from, to) }
  })
}

// The most of `units` that a load can have drawn after `boundary`, if it has gone idle or woken.
// One that woke drew its units last, and one that went idle drew them first.
fn most_after(load: Profile, units: F64, from: Moment, boundary: Moment, to: Moment) -> F64 {
  if not load.has_changed() { return 0.0 }
  left = if load.is_idle { max(units - load.use(from, boundary), 0.0) } else { units }
  min(left, load.use(boundary, to))
}

// A load that may run doesn't have to, as when its thermostat is satisfied. Where the meter shows
// less than the profiles add up to, this is the part of them that's real.
fn Forecast.activity(self) -> F64 {
  if @metered.value < @flexible.value { @metered.value / @flexible.value } else { 1.0 }
}

// Brings the profiles up to date with the orders that were just given, and starts to measure what
// they do. That cuts short any trial that's under way.
pub fn Forecast.note_switches(edit self, switches: [Switch], now: Moment) {
  require switches.size == @profiles.size

  claim leaves_idle_loads(old @profiles, @profiles)

  switched = @find_switched(switches)
  if switched.is_empty() { return }
  if not @extend_trial(switched, now) {
    // This comes first, since what the last trial finds would hide which rates were guesses.
    scope = @trust.scope(switches, @profiles, now)
    @finish_trial(now)
    if scope is some(trusted) { @start_trial(switched, trusted, now) }
  }

  for i in switched { @profiles[i].note_switch(now) }
}

// The places of the loads that have had an order which their profiles haven't.
fn Forecast.find_switched(self, switches: [Switch]) -> List<Size> {
  require switches.size == @profiles.size

  claim every i in result { i < @profiles.size }

  var switched = List<Size>()
  for i, switch in switches {
    if switch.is_paused != @profiles[i].is_paused() { switched.push(i) }
  }

  switched
}

// Pauses can't measure a draw so soon after a rebound, but the trial that's under way still may,
// until they show. Returns whether it goes on.
fn Forecast.extend_trial(edit self, switched: [Size], now: Moment) -> Bool {
  proved require every i in switched { i < @profiles.size }

  shows_at = switched.map(i => now + @profiles[i].delay).min() else return false
  if shows_at <= now or switched.any(i => @profiles[i].is_paused()) { return false }
  edit @trial is some(open) and open.go_on_until(shows_at, @profiles)
}

fn Forecast.start_trial(edit self, switched: [Size], scope: Scope, now: Moment) {
  proved require every i in switched { i < @profiles.size }

  subjects =
    switched.filter(i => not @profiles[i].is_idle).map(i => Subject.new(i, @profiles[i], now))
  @trial = Trial.new(subjects, @profiles, @base(), @smoothing, scope)
}
