// Measures loads by how the meter answers when they're switched.
//
// If the profiles are right, the base rate is the same after a switch as before it. Whatever it
// seems to move by is put down to the loads that were switched. But a load may draw anything at any
// one time in its rebound, so no steady rate is measured from a time that has one in it.
//
// A trial starts with a reading's orders. It ends when it has run its course, when readings are
// missed, or when the next order comes. If a rebound hid a steady rate, a sequel measures that.

import ./average { Average }
import ./profile { Phase, Profile, hours }
import ./switches { Action }

// A load that was switched. `rate` is the size of the change that's expected, and `shows_at` is
// when the meter should start to show it. `phase` is what that measures. `share_on` is the part of
// the time just before the order that the load was drawing for.
pub data Subject {
  load: Size,
  action: Action,
  rate: F64,
  shows_at: Moment,
  phase: Phase?,
  share_on: Average,
  // The start of a run that's paused before any of it has shown. All of it is then watched.
  unseen_start: Moment? = none,
}

// One that `is_rough` only says that the rate is at least this far from its guess.
pub data Measurement { load: Size, phase: Phase, rate: F64, is_rough: Bool }

// The rates that a baseline is sure enough to measure.
pub type Scope = any_rate | rebounds_only

// What a trial is watching.
type Stage =
  // The time since the orders, with no rebound in it so far.
  | after_orders
  // A time with some load's rebound in it, which hides the steady rates.
  | with_rebound
  // The time since such a trial of resumes ran its course. This is its sequel.
  | after_rebound

// `baseline` is the base rate before the switch, and `surprise` is the units that have been metered
// beyond what was expected, in the time that it has `watched`. It has run its course at `ends_at`.
pub type Trial {
  pub readonly subjects: List<Subject>,
  baseline: Average,
  scope: Scope,
  stage: Stage = :after_orders,
  surprise: F64 = 0.0,
  watched: Duration = 0s,
  smoothing: Duration,
  ends_at: Moment,
  // When a later pause shows on the meter, if one was ordered while it was under way.
  pause_shows_at: Moment? = none,
}

// What a reading leads to. `next` is the trial that's under way after it.
pub data Outcome { measurements: List<Measurement> = [], next: Trial? = none }

// The most that the base rate may have been moving, as a part of the change that's measured.
const max_drift = 0.1

// The least contrast that's worth dividing by, as a part of `smoothing`. With less, the meter's
// rounding would be most of the measurement.
const min_contrast = 0.125

// Describes an order that's about to be given to a load.
pub fn Subject.new(load: Size, profile: Profile, now: Moment) -> Subject {
  shows_at = now + profile.delay
  share_on = profile.share_on()
  if profile.is_paused() {
    phase: Phase = if profile.rebound_time > 0s { :resumed } else { :steady }
    return Subject { load, action: :resume, rate: profile.rate(phase), shows_at, phase, share_on }
  }

  // A pause partway through a rebound shows neither the rebound's average nor the steady rate. But
  // it's better than a guess, and it's all there is if the runs are too short to measure.
  measures: Phase? = if profile.phase_at(max(now, profile.started)) == :steady {
    :steady
  } else if profile.phase_at(shows_at) == :resumed and profile.is_guess(:resumed) {
    :resumed
  } else {
    none
  }

  Subject {
    load,
    action: :pause,
    rate: profile.rate(profile.phase_at(shows_at)),
    shows_at,
    phase: measures,
    share_on,
    unseen_start: if profile.started >= now { profile.started } else { none },
  }
}

// Starts to measure the loads that are switched at one reading, if there are any. Each has to be
// watched for at least `smoothing`.
pub fn Trial.new(
  take subjects: List<Subject>,
  profiles: [Profile],
  baseline: Average,
  smoothing: Duration,
  scope: Scope,
) -> Trial? {
  proved require every subject in subjects { subject.load < profiles.size }

  earliest = (try subjects.map(subject => subject.shows_at).max()) + smoothing
  first_settled = subjects
    .filter(subject => subject.action == :resume and subject.phase == :resumed)
    .map(subject => subject.shows_at + profiles[subject.load].rebound_time)
    .min()

  ends_at = max(earliest, first_settled else earliest)
  Trial { subjects, baseline, scope, smoothing, ends_at }
}

// Lets it go on until a pause shows, and returns true, if that's long enough to see a steady rate
// that's still a guess. A load with no rebound can be measured by the pause instead.
pub fn Trial.go_on_until(edit self, shows_at: Moment, profiles: [Profile]) -> Bool {
  proved require every subject in @subjects { subject.load < profiles.size }

  claim identical(@subjects, old @subjects)

  can_go_on = @subjects.all(subject => subject.action == :resume) and @subjects.any(subject => {
    load = profiles[subject.load]
    load.is_guess(:steady)
      and load.rebound_time > 0s
      and shows_at - load.started >= load.rebound_time + @smoothing
  })

  if can_go_on {
    @pause_shows_at = min(shows_at, @pause_shows_at else shows_at)
  }

  can_go_on
}

// Stops measuring the loads that are idle. They were awake when they were switched, so they still
// account for their shares of the change.
pub fn Trial.leave_out(edit self, idle: [Bool]) {
  proved require every subject in @subjects { subject.load < idle.size }

  for edit subject in @subjects {
    if idle[subject.load] { subject.phase = none }
  }
}

// Whether it has to end without the reading at `to`, because a later pause shows in that.
pub fn Trial.is_cut_short_by(self, to: Moment) -> Bool {
  @pause_shows_at is some(shows_at) and to > shows_at
}

// Takes in the units between two readings that no profile accounts for. Readings are normally at
// most `interval` apart.
pub fn Trial.observe(
  take self,
  units: F64,
  from: Moment,
  to: Moment,
  has_rebound: Bool,
  interval: Duration,
  profiles: [Profile],
) -> Outcome {
  proved require every subject in @subjects { subject.load < profiles.size }

  // Readings were missed, and other use has had too long to change.
  if to - @ends_at > interval * 2 { return Outcome {} }

  if @subjects.any(subject => to > (subject.unseen_start else subject.shows_at)) {
    @surprise += units - @baseline.value * hours(to - from)
    @watched += to - from
    if has_rebound { @stage = :with_rebound }
  }

  if to < @ends_at { return Outcome { next: self } }
  Outcome { measurements: @measurements(to), next: @sequel(profiles, to) }
}

// What follows a trial of resumes that has run its course, if a rebound hid their steady rates.
// Its baseline is old by now, so it's only for those that are still guesses.
fn Trial.sequel(self, profiles: [Profile], now: Moment) -> Trial? {
  proved require every subject in @subjects { subject.load < profiles.size }

  if @stage != :with_rebound or @subjects.any(subject => subject.action == :pause) { return none }
  subjects = @subjects
    .filter(subject => subject.phase is not none and profiles[subject.load].is_guess(:steady))
    .map(subject => {
      Subject {
        ..subject,
        rate: profiles[subject.load].rate(:steady),
        shows_at: now,
        phase: :steady,
      }
    })

  next = try Trial.new(subjects, profiles, @baseline, @smoothing, @scope)
  Trial { ..next, stage: :after_rebound, pause_shows_at: @pause_shows_at }
}

// What the trial has shown by now, which is nothing if it can't be trusted.
pub fn Trial.measurements(self, now: Moment) -> List<Measurement> {
  // A guess that's too low looks like a jump in other use when the rebound ends, and the pause that
  // follows could cut every sequel short. So it counts then, for what rounding can't explain.
  is_rough = not @has_watched_long_enough(now)
  if is_rough and @stage != :after_rebound { return [] }
  surprise = if is_rough { @surprise_beyond_rounding() } else { @surprise }
  correction = @correction_for(surprise, now) else return []
  if @was_baseline_moving(correction) { return [] }

  @subjects.filter_map(subject => {
    phase = try subject.phase
    if not @can_measure(phase) { return none }
    Measurement { load: subject.load, phase, rate: subject.corrected(correction), is_rough }
  })
}

fn Trial.has_watched_long_enough(self, now: Moment) -> Bool {
  @subjects.all(subject => now - subject.shows_at >= @smoothing)
}

// The meter's rounding can add a unit to what was watched, and one in `smoothing` to the baseline.
fn Trial.surprise_beyond_rounding(self) -> F64 {
  rounding = 1.0 + hours(@watched) / hours(@smoothing)
  @surprise - max(min(@surprise, rounding), -rounding)
}

// The base rate seems to have moved by `error`. Loads that were switched together share that in
// proportion to their sizes, which add up to `expected`.
data Correction { error: F64, expected: F64 }

// What would explain a surprise, if the loads have spent long enough in their new states to tell.
fn Trial.correction_for(self, surprise: F64, now: Moment) -> Correction? {
  expected = @subjects.sum(subject => subject.rate)
  contrast = @subjects.sum(subject => subject.weight(expected) * subject.contrast(now, @watched))
  if contrast.abs() < min_contrast * hours(@smoothing) { return none }
  Correction { error: surprise / contrast, expected }
}

// A jump in other use is often what sets off a switch. The base rate hasn't caught up with it by
// then, and the rest of the jump would be taken for part of the load.
fn Trial.was_baseline_moving(self, correction: Correction) -> Bool {
  // A load's own error was in the baseline, and made it move if the load had just been switched.
  var baseline = @baseline
  for subject in @subjects {
    baseline = baseline.plus(subject.share_on, subject.rate - subject.corrected(correction))
  }

  measured = @subjects.sum(subject => subject.corrected(correction))
  baseline.drift() > max_drift * max(correction.expected, measured)
}

// A steady rate needs a clear baseline, and a time with no rebound in it.
fn Trial.can_measure(self, phase: Phase) -> Bool {
  phase == :resumed or (@scope == :any_rate and @stage != :with_rebound)
}

// `expected` is the sum of the subjects' rates. Dividing by it keeps a tiny guess from overflowing.
fn Subject.weight(self, expected: F64) -> F64 {
  if expected == 0.0 { 1.0 } else { @rate / expected }
}

fn Subject.corrected(self, correction: Correction) -> F64 {
  share = correction.error * @weight(correction.expected)
  match @action {
    :resume => @rate + share
    :pause => @rate - share
  }
}

// The hours that the load has spent in its new state, beyond those that the baseline allows for.
fn Subject.contrast(self, now: Moment, watched: Duration) -> F64 {
  in_baseline = if @action == :resume { @share_on.value } else { 1.0 - @share_on.value }
  in_new_state = if @unseen_start is some(start) {
    watched - (@shows_at - start)
  } else {
    now - @shows_at
  }

  hours(in_new_state) - in_baseline * hours(watched)
}
