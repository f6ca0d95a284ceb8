// Measures loads by how the meter answers when they're switched.
//
// If the profiles are right, the base rate is the same after a switch as before it. Whatever it
// seems to move by is put down to the loads that were switched. But a load may draw anything at any
// one time in its rebound, so no steady rate is measured from a time that has one in it.

import ./average { Average }
import ./profile { Phase, Profile, hours }

// A load that was switched. `sign` is 1 for a resume and -1 for a pause, `rate` is the change
// that's expected, and `shows_at` is when the meter should start to show it. `phase` is what that
// measures. `time_on` is the part of the time just before the order that the load was drawing for.
pub data Step {
  load: Size,
  sign: F64,
  rate: F64,
  shows_at: Moment,
  phase: Phase?,
  time_on: Average,
  // The start of a run that's paused before any of it has shown. All of it is then watched.
  unseen_start: Moment? = none,
}

// One that `is_rough` only says that the rate is at least this far from its guess.
pub data Measurement { load: Size, phase: Phase, rate: F64, is_rough: Bool }

// `baseline` is the base rate before the switch, and `surprise` is the units that have been metered
// beyond what was expected, in the time that it has `watched`. It's over at `ends_at`.
pub type Trial {
  pub readonly steps: List<Step>,
  baseline: Average,
  // Whether the baseline is too far in doubt to measure a steady rate against.
  is_blurred: Bool,
  surprise: F64 = 0.0,
  watched: Duration = 0s,
  has_watched_rebound: Bool = false,
  is_sequel: Bool = false,
  smoothing: Duration,
  pub readonly ends_at: Moment,
  // When a later pause shows on the meter, if it has been let to go on until then.
  pub readonly cut_at: Moment? = none,
}

// The most that the base rate may have been moving, as a part of the change that's measured.
const max_drift = 0.1

// The least contrast that's worth dividing by, as a part of `smoothing`. With less, the meter's
// rounding would be most of the measurement.
const min_contrast = 0.125

// Describes an order that's about to be given to a load.
pub fn Step.new(load: Size, profile: Profile, now: Moment) -> Step {
  shows_at = now + profile.delay
  time_on = profile.time_on()
  if profile.is_paused() {
    phase: Phase = if profile.rebound_time > 0s { :resumed } else { :steady }
    return Step { load, sign: 1.0, rate: profile.rate(phase), shows_at, phase, time_on }
  }

  // A pause partway through a rebound shows neither the rebound's average nor the steady rate. But
  // it's better than a guess, and it's all there is if the runs are too short to measure.
  measures: Phase? = if profile.phase_at(max(now, profile.started)) == :steady {
    :steady
  } else if profile.phase_at(shows_at) == :resumed and profile.is_guess(:resumed) {
    :resumed
  } else {
    none
  }

  Step {
    load,
    sign: -1.0,
    rate: profile.rate(profile.phase_at(shows_at)),
    shows_at,
    phase: measures,
    time_on,
    unseen_start: if profile.started >= now { profile.started } else { none },
  }
}

// Starts to measure the loads that are switched at one reading, if there are any. Each has to be
// watched for at least `smoothing`.
pub fn Trial.new(
  take steps: List<Step>,
  profiles: [Profile],
  baseline: Average,
  smoothing: Duration,
  is_blurred: Bool = false,
) -> Trial? {
  proved require every step in steps { step.load < profiles.size }

  earliest = (try steps.map(step => step.shows_at).max()) + smoothing
  first_settled = steps
    .filter(step => step.sign > 0.0 and step.phase == :resumed)
    .map(step => step.shows_at + profiles[step.load].rebound_time)
    .min()

  ends_at = max(earliest, first_settled else earliest)
  Trial { steps, baseline, is_blurred, smoothing, ends_at }
}

// What follows a trial of resumes that has run its course, if a rebound hid their steady rates.
// Its baseline is old by now, so it's only for those that are still guesses.
pub fn Trial.sequel(self, profiles: [Profile], now: Moment) -> Trial? {
  proved require every step in @steps { step.load < profiles.size }

  if not @has_watched_rebound or @steps.any(step => step.sign < 0.0) { return none }
  steps = @steps
    .filter(step => step.phase is not none and profiles[step.load].is_guess(:steady))
    .map(step => {
      Step { ..step, rate: profiles[step.load].rate(:steady), shows_at: now, phase: :steady }
    })

  next = try Trial.new(steps, profiles, @baseline, @smoothing, @is_blurred)
  Trial { ..next, is_sequel: true, cut_at: @cut_at }
}

// Lets it go on until a pause shows, and returns true, if that's long enough to see a steady rate
// that's still a guess. A load with no rebound can be measured by the pause instead.
pub fn Trial.go_on_until(edit self, shows_at: Moment, profiles: [Profile]) -> Bool {
  proved require every step in @steps { step.load < profiles.size }

  claim identical(@steps, old @steps)

  can_go_on = @steps.all(step => step.sign > 0.0) and @steps.any(step => {
    load = profiles[step.load]
    load.is_guess(:steady)
      and load.rebound_time > 0s
      and shows_at - load.started >= load.rebound_time + @smoothing
  })

  if can_go_on { @cut_at = min(shows_at, @cut_at else shows_at) }
  can_go_on
}

// Takes in the units between two readings that no profile accounts for.
pub fn Trial.observe(edit self, units: F64, from: Moment, to: Moment, has_rebound: Bool) {
  if @steps.all(step => to <= (step.unseen_start else step.shows_at)) { return }
  @surprise += units - @baseline.value * hours(to - from)
  @watched += to - from
  if has_rebound { @has_watched_rebound = true }
}

// Stops measuring the loads that are idle. They were awake when they were switched, so they still
// account for their shares of the change.
pub fn Trial.leave_out(edit self, idle: [Bool]) {
  proved require every step in @steps { step.load < idle.size }

  for edit step in @steps {
    if idle[step.load] { step.phase = none }
  }
}

// Whether every load has been watched for long enough.
fn Trial.is_usable(self, now: Moment) -> Bool {
  @steps.all(step => now - step.shows_at >= @smoothing)
}

// What the trial has shown by now, which is nothing if it can't be trusted.
pub fn Trial.measurements(self, now: Moment) -> List<Measurement> {
  // A guess that's too low looks like a jump in other use when the rebound ends, and the pause that
  // follows could cut every sequel short. So it counts then, for what rounding can't explain.
  is_rough = not @is_usable(now)
  if is_rough and not @is_sequel { return [] }
  rounding = if is_rough { 1.0 + hours(@watched) / hours(@smoothing) } else { 0.0 }
  surprise = @surprise - max(min(@surprise, rounding), -rounding)

  // Loads that were switched together share the surprise in proportion to their sizes.
  expected = @steps.sum(step => step.rate)
  contrast = @steps.sum(step => step.weight(expected) * step.contrast(now, @watched))
  if contrast.abs() < min_contrast * hours(@smoothing) { return [] }
  error = surprise / contrast

  // The same error was in the baseline, which it made to move if the load had just been switched.
  var baseline = @baseline
  for step in @steps {
    baseline = baseline.plus(step.time_on, step.rate - step.corrected(error, expected))
  }

  // A jump in other use is often what sets off a switch. The base rate hasn't caught up with it by
  // then, and the rest of the jump would be taken for part of the load.
  measured = @steps.sum(step => step.corrected(error, expected))
  if baseline.drift() > max_drift * max(expected, measured) { return [] }

  @steps.filter_map(step => {
    if step.phase == :steady and (@is_blurred or @has_watched_rebound) { return none }
    rate = step.corrected(error, expected)
    Measurement { load: step.load, phase: try step.phase, rate, is_rough }
  })
}

// `expected` is the sum of the steps' rates. Dividing by it keeps a tiny guess from overflowing.
fn Step.weight(self, expected: F64) -> F64 {
  if expected == 0.0 { 1.0 } else { @rate / expected }
}

fn Step.corrected(self, error: F64, expected: F64) -> F64 {
  @rate + @sign * error * @weight(expected)
}

// The hours that the load has spent in its new state, beyond those that the baseline allows for.
fn Step.contrast(self, now: Moment, watched: Duration) -> F64 {
  in_baseline = if @sign > 0.0 { @time_on.value } else { 1.0 - @time_on.value }
  in_new_state = if @unseen_start is some(start) {
    watched - (@shows_at - start)
  } else {
    now - @shows_at
  }

  hours(in_new_state) - in_baseline * hours(watched)
}
