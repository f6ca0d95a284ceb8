// What one load draws over time. Rates are in units per hour.

import ./average { Average, Share }
import ./estimate { Estimate, Learned }
import ./settings { Load, Rate, Span, nearest_rate }

// A load that's been measured far too high may never seem to fit, and then it's never measured
// again. So it gets the benefit of the doubt after a pause that's longer than any daily peak.
const doubt_after = 24h

pub type Phase = resumed | steady

// The ends of a run, as the meter sees them.
pub data Run { started: Moment, stopped: Moment }

// A load went idle or woke between two readings, and was awake for this part of its `use` there.
data IdleChange { awake_part: F64 }

// The load draws `resumed` for the first `rebound_time` of a run, and `steady` after that.
// `started` and `stopped` are the ends of its latest run as the meter sees them, `delay` after each
// order.
pub type Profile {
  steady: Estimate,
  resumed: Estimate,
  pub readonly rebound_time: Span,
  pub readonly delay: Span,
  pub readonly started: Moment,
  stopped: Moment?,
  // Runs before that one which the meter has yet to finish showing. There are none unless a resume
  // was forced within the `delay` of a pause.
  pub readonly earlier: List<Run> = [],
  // Whether it would draw nothing even if it were allowed to run, as of the latest reading.
  pub readonly is_idle: Bool,
  // Whether it went idle or woke between the last two readings, while it could have been drawing.
  change: IdleChange? = none,
  // The part of recent time that it has spent in each phase. Averaging these and not its use lets a
  // rate that's learned correct the past too.
  share_resumed: Average = Average {},
  pub readonly share_steady: Average = Average {},
  // The part of recent time that lies between readings where it had changed.
  pub readonly changing: Share = Share {},
}

pub fn Profile.new(load: Load, now: Moment) -> Profile {
  proved require load.is_valid()

  claim result.starts_from(load) and result.is_idle == load.is_idle

  // A run whose start isn't known is taken to be past its rebound.
  long_ago = now - load.rebound_time

  // The latest order has been given already, even if the clock has since gone back.
  switched = if load.since is some(since) { min(since, now) + load.delay } else { long_ago }
  started = if load.started is some(saved) {
    min(saved, switched)
  } else if not load.is_paused {
    switched
  } else if load.since is not none {
    long_ago
  } else {
    now + load.delay  // It has had no run, and mustn't seem to once a restart gives it a `since`.
  }

  Learned { steady, resumed } = known_of(load)
  Profile {
    steady,
    resumed,
    rebound_time: load.rebound_time,
    delay: load.delay,
    started,
    stopped: if load.is_paused { switched } else { none },
    is_idle: load.is_idle,
  }
}

// Rates that aren't the ones that were learned have been changed by the caller, who knows better.
fn known_of(load: Load) -> Learned {
  proved require load.is_valid()

  if load.learned is some(saved) and saved.draw() == load.draw and saved.rebound() == load.rebound {
    return saved
  }

  Learned { steady: Estimate(load.draw), resumed: Estimate(nearest_rate(load.draw + load.rebound)) }
}

pub fn Profile.learned(self) -> Learned { Learned { steady: @steady, resumed: @resumed } }

pub fn hours(time: Duration) -> F64 { time.float_seconds() / 3600.0 }

// The units that it uses between two times, if it's awake and gets no more orders.
pub fn Profile.use(self, from: Moment, to: Moment) -> F64 {
  (resumed, steady) = @hours_running(from, to)
  @resumed.value * resumed + @steady.value * steady
}

// The units that it would use between two times, in a run that began at `started`.
pub fn Profile.use_of_run(self, started: Moment, from: Moment, to: Moment) -> F64 {
  (resumed, steady) = @hours_by_phase(started, from, to)
  @resumed.value * resumed + @steady.value * steady
}

fn Profile.hours_by_phase(self, started: Moment, from: Moment, to: Moment) -> (F64, F64) {
  settled = started + @rebound_time
  (hours(max(min(to, settled) - max(from, started), 0s)), hours(max(to - max(from, settled), 0s)))
}

// The hours that its runs spend in each phase between two times. This runs several times for each
// load, so the rare case is kept out of line.
inline fn Profile.hours_running(self, from: Moment, to: Moment) -> (F64, F64) {
  latest = @hours_by_phase(@started, from, min(to, @stopped else to))
  if @earlier.is_empty() { latest } else { @with_earlier_runs(latest, from, to) }
}

fn Profile.with_earlier_runs(self, latest: (F64, F64), from: Moment, to: Moment) -> (F64, F64) {
  var total = latest
  for run in @earlier {
    (resumed, steady) = @hours_by_phase(run.started, from, min(to, run.stopped))
    total = (total.0 + resumed, total.1 + steady)
  }

  total
}

// Adds the time between two readings to its recent past.
pub fn Profile.observe(edit self, from: Moment, to: Moment, weight: F64) {
  @earlier.retain(run => run.stopped > from)
  (resumed, steady) = @hours_running(from, to)
  @share_resumed.add(@awake_part() * resumed / hours(to - from), weight)
  @share_steady.add(@awake_part() * steady / hours(to - from), weight)
  @changing.add(@has_changed(), weight)
  if @stopped is some(stopped) and to - stopped >= doubt_after {
    @revise_steady((edit own) => own.doubt())
    @resumed.doubt()
  }
}

// Whether any of a rebound can have shown on the meter between the last two readings.
pub fn Profile.has_rebound(self, from: Moment, to: Moment) -> Bool {
  if from - @started >= @rebound_time { return false }
  (@has_changed() or not @is_idle) and @hours_running(from, to).0 > 0.0
}

// Its rate over the recent past, by what's known of it now.
pub fn Profile.recent_rate(self) -> Average {
  Average {}.plus(@share_resumed, @resumed.value).plus(@share_steady, @steady.value)
}

// The part of the recent past that it has been drawing for.
pub fn Profile.share_on(self) -> Average { @share_resumed.plus(@share_steady, 1.0) }

pub fn Profile.is_paused(self) -> Bool { @stopped is not none }

// Whether it's paused, and that has taken effect by a time.
pub fn Profile.has_stopped(self, at: Moment) -> Bool { @stopped is some(stopped) and stopped <= at }

// When its latest order shows on the meter.
pub fn Profile.changes_at(self) -> Moment { @stopped else @started }

// Notes an order to pause it if it's running, or else to resume it.
pub fn Profile.note_switch(edit self, now: Moment) {
  if @stopped is some(stopped) {
    if stopped > now { @earlier.push(Run { started: @started, stopped }) }
    @started = now + @delay
    @stopped = none
  } else {
    @stopped = now + @delay
  }
}

// Notes what a reading says of it, as if that had held since the one at `from`.
//
// A load starts awake unless it's said not to, so one that the first list names hasn't changed. But
// one that started idle has woken, and mustn't be measured against a time when it may not have.
pub fn Profile.note_idle(edit self, is_idle: Bool, from: Moment, is_first: Bool) {
  has_changed = is_idle != @is_idle and not @has_stopped(from) and not (is_first and is_idle)
  @change = if has_changed {
    IdleChange { awake_part: if is_idle { 0.0 } else { 1.0 } }
  } else {
    none
  }

  @is_idle = is_idle
}

// Notes how much it was really awake for, if it has gone idle or woken.
pub fn Profile.place_change(edit self, awake_part: F64) {
  if @has_changed() { @change = IdleChange { awake_part } }
}

pub fn Profile.has_changed(self) -> Bool { @change is not none }

// The part of its `use` between the last two readings that it was awake for, from 0 to 1.
pub fn Profile.awake_part(self) -> F64 {
  @change?.awake_part else if @is_idle { 0.0 } else { 1.0 }
}

// Whether the meter has shown how active its latest run is, by the reading at `read_at`. It says
// nothing of a run until some of that has been read, nor of a load that's idle or has only just
// woken.
pub fn Profile.is_shown_by(self, read_at: Moment) -> Bool {
  @started < read_at and not @has_missed_use()
}

// Whether being idle cost it any of its `use` between the last two readings.
fn Profile.has_missed_use(self) -> Bool {
  if @change is some(change) { change.awake_part < 1.0 } else { @is_idle }
}

// The phase that a running load is in at a time.
pub fn Profile.phase_at(self, at: Moment) -> Phase {
  if at - @started >= @rebound_time { :steady } else { :resumed }
}

pub fn Profile.rate(self, phase: Phase) -> Rate {
  match phase {
    :resumed => @resumed.value
    :steady => @steady.value
  }
}

pub fn Profile.is_guess(self, phase: Phase) -> Bool {
  match phase {
    :resumed => @resumed.is_guess()
    :steady => @steady.is_guess()
  }
}

// Whether both phases have the same rates, guesses and measurements as the other's.
pub spec fn Profile.has_estimates_of(self, other: Profile) -> Bool {
  @steady == other.steady and @resumed == other.resumed
}

pub spec fn Profile.has_measurements_of(self, other: Profile) -> Bool {
  @steady.latest == other.steady.latest and @resumed.latest == other.resumed.latest
}

// Whether it has what was learned of the load, if that still gives the load's rates, and otherwise
// just those rates, as guesses.
pub spec fn Profile.starts_from(self, load: Load) -> Bool {
  if load.learned is some(saved) and saved.gives(load.draw, load.rebound) {
    @steady == saved.steady and @resumed == saved.resumed
  } else {
    @steady.is_only(load.draw) and @resumed.is_only(nearest_rate(load.draw + load.rebound))
  }
}

// The most that it would draw from a time on, in a run that began at `started`.
pub fn Profile.highest_rate(self, started: Moment, from: Moment) -> F64 {
  if from - started >= @rebound_time { @steady.value } else { max(@resumed.value, @steady.value) }
}

// Takes in a measurement of one phase.
pub fn Profile.learn(edit self, phase: Phase, measured: F64) {
  // A rebound says nothing of the rate that follows it.
  claim if phase == :resumed { identical(@steady, old @steady) }

  match phase {
    :resumed => @resumed.add(measured)
    :steady => @revise_steady((edit own) => own.add(measured))
  }
}

// Replaces the guess at its steady rate, if that's all that there is.
pub fn Profile.guess_draw(edit self, rate: F64) {
  @revise_steady((edit own) => own.shift_guess(rate - own.value))
}

// Changes the steady rate. Until the rebound has been measured too, it stays as far above that.
fn Profile.revise_steady(edit self, change: fn(edit Estimate)) {
  before = @steady.value
  change(edit @steady)
  @resumed.shift_guess(@steady.value - before)
}
