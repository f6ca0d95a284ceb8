// A simulated building, with a meter, that obeys a Limiter. It moves a second at a time.

import peaklimiter { Action, Limiter, Load, Report, Settings }
import ./helpers { after }

pub data Event { at: Duration, load: Text, action: Action }

// `loads` are how the loads start and what they really draw, which the limiter may have been told
// wrongly. Set one's `is_idle` at any time, and the next reading tells the limiter. `base` is the
// rate of everything else. `windows` has what each finished window used.
pub data Site {
  limiter: Limiter,
  interval: Duration,
  loads: List<Load>,
  base: F64,
  // What some loads draw in each 10 seconds after a resume, in place of an even rebound.
  starts: Map<Text, List<F64>> = Map(),
  now: Duration = 0s,
  // In units per hour times seconds, so that whole rates add up exactly.
  metered: F64 = 0.0,
  events: List<Event> = [],
  windows: List<Int> = [],
  reports: List<Report> = [],
}

pub fn Site.new(settings: Settings, loads: [Load], base: F64) -> Site {
  limiter = Limiter.new(settings, loads, after(0s), 0)
  Site { limiter, interval: settings.interval, loads: copy loads, base }
}

// A load obeys each order `delay` after it's given.
fn Site.real_rate(self, load: Load) -> F64 {
  if load.is_idle { return 0.0 }
  obeyed = @events.last_where(event => event.load == load.name and event.at + load.delay <= @now)
    else return if load.is_paused { 0.0 } else { load.draw }

  if obeyed.action == :pause { return 0.0 }
  age = @now - obeyed.at - load.delay
  if @starts.get(load.name) is some(rates) { return rates.get(age / 10s) else load.draw }
  if age < load.rebound_time { load.draw + load.rebound } else { load.draw }
}

pub fn Site.is_paused(self, load: Load) -> Bool {
  latest = @events.last_where(event => event.load == load.name) else return load.is_paused
  latest.action == :pause
}

// What the limiter has learned of a load, by its place from the lowest priority up.
pub fn Site.learned(self, place: Int = 0) -> Load { @limiter.loads()[place] }

pub fn Site.run(edit self, time: Duration) {
  for _ in 0..time.seconds() {
    @run_unread(1s)
    if @now % @interval == 0s { @take_reading() }
  }
}

// Runs with no readings.
pub fn Site.run_unread(edit self, time: Duration) {
  for _ in 0..time.seconds() {
    @metered += @base + @loads.sum(load => @real_rate(load))
    @now += 1s
  }
}

// Clears the meter, and tells the limiter.
pub fn Site.reset_meter(edit self) {
  @metered = 0.0
  @limiter.reset_counter(0)
}

pub fn Site.total(self) -> u64 {
  u64((@metered / 3600.0).to_int() else panic("the total is finite"))
}

// Replaces the limiter, just after a reading, with one that starts from what a caller would save.
pub fn Site.restart(edit self, settings: Settings) {
  used = @reports.last()?.used
  @limiter = Limiter.new(settings, @limiter.loads(), after(@now), @total(), used)
}

pub fn Site.take_reading(edit self, is_vouched: Bool = false) {
  idle = @loads.filter(load => load.is_idle).map(load => load.name)
  report = @limiter.update(after(@now), @total(), is_vouched, idle)
  for order in report.orders {
    @events.push(Event { at: @now, load: order.load, action: order.action })
  }

  for closed in report.closed { @windows.push(closed.used) }
  @reports.push(report)
}

// The orders so far, as in "pause heater at 600s".
pub fn Site.story(self) -> List<Text> {
  @events.map(event => "{event.action} {event.load} at {event.at}")
}
