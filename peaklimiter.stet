// Keeps the use in each billing window under a cap, by pausing and resuming flexible loads.
//
// Make a Limiter, pass each meter reading to `update`, and carry out the orders that it returns. It
// reads no clock and does no I/O. Amounts are in the meter's units and rates in units per hour, so
// a meter that counts watt-hours gives rates in watts.

pub module

// A panic would leave the loads as they were last switched, with nothing to watch the cap.
must not panic

part proofs/laws

import ./core/counter { Counter }
import ./core/estimate
import ./core/forecast { Forecast }
import ./core/horizon { Horizon }
import ./core/ledger { Ledger }
import ./core/pace { Pace }
import ./core/planner
import ./core/settings as config
import ./core/switches { Switch }

pub type Rate = config.Rate

pub type Settings = config.Settings
pub type Load = config.Load
pub type Learned = estimate.Learned
pub type Estimate = estimate.Estimate
pub type BadSetting = config.BadSetting
pub type Order = switches.Order
pub type Action = switches.Action
pub type Closed = ledger.Closed

// Why a reading was refused.
pub type BadReading =
  | out_of_order
  | above_counter_max
  | went_back
  | too_fast
  | too_much
  | gap_too_long
  // This is the first name in the list of idle loads that no load has.
  | unknown_load(Text)

pub BadReading is Shown {
  fn text(self) -> Text {
    match self {
      :out_of_order => "the reading isn't later than the last one"
      :above_counter_max => "the total is above counter_max"
      :went_back => "the total went down, and there's no counter_max for it to wrap at"
      :too_fast => "the total rose faster than max_rate, so the counter may have been reset"
      :too_much => "the total rose by more than a window can count"
      :gap_too_long => "the reading is more than max_gap after the last one that was accepted"
      :unknown_load(name) => "{name} is listed as idle, but there's no load of that name"
    }
  }
}

pub type Warning =
  // The open window is headed over the cap, even with every load paused as soon as it may be. This
  // holds the lowest total that's still in reach.
  | cannot_meet_cap(F64)
  // The open window is over the cap, and has used this much.
  | over_cap(Int)
  // These windows have ended over the cap.
  | closed_over_cap(Closed)

pub Warning is Shown {
  fn text(self) -> Text {
    match self {
      :cannot_meet_cap(least) => "the cap can't be met: the window will use {least.round()} at best"
      :over_cap(used) => "the window is over the cap: it has used {used}"
      :closed_over_cap(closed) => "{closed.count.with_noun("window", "windows")} from {closed.start} ended over the cap, at {closed.used}"
    }
  }
}

// What follows from one reading.
pub data Report {
  // What to switch now, in this order. The limiter takes it that each one is carried out.
  orders: List<Order>,
  // A warning about the open window is repeated for as long as it holds.
  warnings: List<Warning>,
  // The windows that have ended since the last reading, oldest first.
  closed: List<Closed>,
  // The start of the open window, which the rest of the fields are about.
  window_start: Moment,
  // The units that have been counted in it.
  used: Int,
  // A guess at what it used before the first reading. It's 0 in every window but the first.
  assumed: F64,
  // Its total at the end, if no more loads are switched and none wakes.
  projected: F64,
}

pub type Limiter {
  settings: Settings,
  counter: Counter,
  // Whether the counter has been reset since the latest reading.
  was_reset: Bool = false,
  ledger: Ledger,
  pace: Pace = Pace {},
  assumed: F64,
  // A guess at the open window's units that were counted in the one before it, since use rose
  // between the readings on either side of the boundary.
  miscounted: F64 = 0.0,
  // These go from the lowest priority to the highest, as do the forecast's profiles.
  switches: List<Switch>,
  forecast: Forecast,
}
  claim @settings.is_valid()
  claim @counter.max == @settings.counter_max and @ledger.length == @settings.window
  claim switches.is_ranked(@switches) and switches.have_unique_names(@switches)
  claim switches.can_pause_for(@switches, @settings.window)
  claim @forecast.profiles.size == @switches.size

// Starts from a first reading. Pass `used_so_far` if you know what the open window has used
// already. Otherwise it's assumed to have kept exactly to the pace that the cap and margin allow.
pub fn Limiter.new(
  settings: Settings,
  loads: [Load],
  at: Moment,
  total: u64,
  used_so_far: Int? = none,
) -> Limiter fails BadSetting {
  claim succeeds
    == (settings.is_valid()
      and config.are_valid(loads)
      and config.can_pause_for(loads, settings.window)
      and total <= (settings.counter_max else total)
      and (used_so_far else 0) >= 0
      and ledger.has_window(settings.window, settings.origin, at))

  // The rules that `update` keeps are about the meter, windows and loads that were given here.
  claim if succeeds { result.settings == settings }
  claim if succeeds {
    result.counter.max == settings.counter_max
      and result.counter.total == total
      and result.ledger.length == settings.window
      and result.ledger.at == at
      and result.ledger.used == (used_so_far else 0)
      and (result.ledger.start - settings.origin).micros().floor_mod(settings.window.micros()) == 0
  }

  claim if succeeds {
    result.switches.size == loads.size and config.have_unique_names(loads) and every load in loads {
      any switch in result.switches { switch.stands_for(load, at) }
    }
  }

  // Loads of equal priority stay in the order that they were listed in.
  claim if succeeds {
    every j in 0..loads.size {
      every i in 0..j {
        if loads[i].priority <= loads[j].priority {
          switches.ranks_below(result.switches, loads[i].name, loads[j].name)
        }
      }
    }
  }

  // So loads that are in order already, as those of `loads()` are, keep their places.
  claim if succeeds and config.are_ranked(loads) {
    every i, load in loads { result.switches[i].stands_for(load, at) }
  }

  // What was learned and being idle go with their own load, in whatever order they're listed.
  claim if succeeds {
    every load in loads {
      every i, switch in result.switches {
        if switch.name == load.name {
          result.forecast.profiles[i].starts_from(load)
            and result.forecast.profiles[i].is_idle == load.is_idle
        }
      }
    }
  }

  settings.validate()
  config.validate_loads(loads, settings.window)
  used = used_so_far else 0
  if used < 0 {
    fail BadSetting { name: "used_so_far", must: "not be negative" }
  }

  meter = Counter.new(settings.counter_max, total) catch _ {
    fail BadSetting { name: "total", must: "not be above counter_max" }
  }

  window = Ledger.new(settings.window, settings.origin, at, used)
    else fail BadSetting { name: "at", must: "be in a window that starts at a valid Moment" }

  ranked = loads.sorted_by(load => load.priority)
  unseen = if used_so_far is none { at - window.start } else { 0s }
  Limiter {
    settings,
    counter: meter,
    ledger: window,
    assumed: F64(settings.cap - settings.margin) * F64(unseen.micros())
      / F64(window.length.micros()),
    switches: ranked.map(load => Switch.new(load, at)),
    forecast: Forecast.new(settings, ranked, at),
  }
}

// Takes in the total that the meter showed at a time. If the reading is refused nothing changes, so
// the next good one counts everything since the last good one.
//
// After a real outage, pass `is_vouched` to say that you've checked this reading's time. That
// waives `max_gap` for this reading, and nothing else.
//
// `idle` names the loads that would draw nothing now even if they were allowed to run. Every other
// load is awake. List a paused load only if you know that it wouldn't draw.
pub fn Limiter.update(
  edit self,
  at: Moment,
  total: u64,
  is_vouched: Bool = false,
  idle: [Text] = [],
) -> Report fails BadReading {
  spec units = counter.units_between(old @counter.max, old @counter.total, total)
  spec is_good = (old self).is_good_reading(at, total)
  spec is_late = not is_vouched and old @settings.max_gap is some(gap) and at - old @ledger.at > gap
  spec are_known = every name in idle { (old self).has_load(name) }

  claim fails == (not is_good or is_late or not are_known)
  claim (fails :gap_too_long) == (is_good and is_late)
  claim (fails :unknown_load(_)) == (is_good and not is_late and not are_known)
  claim if fails :unknown_load(name) {
    not @has_load(name) and any i, listed in idle {
      listed == name and every j in 0..i { @has_load(idle[j]) }
    }
  }

  claim if fails { identical(self, old self) }

  // The idle loads are just those that were listed.
  claim if succeeds {
    every i, switch in @switches { @forecast.profiles[i].is_idle == idle.has(switch.name) }
  }

  // A load that's idle gains no measurement, and loses none.
  claim every i, was in old @forecast.profiles {
    if @forecast.profiles[i].is_idle { @forecast.profiles[i].has_measurements_of(was) }
  }

  // Unless it's vouched for, a wrong reading can't block the true ones for longer than `max_gap`,
  // or add more use than the supply could have carried in that time.
  claim if not is_vouched and @settings.max_gap is some(gap) { @ledger.at - old @ledger.at <= gap }
  claim if succeeds
      and not is_vouched
      and @settings.max_gap is some(gap)
      and @settings.max_rate is some(rate) {
    (units - 1) * 1h.micros() < rate * gap.micros()
  }

  claim if succeeds {
    switches.keeps_minimums(old @switches, @switches, at)
      and switches.keeps_priorities(old @switches, @switches, at)
      and switches.are_the_changes(result.orders, old @switches, @switches)
  }

  // No load is left paused for too long.
  claim if succeeds { switches.keeps_max_pauses(@switches, at) }

  // Callers carry out the orders one at a time, so their sequence matters too.
  claim if succeeds {
    switches.name_each_load_once(result.orders)
      and switches.are_in_sequence(result.orders, old @switches)
      and switches.never_skip_a_lower_load(result.orders, old @switches, at)
  }

  // Each new unit is in one window, and each window is closed once.
  claim if succeeds {
    ledger.units_in(result.closed) + result.used == old @ledger.used + units
      and ledger.covers(result.closed, old @ledger.start, result.window_start, @ledger.length)
  }

  // Each window gets the units that were used in its own time, as if at an even pace.
  claim if succeeds {
    (old @ledger).is_shared_by_time(units, at, result.closed, result.window_start, result.used)
  }

  // The next call carries on from what this one reported.
  claim @settings == old @settings
  claim if succeeds {
    @counter.max == old @counter.max
      and @counter.total == total
      and @ledger.length == old @ledger.length
      and @ledger.at == at
      and @ledger.used == result.used
      and @ledger.start == result.window_start
  }

  // No window goes over the cap without a warning.
  claim if succeeds {
    result.warnings.has(:over_cap(result.used)) == (result.used > @settings.cap)
      and every run in result.closed {
        result.warnings.has(:closed_over_cap(run)) == (run.used > @settings.cap)
      }
  }

  from = @ledger.at
  if at <= from { fail :out_of_order }
  var meter = @counter
  step = meter.advance(total) catch e {
    fail match e {
      :above_max => BadReading.above_counter_max
      :went_back => BadReading.went_back
    }
  }

  if not @settings.is_plausible(step, at - from) { fail :too_fast }
  if step > u64(Int.max_value() - @ledger.used) { fail :too_much }
  if not is_vouched and @settings.max_gap is some(gap) and at - from > gap { fail :gap_too_long }
  listed = which_are_listed(@switches, idle)

  @counter = meter
  closed = @ledger.record(at, Int(step))
  @pace.observe(from, at, @settings.interval)
  @forecast.note_idle(listed, from, at, Int(step))
  if replace(edit @was_reset, false) {
    @forecast.observe_part(from, at, Int(step))
  } else {
    @forecast.observe(from, at, Int(step))
  }

  if not closed.is_empty() {
    @assumed = 0.0
    @miscounted = @forecast.use_above_even_pace(from, @ledger.start, at)
  }

  spent = F64(@ledger.used) + @assumed + @miscounted
  end = at + @ledger.left()
  horizon = Horizon {
    now: at,
    end,
    next_end: end + @ledger.length,
    interval: @settings.interval,
    step: @pace.step(at, @settings.interval, @ledger.length),
  }

  plan = planner.plan(@switches, @forecast, horizon, F64(@settings.cap - @settings.margin), spent)
  orders = switches.apply(edit @switches, plan, at)
  @forecast.note_switches(@switches, at)

  least = spent + planner.least_use(@switches, @forecast, horizon)
  Report {
    orders,
    warnings: warnings(@settings.cap, closed, @ledger.used, least),
    closed,
    window_start: @ledger.start,
    used: @ledger.used,
    assumed: @assumed,
    projected: spent + @forecast.total_use(at, end),
  }
}

// Whether each load is among the names.
fn which_are_listed(loads: [Switch], names: [Text]) -> List<Bool> fails BadReading {
  if names.is_empty() { return List.filled(loads.size, false) }
  known = Set.of(loads.map(load => load.name))
  if names.first_where(name => not known.has(name)) is some(name) { fail :unknown_load(name) }
  listed = Set.of(names)
  loads.map(load => listed.has(load.name))
}

spec fn Limiter.has_load(self, name: Str) -> Bool {
  any switch in @switches { switch.name == name }
}

spec fn Limiter.is_good_reading(self, at: Moment, total: u64) -> Bool {
  units = counter.units_between(@counter.max, @counter.total, total)
  at > @ledger.at
    and total <= (@counter.max else total)
    and 0 <= units <= Int.max_value() - @ledger.used
    and (@settings.max_rate is not some(rate)
      or (units - 1) * 1h.micros() < rate * (at - @ledger.at).micros())
}

// Changes the cap and the margin from the next reading on. If a month is billed by its busiest
// window and one has gone over, there's no point in staying under the old cap.
pub fn Limiter.set_cap(edit self, cap: Int, margin: Int) fails BadSetting {
  claim succeeds == (0 <= margin <= cap)
  claim identical(self, Limiter { ..old self, settings: @settings })
  claim @settings
    == if succeeds { Settings { ..old @settings, cap, margin } } else { old @settings }

  changed = Settings { ..@settings, cap, margin }
  changed.validate()
  @settings = changed
}

// Counts on from `total`, after the meter has been reset or replaced. Pass what it restarted from,
// which is usually 0. Whatever the old counter had added since its last reading is lost, so the
// next reading is counted, but isn't taken to show the rate. If it comes over an `interval` after
// the last, only a longest pause resumes a load until later ones have shown other use.
pub fn Limiter.reset_counter(edit self, total: u64) fails BadReading {
  claim succeeds == (total <= (@settings.counter_max else total))
  claim identical(self, Limiter { ..old self, counter: @counter, was_reset: @was_reset })
  claim @was_reset == (succeeds or old @was_reset)
  claim @counter.max == old @counter.max
  claim @counter.total == if succeeds { total } else { old @counter.total }

  @counter = Counter.new(@counter.max, total) catch _ { fail :above_counter_max }
  @was_reset = true
}

// The loads as they are now, from the lowest priority up, with the draw and rebound that have been
// learned. Pass them to `new` after a restart, to keep those, their measurements, the minimum times
// and which are idle. They can change at a reading that has no orders, so save them when they do.
pub fn Limiter.loads(self) -> List<Load> {
  // Whatever has been learned, `new` accepts these with the same window.
  claim config.are_valid(result) and config.can_pause_for(result, @settings.window)

  // Each has its own minimum times and longest pause, and the time that they run from.
  claim result.size == @switches.size and every i, load in result {
    load.since is some(since) and @switches[i].stands_for(load, since)
  }

  claim every i, load in result {
    load.learned is some(saved)
      and saved == @forecast.profiles[i].learned()
      and saved.gives(load.draw, load.rebound)
      and load.is_idle == @forecast.profiles[i].is_idle
  }

  List.filled_by(@switches.size, i => {
    switch = @switches[i]
    profile = @forecast.profiles[i]
    learned = profile.learned()
    Load {
      name: switch.name,
      priority: switch.priority,
      draw: learned.draw(),
      min_on: switch.min_on,
      min_off: switch.min_off,
      rebound: learned.rebound(),
      rebound_time: profile.rebound_time,
      delay: profile.delay,
      is_paused: switch.is_paused,
      since: switch.since,
      started: profile.started,
      learned,
      is_idle: profile.is_idle,
      max_pause: switch.max_pause,
    }
  })
}

fn warnings(cap: Int, closed: [Closed], used: Int, least: F64) -> List<Warning> {
  var found = closed.filter(run => run.used > cap).map(run => Warning.closed_over_cap(run))
  if used > cap {
    found.push(:over_cap(used))
  } else if least.round() > F64(cap) {
    // Without the rounding, float error would warn of a window that's headed exactly for the cap.
    found.push(:cannot_meet_cap(least))
  }

  found
}
