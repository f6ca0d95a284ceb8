// A building whose use is known exactly, at any time, so that a Limiter's decisions can be judged
// with no tolerance. Times are whole seconds, and rates are whole units a second. It shares no code
// with the limiter.

import peaklimiter { BadReading, BadSetting, Limiter, Load, Report, Settings }
import random { Rng }
import ./helpers { after }

pub const window = 900
const forever = 1_000_000

// The times of the orders that began and ended a run.
pub data Run { from: Int, to: Int = forever }

// It draws nothing from just after `from` until `to`, even if it may run.
pub data Nap { from: Int, to: Int = forever }

pub data Appliance {
  name: Text,
  priority: Int,
  draw: Int,
  rebound: Int = 0,
  rebound_time: Int = 0,
  delay: Int = 0,
  min_on: Int = 0,
  min_off: Int = 0,
  is_paused: Bool = false,
  since: Int = -forever,
  past: List<Run> = [],
  naps: List<Nap> = [],
  max_pause: Int? = none,
  // The times at which it was resumed because it had had its longest pause.
  forced: List<Int> = [],
}

pub fn Appliance.is_idle(self, at: Int) -> Bool { @naps.any(nap => nap.from < at <= nap.to) }

// Has it stay as it is at `now`, or else be awake from then on.
fn Appliance.drop_naps(edit self, now: Int, wakes: Bool) {
  @naps.retain(nap => nap.from < now)
  for edit nap in @naps {
    if nap.to >= now {
      nap.to = if wakes { now } else { forever }
    }
  }
}

// When its minimum time is over.
pub fn Appliance.free_at(self) -> Int {
  @since + if @is_paused { @min_off } else { @min_on }
}

// When it has to be resumed, if it's paused and has a longest pause.
pub fn Appliance.due_at(self) -> Int? {
  if @is_paused { max(@since + (try @max_pause), @free_at()) } else { none }
}

pub fn Appliance.is_due(self, at: Int) -> Bool { @due_at() is some(due) and at >= due }

pub fn Appliance.switch(edit self, at: Int) {
  if @is_due(at) { @forced.push(at) }
  if not @is_paused { @past.push(Run { from: @since, to: at }) }
  @is_paused = not @is_paused
  @since = at
}

pub fn Appliance.use(self, from: Int, to: Int) -> Int {
  @use_if_awake(from, to) - @naps.sum(nap => {
    (first, last) = (max(from, nap.from), min(to, nap.to))
    if first < last { @use_if_awake(first, last) } else { 0 }
  })
}

fn Appliance.use_if_awake(self, from: Int, to: Int) -> Int {
  current = if @is_paused { 0 } else { @use_in(Run { from: @since }, from, to) }
  current + @past.sum(run => @use_in(run, from, to))
}

pub fn Appliance.use_in(self, run: Run, from: Int, to: Int) -> Int {
  first = max(run.from, from - @delay)
  last = min(run.to, to - @delay)
  @draw * max(last - first, 0) + @rebound * max(min(last, run.from + @rebound_time) - first, 0)
}

fn Appliance.described(self, at: Int) -> Load {
  Load {
    name: @name,
    priority: @priority,
    draw: F64(@draw * 3600),
    rebound: F64(@rebound * 3600),
    rebound_time: 1s * @rebound_time,
    delay: 1s * @delay,
    min_on: 1s * @min_on,
    min_off: 1s * @min_off,
    is_paused: @is_paused,
    since: after(1s * @since),
    is_idle: @is_idle(at),
    max_pause: @max_pause.map(longest => 1s * longest),
  }
}

// The appliances go from the lowest priority up, and `base` is the rate of everything else. The
// meter is read at each of `readings`, which are at most `interval` apart. The limiter is restarted
// after the one at `restart_at`.
pub data Building {
  cap: Int = 90_000,
  margin: Int = 0,
  interval: Int,
  readings: List<Int>,
  restart_at: Int? = none,
  base: Int,
  appliances: List<Appliance>,
}

// The units that it uses between two times, if there are no more orders.
pub fn Building.use(self, from: Int, to: Int) -> Int {
  @base * (to - from) + @appliances.sum(appliance => appliance.use(from, to))
}

pub fn Building.window_use(self, nth: Int) -> Int { @use(nth * window, (nth + 1) * window) }

// The building with no more changes after `now`, except that every idle load may wake just then.
pub fn Building.without_later_naps(self, now: Int, all_wake: Bool = false) -> Building {
  var other = copy self
  for edit each in other.appliances { each.drop_naps(now, all_wake) }
  other
}

// Obeys a Limiter that has been told the truth, and calls `judge` after each reading's orders.
pub fn Building.run(edit self, judge: fn(Building, Int, Report)) {
  settings = Settings { window: 1s * window, cap: @cap, margin: @margin, interval: 1s * @interval }
  loads = @appliances.map(appliance => appliance.described(@readings[0]))
  used = @use(0, @readings[0])
  var limiter = Limiter.new(settings, loads, after(1s * @readings[0]), u64(used), used)
  for now in copy @readings[1..] {
    idle = @appliances.filter(each => each.is_idle(now)).map(each => each.name)
    report = limiter.update(after(1s * now), u64(@use(0, now)), idle: idle)
    for order in report.orders {
      edit named =
        @appliances.first_where(each => each.name == order.load) else panic("there's no such load")

      expect named.is_paused == (order.action == :resume) and now >= named.free_at()
      named.switch(now)
    }

    expect not @appliances.any(each => each.is_due(now))
    judge(self, now, report)
    if @restart_at == now {
      total = u64(@use(0, now))
      limiter = Limiter.new(settings, limiter.loads(), after(1s * now), total, report.used)
    }
  }
}

// A seed stands for a batch of buildings, since some faults show in only one of several hundred.
pub fn check_batch(
  seed: u64,
  generate: fn(u64) -> Building,
  check: fn(Building) fails BadSetting | BadReading,
  size: u64 = 40,
) {
  for i in 0..size { check(generate(seed *% size +% i)) }
}

// Five windows in a building whose cap is 100 units a second. Most have no margin.
pub fn Building.random(seed: u64) -> Building {
  var rng = random.new(seed)
  interval = [13, 30, 60, 77, 200, window][rng.below(6)]
  unevenness = rng.below(4)
  var now = sometimes_below(edit rng, window), readings: List<Int> = [now]
  while now < 5 * window {
    now += interval - if rng.below(3) < unevenness { rng.below(interval) } else { 0 }
    readings.push(now)
  }

  var appliances = List<Appliance>()
  for i in 0..1 + rng.below(4) { appliances.push(random_appliance(edit rng, "load {i}")) }
  Building {
    margin: if rng.below(4) == 0 { rng.below(9000) } else { 0 },
    interval,
    readings,
    base: rng.below(106),
    appliances: appliances.sorted_by(appliance => appliance.priority),
  }
}

// A random building whose loads go idle and wake. None does so before the first reading has shown
// other use, or twice between two readings. Several do so at once only if `in_groups`.
pub fn Building.napping(seed: u64, in_groups: Bool = false) -> Building {
  var building = Building.random(seed), rng = random.new(~seed)
  for edit each in building.appliances {
    if rng.below(2) == 0 { each.naps.push(Nap { from: -forever }) }
  }

  rarity = [1, 4, 20][rng.below(3)]
  for turn in 2..building.readings.size {
    if rng.below(rarity) > 0 { continue }
    (from, to) = (building.readings[turn - 1], building.readings[turn])
    chosen = rng.below(building.appliances.size)
    for i, edit each in building.appliances {
      if i != chosen and not (in_groups and rng.below(3) > 0) { continue }
      at = from + sometimes_below(edit rng, to - from)
      if each.is_idle(from) {
        each.naps[each.naps.size - 1].to = at
      } else {
        each.naps.push(Nap { from: at })
      }
    }
  }

  building
}

// A random building, most of whose loads have a longest pause. If the seed is odd they go idle too.
pub fn Building.impatient(seed: u64) -> Building {
  var building = if seed % 2 == 0 { Building.random(seed) } else { Building.napping(seed) }
  var rng = random.new(seed ^ 0x5eed)
  for edit each in building.appliances {
    if rng.below(4) > 0 {
      each.max_pause = window + sometimes_below(edit rng, 2 * window)
    }
  }

  building
}

// Makes a random building's delays as long as three windows.
pub fn Building.slowed(take self) -> Building {
  for edit each in @appliances { each.delay *= 27 }
  self
}

fn random_appliance(edit rng: Rng, name: Str) -> Appliance {
  draw = rng.below(70)
  is_paused = rng.below(3) == 0
  since = -rng.below(1200)
  Appliance {
    name,
    priority: rng.below(4),
    draw,
    rebound: if rng.below(2) == 0 { rng.below(70) - draw } else { 0 },
    rebound_time: [0, 45, 300, 1100][rng.below(4)],
    delay: sometimes_below(edit rng, 100),
    min_on: sometimes_below(edit rng, [120, 900, 3000][rng.below(3)]),
    min_off: sometimes_below(edit rng, 1200),
    is_paused,
    since,
    past: if is_paused { [Run { from: -forever, to: since }] } else { [] },
  }
}

// It's 0 a third of the time.
fn sometimes_below(edit rng: Rng, limit: Int) -> Int {
  if rng.below(3) == 0 { 0 } else { rng.below(limit) }
}
