# peaklimiter
Keeps the use in each billing window under a cap, for electricity, bandwidth or anything else that's
billed by its busiest quarter hour or the like. You pass in meter totals. It projects the window's
total, says which loads to pause or resume, and warns when the cap can't be met. It reads no clock
and does no I/O.

Add it with `stet add PATH/TO/peaklimiter energy/peaklimiter`, and then:

```stet
import energy/peaklimiter { Limiter, Load, Settings }

fn main() {
  // The meter counts watt-hours, so rates are in watts. 2500 Wh in a quarter hour is 10 kW.
  settings = Settings {
    window: 15m,
    cap: 2500,
    margin: 100,
    interval: 1m,  // How often you read the meter.
    counter_max: 999_999,  // It wraps around to 0 after this.
    max_rate: 40_000,  // More than the main fuse can carry.
    max_gap: 1h,  // After longer than this, a reading may be a wrong clock or a reset meter.
  }

  loads = [
    Load { name: "car", priority: 1, draw: 7000.0, min_on: 2m, min_off: 2m },
    Load { name: "heat pump", priority: 2, draw: 2500.0, min_on: 10m, min_off: 5m },
  ]

  start = Moment.epoch()
  var limiter = Limiter.new(settings, loads, start, 999_000)
  for minute in 1..=8 {
    total = u64((999_000 + 200 * minute) % 1_000_000)  // Read your meter here.

    // Ask your equipment which loads would draw nothing even if they were allowed to run.
    idle: List<Text> = ["heat pump"]  // Its thermostat is satisfied.

    // A reading that's refused changes nothing, so carry on with the next. But if they keep being
    // refused, find out why: see "After an outage".
    report = limiter.update(start + 1m * minute, total, idle: idle) catch e {
      Log.line("{e}")
      continue
    }

    Console.print("used {report.used}, headed for {report.projected.round()}")
    for order in report.orders { Console.print("{order.action} {order.load}") }
    for warning in report.warnings { Console.print("warning: {warning}") }
  }
}
```
At 12 kW the window is headed for 3000 Wh, and the car gets to charge for eight minutes before
`pause car`. That keeps room for the heat pump, in case it wakes during its minimum on time.

demo/main.stet runs a simulated evening in a house: `stet run demo/main.stet`.

| Call | What it does |
|-|-|
| `Limiter.new(settings, loads, at, total)` | Starts from a first reading. Add `used_so_far` if you know what the open window has used. |
| `update(at, total)` | Takes a reading, and returns orders, warnings, the projection and the windows that have ended. Add `idle` to name the loads that are idle, and `is_vouched: true` to accept one after an outage. |
| `loads()` | Returns the loads with their state and what's been learned. Save them whenever they change, and pass them to `new` after a restart. |
| `set_cap(cap, margin)` | Changes the cap. |
| `reset_counter(total)` | Carries on after the meter was reset or replaced. |

core/settings.stet describes each field of `Settings` and `Load`.

## Idle loads
A load is idle if it would draw nothing even if it were allowed to run, like a car that's unplugged.
List those with every reading, since any load that isn't listed is awake. A name that no load has
refuses the reading with `unknown_load`. Set `is_idle` for a load that starts so, as `loads()` does.

An idle load counts for nothing in the projection and the warning, and isn't measured. But it can
wake at any moment, so it gets the orders that it would if it woke now. While it may run, room is
kept for what it would use before a pause could stop it.

There are limits:
- **A change that's undone between two readings looks like other use.**
- **Room that's kept may go unused.** A long `min_on` or `delay` keeps a lot of it from other loads.
- **List a paused load only if you know that it wouldn't draw.** A charger that shows 0 W because
  it's paused isn't idle. If it's listed, lower loads take its room, and it isn't measured.

## A longest pause
A load that doesn't fit stays paused for as long as the peak lasts. If that would cost more than the
peak, give it a `max_pause`:

```stet
Load { name: "freezer", priority: 3, draw: 300.0, min_on: 10m, max_pause: 45m }
```
It's resumed at the first accepted reading at which it has been paused for that long, even if it's
idle or there's no room. The time runs from each order to pause it. For a load that starts paused it
runs from `since`, or else from the start, and `loads()` carries it across a restart. The resume is
an ordinary one, so the load can be paused again after its `min_on`. `new` refuses a `max_pause`
that's shorter than a window.

Room is kept for that run beforehand, so other loads may be paused sooner, even higher ones. If it
will break the cap all the same, the early warning says so. `projected` counts it once it's ordered.

There are limits:
- **A pause can overrun.** Orders only come with readings, so it can last an `interval` longer, or
  for as long as readings are missing or refused.
- **`min_off` comes first.** If that's the longer of the two, the load is accepted, and is resumed
  when it's over.
- **Only `min_on` keeps the load running.** With none, it can be paused again at the next reading.

## After a restart
The loads that `loads()` returns carry their guesses and finished measurements in `learned`, so save
every field, and don't round the rates. A measurement finishes some time after its order, so look
for a change after every reading, and not only after those with orders.

To overrule what's been learned, change a saved load's `draw` or `rebound`. Both are then fresh
guesses, and its measurements are dropped.

## After an outage
With `max_gap` set, a reading that comes more than that after the last accepted one is refused with
`gap_too_long`, unless there's another reason to refuse it. If the clock was only wrong for a
moment, the next true reading is accepted as usual. But after a real outage all are refused, and
there are no orders, until you step in:

1. Check that the clock is right.
2. Check whether the meter was reset or replaced. If so, call `reset_counter`, or the reset may be
   counted as a wrap.
3. Pass one reading as `limiter.update(at, total, is_vouched: true)`. That waives `max_gap` for that
   reading, and nothing else. It closes every window of the outage, and no unit is lost.

If a reset falls in a gap that's longer than `interval`, the limiter no longer knows other use. So
nothing is measured, and only a `max_pause` resumes a load, until later readings have shown it. That
takes one reading if they're at least `smoothing` apart, and up to five times `smoothing` if they're
closer. Pauses don't wait.

Don't vouch for a reading just because it was refused, since that's the same as having no `max_gap`.

These still get through:
- **A wrong time within `max_gap`.** If it's ahead, true readings are refused as out of order until
  the clock has caught up with it.
- **A wrong time that's given to `new`.** Start again from a true one.
- **A reset that a wrap could explain within `max_gap`.** It's counted as a wrap. That can happen
  when the counter was within about `max_rate` times `max_gap` of `counter_max`, or anywhere below
  it if there's no `max_rate`.

## How it decides
- **Projecting.** Other use is expected to go on at its recent rate. The limiter aims for the cap
  less the margin, so size the margin for the largest surprise late in a window.
- **Pausing.** Lower priority numbers go first. A load runs until the last reading at which pausing
  it is enough to spare every higher load.
- **Resuming.** A load comes back when there's room for its minimum on time and its rebound, in this
  window and each later one that they reach, or else when it has had its `max_pause`. If its run
  will fit later, even if only across a window's end, lower loads leave it that room. If it can
  never fit, they don't wait for it.
- **Learning.** A load's `draw` starts as your guess, and is measured by how the meter answers a
  pause, or just after a rebound while it's still a guess. Its `rebound` is measured as the average
  extra draw over the `rebound_time` after a resume. See "What the meter can't settle".

It relies on you to carry out every order, to pass true times, and to read a wrapping counter before
it has gone all the way around. Orders only come with readings, so decide what your loads should do
if the meter goes silent. If it's reset, call `reset_counter`: without `max_gap`, `max_rate` only
refuses its readings until enough time has passed for a wrap to explain them.

It can't tell from the meter that a load is idle. If you don't list one, it may count on a pause
that saves nothing, and miss the cap with little warning.

## What the meter can't settle
In these cases a load keeps the `draw` that it had. Until that's measured, a guess that's too high
can cost the cap.
- **Runs that end within `rebound_time`.** A wrong guess then looks just like a rebound, and is
  learned as one. It takes `smoothing` and a reading beyond that to measure the draw. If a load has
  no rebound, set `rebound_time` to 0, and short runs will measure it.
- **Any load's rebound, just before or after the order.** A rebound may be uneven, so no draw is
  measured against one. With readings closer together than `smoothing`, that lasts for up to five
  times `smoothing` after it. So where rebounds keep overlapping, a wrong guess can stay.
- **An order just after a start,** or after a reset in an outage.

What it does measure has limits too:
- **The meter has to show the load well.** Rounding can put a measurement out by two units in
  `smoothing`, which is 240 W with whole watt-hours and the default, and by more if a run or a pause
  is about that short. For 5%, a load should use at least 40 units in that time. It also has to
  stand out from the changes in other use.
- **A load that only just fits may get no turn,** if it fits by less than that error.
- **Loads that are always switched together can't be told apart,** so keep the guesses in
  proportion.
- **An uneven rebound looks like a change in other use while it lasts,** so leave a margin for it. A
  run that ends early measures just the part of the rebound that it had.

## What's proved
These hold whatever the readings are, vouched for or not, whichever loads are listed as idle, and
however wrong the estimates. Keeping under the cap isn't among them, and nor are the early warning
or resuming a load when there's room: a limiter that never paused anything would meet every rule
here. See "What's only tested".

**Orders**
- No load is ordered to switch before it has had its minimum on or off time.
- No accepted reading leaves a load paused that has had its `max_pause`, unless it's still in its
  minimum off time.
- By the time that a load is paused, each one of lower priority is paused too, unless it's still in
  its minimum on time. The same report may go on to resume one that has had its `max_pause`.
- A report has at most one order for each load. Pauses come first, from the lowest priority up, and
  then resumes, from the highest down. Of equal loads, the one listed first counts as lower.
- `new` never refuses the loads that `loads()` returns, unless the window has been made longer than
  a `max_pause`. It gives each the rank, state, minimum times and `max_pause` that it had. So those
  times hold across a restart, if you saved after the last order.

**Restarts**
- A restart from `loads()` gives each load the rates, guesses and finished measurements that it had.
- A load whose saved `draw` or `rebound` was changed, or that has no `learned`, starts with just the
  rates that it's given, as guesses.

**Idle loads**
- After a reading that's accepted, the idle loads are just those that it listed. `loads()` says
  which they are, and a restart keeps that.
- A load gains no measurement at a reading that lists it, and loses none. The rest of what keeps
  idle time out of a measurement is only tested.

**Units**
- The units in the closed windows and the open one add up to exactly what the counter has advanced,
  wraps included, plus any `used_so_far`. Windows close in order, each once, with none skipped.
- The units between two readings go to each window in proportion to its part of that time, rounded
  up or down, however long the gap.
- A window whose count is over the cap gets a warning, in each report while it's open and in the one
  that closes it.

**Refusals**
- A reading is refused exactly when one of these holds:
  1. It isn't later than the last accepted one, or the counter can't have shown it, or it breaks
     `max_rate`, or it would overflow the open window's count.
  2. It comes after more than `max_gap`, and isn't vouched for.
  3. It lists a name that no load has.
- The reason is `gap_too_long` exactly when 2 holds and 1 doesn't. It's `unknown_load`, with the
  first such name, exactly when only 3 holds.
- With `max_gap` set, a reading that isn't vouched for moves the limiter's time on by at most that.
  With `max_rate` too, it adds no more units than that rate allows in `max_gap`, rounded up.
- If use stays within `max_rate`, and each total is the one at the time that you give, no reading
  breaks it, though the meter shows only whole units.
- `new` refuses just a setting or load that's out of range, a `max_pause` that's shorter than the
  window, a repeated name, a total above `counter_max`, a negative `used_so_far`, or a window that
  would start before the earliest Moment.
- `set_cap` refuses just a margin that isn't from 0 to the cap, and `reset_counter` just a total
  above `counter_max`.
- A call that's refused changes nothing. No call panics, short of running out of memory.

**What the proofs take on trust**
- **That each order is carried out.**
- **The times that you pass in,** including each load's `since`. A load that was paused while the
  clock was a year ahead stays paused for that year, whatever its `max_pause`, even after a restart
  with the true time. Correct its saved `since` too.
- **The totals.** With `counter_max` set, a total that has gone down and isn't refused counts as one
  wrap, even if the meter was reset. A whole turn of the counter between two readings is missed.
- **What was used before a start.** Without `used_so_far`, the first window counts only what comes
  after the start or restart, so it can go over the cap with no warning. Nor is anything counted
  that the old counter added between its last reading and a `reset_counter`.

## What's only tested
Everything that rests on estimates, and so the cap itself. It hasn't been tried on a real meter.

These are tested on generated buildings, with readings that come unevenly and miss the boundaries,
and mostly with no margin. There, other use is steady, the loads are as described, and readings are
never more than `interval` apart. Until readings cover `smoothing` after a start, resumes wait, and
so may a pause or a warning that turns on a single unit.
- Each window ends within the cap less the margin, or else as low as any orders could have kept it.
- No load is paused that could safely have waited another `interval` at no cost to a higher one,
  including one that's waiting for its run to fit.
- With room for everything, nothing is paused, and each load comes back at its first chance.
- There's a warning whenever the cap can no longer be met, and none while it surely can.
- The projection is right to within a unit, plus any that were counted in the window from before its
  start. A restart in the first window doesn't change that.

The first and third are also tested with delays of up to three windows. All five, but for the
restart, are tested with loads that go idle and wake, and are listed truly, once a reading has shown
other use. There, a pause that's needed to keep room isn't too soon, and only the first is tested
with several loads changing between the same two readings. On other generated sites, an idle load
gets just the order that it would if it woke at that reading.

All five, but for the restart, are also tested with longest pauses, and all but the second with long
delays too. There, forced runs are taken as they fell: the limiter doesn't move a pause or a resume
to steer one into a better window. A pause that's needed to keep room for one isn't too soon.

With true, awake loads and no longest pauses, the highest load is tested to go on getting runs
beside lower ones if it does alone. With even readings, one that gets none changes nothing for the
others. A middle load has no such test, since its chances also depend on when the higher ones happen
to run.

Other generated tests have up to three loads and steady other use:
- Readings that come very soon after a start cause no needless order or warning, and a pause at one
  leaves a true draw within 5%.
- Truly described loads keep their draws to within 5%, whatever shape their rebounds have, through
  restarts, outages and resets. So does a lone one whose rebound is left to be learned.
- A lone load that keeps being switched is learned, from any guess. Its `draw` is, if it has no
  `rebound_time` or a run outlasts that, and otherwise its `draw` and `rebound` together are.
- A wrong guess moves the measurement of the next load to be paused by a tenth at most.
- A load that one bad measurement made too large is tried again 24 hours after its pause, whenever
  the restarts come.
- A load that's paused soon after it wakes is measured well or not at all. If readings are closer
  together than `smoothing`, a hundredth of the error in its guess can get through.
- A counter's reset doesn't move the projected rate or what's been learned. If it falls in an
  outage, no load is resumed or measured by what other use was before that.

Learning rebounds or several loads at once, and changes in other use, are tested on fixed examples
and one noisy day. Which measurements an idle load spoils has only fixed examples, and so does a
refusal's reason, other than the gap or an unknown name.

Generated readings get the same reports with `max_gap` as without it, apart from those that it
refuses.
