# peaklimiter
Electricity and bandwidth are often billed by their busiest quarter hour, or some other fixed
window. This Stet package keeps each window's use under a cap, by pausing loads that can wait, such
as a car charger or a heat pump.

You pass in the meter's totals. It projects what the window will use, says which loads to pause or
resume, and warns when the cap can't be met. It learns what each load really draws as it goes. It
reads no clock and does no I/O, so reading the meter and switching the loads are up to you.

Minimum on and off times, priorities and the counting of units are proved. Staying under the cap is
only tested, and only in simulated buildings. Read "Limits" before you rely on it.

## Using it
In your project, run `stet add PATH/TO/peaklimiter energy/peaklimiter`. Put this in src/main.stet,
and run it with `stet run src/main.stet`:

```stet
import energy/peaklimiter { Limiter, Load, Settings }

fn main() {
  // The meter counts watt-hours, so rates are in watts. 2500 Wh in a quarter hour is 10 kW.
  settings = Settings {
    window: 15m,
    cap: 2500,
    margin: 100,
    interval: 1m,  // How often you read the meter.
    counter_max: 999_999,  // It wraps around to 0 after this.
    max_rate: 40_000,  // More than the main fuse can carry.
    max_gap: 1h,  // After longer than this, a reading may be a wrong clock or a reset meter.
  }

  loads = [
    // Lower numbers are paused first. Each draw is a guess, which the limiter goes on to measure.
    Load { name: "car", priority: 1, draw: 7000.0, min_on: 2m, min_off: 2m, rebound_time: 0s },
    Load { name: "heat pump", priority: 2, draw: 2500.0, min_on: 10m, min_off: 5m },
  ]

  start = Moment.epoch()
  var limiter = Limiter.new(settings, loads, start, 999_000)
  for minute in 1..=8 {
    total = u64((999_000 + 200 * minute) % 1_000_000)  // Read your meter here.

    // Ask your equipment which loads would draw nothing even if they were allowed to run.
    idle: List<Text> = ["heat pump"]  // Its thermostat is satisfied.

    // A reading that's refused changes nothing, so carry on with the next. But if they keep being
    // refused, find out why: see "After an outage".
    report = limiter.update(start + 1m * minute, total, idle: idle) catch e {
      Log.line("{e}")
      continue
    }

    Console.print("used {report.used}, headed for {report.projected.round()}")
    for order in report.orders { Console.print("{order.action} {order.load}") }
    for warning in report.warnings { Console.print("warning: {warning}") }
  }
}
```
It prints this:

```text
used 200, headed for 3000
used 400, headed for 3000
used 600, headed for 3000
used 800, headed for 3000
used 1000, headed for 3000
used 1200, headed for 3000
used 1400, headed for 3000
used 1600, headed for 2183
pause car
```
At 12 kW the window is headed for 3000 Wh, and the car gets to charge for eight minutes before it's
paused. That keeps room for the heat pump, in case it wakes during its minimum on time.

**Set `rebound_time` to 0 for a load that has no rebound,** as the example does for the car. A
rebound is the extra that a load draws just after it's resumed, as a heat pump does to catch up. By
default the limiter allows 5 minutes for one, and can't measure any load's draw in that time. In
the owner's noisy simulated houses, 132 windows went over the cap with the default, and 44 with 0.
With the default, a 7000 W car once stayed learned as 8667 W for over two days.

The example leaves one more setting at its default. `smoothing` is the time that the limiter
averages the meter's rate over, which is 30 seconds. It's also how long a switch is watched to
measure it. A longer one suits a meter that counts few units in that time, but follows a change in
use more slowly. core/settings.stet describes each field of `Settings` and `Load`.

| Call | What it does |
|-|-|
| `Limiter.new(settings, loads, at, total)` | It starts from a first reading. Add `used_so_far` if you know what the open window has used. |
| `update(at, total)` | It takes a reading, and returns orders, warnings, the projection and the windows that have ended. Add `idle` to name the loads that are idle, and `is_vouched: true` to accept a reading after an outage. |
| `loads()` | It returns the loads with their state and what's been learned, for you to save. |
| `set_cap(cap, margin)` | It changes the cap and the margin. |
| `reset_counter(total)` | It carries on after the meter was reset or replaced. |

To watch a simulated evening in a house, run `stet run demo/main.stet` in this folder.

### How it decides
"Other use" is whatever the meter shows beyond the loads that you list.
- **Projecting.** Other use is expected to go on at its recent rate. The limiter aims for the cap
  less the margin, so size the margin for the largest surprise late in a window.
- **Pausing.** Lower priority numbers go first. A load runs until the last reading at which pausing
  it is enough to spare every higher load.
- **Resuming.** A load comes back when there's room for its minimum on time and its rebound, in this
  window and each later one that they reach. If its run will fit later, even if only across a
  window's end, that's its turn, and lower loads leave it the room. If it can never fit, they don't
  wait for it. After any order, resumes wait for that load's `delay` and `smoothing`, so that it can
  be measured. Only a load that has had its `max_pause` comes back regardless.
- **Learning.** A load's `draw` starts as your guess, and is measured by how the meter answers a
  pause, or just after a rebound while it's still a guess. Its `rebound` is measured as the average
  extra draw over the `rebound_time` after a resume.

### Idle loads
A load is idle if it would draw nothing even if it were allowed to run, like a car that's unplugged.
List those with every reading, since any load that isn't listed is awake. A name that no load has
refuses the reading with `unknown_load`. Set `is_idle` for a load that starts so, as `loads()` does.

List a paused load only if you know that it wouldn't draw. A charger that shows 0 W because it's
paused isn't idle. If it's listed, lower loads take its room, and it isn't measured.

An idle load counts for nothing in the projection and the warning, and isn't measured. But it can
wake at any moment, so it gets the orders that it would if it woke now. While it may run, room is
kept for what it would use before a pause could stop it.

### A longest pause
A load that doesn't fit stays paused for as long as the peak lasts. If that would cost more than the
peak, give it a `max_pause`:

```stet
Load { name: "freezer", priority: 3, draw: 300.0, min_on: 10m, max_pause: 45m }
```
It's resumed at the first accepted reading at which it has been paused for that long, even if it's
idle or there's no room. The time runs from each order to pause it. For a load that starts paused it
runs from `since`, or else from the start, and `loads()` carries it across a restart. The resume is
an ordinary one, so the load can be paused again after its `min_on`. `new` refuses a `max_pause`
that's shorter than a window.

Room is kept for that forced run beforehand, so other loads may be paused sooner, even higher ones.
If it will break the cap all the same, the early warning says so. `projected` counts it once it's
ordered.

### After a restart
Save what `loads()` returns whenever it changes, and pass it to `new` after a restart. The loads
carry their guesses and finished measurements in `learned`, so save every field, and don't round the
rates. A measurement finishes some time after its order, so look for a change after every reading,
and not only after those with orders.

To overrule what's been learned, change a saved load's `draw` or `rebound`. Both are then fresh
guesses, and its measurements are dropped.

### After an outage
With `max_gap` set, a reading that comes more than that after the last accepted one is refused with
`gap_too_long`, unless there's another reason to refuse it. If the clock was only wrong for a
moment, the next true reading is accepted as usual. But after a real outage all are refused, and
there are no orders, until you step in:

1. Check that the clock is right.
2. Check whether the meter was reset or replaced. If so, call `reset_counter`, or the reset may be
   counted as a wrap.
3. Pass one reading as `limiter.update(at, total, is_vouched: true)`. That waives `max_gap` for that
   reading, and nothing else. It closes every window of the outage, and no unit is lost.

Don't vouch for a reading just because it was refused, since that's the same as having no `max_gap`.

If a reset falls in a gap that's longer than `interval`, the limiter no longer knows other use. So
nothing is measured, and only a `max_pause` resumes a load, until later readings have shown it. That
takes one reading if they're at least `smoothing` apart, and up to five times `smoothing` if they're
closer. Pauses don't wait.

## Limits
The figures here are from simulated buildings, with quarter hours, a cap of 2500 Wh and a margin of
100 Wh.

### What it takes on trust
- **Every order has to be carried out.** Orders only come with readings, so decide what your loads
  should do if the meter goes silent.
- **The times have to be true.** One that's ahead is accepted if it's within `max_gap`, if there's
  no `max_gap`, or if it's given to `new`. True readings are then refused as out of order until the
  clock has caught up. Until then there are no orders, and units go to the wrong windows. Start
  again from a true time.
- **So does each load's `since`.** A load that was switched while the clock was a year ahead stays
  as it is for that year, whatever its `max_pause`, even after a restart with the true time. Correct
  its saved `since` too.
- **A total that goes down may be counted as a wrap.** With `counter_max` set, a reset that you
  don't report is taken for a wrap, unless `max_rate` or `max_gap` refuses it. It gets past them if
  the counter was within about `max_rate` times `max_gap` of `counter_max`, or anywhere below it if
  there's no `max_rate`. Without `max_gap`, `max_rate` only refuses it until enough time has passed
  for a wrap to explain it.
- **A wrapping counter has to be read before it has gone all the way around,** or a whole turn of it
  is missed.
- **Idle loads have to be listed.** It can't tell them from the meter, so it counts on a pause that
  saves nothing. A higher load can then be paused too late, and the cap missed with little warning.
  A change that's undone between two readings looks like other use.

### Starts, resets and outages
- **Use before a start is only assumed.** Without `used_so_far`, the first window is taken to have
  kept to the allowed pace until the start or restart. That steers the orders but isn't counted, so
  the window can go over the cap with no warning.
- **`set_cap` doesn't revise that assumption.** Lowering the cap in the first window can cause a
  needless pause or a false warning.
- **A reset loses what the old counter added after its last reading.** Those units are neither
  counted nor allowed for. Losing 59 seconds' worth let a window use 2580 Wh with no warning.
- **After an outage, loads are resumed by its average use,** unless the meter was reset in it. If
  use was low for most of the outage and is high now, a load may come back with no room. That took a
  window to 3250 Wh. Restarting from `loads()`, in place of vouching, keeps the load off.

### Wrong guesses
- **A high guess can cost the cap until it's measured,** since the pause comes too late. A 4800 W
  car that was guessed at 9600 W took a window to 2680 Wh.
- **So can a low guess,** since the load is resumed for a minimum on time that doesn't fit. A 7200 W
  load that was guessed at 3000 W took a window to 2850 Wh.
- **A low guess can come back.** If a single measurement says that a load is too large to fit, it's
  judged by its guess again after 24 hours of pause, even if the measurement was right. A 7200 W
  load that was guessed at 2000 W was tried on two days, and those windows used 3180 and 2820 Wh.
- **Runs that end within `rebound_time` don't correct a `draw`.** A wrong guess then looks just like
  a rebound, and is learned as one. It takes `smoothing` and a reading beyond that time to measure
  the draw.
- **No `draw` is measured during any load's rebound,** since that may be uneven. With readings
  closer together than `smoothing`, this lasts for up to five times `smoothing` after it. So where
  rebounds keep overlapping, a wrong guess can stay.
- **An order isn't measured just after a start,** or just after a reset in an outage.
- **Changing just a saved `draw` keeps the saved `rebound`,** which may have been making up for the
  wrong draw. `new` refuses the load if the two add up to less than 0, so correct both.

### What the meter can show
- **The meter has to show a load well.** Rounding can put a measurement out by two units in
  `smoothing`, which is 240 W with whole watt-hours and the default, and by more if a run or a pause
  is about that short. For 5%, a load should use at least 40 units in that time. It also has to
  stand out from the changes in other use.
- **Loads that are always switched together can't be told apart,** so keep their guesses in
  proportion.
- **An uneven rebound looks like a change in other use while it lasts,** so leave a margin for it. A
  run that ends early measures just the part of the rebound that it had.

### Loads that wait
- **Equal loads don't take turns.** The one that's listed first always gives way, and may get no
  time at all.
- **A load that only just fits may get no turn,** if it fits by less than the meter's rounding.
- **Room that's kept for an idle load may go unused.** A long `min_on` or `delay` keeps a lot of it
  from other loads.
- **Room is kept for a forced run even if it never comes,** and that comes before every priority. A
  running pump that has a `max_pause`, and is never paused, can keep a higher load off for good,
  though both would fit.
- **A string of forced resumes holds up all the others, even with room for everything.** Each one
  starts a new wait to be measured. With thirty loads that were forced on two minutes apart, the
  highest load came back after 63 minutes, and not after 3. This is a known bug.

### Longest pauses
- **A pause can overrun.** It can last an `interval` longer than its `max_pause`, or for as long as
  readings are missing or refused.
- **`min_off` comes first.** If that's the longer of the two, the load is accepted, and is resumed
  when it's over.
- **Only `min_on` keeps a forced run going.** With none, the load can be paused again at the next
  reading, which may be too soon to be of use.
- **Forced runs can fall together.** No pause or resume is moved to steer one into a window with
  more room. Two of 4800 W in the same window took it to 3100 Wh.

## What's proved
The compiler has proved the rules below. They hold whatever the readings are, vouched for or not,
whichever loads are listed as idle, and however wrong the estimates. They're about the orders, times
and totals that pass through the limiter, so "What it takes on trust" applies to them too.

Keeping under the cap isn't among them, and nor are the early warning or resuming a load when
there's room. A limiter that never paused anything would meet every rule here.

**Orders**
- No load is ordered to switch before it has had its minimum on or off time.
- No accepted reading leaves a load paused that has had its `max_pause`, unless it's still in its
  minimum off time.
- By the time that a load is paused, each one of lower priority is paused too, unless it's still in
  its minimum on time. The same report may go on to resume one that has had its `max_pause`.
- A report has at most one order for each load. Pauses come first, from the lowest priority up, and
  then resumes, from the highest down. Of equal loads, the one listed first counts as lower.
- `new` never refuses the loads that `loads()` returns, unless the window has been made longer than
  a `max_pause`. It gives each the rank, state, minimum times and `max_pause` that it had. So those
  times hold across a restart, if you saved after the last order.

**Restarts**
- A restart from `loads()` gives each load the rates, guesses and finished measurements that it had.
- A load whose saved `draw` or `rebound` was changed, or that has no `learned`, starts with just the
  rates that it's given, as guesses.

**Idle loads**
- After a reading that's accepted, the idle loads are just those that it listed. `loads()` says
  which they are, and a restart keeps that.
- A load gains no measurement at a reading that lists it, and loses none. The rest of what keeps
  idle time out of a measurement is only tested.

**Units**
- The units in the closed windows and the open one add up to exactly what the counter has advanced,
  wraps included, plus any `used_so_far`. Windows close in order, each once, with none skipped.
- The units between two readings go to each window in proportion to its part of that time, rounded
  up or down, however long the gap.
- A window whose count is over the cap gets a warning, in each report while it's open and in the one
  that closes it.

**Refusals**
- A reading is refused exactly when one of these holds:
  1. It isn't later than the last accepted one, or the counter can't have shown it, or it breaks
     `max_rate`, or it would overflow the open window's count.
  2. It comes after more than `max_gap`, and isn't vouched for.
  3. It lists a name that no load has.
- Those reasons are given in that order. So it's `gap_too_long` exactly when the gap is the first
  that holds, and `unknown_load`, with the first such name, exactly when nothing else is wrong.
- With `max_gap` set, a reading that isn't vouched for moves the limiter's time on by at most that.
  With `max_rate` too, it adds no more units than that rate allows in `max_gap`, rounded up.
- If use stays within `max_rate`, and each total is the one at the time that you give, no reading
  breaks it, though the meter shows only whole units.
- `new` refuses just a setting or load that's out of range, a `max_pause` that's shorter than the
  window, a repeated name, a total above `counter_max`, a negative `used_so_far`, or a window that
  would start before the earliest Moment.
- `set_cap` refuses just a margin that isn't from 0 to the cap, and `reset_counter` just a total
  above `counter_max`.
- A call that's refused changes nothing. No call panics, short of running out of memory.

## What's only tested
Everything that rests on estimates is only tested, and that includes the cap itself. The package
hasn't been tried on a real meter.

**The cap, the orders and the warnings** are tested on generated buildings, where other use is
steady and the loads are as described. Readings there come unevenly, but at most `interval` apart,
and there's mostly no margin.
- Each window ends within the cap less the margin, or else as low as any orders could have kept it.
- No load is paused that could safely have waited another `interval`, at no cost to a higher load or
  to room that has to be kept.
- With room for everything, nothing is paused, and each load comes back at its first chance.
- There's a warning whenever the cap can no longer be met, and none while it surely can.
- The projection is right to within a unit, plus any that were counted in the window from before its
  start.

Those buildings include loads with longest pauses, whose forced runs are taken as they fell. They
also include loads that go idle or wake once a reading has shown other use, and are listed truly.
Until the readings after a start cover `smoothing`, resumes wait, and so may a pause or a warning
that turns on a single unit.

Some conditions are tested less. With delays of up to three windows, nothing checks that a pause
comes as late as it could. With several loads going idle or waking between the same two readings,
only the cap is checked. Through a restart, generated buildings check only the projection and the
wait before a resume.

**Turns** are tested with true, awake loads and no longest pauses. The highest load goes on getting
runs beside lower ones if it does alone. With even readings, one that gets none changes nothing for
the others. A middle load has no such test, since its chances also depend on when the higher ones
happen to run.

**Learning** is tested on generated buildings with up to three loads and steady other use.
- A truly described load keeps its draw to within 5%, whatever shape its rebound has, through
  restarts, outages and resets, and however soon after a start it's paused. A lone load keeps it too
  while its rebound is being learned.
- A lone load that keeps being switched is learned, from any guess. If all its runs end within
  `rebound_time`, only the sum of its `draw` and `rebound` is.
- A wrong guess moves the measurement of the next load to be paused by a tenth at most.
- A load that one bad measurement made too large is tried again 24 hours after its pause, whenever
  the restarts come.
- A load that's paused soon after it wakes is measured well or not at all. If readings are closer
  together than `smoothing`, a hundredth of the error in its guess can get through.

**Odd readings** are generated too. Those that come very soon after a start cause no needless order
or warning. A counter's reset doesn't move the projected rate or what's been learned, and after one
in an outage, no load is resumed or measured by the use from before it. An idle load gets just the
order that it would if it woke at that reading. `max_gap` changes no report but those that it
refuses.

**The rest has only fixed examples.** That goes for changes in other use, and for learning rebounds
or several loads at once, which also have one noisy simulated day. It goes too for which
measurements an idle load spoils, and for the reason that a refusal gives, other than the gap or an
unknown name.

To check it all yourself, run `stet prove --thorough` and `stet test --thorough` in this folder.
