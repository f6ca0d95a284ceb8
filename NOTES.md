# Notes

## Rules that must always hold
README.md's limits say where the package is known to fall short of rules 5 and 7.

**Orders**

1. No load is switched before it has had its minimum on or off time, even to save the cap, and
   whatever loads are listed as idle.
2. A load is paused only after every eligible load of lower priority: each one that's running, idle
   or not, and has had its minimum on time. So it can be paused while a lower one is still held on.
3. No accepted reading leaves a load paused that has had its `max_pause`, whatever restarts came in
   between. Only rule 1 comes before this.

**The cap**

4. If use goes as projected and pausing can keep a window under the cap, it stays under. The
   exception is just after a start, when a pause that turns on a single unit waits. It comes at most
   `smoothing` and an `interval` after the start, and the margin has to cover that. Pausing can't
   stop a run that a `max_pause` forces, so the other loads make room for it beforehand. Nor does a
   load's waking take a window past the cap less the margin, if pausing could have prevented it,
   once other use is known and steady, with true draws, true lists and readings within `interval`.
5. No load is paused while it could wait for the next reading at no cost to a higher one, and none
   is left paused once there's room for everything. The exception is a load whose `delay` is longer
   than a window, which may be paused sooner than it had to be. Room that's kept for an idle load,
   a forced run or a higher load's turn isn't spare, and a pause that's needed to keep it isn't too
   soon.
6. When the cap can no longer be met, I'm warned. Just after a start, a warning that turns on a
   single unit waits, as the pause in rule 4 does.
7. With steady other use and true, awake loads, lower ones never keep a higher one paused for good,
   unless their longest pauses force that. Room that's kept for a forced run comes first, even if
   the run never comes.

**Readings**

8. Each metered unit is counted in exactly one window, even when the counter wraps around, and
   whatever loads are listed as idle.
9. A reading that's refused changes nothing, not even which loads are idle.
10. With `max_gap` set, no reading after a longer gap is accepted unless I vouch for it. That waives
    no other rule.

**Learning**

11. A restart loses no finished measurement, and never turns one into a guess.
12. Nothing that's learned of a load comes from a time when it was idle.
13. With steady other use, a truly described load that the meter shows well keeps its draw to within
    5%, however uneven its rebound, through starts, outages and resets.

## Other rules
These are the ones that neither SPEC.md nor README.md gives.

### Readings and windows
- A reading exactly on a boundary belongs to the window that it ends. Without one there, the
  biller's own split of the units can differ from the limiter's.
- If a load is known to have drawn more after a boundary than before it, the new window's orders,
  projection and early warning allow for that, but its count doesn't. A load that woke drew its
  units last. If several went idle or woke there, the window allows for the most that each could
  have drawn in it, up to what they drew together.
- A reading breaks `max_rate` if it has more units than that rate allows in its time, rounded up.
- The first gap runs from the reading that's given to `new`, and `reset_counter` restarts no gap.
- The reading after a `reset_counter` ends any measurement. It leaves the rates as they were, unless
  the one before did too, and then no `draw` is measured against it. If a meter clears whenever it's
  read, pass in a running sum instead.
- After a reset in an outage, other use is known again once the rates from before it count for a
  hundredth at most. A reading doesn't help with that if it follows another reset, or has a running
  load go idle or wake.

### Starts and restarts
- A meter counts whole units, so a rate is uncertain until the readings since a start cover
  `smoothing`. Until then no order is measured, and pauses and the early warning go by one unit less
  than was counted. `projected` goes by what was counted.
- A load whose `since` isn't given starts its minimum time at the first reading.
- Without `started`, a running load's rebound is timed from its `since`, and a paused one is taken
  to draw its steady rate until its `delay` is over. For these, and for the 24 hours before a guess
  is tried again, a `since` in the future counts as now.
- A measurement that's under way is lost in a restart. Only a load's latest run is saved, so if its
  `delay` is longer than its `max_pause`, an earlier one may look like other use.

### Pausing and resuming
- The margin isn't spent to spare a load. A small surprise late in a window can pause a higher one.
- A plan only takes it that readings are at most `interval` apart, so a load that's held on is
  expected to run a whole interval past its minimum. With even readings, that can pause a higher
  load a little sooner than it turns out to have needed.
- The windows after the next are planned as one, as if all their runs fell together. So a load whose
  `delay` and an `interval` reach them may be paused sooner than it had to be. A load that would
  still be in its rebound or slow start there is judged by its higher rate.
- Pauses never wait for an earlier order to be measured.
- A window that's already over the cap is still kept as low as it can be.

### Turns
- A lower load is resumed ahead of a higher one only if that's in its minimum off time, when its
  room is kept for it, or has no turn. A turn has to be in this window or the next.
- Running loads are paused to keep a higher one's turn. That's the next window's first reading if
  that will do, and otherwise the soonest.
- For a turn, readings are expected at the pace that they've been coming. If that has changed by
  over a twentieth within the last window, one may come at any moment. Late readings don't count for
  this. Other use that only moves by the meter's rounding is averaged over a window.
- If the readings keep an exact pace that doesn't divide the window, a load has a turn if they'll
  ever reach it, though that may be hours away. Lower loads wait for it all that time.
- If a load would have a turn but for lower ones that are held on, others may go on running. But
  none is resumed for a run that would last beyond the next window.

### Idle loads
- A load that's listed twice counts once, and one that was saved without `is_idle` is awake.
- At the first reading after a start, the list is taken to have held since the start.
- A running load that has gone idle or woken did so at some time since the last accepted reading.
  Other use is taken to have stayed as it was, so far as some such time explains the units. A paused
  load counts as running until its `delay` is over.
- The room that's kept for an idle load is for the rest of its minimum on time, an `interval` and
  its `delay`. No more than that is kept from the loads below it. Once its pause has taken effect,
  none is kept except for a forced run, and no lower load waits for its turn or for `smoothing`.
- Going idle or waking starts no minimum time and no rebound. A load that wakes soon after a resume
  has what's left of that resume's rebound.

### Longest pauses
- A `max_pause` runs from the order whatever the load's `delay`, and from a `since` even if that's
  in the future.
- The room that's kept for a forced run is for its minimum on time and an `interval`, with its
  rebound, starting at the worst time that a reading could bring it. That room never keeps the load
  itself from coming back sooner.
- In the windows after the open one, room is also kept for the forced run that could follow a load's
  next pause, as if that pause came at the worst time. Beyond the next window, a forced run counts
  if it could start in a window that any load's `delay` and shortest run would reach from now.
- The early warning counts only an awake load's forced run, and as if readings came evenly.

### Learning
- A learned rate is the median of its last five measurements. None is taken if other use was moving
  just before, or if the next switch comes too soon, or if another load that's still partly a guess
  has just been switched, or if a gap in the readings runs past the measurement's end.
- The 24 hours before a guess is tried again run from when the load's pause shows on the meter.
- No order is moved so that a load can be measured alone. Loads that are switched together share a
  measurement in proportion to their sizes, so one that's guessed at 0 gets none of it.
- A resume measures the rate during the rebound, and that never moves `draw`.
- Only an awake load's rebound keeps a `draw` from being measured. It does so until readings with it
  in them count for a hundredth of the averaged rates at most.
- A pause during a rebound measures the rebound, but only if nothing else has yet. Once it has been
  measured, a resume isn't while a `draw` that's still a guess counts for over a hundredth of the
  averaged rates.
- A `draw` that's measured just after the rebound is measured for `smoothing`, against other use as
  it was before the resume. If another order cuts that short, it only moves the guess, by what the
  meter's rounding can't explain. For this, a pause counts from when it shows on the meter.
- A load isn't measured if it's idle at its order, or at any reading until that measurement ends.
  Awake loads that were switched along with an idle one get the whole measurement. If it only went
  idle once it was paused, the meter did answer its pause, so they get just their shares.
- When a running load goes idle or wakes, any measurement under way is dropped, and none starts at
  that reading. At the first reading, that goes only for a load that started as idle and has woken.
  Nor does one start while the time in which a switched load woke counts for over a hundredth of
  the averaged rates. That ends with the next reading, unless it comes sooner than `smoothing`.
- Any change to a saved `draw` or `rebound`, however small, drops the load's measurements. A change
  to any other field keeps them.
