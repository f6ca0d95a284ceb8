# Notes

## Rules that must always hold
1. No load is switched before it has had its minimum on or off time, even to save the cap.
2. A load is paused only after every eligible load of lower priority: each one that's running and
   has had its minimum on time. So it can be paused while a lower one is still held on.
3. Each metered unit is counted in exactly one window, even when the counter wraps around.
4. If use goes as projected and pausing can keep a window under the cap, it stays under. The
   exception is just after a start, when a pause that turns on a single unit waits. It comes at most
   `smoothing` and an `interval` after the start, and the margin has to cover that. Pausing can't
   stop a run that a `max_pause` forces, so the other loads make room for it beforehand.
5. No load is paused while it could wait for the next reading at no cost to a higher one, and none
   is left paused once there's room for everything. The exception is a load whose `delay` is longer
   than a window, which may be paused sooner than it had to be. Room that's kept for an idle load,
   a forced run or a higher load's turn isn't spare, and a pause that's needed to keep it isn't too
   soon.
6. When the cap can no longer be met, I'm warned. Just after a start, a warning that turns on a
   single unit waits, as the pause in rule 4 does.
7. A reading that's refused changes nothing, not even which loads are idle.
8. A restart loses no finished measurement, and never turns one into a guess.
9. With `max_gap` set, no reading after a longer gap is accepted unless I vouch for it. That waives
   no other rule.
10. Nothing that's learned of a load comes from a time when it was idle.
11. Once other use is known and steady, with true draws, true lists and readings within the
    `interval`, no waking takes a window past the cap less the margin, if pausing could have
    prevented it.
12. Rules 1 to 3 hold whatever loads are listed as idle.
13. No accepted reading leaves a load paused that has had its `max_pause`, whatever restarts came in
    between. Only rule 1 comes before this.
14. If no load has a `max_pause`, nothing about it changes any report.
15. With steady other use, a truly described load that the meter shows well keeps its draw to within
    5%, however uneven its rebound, through starts, outages and resets.
16. With steady other use and true, awake loads, lower ones never keep a higher one paused for good,
    unless their longest pauses force that. Room that's kept for a forced run comes first, even if
    the run never comes.

## Other rules
- A reading exactly on a boundary belongs to the window that it ends.
- The units between two readings on either side of a window's end are split in proportion to time.
  The biller's own split can differ, unless there's a reading at the boundary. If a load is known to
  have drawn more after the boundary than before it, the new window's orders, projection and early
  warning allow for that, but its count doesn't.
- A reading breaks `max_rate` if it has more units than that rate allows in its time, rounded up.
- A gap runs from the last accepted reading, or the one given to `new`, and `reset_counter` doesn't
  restart it. Exactly `max_gap` is accepted. Any other reason to refuse a reading is given first,
  except an unknown name among the idle loads. That comes last, and gives the first such name.
- Without `max_gap`, a reading that was refused as too fast is accepted once enough time has passed,
  and so is a time far in the future. A load that was switched at such a time is held until then,
  even across a restart.
- Among loads of equal priority, the one listed first is paused first and resumed last.
- A load whose `since` isn't given starts its minimum time at the first reading.
- The first window's use before the first reading is assumed to have kept to the allowed pace,
  unless it's given. That guess steers the orders, but is never counted as used.
- Each load waits as long as it can without costing a load of higher priority any running time.
- A plan only takes it that readings are at most `interval` apart, so a load that's held on is
  expected to run a whole interval past its minimum. With even readings, that can pause a higher
  load a little sooner than it turns out to have needed.
- A plan counts on any load that isn't listed as idle. An unplugged 7 kW car that's left off the
  list hides as much other use, so a higher load can be paused too late for the cap.
- A load that's listed twice counts once, and one that was saved without `is_idle` is awake.
- An idle load uses nothing, in the projection and in the early warning.
- A running load that has gone idle or woken did so at some time since the last accepted reading.
  Other use is taken to have stayed as it was, so far as some such time explains the units. A paused
  load counts as running until its `delay` is over.
- At the first reading after a start, the list is taken to have held since the start.
- If a load wakes between the readings on either side of a boundary, its units are known to have
  come last. If several loads change there, the new window allows for the most that each could have
  drawn in it, up to what they drew together.
- Room is kept for what each idle load that may run would use if it woke just after the reading:
  for the rest of its minimum on time, an `interval` and its `delay`. No more than that is kept from
  the loads below it.
- An idle load is paused and resumed just when it would be if it woke now. Once its pause has taken
  effect, no room is kept for it while it's idle, except for a forced run, and no lower load waits
  for it.
- Going idle or waking starts no minimum time and no rebound. A load that wakes soon after a resume
  has what's left of that resume's rebound.
- A `max_pause` runs from the order to pause, whatever the load's `delay`. For a load that starts
  paused it runs from `since`, even one in the future, or else from the start.
- A forced resume waits for nothing but `min_off`: not for room, a higher load or `smoothing`. So
  the rules below on when a load is resumed are about the other resumes.
- A report can pause a higher load and then force a lower one back on. The lower one wasn't running
  at that pause, so rule 2 holds.
- Room is kept for a forced run, ahead of every priority: for its minimum on time and an `interval`,
  with its rebound, starting at the worst time that a reading could bring it. That room never keeps
  the load itself from coming back sooner.
- In the windows after the open one, room is also kept for the forced run that could follow a load's
  next pause, as if that pause came at the worst time.
- No pause or resume is moved so that a forced run falls in a window that has more room.
- The early warning counts an awake load's forced run, as if readings came evenly. `projected`
  counts it only once the load has been resumed.
- The margin isn't spent to spare a load. A small surprise late in a window can pause a higher one.
- A window that's already over the cap is still kept as low as it can be.
- Loads resume from the highest priority down. A lower one may go first only if the higher one is
  in its minimum off time, when its room is kept for it, or has no turn. A turn is a reading in this
  window or the next at which its shortest run would fit, even across a boundary.
- For a turn, readings are expected at the pace that they've been coming. If that has changed by
  over a twentieth within the last window, one may come at any moment. Late readings don't count for
  this.
- If the readings keep an exact pace that doesn't divide the window, a load has a turn if they'll
  ever reach it, though that may be hours away. Lower loads wait for it all that time.
- For a turn, other use that only moves by the meter's rounding is averaged over a window.
- Running loads are paused to keep a higher one's turn. That's the next window's first reading if
  that will do, and otherwise the soonest.
- If a load would have a turn but for lower ones that are held on, others may go on running. But
  none is resumed for a run that would last beyond the next window.
- A load isn't resumed if its minimum on time would break any later window. Beyond the next window,
  a load that would still be in its rebound or slow start is judged by its higher rate.
- A load that never fits stays paused, unless it has a `max_pause`. But if that rests on a single
  measurement, it's judged by its guess again 24 hours after its pause shows on the meter, at some
  risk to that window's cap.
- The windows after the next are planned as one, as if all their runs fell together. So a load whose
  `delay` and an `interval` reach them may be paused sooner than it had to be. A forced run counts
  there if it could start in a window that any load's `delay` and shortest run would reach from now.
- A meter counts whole units, so a rate is uncertain until the readings since a start cover
  `smoothing`. Until then nothing is resumed, and pauses and the early warning go by one unit less
  than was counted. `projected` goes by what was counted.
- After any order, resumes wait for `smoothing` plus the load's `delay`, so that it can be measured.
  Pauses never wait for that, and nor does a load below an idle one whose pause has taken effect.
- A learned rate is the median of its last five measurements. None is taken if other use was moving
  just before, or if the next switch comes too soon, or if another load that's still partly a guess
  has just been switched, or if a gap in the readings runs past the measurement's end.
- No `draw` is measured while any awake load is in its `rebound_time`, or while readings with that
  in them count for over a hundredth of the averaged rates.
- No order that comes before the readings since a start cover `smoothing` is measured.
- No order is moved so that a load can be measured alone. Loads that are switched together share a
  measurement in proportion to their sizes. So those that always go together keep the proportions of
  their guesses, and one that's guessed at 0 stays there.
- A load isn't measured if it's idle at its order, or at any reading until that measurement ends.
  Awake loads that were switched along with an idle one get the whole measurement. If it only went
  idle once it was paused, the meter did answer its pause, so they get just their shares.
- When a running load goes idle or wakes, any measurement under way is dropped, and none starts at
  that reading. At the first reading, that goes only for a load that started as idle and has woken.
  Nor does one start while the time in which a switched load woke counts for over a hundredth of
  the averaged rates. That ends with the next reading, unless it comes sooner than `smoothing`.
- Runs that end within `rebound_time` don't correct a `draw`. The difference is learned as `rebound`.
- A pause during a rebound measures the rebound, but only if nothing else has yet.
- A resume measures the rate during the rebound, or as much of that as the run lasts, and that never
  moves `draw`. If `draw` is still a guess, the `smoothing` after the rebound measures it, against
  other use as it was before the resume. If another order cuts that short, it only moves the guess,
  by what the meter's rounding can't explain. One during the rebound leaves the guess as it is. For
  this, a pause counts from when it shows on the meter.
- Once a rebound has been measured, its load's resume isn't while a `draw` that's still a guess
  counts for over a hundredth of the averaged rates.
- The reading after a `reset_counter` ends any measurement. It leaves the rates as they were, unless
  the one before did too, and then no `draw` is measured against it. If a meter clears whenever it's
  read, pass in a running sum instead.
- If a reset falls in a gap that's longer than `interval`, nothing is measured and only a
  `max_pause` resumes a load, until the rates from before it count for a hundredth at most. That's
  the next reading, unless it comes sooner than `smoothing`, follows another reset, or has a running
  load go idle or wake. Pauses don't wait.
- A restart from `loads()` keeps each load's guesses and finished measurements, and the 24 hours
  still run from its pause. A measurement that's under way is lost. Only a load's latest run is
  saved, so if its `delay` is longer than its `max_pause`, an earlier one may look like other use.
- If a saved load's `draw` or `rebound` is changed, by however little, both are fresh guesses and
  its measurements are dropped. A change to any other field keeps them. A load without `learned`,
  such as one that's written by hand, is all guess.
- Without `started`, a running load's rebound is timed from its `since`, and a paused one is taken
  to draw its steady rate until its `delay` is over. For these, and for the 24 hours, a `since` in
  the future counts as now.
