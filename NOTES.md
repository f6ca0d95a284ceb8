# Notes

## Open questions
- **How late is "as late as its margin allows" when there are several loads?** The very latest plan
  would pause nothing until it had to pause everything, which makes priorities pointless. So each
  load waits as long as it can without costing a load of higher priority any running time.
- **May a plan count on even readings?** It doesn't: it only takes it that they're at most
  `interval` apart. So a load that's held on is expected to run a whole interval past its minimum.
  With even readings, that can pause a higher load a little sooner than it turns out to have needed.
- **Which loads are "eligible"?** Here, those that are running and have had their minimum on time.
  So a load can be paused while one of lower priority is still held on by its minimum.
- **Whose are the units between two readings on either side of a window's end?** The meter doesn't
  say, so they're split in proportion to time. The biller's own split can differ, unless there's a
  reading at the boundary. If a load is known to have drawn more after the boundary than before it,
  the new window's orders, projection and early warning allow for that, but its count doesn't.
- **May a load stay paused for good?** One that never fits does. But if that rests on a single
  measurement, it's judged by its guess again after 24 hours, at some risk to that window's cap. A
  restart in that time makes the measurement the guess, and the load is then never tried again. The
  alternative is to try every such load once a day, even one that really breaks the cap.
- **Should a plan count on a load that may be idle?** It does. An unplugged 7 kW car hides as much
  other use, so a higher load can be paused too late for the cap. The alternatives are to pause
  early to find out, or to let the caller say which loads are idle.
- **Should loads be switched one at a time, so that each can be measured?** They aren't, since that
  would make pauses early and resumes late. Loads that always go together keep the proportions of
  their guesses, and one that's guessed at 0 stays there.
- **Should a reading that was refused as too fast be accepted later?** It is, since the limiter
  keeps nothing of a refusal. If a counter is reset and nobody calls `reset_counter`, there are no
  orders for hours, and then it's counted as a wrap. The alternative is to refuse all until that
  call.
- **Should a time far in the future be refused?** It isn't, since it may be a real gap. After a
  wrong one, true readings are refused as out of order, and a load that was switched at it is held
  until then, even across a restart. The alternative is a setting for the longest gap.
- **Should a load be paused on the first few units after a start?** It isn't, if one unit less would
  leave room, since a lone unit in 50 ms looks like 72 kW. If the pause was needed after all, it
  comes at most `smoothing` and an `interval` after the start, and the margin has to cover that.

## Rules that must always hold
1. No load is switched before it has had its minimum on or off time, even to save the cap.
2. A load is paused only after every eligible load of lower priority.
3. Each metered unit is counted in exactly one window, even when the counter wraps around.
4. If use goes as projected and pausing can keep a window under the cap, it stays under.
5. No load is paused while it could wait for the next reading at no cost to a higher one, and none
   is left paused once there's room for everything.
6. When the cap can no longer be met, I'm warned.
7. A reading that's refused changes nothing.

## Other rules
- A reading exactly on a boundary belongs to the window that it ends.
- A reading breaks `max_rate` if it has more units than that rate allows in its time, rounded up.
- Among loads of equal priority, the one listed first is paused first and resumed last.
- A load whose `since` isn't given starts its minimum time at the first reading.
- The first window's use before the first reading is assumed to have kept to the allowed pace,
  unless it's given. That guess steers the orders, but is never counted as used.
- The margin isn't spent to spare a load. A small surprise late in a window can pause a higher one.
- A window that's already over the cap is still kept as low as it can be.
- Loads resume from the highest priority down. A lower one may go first only if the higher one is
  in its minimum off time, when its room is kept for it, or wouldn't fit even in a fresh window.
- A load isn't resumed if its minimum on time would break any later window. Beyond the next window,
  a load that would still be in its rebound or slow start is judged by its higher rate.
- The windows after the next are planned as one, as if all their runs fell together. So a load whose
  `delay` reaches them may be paused sooner than it had to be.
- A meter counts whole units, so a rate is uncertain until the readings since a start cover
  `smoothing`. Until then nothing is resumed, and pauses and the early warning go by one unit less
  than was counted. `projected` goes by what was counted.
- After any order, resumes wait for `smoothing` plus the load's `delay`, so that it can be measured.
  Pauses never wait for that.
- A learned rate is the median of its last five measurements. Loads that are switched together share
  a measurement in proportion to their sizes. None is taken if other use was moving just before, or
  if the next switch comes too soon, or if another load that's still partly a guess has just been
  switched, or if a gap in the readings runs past the measurement's end.
- A pause during a rebound measures the rebound, but only if nothing else has yet.
- The reading after a `reset_counter` ends any measurement. It leaves the rates as they were, unless
  the one before did too. If a meter clears whenever it's read, pass in a running sum instead.
- A restart keeps the learned rates only as guesses, which the next measurement replaces.
- Without `started`, a running load's rebound is timed from its `since`, and a paused one is taken
  to draw its steady rate until its `delay` is over. For these, a `since` in the future counts as
  now.
