# Reviews

## 2027-01-08, of commit b4c6939
I found three bugs. Unless a case says otherwise, windows are 15 minutes, the cap is 2500 Wh, the
margin 100 and the interval one minute. The limiter starts at minute 0, on a boundary, and is read
each minute. Loads are guessed rightly, have no rebound or delay, and obey every order.

### Bugs
**1. A lower load takes a higher one's room for good. With a `max_pause`, that breaks the cap.**
- Input: other use is a steady 7200 W. A heater has priority 2, 4800 W and a `min_on` of 10 minutes,
  and was paused at minute -6. A car has priority 1, 4800 W and no minimum times, and was paused two
  hours before the start. Run for 24 hours, with and without a `max_pause` of 20 minutes on the
  heater.
- Right answer: the car stays paused, and the heater runs as it does with no car: from minute 8 to
  22, from 38 to 52 and so on. That's 672 minutes a day, and every window ends at 2360, with or
  without the `max_pause`. NOTES.md says that a load waits rather than cost a higher one any running
  time, and rule 4 that a window stays under the cap if pausing can keep it there.
- What it did, with no `max_pause`: the car ran for 672 minutes and the heater for none, with no
  warning. If both start running, the heater gets 6 minutes and the car 666.
- What it did, with the `max_pause`: the car ran from minute 1 to 7, and the heater was forced on
  from 14 to 24. That repeated every half hour, and 48 of the day's 96 windows ended at 2520. The
  early warning came only once it was too late.
- NOTES.md lets a lower load go first if the higher one "wouldn't fit even in a fresh window". But
  this heater does fit, across a boundary, and the limiter itself runs it so when there's no car.

**2. After an outage and a meter reset, a 6000 W load is learned as 0 W, and the cap is missed.**
- Input: `max_gap` is an hour, and other use is 10,800 W. A heater of 6000 W has a `min_on` of 10
  minutes and a `max_pause` of 20, and was paused at minute 0. Readings stop after minute 10, and
  other use falls to 1200 W. The meter is reset at minute 120. Follow README.md's "After an outage":
  call `reset_counter(0)`, and vouch for a total of 1200 at minute 180, which resumes the heater.
  At minute 210, other use rises to 7200 W.
- Right answer: the heater stays at 6000 W. Other use is steady from minute 10 to 210, and the meter
  rises by exactly 6000 W when it's resumed. Without the reset, the same run keeps 6000 W, and the
  window from minute 210 ends at 2400.
- What it did: `loads()` gave a `draw` of 0, with a finished measurement of 0 for saving. The heater
  was paused at minute 211, resumed at 212 and held on until 222, and that window ended at 2900.
- It needs no `max_pause`. Give the heater a `min_off` of 20 minutes instead, with other use of
  1200 W before the outage and 8400 W after it. It's resumed at minute 180, that window ends at
  3100, and it's learned to have a rebound of 7200 W, though it has none.

**3. Forced resumes keep every other load paused, though there's room for everything.**
- Input: other use is 1200 W. Thirty loads of 100 W have priority 1, a `delay` of 2 minutes and a
  `max_pause` of an hour. They were paused at minutes 0, -2, -4 and so on, to -58. Another of 100 W,
  with priority 9 and no `max_pause`, was paused at minute 0. All together use 1075 Wh a window.
- Right answer: all are back within a few minutes. With no `max_pause` they're all resumed at minute
  3. Rule 5 says that none is left paused once there's room for everything, and the ticket that a
  load "comes back when there's room, as today".
- What it did: each of the thirty sat out its whole hour, and the highest load came back last, at
  minute 63. NOTES.md's wait after any order allows each delay, but not their sum.
- It also follows a two-hour peak, on generated sites where every load starts running and has a
  `delay` of a minute. The highest load waited up to 9 minutes among 40 others, and up to 16 among
  four with a `smoothing` of 5 minutes. With no `max_pause` it waited one.

### Known gaps that could hurt, for the owner to decide
README.md or NOTES.md names each of these, and I saw each happen.
- **A wrong clock defeats `max_pause`.** A load was paused while the clock was a year ahead. After a
  restart from the saved loads and a true time, as README.md advises, it was still paused a week
  later, with room to spare and no warning. Its `max_pause` was 20 minutes.
- **So does a longer `min_off`.** With 2 hours of it and a `max_pause` of 20 minutes, the load is
  accepted, and stays paused for 2 hours. This is NOTES.md's open question.
- **A forced run can be too short to be of use.** With no `min_on` and readings 10 s apart, a
  freezer with a `max_pause` of 45 minutes ran for a minute in all, in a peak of four hours.
- **Room is kept for a forced run that never comes.** Other use is 5400 W. A running pump has
  2400 W, a rebound of 1200 W, a `min_on` of 15 minutes and a `max_pause` of 30. A paused load of
  higher priority, with 1000 W and a `min_on` of 45 minutes, stayed off all day, while windows ended
  at 1950. Without the pump's `max_pause` it's resumed at minute 1, and they end at 2200.
- **Forced runs can fall together.** Two 4800 W loads with a `min_on` of 10 minutes, and a `min_off`
  and `max_pause` of 30, were paused at minute 0. Over 6000 W of other use, a window ended at 3100.
- **A restart without `used_so_far` can miss the cap with no warning.** With a 7200 W car and 6000 W
  of other use, one at minute 7 let the window use 2820.
- **A high guess costs the first peak.** A 4800 W car that was guessed at 9600 W, over 7200 W of
  other use, took the window to 2680.
- **So does an idle load that isn't listed.** An unplugged 7000 W car, a 3000 W pump and 9000 W of
  other use took it to 2750.
- **A total that goes down can be counted as a wrap.** With a `counter_max` of 999,999 and no
  `max_rate`, a fall from 5000 to 4999 counted 999,999 units. With a `max_rate` of 40,000 and a
  `max_gap` of an hour, a reset at 990,000 was accepted after 16 minutes, and closed a window at
  9675.

### What else I tried
- The project's checks of the cap, the warning, pauses and resumes, on 5,000 to 15,000 more
  buildings each, with up to eight loads, longest pauses, long delays and idle loads. Also restarts
  with longest pauses. All held. They take forced runs as they fell, so they don't see bug 1.
- 19,320 lone loads with round figures, many fitting exactly. A `max_pause` that wasn't reached
  changed no order, and no exact fit was paused.
- About 10,000 sites with a meter that shows whole units, most with wrong guesses. Two loads that
  were guessed in proportion, and often switched, were always learned. With up to six guessed out of
  proportion, 96 of 1500 sites still had a load over 30% out after eight hours. With true guesses 9
  did, and the four that I looked at had runs of 10 s, which are too short for the meter.
- Loads that the version before `max_pause` saved as bytes open with none.
- README.md's example, in a new project by `stet add`, prints what README.md says.
- The longest Duration as `min_on`, `min_off`, `max_pause` or `delay` causes no panic.
- Time grows about in step with the loads: a start, five readings and a restart take 0.4 s with
  100,000, and 5 s with a million.
