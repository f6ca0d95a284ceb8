# Reviews

## 2027-01-08, of commit b4c6939
I found three bugs. Unless a case says otherwise, windows are 15 minutes, the cap is 2500 Wh, the
margin 100 and the interval one minute. The limiter starts at minute 0, on a boundary, and is read
each minute. Loads are guessed rightly, have no rebound or delay, and obey every order.

### Bugs
**1. A lower load takes a higher one's room for good. With a `max_pause`, that breaks the cap.**
- Input: other use is a steady 7200 W. A heater has priority 2, 4800 W and a `min_on` of 10 minutes,
  and was paused at minute -6. A car has priority 1, 4800 W and no minimum times, and was paused two
  hours before the start. Run for 24 hours, with and without a `max_pause` of 20 minutes on the
  heater.
- Right answer: the car stays paused, and the heater runs as it does with no car: from minute 8 to
  22, from 38 to 52 and so on. That's 672 minutes a day, and every window ends at 2360, with or
  without the `max_pause`. NOTES.md says that a load waits rather than cost a higher one any running
  time, and rule 4 that a window stays under the cap if pausing can keep it there.
- What it did, with no `max_pause`: the car ran for 672 minutes and the heater for none, with no
  warning. If both start running, the heater gets 6 minutes and the car 666.
- What it did, with the `max_pause`: the car ran from minute 1 to 7, and the heater was forced on
  from 14 to 24. That repeated every half hour, and 48 of the day's 96 windows ended at 2520. The
  early warning came only once it was too late.
- NOTES.md lets a lower load go first if the higher one "wouldn't fit even in a fresh window". But
  this heater does fit, across a boundary, and the limiter itself runs it so when there's no car.

**2. After an outage and a meter reset, a 6000 W load is learned as 0 W, and the cap is missed.**
- Input: `max_gap` is an hour, and other use is 10,800 W. A heater of 6000 W has a `min_on` of 10
  minutes and a `max_pause` of 20, and was paused at minute 0. Readings stop after minute 10, and
  other use falls to 1200 W. The meter is reset at minute 120. Follow README.md's "After an outage":
  call `reset_counter(0)`, and vouch for a total of 1200 at minute 180, which resumes the heater.
  At minute 210, other use rises to 7200 W.
- Right answer: the heater stays at 6000 W. Other use is steady from minute 10 to 210, and the meter
  rises by exactly 6000 W when it's resumed. Without the reset, the same run keeps 6000 W, and the
  window from minute 210 ends at 2400.
- What it did: `loads()` gave a `draw` of 0, with a finished measurement of 0 for saving. The heater
  was paused at minute 211, resumed at 212 and held on until 222, and that window ended at 2900.
- It needs no `max_pause`. Give the heater a `min_off` of 20 minutes instead, with other use of
  1200 W before the outage and 8400 W after it. It's resumed at minute 180, that window ends at
  3100, and it's learned to have a rebound of 7200 W, though it has none.

**3. Forced resumes keep every other load paused, though there's room for everything.**
- Input: other use is 1200 W. Thirty loads of 100 W have priority 1, a `delay` of 2 minutes and a
  `max_pause` of an hour. They were paused at minutes 0, -2, -4 and so on, to -58. Another of 100 W,
  with priority 9 and no `max_pause`, was paused at minute 0. All together use 1075 Wh a window.
- Right answer: all are back within a few minutes. With no `max_pause` they're all resumed at minute
  3. Rule 5 says that none is left paused once there's room for everything, and the ticket that a
  load "comes back when there's room, as today".
- What it did: each of the thirty sat out its whole hour, and the highest load came back last, at
  minute 63. NOTES.md's wait after any order allows each delay, but not their sum.
- It also follows a two-hour peak, on generated sites where every load starts running and has a
  `delay` of a minute. The highest load waited up to 9 minutes among 40 others, and up to 16 among
  four with a `smoothing` of 5 minutes. With no `max_pause` it waited one.

### Known gaps that could hurt, for the owner to decide
README.md or NOTES.md names each of these, and I saw each happen.
- **A wrong clock defeats `max_pause`.** A load was paused while the clock was a year ahead. After a
  restart from the saved loads and a true time, as README.md advises, it was still paused a week
  later, with room to spare and no warning. Its `max_pause` was 20 minutes.
- **So does a longer `min_off`.** With 2 hours of it and a `max_pause` of 20 minutes, the load is
  accepted, and stays paused for 2 hours. This is NOTES.md's open question.
- **A forced run can be too short to be of use.** With no `min_on` and readings 10 s apart, a
  freezer with a `max_pause` of 45 minutes ran for a minute in all, in a peak of four hours.
- **Room is kept for a forced run that never comes.** Other use is 5400 W. A running pump has
  2400 W, a rebound of 1200 W, a `min_on` of 15 minutes and a `max_pause` of 30. A paused load of
  higher priority, with 1000 W and a `min_on` of 45 minutes, stayed off all day, while windows ended
  at 1950. Without the pump's `max_pause` it's resumed at minute 1, and they end at 2200.
- **Forced runs can fall together.** Two 4800 W loads with a `min_on` of 10 minutes, and a `min_off`
  and `max_pause` of 30, were paused at minute 0. Over 6000 W of other use, a window ended at 3100.
- **A restart without `used_so_far` can miss the cap with no warning.** With a 7200 W car and 6000 W
  of other use, one at minute 7 let the window use 2820.
- **A high guess costs the first peak.** A 4800 W car that was guessed at 9600 W, over 7200 W of
  other use, took the window to 2680.
- **So does an idle load that isn't listed.** An unplugged 7000 W car, a 3000 W pump and 9000 W of
  other use took it to 2750.
- **A total that goes down can be counted as a wrap.** With a `counter_max` of 999,999 and no
  `max_rate`, a fall from 5000 to 4999 counted 999,999 units. With a `max_rate` of 40,000 and a
  `max_gap` of an hour, a reset at 990,000 was accepted after 16 minutes, and closed a window at
  9675.

### What else I tried
- The project's checks of the cap, the warning, pauses and resumes, on 5,000 to 15,000 more
  buildings each, with up to eight loads, longest pauses, long delays and idle loads. Also restarts
  with longest pauses. All held. They take forced runs as they fell, so they don't see bug 1.
- 19,320 lone loads with round figures, many fitting exactly. A `max_pause` that wasn't reached
  changed no order, and no exact fit was paused.
- About 10,000 sites with a meter that shows whole units, most with wrong guesses. Two loads that
  were guessed in proportion, and often switched, were always learned. With up to six guessed out of
  proportion, 96 of 1500 sites still had a load over 30% out after eight hours. With true guesses 9
  did, and the four that I looked at had runs of 10 s, which are too short for the meter.
- Loads that the version before `max_pause` saved as bytes open with none.
- README.md's example, in a new project by `stet add`, prints what README.md says.
- The longest Duration as `min_on`, `min_off`, `max_pause` or `delay` causes no panic.
- Time grows about in step with the loads: a start, five readings and a restart take 0.4 s with
  100,000, and 5 s with a million.

## 2027-01-08, second review, of commit a83b9db
The code is as in the review above, so its bugs are still open. I looked mostly at learning, with
loads whose rebound is uneven or left to be learned, and found four more bugs. The settings are as
above. `rebound_time` is the default of 5 minutes, and the meter shows whole watt-hours.

### Bugs
**4. A true `draw` drifts further off with each run that ends as its rebound does.**
- Input: the ticket's case 1, where a 6000 W heater has a `min_on` of 5 minutes and a `max_pause` of
  20, and was paused at minute 0. But it takes 30 s to start, and stops at once. So it's given the
  true `rebound` of -600 W, which is its average. Other use is 10,800 W for 8 hours, then 1200 W,
  and 7200 W from hour 20.
- Right answer: `draw` stays at 6000 W. It never draws more, and the meter falls by exactly that at
  each pause. A heater that draws an even 5400 W for those 5 minutes keeps its 6000 W, and no window
  of the second peak passes 2400. core/settings.stet asks only for a rebound's average.
- What it did: `draw` was 8400 W after 4 hours and 10,200 W after 8. Three of the second peak's
  first five windows ended at 2700. If the first peak goes on, it's 18,000 W after a day. Readings
  10 s apart, or a `rebound` that's left at 0, give much the same.
- It drifts down too, and needs no `max_pause`. Other use is a steady 7800 W. The heater has a
  `min_on` of 2 minutes, and draws 9000 W for the first minute, so its true `rebound` is 600 W. Its
  `draw` was 0 after 8 hours, and 68 of the day's 96 windows ended at 2600. With an even 6600 W for
  5 minutes, none passes 2390.
- It also saves measurements of a rate that it never saw. In the first input, let the heater draw
  6000 W for 5 minutes and then 3000 W, give it just `draw: 3000.0`, and end the first peak at hour
  4. It had five finished measurements of 6000 W for its `draw`. With 8400 W of other use from hour
  20, four of the next eight windows ended at 2600 or 2650.

**5. A rebound is learned as the load's `draw`, so a true or low guess costs the cap.**
- Input: a heater starts paused. It draws 6000 W for 5 minutes after a resume, and then 3000 W. It's
  given its true `draw` of 3000 W, and `rebound` is left at 0, to be learned. Other use is 1200 W,
  and 8400 W from minute 30.
- Right answer: after the resume at minute 1, `draw` is 3000 W and `rebound` is 3000 W. README.md
  says that `draw` starts as your guess and is measured by a pause, and that `rebound` is measured
  after a resume. It's then paused at minute 36, and that window ends at 2400. That's what happens
  if it's told the rebound, or if it starts running.
- What it did: `loads()` gave a `draw` of 6000 W and a `rebound` of 0, with no pause yet. It was
  paused at minute 40, and the window ended at 2600, with no warning until minute 41. With 9000 W of
  other use it ended at 2700. A low guess of 2400 W, as core/settings.stet advises, does the same.

**6. A pause just after a start is measured against a single unit.**
- Input: start at minute 14 with a `used_so_far` of 2420. A 3600 W heater is running, and has had
  its `min_on` of 10 minutes. Other use is 8400 W until minute 60, and then 1200 W. The first
  reading comes 100 ms after the start, and rightly pauses the heater. The rest come each minute.
- Right answer: `draw` stays at 3600 W, whether that reading shows 0 units or 1. NOTES.md says that
  a rate is uncertain until the readings cover `smoothing`. Later windows stay within 2400, and the
  heater is back at minute 61, as when the first reading comes at minute 15.
- What it did, with 0 units: it saved a measurement of 0 W, and resumed the heater at minute 15.
  That window ended at 2700.
- What it did, with 1 unit: it saved 27,586 W, and left the heater paused until minute 1455. That's
  23 hours in which windows ended at 300, with no warning.
- Even readings do it too. I started 200 sites at minute 12, with 2410 used, a 1500 W load, 8000 to
  9500 W of other use and an `interval` of 1 s. The load was learned as anything from 0 to 5040 W,
  and was over 50% out on 96 of them.

**7. A load waits for good for a higher one that's never resumed.**
- Input: readings and the `interval` are 5 minutes, and other use is a steady 6360 W. A pump has
  priority 2, 3600 W, a `rebound` of -1800 W and a `min_on` of 25 minutes. A fan has priority 1 and
  600 W. Both were paused an hour before the start. Run for 24 hours.
- Right answer: if the pump isn't to run, the fan runs all day, and windows end at 1740. README.md
  says that a load comes back when there's room. With no `rebound` on the pump, which then uses
  more, the fan is resumed at minute 5.
- What it did: it gave no order and no warning all day, and every window ended at 1590.
- It's the same with readings 15 minutes apart and a `min_on` of 5 minutes. It's rare: 9 of 3000
  generated sites had such a wait, and the four that I looked at had a higher load that starts
  slowly. NOTES.md permits it by the letter, since the pump's first 15 minutes fit a fresh window.

### More gaps that could hurt, for the owner to decide
I saw each of these happen. README.md, NOTES.md or core/settings.stet gives the rule behind each.
- **A wrong time within `max_gap` stops all orders.** With a `max_gap` of an hour, one reading came
  50 minutes ahead. A 7200 W car over 6000 W of other use then took three windows to 3300. They were
  reported as 496, 65 and 64, and the next as over 11,000.
- **A load that was measured rightly is tried again by its low guess, twice.** A 7200 W load was
  guessed at 2000 W, with a `min_on` of 15 minutes, over 6000 W of other use. It was resumed after
  24 hours and again after 48, and those windows ended at 3180 and 2820.
- **A low guess can cost the cap too.** A 7200 W load that starts paused was guessed at 3000 W, with
  a `min_on` of 10 minutes. Over 6600 W of other use, its first run took the window to 2850.
- **A vouched reading resumes loads by the outage's average use.** Other use was 9000 W before an
  outage of 8.5 hours and for its last hour, and 1200 W for most of the rest. A 6000 W heater with a
  `min_on` of 10 minutes was resumed at once, and the window ended at 3250. A restart keeps it off.
- **The units that a reset loses aren't allowed for.** One at 59 s after a reading let a window use
  2580, with no warning, with a 7200 W car over 6000 W of other use.
- **Changing just a saved `draw` keeps a wrong `rebound`.** Setting bug 4's heater back to 6000 W
  after 8 hours left a `rebound` of -4800 W. After 12 hours, `new` refused the load.
- **Equal loads don't take turns.** Of two 7200 W cars over 3000 W of other use, the one listed
  first ran for a minute in 8 hours, and the other for 415.
- **`set_cap` leaves the first window's assumed use as it was.** A start at minute 10 with a cap of
  5000, lowered at once to 2500, warned of 3787 "at best". The window ended at 2120.

### What else I tried
All of it went through a caller of the library, outside this repository, and is simulated.
- 650 sites with up to three truly described loads, even rebounds and readings from 1 s to 5 minutes
  apart. No window after the first passed the cap, and no `draw` that was measured three times was
  25% out.
- 1500 sites in units a trillion times smaller, with a counter that wraps, times before 1970 and an
  odd `origin`. No window passed the cap less the margin.
- 1500 sites with a restart after three readings in ten, by `loads()` and `used_so_far`. No window
  passed the cap.
- 60 houses for two weeks each, with kettles, ovens and three loads that go idle. In none was the
  car left paused for good by bad measurements.
- I didn't go through what README.md calls proved, which the review above has just done.
