// A lower load doesn't take the room that a higher one is waiting for.

import peaklimiter { Load, Settings }
import ./helpers { after, tariff }
import ./site { Site }

const each_minute = Settings { ..tariff, interval: 1m }

// Beside 7200 W of other use, its shortest run only fits across a window's end.
const heater = Load {
  name: "heater",
  priority: 2,
  draw: 4800.0,
  min_on: 10m,
  is_paused: true,
  since: after(-6m),
}

const car = Load { name: "car", priority: 1, draw: 4800.0, is_paused: true, since: after(-2h) }

fn Site.minutes_run(self, load: Load) -> Int {
  var time = 0s, from = 0s
  for event in @events.filter(event => event.load == load.name) {
    if event.action == :resume { from = event.at } else { time += event.at - from }
  }

  (time + if @is_paused(load) { 0s } else { @now - from }) / 1m
}

test "a load whose runs cross a window's end has the same runs beside a lower one" {
  max_pause: Duration? = if each(false, true) { 20m } else { none }
  var site = Site.new(each_minute, [Load { ..heater, max_pause }, car], 7200.0)
  site.run(24h)
  expect site.story() == List.filled_by(48, i => 30m * i).flat_map(from => {
    ["resume heater at {from + 8m}", "pause heater at {from + 22m}"]
  })

  expect site.windows == List.filled(96, 2360)
}

test "a load that never fits leaves the room to a lower one" {
  var site = Site.new(each_minute, [Load { ..heater, min_on: 30m }, car], 7200.0)
  site.run(24h)
  expect site.minutes_run(heater) == 0 and site.minutes_run(car) == 672
  expect site.windows == List.filled(96, 2360)
}
