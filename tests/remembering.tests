// What has been learned of a load outlasts a restart.

import peaklimiter { Limiter, Load, Settings }
import ./helpers { after, heater, is_near, tariff }
import ./site { Site }

const each_minute = Settings { ..tariff, interval: 1m }

fn running_heater(min_on: Duration) -> Load {
  Load { ..heater, min_on, min_off: 5m, since: after(-1h) }
}

// An oven goes off just as the heater is paused, at minute 1. This returns at minute 60.
fn site_with_a_spoiled_measurement() -> Site {
  var site = Site.new(each_minute, [running_heater(30m)], 10_200.0)
  site.run(1m)
  site.base = 1200.0
  site.run(59m)
  expect is_near(site.limiter.loads()[0].draw, 12_600.0)
  site
}

test "a load that one bad measurement made too large is tried after a day, restarts or not" {
  restarts = each(List<Int>(), [60], [360, 720, 1080, 1440])
  var site = site_with_a_spoiled_measurement()
  for minute in restarts {
    site.run(1m * minute - site.now)
    site.restart(each_minute)
  }

  site.run(1450m - site.now)
  expect site.story() == ["pause heater at 60s", "resume heater at {1441m}"]
}

test "good measurements from before a restart outvote a spoiled one after it" {
  var site = Site.new(each_minute, [running_heater(10m)], 6600.0)
  site.run(125m)
  if each(false, true) { site.restart(each_minute) }
  site.run(22m)
  pauses = site.events.filter(event => event.action == :pause)
  expect pauses.size == 7 and pauses[6].at == 147m

  site.base = 600.0
  site.run(33m)
  learned = site.limiter.loads()[0]
  expect is_near(learned.draw, 3600.0) and is_near(learned.rebound, 0.0)
}

test "a saved draw that's changed is used at once" {
  var site = site_with_a_spoiled_measurement()
  changed = Load { ..site.limiter.loads()[0], draw: 3000.0 }
  site.limiter = Limiter.new(each_minute, [changed], after(60m), 1410, used_so_far: 0)
  expect site.limiter.loads()[0].draw == 3000.0
  site.run(1m)
  expect site.story() == ["pause heater at 60s", "resume heater at {61m}"]
}

type Minute = Int where 2 <= it <= 1440

test "whenever the restarts come, the day runs from the pause" (restarts: List<Minute>) {
  var limiter = Limiter.new(each_minute, [running_heater(30m)], after(0s), 0)
  for minute in 1..=1441 {
    at = after(1m * minute)
    total = u64(210 + 20 * minute)
    report = limiter.update(at, total)
    expect report.orders.size == if minute == 1 or minute == 1441 { 1 } else { 0 }
    if restarts.any(due => due == minute) {
      limiter = Limiter.new(each_minute, limiter.loads(), at, total, report.used)
    }
  }
}
