// An evening in a house that's billed by its busiest quarter hour. The meter counts watt-hours, so
// rates are in watts. The limiter starts with wrong ideas of both loads, and learns the real ones.

import peaklimiter { Limiter, Load, Settings }

// What the limiter can't see: what a load really draws, and how much more for five minutes after
// it's resumed.
data Appliance { name: Text, watts: Int, rebound: Int, is_on: Bool = true, since: Duration = -1h }

fn Appliance.draw(self, time: Duration) -> Int {
  if not @is_on { 0 } else if time - @since < 5m { @watts + @rebound } else { @watts }
}

fn other_use(time: Duration) -> Int {
  if time < 15m {
    900
  } else if time < 60m {
    3400  // The oven is on.
  } else if time < 75m {
    5600  // So is the hob.
  } else if time < 90m {
    8600  // So is the sauna, which is more than pausing can make up for.
  } else {
    900
  }
}

fn clock(at: Moment) -> Text { "{at}"[11..19] }

fn main() {
  start = Moment.epoch() + 17h
  settings = Settings { window: 15m, cap: 2000, margin: 60, interval: 10s, counter_max: 99_999 }
  loads = [
    Load { name: "car", priority: 1, draw: 3000.0, min_on: 2m, min_off: 2m },
    Load { name: "heat pump", priority: 2, draw: 2000.0, min_on: 5m, min_off: 3m },
  ]

  var house = [
    Appliance { name: "car", watts: 3600, rebound: 0 },
    Appliance { name: "heat pump", watts: 2520, rebound: 720 },
  ]

  // The counter will wrap around at about six o'clock.
  var watt_seconds = 92_000 * 3600, was_warned = false
  var limiter = Limiter.new(settings, loads, start, 92_000)
  for step in 0..720 {
    time = 10s * step
    watt_seconds += 10 * (other_use(time) + house.sum(appliance => appliance.draw(time)))
    now = start + time + 10s
    report = limiter.update(now, u64(watt_seconds / 3600 % 100_000))

    for closed in report.closed {
      Console.print("{clock(now)}  -- the window used {closed.used} of {settings.cap} Wh")
    }

    for order in report.orders {
      Console.print("{clock(now)}  {order.action} {order.load}")
      edit appliance = house.first_where(each => each.name == order.load)
        else panic("orders only name the loads that were listed")

      appliance.is_on = order.action == :resume
      appliance.since = now - start
    }

    // Warnings are repeated at each reading, so this shows only the first of a spell.
    if report.warnings.first() is some(warning) and not was_warned {
      Console.print("{clock(now)}  warning: {warning}")
    }

    was_warned = not report.warnings.is_empty()
  }

  for load in limiter.loads() {
    Console.print("{load.name}: {load.draw.to_fixed(0)} W, rebound {load.rebound.to_fixed(0)} W")
  }
}
