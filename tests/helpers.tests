import peaklimiter { Load, Settings }

// Quarter hours of 2500 Wh, which is 10 kW. The limiter aims for 2400 Wh, or 9.6 kW.
pub const tariff = Settings { window: 15m, cap: 2500, margin: 100, interval: 10s }

// The same, for a meter that's read each minute.
pub const each_minute = Settings { ..tariff, interval: 1m }

// It uses 1 Wh a second.
pub const heater = Load { name: "heater", priority: 1, draw: 3600.0 }

// It's the same size, and is paused first.
pub const pool = Load { name: "pool", priority: 0, draw: 3600.0 }

pub fn after(time: Duration) -> Moment { Moment.epoch() + time }

// The load, switched on an hour before the start.
pub fn running(load: Load) -> Load { Load { ..load, is_paused: false, since: after(-1h) } }

pub fn paused(load: Load, since: Duration) -> Load {
  Load { ..load, is_paused: true, since: after(since) }
}

// A count of tens of seconds, or of the rates that give whole units in those.
pub type Tens = Int where 0 <= it <= 20

// Other use, in steps of 360 W, up to just under what the tariff allows.
pub type Base = Int where 0 <= it <= 26

pub fn is_near(actual: F64, expected: F64, tolerance: F64 = 0.001) -> Bool {
  (actual - expected).abs() <= tolerance
}
