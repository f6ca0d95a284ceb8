import peaklimiter { Load, Settings }

// Quarter hours of 2500 Wh, which is 10 kW. The limiter aims for 2400 Wh, or 9.6 kW.
pub const tariff = Settings { window: 15m, cap: 2500, margin: 100, interval: 10s }

// It uses 1 Wh a second.
pub const heater = Load { name: "heater", priority: 1, draw: 3600.0 }

pub fn after(time: Duration) -> Moment { Moment.epoch() + time }

pub fn is_near(actual: F64, expected: F64, tolerance: F64 = 0.001) -> Bool {
  (actual - expected).abs() <= tolerance
}
