import peaklimiter { Limiter, Load, Settings }
import ./helpers { after, heater, tariff }

test "what's learned from a vanishingly small guess can be passed back to `new`" {
  var limiter = Limiter.new(tariff, [Load { ..heater, draw: 1e-306 }], after(0s), 0)
  expect limiter.update(after(10s), 40).orders.size == 1
  expect limiter.update(after(40s), 130).projected.is_finite()
  expect Limiter.new(tariff, limiter.loads(), after(40s), 130) succeeds
  expect limiter.loads()[0].draw.round() == 3600.0
}

test "what's learned from the largest guess can be passed back to `new`" {
  huge = Load { ..heater, draw: 0.0, rebound: 1e29 }
  var limiter = Limiter.new(Settings { ..tariff, smoothing: 1us }, [huge], after(0s), 0)
  expect limiter.update(after(1us), 1 << 62).orders.size == 1
  _ = limiter.update(after(2us), 1 << 62)
  expect Limiter.new(tariff, limiter.loads(), after(1s), 0) succeeds
}
