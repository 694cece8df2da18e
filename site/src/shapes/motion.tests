test "a chain comes to rest at its target within two seconds, at any frame rate" {
  rate = each(1, 4, 60, 240)
  target = [point(500.0, 0.0), point(-40.0, 300.0)]
  var motion = Motion.resting_at([point(0.0, 0.0), point(0.0, 0.0)])
  expect not motion.has_reached(target)
  for _ in 0..2 * rate { motion.advance(target, 11.0, 1.0 / F64(rate)) }

  expect motion.has_reached(target)
}
