fn day(text: Str) -> Date { Date.parse(text) else panic("not a date") }

// These are the days of eclipses, when the moon was certainly new or full.
expect phase_on(day("2024-04-08")) is 97..=99 | 0..=2
expect phase_on(day("1999-08-11")) is 97..=99 | 0..=2
expect phase_on(day("2025-09-07")) is 47..=52

expect tide_on(day("2024-04-08")) == :spring
expect tide_on(day("2024-04-12")) == :middling
expect tide_on(day("2024-04-15")) == :neap
expect tide_on(day("2024-04-23")) == :spring

test "every tide lies between the neaps and the springs" (any_day: Date) {
  expect 55 <= strength_on(any_day) <= 85
}
