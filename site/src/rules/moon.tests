import ./date_helpers { date }

// These are the days of eclipses, when the moon was certainly new or full.
expect phase_on(date("2024-04-08")) is 97..=99 | 0..=2
expect phase_on(date("1999-08-11")) is 97..=99 | 0..=2
expect phase_on(date("2025-09-07")) is 47..=52

// A small slip in the length of the month only shows after many years.
expect phase_on(date("1919-05-29")) is 97..=99 | 0..=2
expect phase_on(date("2186-07-16")) is 97..=99 | 0..=2

expect tide_on(date("2024-04-08")) == :spring
expect tide_on(date("2024-04-12")) == :middling
expect tide_on(date("2024-04-15")) == :neap
expect tide_on(date("2024-04-23")) == :spring

test "every tide lies between the neaps and the springs" (any_day: Date) {
  expect 55 <= strength_on(any_day) <= 85
}

test "the strengths are named in thirds, and reach 55% and 85%" {
  days = List.filled_by(366, n => Date.from_day_number(20_827 + n))
  (tide, weakest, strongest) = each((Tide.neap, 55, 64), (:middling, 65, 75), (:spring, 76, 85))
  strengths = days.filter(one => tide_on(one) == tide).map(one => Int(strength_on(one)))
  expect strengths.min() == weakest and strengths.max() == strongest
}
