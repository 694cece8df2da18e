import ./date_helpers { date }

expect date("2026-12-01").through(date("2027-02-07")).filter(blows_on).map(one => "{one}")
  == ["2027-01-15", "2027-01-22", "2027-01-29", "2027-02-05"]

// This Friday comes earlier in its year than the first gale did.
expect blows_on(date("2028-01-07"))

test "a gale blows on every seventh day from the first, and on no other" (any_day: Date) {
  since_first = time.days_between(date("2027-01-15"), any_day)
  expect blows_on(any_day) == (since_first >= 0 and since_first % 7 == 0)
}

expect conditions_on(date("2027-01-08")) == "Spring tide"
expect conditions_on(date("2027-01-15")) == "Neap tide and a gale"
expect conditions_on(date("2027-01-22")) == "Spring tide and a gale"
expect conditions_on(date("2027-03-05")) == "Middling tide and a gale"
