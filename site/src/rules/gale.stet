// The days on which a gale blows.
import time { Date }

const friday = 5
const first_gale = Date { year: 2027, month: 1, day: 15 }

pub fn blows_on(day: Date) -> Bool {
  // The figures are the README's, and are written out so that they don't follow the constants.
  claim result == (day.weekday() == 5 and (day.year, day.month, day.day) >= (2027, 1, 15))

  day.weekday() == friday and day >= first_gale
}
