// The days on which a gale blows.
import time { Date }

import ./moon

const friday = 5
const first_gale = Date { year: 2027, month: 1, day: 15 }

pub fn blows_on(day: Date) -> Bool {
  // The figures are the README's, and are written out so that they don't follow the constants.
  claim result == (day.weekday() == 5 and (day.year, day.month, day.day) >= (2027, 1, 15))

  day.weekday() == friday and day >= first_gale
}

// What a day is called, such as "Neap tide and a gale".
pub fn conditions_on(day: Date) -> Text {
  tide = moon.tide_on(day).title
  if blows_on(day) { "{tide} and a gale" } else { tide }
}
