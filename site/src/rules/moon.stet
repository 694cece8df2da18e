// The moon sets the strength of each day's tide, as it does at sea.
import time { Date }

import ./berth { Strength }

// These count ten-thousandths of a day. The moon was new at 18:14 UTC on January 6, 2000.
const day_length = 10_000
const month_length = 295_306
const known_new_moon = 109_627_597

const neap_strength = 55
const spring_strength = 85

// How far the moon is through its month, in hundredths. It's new at 0, and full at 50.
pub type Phase = Int where 0 <= it < 100

pub table Tide | title: Str {
  neap         | "Neap tide"
  middling     | "Middling tide"
  spring       | "Spring tide"
}

// The phase at noon UTC, going by the average month, so it can be most of a day out.
pub fn phase_on(day: Date) -> Phase {
  noon = Int(day.day_number()) * day_length + day_length / 2
  (noon - known_new_moon).floor_mod(month_length) * 100 / month_length
}

// Tides are strongest at the new and the full moon, and weakest at the quarters.
pub fn strength_on(day: Date) -> Strength {
  // The figures are the README's, and are written out so that they don't follow the constants.
  claim 55 <= result <= 85
  claim if phase_on(day) is 0 | 50 { result == 85 }
  claim if phase_on(day) is 25 | 75 { result == 55 }

  from_quarter = (phase_on(day) % 50 - 25).abs()
  neap_strength + (spring_strength - neap_strength) * from_quarter / 25
}

spec fn distance_from_springs(phase: Int) -> Int {
  min(min(phase, 100 - phase), (phase - 50).abs())
}

// The nearer that a day is to the new or the full moon, the stronger its tide.
pub proof fn tides_follow_the_moon(day: Date, other: Date) {
  claim (strength_on(day) > strength_on(other))
    == (distance_from_springs(phase_on(day)) < distance_from_springs(phase_on(other)))
}

pub fn tide_on(day: Date) -> Tide {
  match strength_on(day) {
    0..=64 => :neap
    65..=75 => :middling
    else => :spring
  }
}
