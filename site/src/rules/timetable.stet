// Each day has three sailings. Their lockers depend only on the date, so everyone gets the same.
import random
import time { Date }

import ./berth { Berth }
import ./moon
import ./phrases { Gear, words_in }

const word_file: Str = embed "words.txt"
const built_in_words: List<Text> = words_in(word_file)

// A locker is restocked until its best phrase has at least `least_grip`, so that it isn't dull.
pub table Sailing | title: Str | rope_length: Size | locker_size: Size | least_grip: Int {
  dawn            | "Dawn"     | 11                | 8                 | 5
  noon            | "Noon"     | 15                | 10                | 8
  night           | "Night"    | 19                | 12                | 15
}

pub fn berth_for(day: Date, sailing: Sailing) -> Berth {
  claim result.gear.rope_length == sailing.rope_length
  claim every word in result.gear.locker { built_in_words.has(word) }
  claim result.best_grip >= sailing.least_grip
  claim result.has_tide_of(moon.strength_on(day))

  var dice = random.stream(Int(day.day_number()), Int(sailing))
  loop {
    locker = dice.sample(built_in_words, sailing.locker_size).sorted()
    gear = Gear { locker, rope_length: sailing.rope_length }
    berth = Berth.for_gear(gear, moon.strength_on(day)) else continue
    if berth.best_grip >= sailing.least_grip { return berth }
  }
}
