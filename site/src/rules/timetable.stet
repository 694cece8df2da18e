// Each day has three sailings. Their lockers depend only on the date, so everyone gets the same.
import random
import time { Date }

import ./berth { Berth }
import ./gale
import ./moon
import ./phrases { Gear }
import ./reading { words_in }

const word_file: Str = embed "words.txt"
const built_in_words: List<Text> = words_in(word_file)

// A locker is restocked until its best phrase has at least `least_grip`, so that it isn't dull.
pub table Sailing | title: Str | rope_length: Size | locker_size: Size | least_grip: Int {
  dawn            | "Dawn"     | 11                | 8                 | 5
  noon            | "Noon"     | 15                | 10                | 8
  night           | "Night"    | 19                | 12                | 15
}

// The most that a gale adds to a sailing's demand.
table gale_force(sailing: Sailing) -> Size {
  :dawn  => 1
  :noon  => 2
  :night => 3
}

pub fn berth_for(day: Date, sailing: Sailing) -> Berth {
  spec calm = calm_berth_for(day, sailing)
  claim result.gear == calm.gear and result.known == calm.known
  claim result.best_grip == calm.best_grip and result.demand >= calm.demand
  claim if gale.blows_on(day) {
    result.demand == min(calm.demand + gale_force(sailing), calm.best_grip)
      and result.gale_adds == some(result.demand - calm.demand)
  } else {
    result == calm
  }

  berth = calm_berth_for(day, sailing)
  if gale.blows_on(day) { berth.in_gale(gale_force(sailing)) } else { berth }
}

// The sailing as the moon alone would have it.
fn calm_berth_for(day: Date, sailing: Sailing) -> Berth {
  claim result.gear.rope_length == sailing.rope_length
  claim every word in result.gear.locker { built_in_words.has(word) }
  claim result.best_grip >= sailing.least_grip
  claim result.has_tide_of(moon.strength_on(day))

  var dice = random.stream(Int(day.day_number()), Int(sailing))
  loop {
    locker = dice.sample(built_in_words, sailing.locker_size).sorted()
    gear = Gear { locker, rope_length: sailing.rope_length }
    berth = Berth.for_gear(gear, moon.strength_on(day)) else continue
    if berth.best_grip >= sailing.least_grip { return berth }
  }
}
