import ./reading { words_in }

// The best of these is HOT SHOTS or SHOTS HOT, and MURMUR has a grip of 3.
fn berth_at(strength: Strength) -> Berth {
  gear = Gear { locker: ["onion", "murmur", "hot", "shots"], rope_length: 8 }
  Berth.for_gear(gear, strength) else panic("these words grip")
}

fn outcome(typed: Str, strength: Strength) -> Outcome? {
  berth_at(strength).try_phrase(words_in(typed))?.outcome
}

expect berth_at(100).best_grip == 6

// The demand is rounded up, so the weakest tide still needs a grip.
expect berth_at(1).demand == 1
expect berth_at(50).demand == 3
expect berth_at(51).demand == 4
expect berth_at(100).demand == 6

expect outcome("onion", 50) == :adrift
expect outcome("murmur", 50) == :moored
expect outcome("murmur", 51) == :adrift
expect outcome("hot shots", 50) == :perfect
expect outcome("murmur hot", 50) is none
expect outcome("", 1) is none

expect Berth.for_gear(Gear { locker: [], rope_length: 8 }, 50) is none
expect Berth.for_gear(Gear { locker: ["noon", "tug"], rope_length: 8 }, 50) is none
expect Berth.for_gear(Gear { locker: ["onion"], rope_length: 4 }, 50) is none

// Half of the bosun's 6 is 3, which leaves a gale room for 3 more.
expect [0, 1, 3, 4].map(force => berth_at(50).in_gale(force).demand) == [3, 4, 6, 6]
expect berth_at(50).in_gale(4).gale_adds == 3 and berth_at(100).in_gale(1).gale_adds == 0
expect berth_at(50).in_gale(1).try_phrase(["murmur"])?.outcome == :adrift
expect berth_at(100).in_gale(3).try_phrase(["hot", "shots"])?.outcome == :perfect
