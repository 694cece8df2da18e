import ./reading { words_in }

fn best_of(locker: List<Text>, rope_length: Size) -> List<Text> {
  best_phrase(Gear { locker, rope_length })
}

expect best_of([], 9) == []
expect best_of(["anchor"], 5) == []
expect best_of(["noon", "onion", "level"], 5) == ["onion"]

// A word that adds no grip is left off.
expect best_of(["tug", "onion"], 9) == ["onion"]

// The best phrase can fill the rope to its last letter.
expect grip_of(best_of(["onion", "hot", "shots"], 8)) == 6

// This is the night locker of 2027-05-07, where no phrase of four words has a grip above 15.
test "the best phrase may take five words" {
  locker = words_in("aft bait crest iron orange otter pearl red shanty tempest under weary")
  best = best_of(locker, 19)
  expect best == ["red", "bait", "under", "aft", "iron"] and grip_of(best) == 17
}

test "no phrase has more grip than the bosun's" (length: u8, picks: List<u8>) {
  locker: List<Text> = ["sea", "seal", "oars", "rose", "sailor", "eel", "lass"]
  gear = Gear { locker, rope_length: 3 + Int(length % 14) }
  best = best_phrase(gear)
  expect gear.problem_with(best) is none

  var words = List<Text>()
  for pick in picks {
    longer = words + [locker[Int(pick) % locker.size]]
    if gear.problem_with(longer) is none { words = longer }
    expect grip_of(words) <= grip_of(best)
  }
}
