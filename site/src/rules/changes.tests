import ./reading { words_in }

fn phrases_after(typed: Str, rope_length: Size) -> Text {
  gear = Gear { locker: ["boat", "oats", "sea", "tar"], rope_length }
  steps_from(gear, words_in(typed)).map(step => step.next.join(" ")).sorted().join(", ")
}

// The only word can't be taken out, and a new one can fill the rope to its last letter.
expect phrases_after("boat", 7) == "boat sea, boat tar, oats, sea, sea boat, tar, tar boat"
expect phrases_after("sea", 3) == "tar"

// Two neighbors change places whichever of them is moved.
expect phrases_after("sea tar", 6) == "sea, tar, tar sea, tar sea"

expect phrases_after("sea tar", 7)
  == "boat tar, oats tar, sea, sea boat, sea oats, tar, tar sea, tar sea"

// A word can move past several others, and can come in between two.
expect phrases_after("sea tar boat", 10).contains("tar boat sea")
expect phrases_after("sea tar", 10).contains("sea oats tar")
