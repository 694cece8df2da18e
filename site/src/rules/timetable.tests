import codec
import sha256 { sha256 }

import ./date_helpers { date }

// The claims and the tests below go by this table, so its figures are written out once here.
expect Sailing.all.map(sailing => Int(sailing.rope_length)) == [11, 15, 19]
expect Sailing.all.map(sailing => Int(sailing.locker_size)) == [8, 10, 12]
expect Sailing.all.map(sailing => sailing.least_grip) == [5, 8, 15]
expect Sailing.all.map(sailing => Int(gale_force(sailing))) == [1, 2, 3]

test "the built-in words are short, plain and all different" {
  expect built_in_words.size == 577 and Set.of(built_in_words).size == built_in_words.size
  for word in built_in_words {
    expect 3 <= word.size <= 7 and word.bytes.all(letter => letter is 'a'..='z')
  }
}

fn expect_fair_day(day: Date) {
  for sailing in Sailing.all {
    berth = berth_for(day, sailing)
    expect berth.gear.rope_length == sailing.rope_length
    expect Set.of(berth.gear.locker).size == sailing.locker_size
    expect berth.gear.locker.all(word => built_in_words.has(word))
    expect berth.best_grip >= sailing.least_grip
    expect berth.try_phrase(berth.known)?.outcome == :perfect
    expect 2 * berth.demand > berth.best_grip
  }
}

test "every sailing of a whole month can be won with built-in words" {
  set_time_limit(120s)
  for number in 20_827..20_857 { expect_fair_day(Date.from_day_number(number)) }
}

test "so can those of days that are far away" {
  text = each("1969-12-31", "2400-02-29", "9999-12-31")
  expect_fair_day(date(text))
}

// If this fails, the word list or the drawing of lockers has changed, and so has every past day.
test "a day's locker is always the same" {
  berth = berth_for(date("2027-01-09"), :dawn)
  expect berth.gear.locker == ["bacon", "gold", "mate", "oar", "quiet", "rough", "travel", "yard"]

  // In GOLD YARD OAR, O grips A and R, D grips A and R, and A grips R. The tide is a spring.
  expect berth.known == ["gold", "yard", "oar"] and berth.best_grip == 5 and berth.demand == 4
  expect berth_for(date("2027-01-10"), :dawn).gear != berth.gear
}

// One word that's swapped for another changes only the days that draw it, which the test above
// would miss.
test "the built-in words are always the same" {
  expect codec.hex(sha256(built_in_words.join(" ")))
    == "06958eecf3842df74b95aa2e8f5f6c496f2825d76e636d1fe105fa33dfba3878"
}

// The moon is new on 2027-02-06, and the tide is 83%. So these are 4.98, 6.64 and 13.28, rounded
// up.
test "each sailing of a day has its own locker, and that day's tide" {
  (sailing, known, best_grip, demand) = each(
    (Sailing.dawn, "barge barrel", 6, 5),
    (:noon, "fair swift marsh", 8, 7),
    (:night, "deck bold treacle roar", 16, 14),
  )

  berth = berth_for(date("2027-02-06"), sailing)
  expect berth.known.join(" ") == known and berth.best_grip == best_grip and berth.demand == demand
}

test "a gale comes on top of the moon's share, and stops at the bosun's best" {
  (text, sailing, demand, best_grip, added) = each<(Text, Sailing, Int, Int, Int?)>(
    ("2027-02-26", :dawn, 5, 6, 1),
    ("2027-02-12", :noon, 7, 8, 2),
    ("2027-02-12", :night, 16, 20, 3),
    ("2027-01-15", :night, 16, 22, 3),
    ("2027-01-08", :night, 17, 20, none),
    // This tide is 83%, so the moon's shares are 5, 8 and 13.
    ("2027-01-22", :dawn, 5, 5, 0),
    ("2027-01-22", :noon, 9, 9, 1),
    ("2027-01-22", :night, 15, 15, 2),
  )

  berth = berth_for(date(text), sailing)
  expect berth.demand == demand and berth.best_grip == best_grip and berth.gale_adds == added
}
