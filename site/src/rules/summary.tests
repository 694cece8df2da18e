import ./berth { Trial }

const tried = Entry { trials: [Trial { words: ["old"], grip: 0, outcome: :adrift }] }

expect result_of(tried) == "🌊 grip 0, 1 try"
expect result_of(Entry { ..tried, nudged: [["old"], ["moon"]] }) == "🌊 grip 0, 1 try, 2 nudges"

expect result_of(Entry { ..tried, hints: 2, nudged: [["old"]] })
  == "🌊 grip 0, 1 try, 2 hints, 1 nudge"

// The first of these was judged before there were gales, and the second in one.
test "a try that's adrift with more grip doesn't cost the anchor" {
  held = Trial { words: ["old"], grip: 13, outcome: :moored }
  adrift = Trial { words: ["moon"], grip: 15, outcome: :adrift }
  expect result_of(Entry { trials: [held, adrift] }) == "⚓ grip 15, 2 tries"
}

test "the first line says if the day had a gale" {
  (day, line) = each(
    (25, "A Hitch in the Word, 2027-02-25"),
    (26, "A Hitch in the Word, 2027-02-26, in a gale"),
    (27, "A Hitch in the Word, 2027-02-27"),
  )

  expect summary_of(Logbook(), Date { year: 2027, month: 2, day }).lines()[0] == line
}
