const weak = Trial { words: ["old"], grip: 0, outcome: :adrift }
const strong = Trial { words: ["honest", "sheet"], grip: 4, outcome: :moored }

test "a berth's standing is its best try, and a repeat isn't another try" {
  var book = Logbook {}
  expect book.entry("dawn").standing() is none
  book.record("dawn", weak)
  expect book.entry("dawn").standing() == :adrift and not book.entry("dawn").has_held()
  book.record("dawn", strong)
  book.record("dawn", weak)
  book.record("noon", weak)
  expect book.entry("dawn").trials == [weak, strong]
  expect book.entry("dawn").has_held() and book.entry("dawn").best_trial() == strong
  expect book.entry("noon").trials == [weak]
}

test "a lower count of hints doesn't replace a higher one" {
  var book = Logbook {}
  book.note_hints("dawn", 3)
  book.note_hints("dawn", 1)
  expect book.entry("dawn").hints == 3 and book.entry("noon").hints == 0
}

test "a phrase is nudged once at a berth, and later tries and hints leave its nudge alone" {
  var book = Logbook {}
  book.note_nudge("dawn", weak.words)
  book.note_nudge("dawn", strong.words)
  book.note_nudge("dawn", weak.words)
  book.note_nudge("noon", weak.words)
  book.record("dawn", weak)
  book.note_hints("dawn", 1)
  expect book.entry("dawn")
    == Entry { trials: [weak], hints: 1, nudged: [weak.words, strong.words] }
  expect book.entry("noon") == Entry { nudged: [weak.words] }
}

test "a phrase that's judged again is only logged again if it does better" {
  in_gale = Trial { ..strong, outcome: :adrift }
  var book = Logbook {}
  book.record("dawn", strong)
  book.record("dawn", in_gale)
  book.record("noon", in_gale)
  book.record("noon", strong)
  expect book.entry("dawn").trials == [strong] and book.entry("noon").standing() == :moored
}
