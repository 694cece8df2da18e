expect words_in("") == []
expect words_in("  Port,   STORM! ") == ["port", "storm"]
expect words_in("café 9") == ["café", "9"]

test "a space or a mark parts two words, and leaves nothing behind" {
  gap = each(" ", "\t", "\n", "\u{a0}", "\u{3000}", ",", ".", ";", ":", "!", "?", "-")
  expect words_in("port{gap}storm") == ["port", "storm"]
  expect words_in("{gap}Port {gap}{gap}STORM{gap}") == ["port", "storm"]
}

type Key = letter | space | hyphen | full_stop

test "a phrase has the same words after a phone has smartened its punctuation" (keys: List<Key>) {
  typed = keys.map(key => ["a", " ", "-", "."][Int(key)]).join("")
  smartened = typed.replace("...", "…").replace("--", "—").replace(" - ", " – ")
  expect words_in(smartened) == words_in(typed)
}

test "of Unicode's general punctuation, only spaces, two dashes and the ellipsis part words" {
  marks = List.filled_by(0x70, i => Char.of(0x2000 + i) else panic("not a character"))
  gaps = marks.filter(mark => not mark.is_space() and words_in("a{mark}b") != ["a{mark}b"])
  expect gaps == ['–', '—', '…']
}

expect words_in("o'er/under") == ["o'er/under"]

expect letters_of(["port", "storm"]) == "portstorm"
expect letters_that_fit(["port", "storm"], 6) == "portst".bytes
expect letters_that_fit(["café", "9", "o'er"], 9) == "cafoer".bytes
expect grip_of(["port", "storm"]) == 1

// The order of the words matters.
expect grip_of(["sea", "sail", "lines"]) != grip_of(["sail", "sea", "lines"])

fn problem(typed: Str) -> Problem? {
  Gear { locker: ["port", "storm", "sea"], rope_length: 9 }.problem_with(words_in(typed))
}

expect problem("sea") is none
expect problem("port storm") is none
expect problem(" ") == :no_words
expect problem("sea stor") == :not_in_locker("stor")
expect problem("portstorm") == :not_in_locker("portstorm")
expect problem("sea SEA") == :used_twice("sea")
expect problem("port storm sea") == :too_long(3)

test "a last word is let off only while it could grow into one from the locker" {
  gear = Gear { locker: ["port", "sea", "seal"], rope_length: 7 }
  expect gear.problem_as_typed(["sea", "po"], true) == :unfinished("po")
  expect gear.problem_as_typed(["sea", "po"], false) == :not_in_locker("po")
  expect gear.problem_as_typed(["sea", "ort"], true) == :not_in_locker("ort")
  expect gear.problem_as_typed(["sea", "sea"], true) == :unfinished("sea")
  expect gear.problem_as_typed(["port", "sea"], true) is none
  expect gear.problem_as_typed(["port", "sea", "s"], true) == :too_long(1)
  expect gear.problem_as_typed(["port", "port"], true) == :used_twice("port")
  expect gear.problem_as_typed(["port", "seal", "sea"], true) == :too_long(4)
}

test "a word is toggled onto the end of a phrase, and out of any part of it" {
  gear = Gear { locker: ["port", "storm", "sea"], rope_length: 8 }
  expect gear.toggled(["sea", "sto"], "storm") == ["sea", "storm"]
  expect gear.toggled(["sea", "port", "sea"], "sea") == ["port"]
  expect gear.toggled(["sea", "port"], "storm") == ["sea", "storm"]
  expect gear.toggled(["port", "sea"], "storm") == ["storm"]
  expect gear.has_room(["sea", "sto"], "storm") and not gear.has_room(["port"], "storm")
}

expect practice_problem([], 4) == :no_words
expect practice_problem(["az", "za"], 4) is none
expect practice_problem(["az", "zaz"], 4) == :too_long(1)
expect practice_problem(["o'er"], 4) == :not_letters
