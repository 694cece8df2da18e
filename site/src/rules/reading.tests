expect words_in("") == []
expect words_in("  Port,   STORM! ") == ["port", "storm"]
expect words_in("café 9") == ["café", "9"]

test "a space or a mark parts two words, and leaves nothing behind" {
  gap = each(" ", "\t", "\n", "\u{a0}", "\u{3000}", ",", ".", ";", ":", "!", "?", "-")
  expect words_in("port{gap}storm") == ["port", "storm"]
  expect words_in("{gap}Port {gap}{gap}STORM{gap}") == ["port", "storm"]
}

type Key = letter | space | hyphen | full_stop

test "a phrase has the same words after a phone has smartened its punctuation" (keys: List<Key>) {
  typed = keys.map(key => ["a", " ", "-", "."][Int(key)]).join("")
  smartened = typed.replace("...", "…").replace("--", "—").replace(" - ", " – ")
  expect words_in(smartened) == words_in(typed)
}

test "of Unicode's general punctuation, only spaces, two dashes and the ellipsis part words" {
  marks = List.filled_by(0x70, i => Char.of(0x2000 + i) else panic("not a character"))
  gaps = marks.filter(mark => not mark.is_space() and words_in("a{mark}b") != ["a{mark}b"])
  expect gaps == ['–', '—', '…']
}

expect words_in("o'er/under") == ["o'er/under"]

test "the last word is open just if another letter would join it" (start: Text) {
  typed = start + each("", "a", "A", "é", "'", " ", "\u{a0}", "-", "…")
  expect is_last_word_open(typed) == (words_in("{typed}s").size == words_in(typed).size)
}
