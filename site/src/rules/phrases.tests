import ./reading { words_in }

expect letters_of(["port", "storm"]) == "portstorm"
expect letters_that_fit(["port", "storm"], 6) == "portst".bytes
expect letters_that_fit(["café", "9", "o'er"], 9) == "cafoer".bytes
expect grip_of(["port", "storm"]) == 1

// The order of the words matters.
expect grip_of(["sea", "sail", "lines"]) != grip_of(["sail", "sea", "lines"])

fn problem(typed: Str) -> Problem? {
  Gear { locker: ["port", "storm", "sea"], rope_length: 9 }.problem_with(words_in(typed))
}

expect problem("sea") is none
expect problem("port storm") is none
expect problem(" ") == :no_words
expect problem("sea stor") == :not_in_locker("stor")
expect problem("portstorm") == :not_in_locker("portstorm")
expect problem("sea SEA") == :used_twice("sea")
expect problem("port storm sea") == :too_long(3)
