expect problem_with([], 4) == :no_words
expect problem_with(["az", "za"], 4) is none
expect problem_with(["az", "zaz"], 4) == :too_long(1)
expect problem_with(["o'er"], 4) == :not_letters
