import ./jobs { Job }

// Each plain letter, and then all that stand for it on the practice rope.
const spellings: List<(Text, Text)> = [
  ("a", "àáâãäåÀÁÂÃÄÅ"),
  ("c", "çÇ"),
  ("e", "èéêëÈÉÊË"),
  ("i", "ìíîïÌÍÎÏ"),
  ("n", "ñÑ"),
  ("o", "òóôõöøÒÓÔÕÖØ"),
  ("u", "ùúûüÙÚÛÜ"),
  ("y", "ýÿÝŸ"),
]

test "of all of Unicode, practice reads just the apostrophes and the listed letters differently" {
  set_time_limit(120s)
  for code in 0..0x110000 {
    char = Char.of(code) else continue
    typed = "x{char}z"
    spelling = spellings.first_where(((_, accented)) => accented.contains("{char}"))
    expected: List<Text> = if spelling is some((plain, _)) {
      ["x{plain}z"]
    } else if "'’".contains("{char}") {
      ["x", "z"]
    } else {
      reading.words_in(typed)
    }

    expect Draft.of(typed, Job.practice.berth()).words == expected
  }
}
