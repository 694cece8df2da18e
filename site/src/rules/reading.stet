// How typed text is read as words.

// Takes what was typed apart into words. Case doesn't matter, and , . ; : ! ? and - count as
// spaces. So do the dashes and the ellipsis that a phone makes from hyphens and full stops.
pub fn words_in(typed: Str) -> List<Text> {
  claim result.map(word => word.bytes)
    == with_plain_spaces(typed.lower_ascii().char_list()).word_list()

  var plain = ""
  for char in typed.lower_ascii().chars {
    invariant plain.bytes + with_plain_spaces(_rest.char_list())
      == with_plain_spaces(typed.lower_ascii().char_list())

    plain.push_char(if parts_words(char) { ' ' } else { char })
  }

  plain.words().list().map(word => Text(word))
}

// Whether the last word may still be being typed, since no space or mark has come after it.
pub fn is_last_word_open(typed: Str) -> Bool {
  claim result == (typed.char_list().last() is some(last) and not is_a_gap(last))

  typed.char_list().last() is some(last) and not parts_words(last)
}

fn parts_words(char: Char) -> Bool {
  char.is_space() or char is ',' | '.' | ';' | ':' | '!' | '?' | '-' | '–' | '—' | '…'
}

spec fn with_plain_spaces(chars: [Char]) -> [u8] {
  chars.flat_map(char => if is_a_gap(char) { [' '] } else { "{char}".bytes })
}

// The claims have their own list of marks, so that a slip in the code's doesn't change them too.
spec fn is_a_gap(char: Char) -> Bool {
  char.is_space() or char is ',' | '.' | ';' | ':' | '!' | '?' | '-' | '–' | '—' | '…'
}
