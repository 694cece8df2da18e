// The practice rope has no locker and no tide, so it reads and judges a phrase in its own way.
import ./phrases { Problem, letters_of, letters_that_fit, overrun_by, rope_for }
import ./reading

pub const length = 20

// It asks for a name, so it lets off apostrophes and the commonest accents.
pub fn words_in(typed: Str) -> List<Text> {
  var plain = ""
  for char in typed.chars { plain.push_char(plain_form_of(char)) }
  reading.words_in(plain)
}

fn plain_form_of(char: Char) -> Char {
  match char {
    '\'' | '’' => ' '
    'à'..='å' | 'À'..='Å' => 'a'
    'ç' | 'Ç' => 'c'
    'è'..='ë' | 'È'..='Ë' => 'e'
    'ì'..='ï' | 'Ì'..='Ï' => 'i'
    'ñ' | 'Ñ' => 'n'
    'ò'..='ö' | 'ø' | 'Ò'..='Ö' | 'Ø' => 'o'
    'ù'..='ü' | 'Ù'..='Ü' => 'u'
    'ý' | 'ÿ' | 'Ý' | 'Ÿ' => 'y'
    else => char
  }
}

// Any letters will do if they fit.
pub fn problem_with(words: [Text], rope_length: Size) -> Problem? {
  claim (result is none)
    == (1 <= rope_for(words) <= rope_length
      and every letter in letters_of(words).bytes { 'a' <= letter <= 'z' })
  claim if result is none {
    letters_that_fit(words, rope_length) == letters_of(words).bytes
  }

  // The reason that's given is a true one.
  claim match result {
    none => true
    some(:no_words) => rope_for(words) == 0
    some(:not_letters) => any letter in letters_of(words).bytes { not ('a' <= letter <= 'z') }
    some(:too_long(extra)) => extra > 0 and rope_for(words) == rope_length + extra
    else => false
  }

  letters = letters_of(words)
  if letters.is_empty() { return :no_words }
  if letters.bytes.any(letter => letter is not 'a'..='z') { return :not_letters }
  overrun_by(words, rope_length)
}
