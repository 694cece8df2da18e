// Which phrases may be tied, and how much grip they have.
import ./loops { alternating_pairs, grip, pair_off }

// What a deckhand has to work with. The rope's length is the number of letters that fit on it.
// A locker's words have only the letters a to z, since nothing else is drawn on the rope.
pub data Gear { locker: List<Text>, rope_length: Size }
  where locker.all(word => word.bytes.all(letter => letter is 'a'..='z'))

// Only practice.stet gives `not_letters`, and only advising.stet gives `unfinished`.
pub type Problem =
  | no_words
  | not_in_locker(Text)
  | used_twice(Text)
  | too_long(extra_letters: Int)
  | not_letters
  | unfinished(Text)

// The letters that lie along the rope. The spaces between words take up none of it.
pub fn letters_of(words: [Text]) -> Text {
  claim result.bytes == words.flat_map(word => word.bytes)
  claim result.size == rope_for(words)

  words.join("")
}

// How much rope a phrase takes up.
pub spec fn rope_for(words: [Text]) -> Int { words.sum(word => word.size) }

// What goes on the rope while a phrase is being typed, when it may be too long or not all letters.
pub fn letters_that_fit(words: [Text], rope_length: Size) -> List<u8> {
  spec typed = letters_of(words).bytes.filter(letter => 'a' <= letter <= 'z')
  claim result.is_prefix_of(typed) and result.size == min(typed.size, rope_length)

  letters = letters_of(words).bytes.filter(letter => letter is 'a'..='z')
  letters[..min(letters.size, rope_length)]
}

// The grip of a phrase, as the brief defines it.
pub spec fn grip_in(words: [Text]) -> Int { alternating_pairs(pair_off(letters_of(words))) }

pub fn grip_of(words: [Text]) -> Int {
  claim result == grip_in(words)

  grip(pair_off(letters_of(words)))
}

// A phrase may be tied if its words come from the locker, each at most once, and fit on the rope.
pub spec fn Gear.allows(self, words: [Text]) -> Bool {
  words.size > 0
    and rope_for(words) <= @rope_length
    and every at in 0..words.size { @locker.has(words[at]) and not words[..at].has(words[at]) }
}

// Whether a finished phrase really has this problem.
pub spec fn Gear.is_real(self, problem: Problem, words: [Text]) -> Bool {
  match problem {
    :no_words => words.is_empty()
    :not_in_locker(word) => words.has(word) and not @locker.has(word)
    :used_twice(word) => words.count_of(word) >= 2
    :too_long(extra) => extra > 0 and rope_for(words) == @rope_length + extra
    :not_letters | :unfinished(_) => false
  }
}

// The first thing that stops this phrase from being tied, if anything does.
pub fn Gear.problem_with(self, words: [Text]) -> Problem? {
  claim (result is none) == @allows(words)

  // The letters that are drawn on the rope are the letters that are judged.
  claim if result is none {
    letters_that_fit(words, @rope_length) == letters_of(words).bytes
  }

  // A deckhand is never told of a mistake that they haven't made.
  claim if result is some(problem) { @is_real(problem, words) }

  if words.is_empty() { return :no_words }
  for at, word in words {
    if not @locker.has(word) { return :not_in_locker(word) }
    if words[..at].has(word) { return :used_twice(word) }
  }

  overrun_by(words, @rope_length)
}

pub fn overrun_by(words: [Text], rope_length: Size) -> Problem? {
  extra_letters = letters_of(words).size - rope_length
  if extra_letters > 0 { :too_long(extra_letters) } else { none }
}
