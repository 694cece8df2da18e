// Which phrases may be tied, and how much grip they have.
import ./loops { alternating_pairs, grip, pair_off }

// What a deckhand has to work with. The rope's length is the number of letters that fit on it.
pub data Gear { locker: List<Text>, rope_length: Size }

pub type Problem =
  | no_words
  | not_in_locker(Text)
  | used_twice(Text)
  | too_long(extra_letters: Int)
  | not_letters

// Takes what was typed apart into words. Case doesn't matter, and punctuation counts as a space.
pub fn words_in(typed: Str) -> List<Text> {
  var plain = ""
  for char in typed.lower_ascii().chars {
    plain.push_char(if char.is_space() or ",.;:!?-".chars.has(char) { ' ' } else { char })
  }

  plain.words().list().map(word => Text(word))
}

// The letters that lie along the rope. The spaces between words take up none of it.
pub fn letters_of(words: [Text]) -> Text {
  claim result.bytes == words.flat_map(word => word.bytes)
  claim result.size == rope_for(words)

  words.join("")
}

// How much rope a phrase takes up.
pub spec fn rope_for(words: [Text]) -> Int { words.sum(word => word.size) }

// What goes on the rope while a phrase is being typed, when it may be too long or not all letters.
pub fn letters_that_fit(words: [Text], rope_length: Size) -> List<u8> {
  letters = letters_of(words).bytes.filter(letter => letter is 'a'..='z')
  letters[..min(letters.size, rope_length)]
}

// The grip of a phrase, as the brief defines it.
pub spec fn grip_in(words: [Text]) -> Int { alternating_pairs(pair_off(letters_of(words))) }

pub fn grip_of(words: [Text]) -> Int {
  claim result == grip_in(words)

  grip(pair_off(letters_of(words)))
}

// A phrase may be tied if its words come from the locker, each at most once, and fit on the rope.
pub spec fn Gear.allows(self, words: [Text]) -> Bool {
  words.size > 0
    and rope_for(words) <= @rope_length
    and every at in 0..words.size { @locker.has(words[at]) and not words[..at].has(words[at]) }
}

// The first thing that stops this phrase from being tied, if anything does.
pub fn Gear.problem_with(self, words: [Text]) -> Problem? {
  claim (result is none) == @allows(words)

  if words.is_empty() { return :no_words }
  for at, word in words {
    if not @locker.has(word) { return :not_in_locker(word) }
    if words[..at].has(word) { return :used_twice(word) }
  }

  extra_letters = letters_of(words).size - @rope_length
  if extra_letters > 0 { :too_long(extra_letters) } else { none }
}

// The practice rope has no locker, so any letters will do if they fit.
pub fn practice_problem(words: [Text], rope_length: Size) -> Problem? {
  letters = letters_of(words)
  if letters.is_empty() { return :no_words }
  if letters.bytes.any(letter => letter is not 'a'..='z') { return :not_letters }
  if letters.size > rope_length { :too_long(letters.size - rope_length) } else { none }
}

// The phrase with a word from the locker added to its end, or taken out if it's already there. To
// make room, words come off the end. Any half-typed or unknown words are dropped.
pub fn Gear.toggled(self, words: [Text], word: Str) -> List<Text> {
  var others = words.filter(other => other != word and @locker.has(other))
  if words.has(word) { return others }
  while not others.is_empty() and not @has_room(others, word) { _ = others.pop() }

  others + [Text(word)]
}

pub fn Gear.has_room(self, words: [Text], word: Str) -> Bool {
  letters_of(words.filter(other => @locker.has(other))).size + word.size <= @rope_length
}
