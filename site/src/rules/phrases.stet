// Which phrases may be tied, and how much grip they have.
import ./loops { alternating_pairs, grip, pair_off }

// What a deckhand has to work with. The rope's length is the number of letters that fit on it.
// A locker's words have only the letters a to z, since nothing else is drawn on the rope.
pub data Gear { locker: List<Text>, rope_length: Size }
  where locker.all(word => word.bytes.all(letter => letter is 'a'..='z'))

pub type Problem =
  | no_words
  | not_in_locker(Text)
  | used_twice(Text)
  | too_long(extra_letters: Int)
  | not_letters
  | unfinished(Text)

// Takes what was typed apart into words. Case doesn't matter, and , . ; : ! ? and - count as
// spaces. So do the dashes and the ellipsis that a phone makes from hyphens and full stops.
pub fn words_in(typed: Str) -> List<Text> {
  claim result.map(word => word.bytes)
    == with_plain_spaces(typed.lower_ascii().char_list()).word_list()

  var plain = ""
  for char in typed.lower_ascii().chars {
    invariant plain.bytes + with_plain_spaces(_rest.char_list())
      == with_plain_spaces(typed.lower_ascii().char_list())

    is_mark = char is ',' | '.' | ';' | ':' | '!' | '?' | '-' | '–' | '—' | '…'
    plain.push_char(if char.is_space() or is_mark { ' ' } else { char })
  }

  plain.words().list().map(word => Text(word))
}

spec fn with_plain_spaces(chars: [Char]) -> [u8] {
  chars.flat_map(char => if is_a_gap(char) { [' '] } else { "{char}".bytes })
}

spec fn is_a_gap(char: Char) -> Bool {
  char.is_space() or char is ',' | '.' | ';' | ':' | '!' | '?' | '-' | '–' | '—' | '…'
}

// The practice rope asks for a name, so it lets off apostrophes and the commonest accents.
pub fn practice_words_in(typed: Str) -> List<Text> {
  var plain = ""
  for char in typed.chars { plain.push_char(plain_form_of(char)) }
  words_in(plain)
}

fn plain_form_of(char: Char) -> Char {
  match char {
    '\'' | '’' => ' '
    'à'..='å' | 'À'..='Å' => 'a'
    'ç' | 'Ç' => 'c'
    'è'..='ë' | 'È'..='Ë' => 'e'
    'ì'..='ï' | 'Ì'..='Ï' => 'i'
    'ñ' | 'Ñ' => 'n'
    'ò'..='ö' | 'ø' | 'Ò'..='Ö' | 'Ø' => 'o'
    'ù'..='ü' | 'Ù'..='Ü' => 'u'
    'ý' | 'ÿ' | 'Ý' | 'Ÿ' => 'y'
    else => char
  }
}

// The letters that lie along the rope. The spaces between words take up none of it.
pub fn letters_of(words: [Text]) -> Text {
  claim result.bytes == words.flat_map(word => word.bytes)
  claim result.size == rope_for(words)

  words.join("")
}

// How much rope a phrase takes up.
pub spec fn rope_for(words: [Text]) -> Int { words.sum(word => word.size) }

// What goes on the rope while a phrase is being typed, when it may be too long or not all letters.
pub fn letters_that_fit(words: [Text], rope_length: Size) -> List<u8> {
  spec typed = letters_of(words).bytes.filter(letter => 'a' <= letter <= 'z')
  claim result.is_prefix_of(typed) and result.size == min(typed.size, rope_length)

  letters = letters_of(words).bytes.filter(letter => letter is 'a'..='z')
  letters[..min(letters.size, rope_length)]
}

// The grip of a phrase, as the brief defines it.
pub spec fn grip_in(words: [Text]) -> Int { alternating_pairs(pair_off(letters_of(words))) }

pub fn grip_of(words: [Text]) -> Int {
  claim result == grip_in(words)

  grip(pair_off(letters_of(words)))
}

// A phrase may be tied if its words come from the locker, each at most once, and fit on the rope.
pub spec fn Gear.allows(self, words: [Text]) -> Bool {
  words.size > 0
    and rope_for(words) <= @rope_length
    and every at in 0..words.size { @locker.has(words[at]) and not words[..at].has(words[at]) }
}

spec fn Gear.is_real(self, problem: Problem, words: [Text]) -> Bool {
  match problem {
    :no_words => words.is_empty()
    :not_in_locker(word) => words.has(word) and not @locker.has(word)
    :used_twice(word) => words.count_of(word) >= 2
    :too_long(extra) => extra > 0 and rope_for(words) == @rope_length + extra
    :not_letters => false
    :unfinished(word) => words.last() == word and @lacks_only_an_ending(words)
  }
}

// The words fit the rope, and their only trouble is that the last is just the start of a locker's.
spec fn Gear.lacks_only_an_ending(self, words: [Text]) -> Bool {
  words.last() is some(last)
    and not @allows(words)
    and rope_for(words) <= @rope_length
    and (words.size == 1 or @allows(words[..words.size - 1]))
    and any whole in @locker { whole.size > last.size and whole.starts_with(last) }
}

// The first thing that stops this phrase from being tied, if anything does.
pub fn Gear.problem_with(self, words: [Text]) -> Problem? {
  claim (result is none) == @allows(words)

  // The letters that are drawn on the rope are the letters that are judged.
  claim if result is none {
    letters_that_fit(words, @rope_length) == letters_of(words).bytes
  }

  // A deckhand is never told of a mistake that they haven't made.
  claim if result is some(problem) { @is_real(problem, words) }

  if words.is_empty() { return :no_words }
  for at, word in words {
    if not @locker.has(word) { return :not_in_locker(word) }
    if words[..at].has(word) { return :used_twice(word) }
  }

  @overrun_by(words)
}

fn Gear.overrun_by(self, words: [Text]) -> Problem? {
  extra_letters = letters_of(words).size - @rope_length
  if extra_letters > 0 { :too_long(extra_letters) } else { none }
}

// The problem to point out as a phrase is typed. `is_open` says that no space follows its last
// word. That word isn't a mistake yet if more letters could make it one from the locker.
pub fn Gear.problem_as_typed(self, words: [Text], is_open: Bool) -> Problem? {
  claim if result is some(problem) { @is_real(problem, words) }

  // Once there's a word, a deckhand is given a reason exactly when the ferry won't pull.
  claim (result is none) == (words.is_empty() or @allows(words))

  // Someone who is still typing a word that fits isn't told that they've made a mistake.
  claim (result is some(:unfinished(_))) == (is_open and @lacks_only_an_ending(words))

  last = try words.last()
  problem = try @problem_with(words)
  if problem is :too_long(_) or not is_open or not @has_longer(last) { return problem }
  match @problem_with(words[..words.size - 1]) {
    none | some(:no_words | :too_long(_)) => @overrun_by(words) else :unfinished(last)
    earlier => earlier
  }
}

fn Gear.has_longer(self, start: Str) -> Bool {
  @locker.any(whole => whole != start and whole.starts_with(start))
}

// The practice rope has no locker, so any letters will do if they fit.
pub fn practice_problem(words: [Text], rope_length: Size) -> Problem? {
  claim (result is none)
    == (1 <= rope_for(words) <= rope_length
      and every letter in letters_of(words).bytes { 'a' <= letter <= 'z' })
  claim if result is none {
    letters_that_fit(words, rope_length) == letters_of(words).bytes
  }

  // The reason that's given is a true one.
  claim match result {
    none => true
    some(:no_words) => rope_for(words) == 0
    some(:not_letters) => any letter in letters_of(words).bytes { not ('a' <= letter <= 'z') }
    some(:too_long(extra)) => extra > 0 and rope_for(words) == rope_length + extra
    else => false
  }

  letters = letters_of(words)
  if letters.is_empty() { return :no_words }
  if letters.bytes.any(letter => letter is not 'a'..='z') { return :not_letters }
  if letters.size > rope_length { :too_long(letters.size - rope_length) } else { none }
}

// The phrase with a word from the locker added to its end, or taken out if it's already there. To
// make room, words come off the end. Any half-typed or unknown words are dropped.
pub fn Gear.toggled(self, words: [Text], word: Str) -> List<Text> {
  claim result.has(word) != words.has(word)
  claim every other in result { other == word or words.has(other) }

  // Someone who only picks words never ends up with a phrase that may not be tied.
  claim if (words.is_empty() or @allows(words))
      and @locker.has(word)
      and word.size <= @rope_length {
    result.is_empty() or @allows(result)
  }

  // The phrase's other words stay, in their order, unless they have to come off to make room.
  claim if @allows(words) and words.has(word) { result == words.filter(other => other != word) }
  claim if @allows(words) and not words.has(word) {
    kept = result.size - 1
    result == words[..kept] + [Text(word)]
      and (kept == words.size or rope_for(words[..kept + 1]) + word.size > @rope_length)
  }

  var others = words.filter(other => other != word and @locker.has(other))
  if words.has(word) { return others }
  while not others.is_empty() and not @has_room(others, word) {
    invariant if @allows(words) {
      others.is_prefix_of(words)
        and (others.size == words.size
          or rope_for(words[..others.size + 1]) + word.size > @rope_length)
    }

    _ = others.pop()
  }

  prove not others.has(word)
  prove if @allows(words) { (others + [Text(word)]).all_distinct(it => it) }
  others + [Text(word)]
}

pub fn Gear.has_room(self, words: [Text], word: Str) -> Bool {
  claim result == (rope_for(words.filter(other => @locker.has(other))) + word.size <= @rope_length)

  letters_of(words.filter(other => @locker.has(other))).size + word.size <= @rope_length
}
