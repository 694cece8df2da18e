// The bosun finds the phrase with the most grip, by trying every one that the gear allows.
import ./phrases { Gear, grip_in, grip_of, letters_of, rope_for }

type Find { words: List<Text> = [], grip: Int = -1, length: Int = 0 }
  claim if @words.is_empty() { @grip == -1 }
  claim @words.is_empty() or (@grip == grip_in(@words) and @length == rope_for(@words))

// More grip is better, and so is less rope for the same grip.
spec fn Find.is_as_good_as(self, grip: Int, length: Int) -> Bool {
  @grip > grip or (@grip == grip and @length <= length)
}

// Whether `phrase` may be tied, and is `words` with at least one more word after it.
spec fn goes_on_from(gear: Gear, words: [Text], phrase: [Text]) -> Bool {
  gear.allows(phrase) and phrase.size > words.size and phrase[..words.size] == words
}

// Of the phrases that tie for the most grip, this is one of the shortest. It's empty if no word
// fits.
pub fn best_phrase(gear: Gear) -> List<Text> {
  claim result.is_empty() or gear.allows(result)
  claim every phrase: List<Text> {
    if gear.allows(phrase) { not result.is_empty() and grip_in(phrase) <= grip_in(result) }
  }

  claim every phrase: List<Text> {
    if gear.allows(phrase) and grip_in(phrase) == grip_in(result) {
      rope_for(result) <= rope_for(phrase)
    }
  }

  var words = List<Text>(), best = Find {}
  try_endings(gear, edit words, edit best)
  best.words
}

fn try_endings(gear: Gear, edit words: List<Text>, edit best: Find) {
  proved require words.is_empty() or gear.allows(words)
  claim words == old words
  claim best == old best or gear.allows(best.words)
  claim best.is_as_good_as(old best.grip, old best.length)
  claim every phrase: List<Text> {
    if goes_on_from(gear, words, phrase) { best.is_as_good_as(grip_in(phrase), rope_for(phrase)) }
  }

  used = letters_of(words).size
  for at, word in gear.locker {
    invariant words == old words
    invariant every phrase: List<Text> {
      if goes_on_from(gear, words, phrase) and gear.locker[..at].has(phrase[words.size]) {
        best.is_as_good_as(grip_in(phrase), rope_for(phrase))
      }
    }

    length = used + word.size
    if length > gear.rope_length or words.has(word) { continue }
    words.push(word)
    grip = grip_of(words)
    if (grip, -length) > (best.grip, -best.length) { best = Find { words, grip, length } }
    try_endings(gear, edit words, edit best)
    _ = words.pop()
  }
}
