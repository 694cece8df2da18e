// What picking a word from the locker does to the phrase.
import ./phrases { Gear, letters_of, rope_for }

// The phrase with a word from the locker added to its end, or taken out if it's already there. To
// make room, words come off the end. Any half-typed or unknown words are dropped.
pub fn toggled(gear: Gear, words: [Text], word: Str) -> List<Text> {
  claim result.has(word) != words.has(word)
  claim every other in result { other == word or words.has(other) }

  // Someone who only picks words never ends up with a phrase that may not be tied.
  claim if (words.is_empty() or gear.allows(words))
      and gear.locker.has(word)
      and word.size <= gear.rope_length {
    result.is_empty() or gear.allows(result)
  }

  // The phrase's other words stay, in their order, unless they have to come off to make room.
  claim if gear.allows(words) and words.has(word) { result == words.filter(other => other != word) }
  claim if gear.allows(words) and not words.has(word) {
    kept = result.size - 1
    result == words[..kept] + [Text(word)]
      and (kept == words.size or rope_for(words[..kept + 1]) + word.size > gear.rope_length)
  }

  var others = words.filter(other => other != word and gear.locker.has(other))
  if words.has(word) { return others }
  while not others.is_empty() and not has_room(gear, others, word) {
    invariant if gear.allows(words) {
      others.is_prefix_of(words)
        and (others.size == words.size
          or rope_for(words[..others.size + 1]) + word.size > gear.rope_length)
    }

    _ = others.pop()
  }

  prove not others.has(word)
  prove if gear.allows(words) { (others + [Text(word)]).all_distinct(it => it) }
  others + [Text(word)]
}

pub fn has_room(gear: Gear, words: [Text], word: Str) -> Bool {
  claim result
    == (rope_for(words.filter(other => gear.locker.has(other))) + word.size <= gear.rope_length)

  letters_of(words.filter(other => gear.locker.has(other))).size + word.size <= gear.rope_length
}
