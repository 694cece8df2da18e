// The bosun finds the phrase with the most grip, by trying every one that the gear allows.
import ./phrases { Gear, grip_of, letters_of }

type Find { words: List<Text> = [], grip: Int = -1, length: Int = 0 }

// Of the phrases that tie for the most grip, this is one of the shortest. It's empty if no word
// fits.
pub fn best_phrase(gear: Gear) -> List<Text> {
  var words = List<Text>(), best = Find {}
  try_endings(gear, edit words, edit best)
  best.words
}

fn try_endings(gear: Gear, edit words: List<Text>, edit best: Find) {
  used = letters_of(words).size
  for word in gear.locker {
    length = used + word.size
    if length > gear.rope_length or words.has(word) { continue }
    words.push(word)
    grip = grip_of(words)
    if (grip, -length) > (best.grip, -best.length) { best = Find { words, grip, length } }
    try_endings(gear, edit words, edit best)
    _ = words.pop()
  }
}
