// The four ways to change a phrase by one word.
import ./phrases { Gear, letters_of, rope_for }

// `at` is the place of the word that a change is about, and `to` is where that word ends up.
pub type Change =
  | move(at: Size, to: Size)
  | take_out(at: Size)
  | swap(at: Size, word: Text)
  | put_in(at: Size, word: Text)

pub fn Change.place(self) -> Size {
  match self {
    :move(at, _) | :take_out(at) | :swap(at, _) | :put_in(at, _) => at
  }
}

// A change, and the phrase that it leaves.
pub data Step { change: Change, next: List<Text> }

// A change has to leave a phrase that may be tied, so a new word can only be one from the locker.
pub spec fn Step.goes_from(self, gear: Gear, words: [Text]) -> Bool {
  @change.is_about(words) and @next == @change.outcome(words) and gear.allows(@next)
}

spec fn Change.is_about(self, words: [Text]) -> Bool {
  match self {
    :move(at, to) => at < words.size and to < words.size and to != at
    :take_out(at) => at < words.size
    :swap(at, word) => at < words.size and not words.has(word)
    :put_in(at, word) => at <= words.size and not words.has(word)
  }
}

spec fn Change.outcome(self, words: [Text]) -> [Text] {
  require @is_about(words)

  match self {
    :move(at, to) => {
      others = words[..at] + words[at + 1..]
      others[..to] + [words[at]] + others[to..]
    }
    :take_out(at) => words[..at] + words[at + 1..]
    :swap(at, word) => words[..at] + [word] + words[at + 1..]
    :put_in(at, word) => words[..at] + [word] + words[at..]
  }
}

// Every change that can be made to a phrase.
pub fn steps_from(gear: Gear, words: [Text]) -> List<Step> {
  proved require gear.allows(words)
  claim every step in result { step.goes_from(gear, words) }
  claim every step: Step {
    if step.goes_from(gear, words) { result.has(step) }
  }

  spare = gear.locker.filter(word => not words.has(word))
  room = gear.rope_length - letters_of(words).size
  prove every change: Change {
    change.fits(words, spare, room)
      == (change.is_about(words) and gear.allows(change.outcome(words)))
  } by {
    if change.is_about(words) { fitting_is_enough(gear, words, change) }
  }

  changes_that_fit(words, spare, room).map(change => Step { change, next: change.made_to(words) })
}

// This says beforehand whether a change will leave a phrase that may be tied, which saves a search
// from making and checking the many that won't.
spec fn Change.fits(self, words: [Text], spare: [Text], room: Int) -> Bool {
  match self {
    :move(at, to) => at < words.size and to < words.size and to != at
    :take_out(at) => at < words.size and words.size > 1
    :swap(at, word) => at < words.size and spare.has(word) and word.size <= room + words[at].size
    :put_in(at, word) => at <= words.size and spare.has(word) and word.size <= room
  }
}

fn changes_that_fit(words: [Text], spare: [Text], room: Int) -> List<Change> {
  claim every change in result { change.fits(words, spare, room) }
  claim every change: Change {
    if change.fits(words, spare, room) { result.has(change) }
  }

  var changes = List<Change>()
  for at in 0..words.size + 1 {
    invariant every change: Change {
      if change.fits(words, spare, room) and change.place() < at { changes.has(change) }
    }

    for word in spare {
      if word.size <= room { changes.push(:put_in(at, word)) }
      if at < words.size and word.size <= room + words[at].size { changes.push(:swap(at, word)) }
    }

    if at < words.size {
      if words.size > 1 { changes.push(:take_out(at)) }
      for to in 0..words.size {
        if to != at { changes.push(:move(at, to)) }
      }
    }

    prove every word in spare {
      if word.size <= room { changes.has(:put_in(at, word)) }
    }

    prove every word in spare {
      if at < words.size and word.size <= room + words[at].size { changes.has(:swap(at, word)) }
    }

    prove every to in 0..words.size {
      if at < words.size and to != at { changes.has(:move(at, to)) }
    }
  }

  changes
}

fn Change.made_to(self, words: [Text]) -> List<Text> {
  proved require @is_about(words)
  claim result == @outcome(words)

  var next = words.list()
  match self {
    :move(at, to) => next.insert(to, next.remove(at))
    :take_out(at) => _ = next.remove(at)
    :swap(at, word) => next[at] = word
    :put_in(at, word) => next.insert(at, word)
  }

  next
}

proof fn fitting_is_enough(gear: Gear, words: [Text], change: Change) {
  require gear.allows(words) and change.is_about(words)
  claim change.fits(
    words,
    gear.locker.filter(word => not words.has(word)),
    gear.rope_length - rope_for(words),
  ) == gear.allows(change.outcome(words))
}
