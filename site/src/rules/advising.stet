// What a deckhand is told at a berth while a phrase is still being typed.
import ./phrases { Gear, Problem, overrun_by, rope_for }

// The problem to point out as a phrase is typed. `is_open` says that no space follows its last
// word. That word isn't a mistake yet if more letters could make it one from the locker.
pub fn problem_as_typed(gear: Gear, words: [Text], is_open: Bool) -> Problem? {
  claim if result is some(problem) { is_true_advice(gear, problem, words) }

  // Once there's a word, a deckhand is given a reason exactly when the ferry won't pull.
  claim (result is none) == (words.is_empty() or gear.allows(words))

  // Someone who is still typing a word that fits isn't told that they've made a mistake.
  claim (result is some(:unfinished(_))) == (is_open and lacks_only_an_ending(gear, words))

  last = try words.last()
  problem = try gear.problem_with(words)
  if problem is :too_long(_) or not is_open or not has_longer(gear, last) { return problem }
  match gear.problem_with(words[..words.size - 1]) {
    none | some(:no_words | :too_long(_)) =>
      overrun_by(words, gear.rope_length) else :unfinished(last)
    earlier => earlier
  }
}

fn has_longer(gear: Gear, start: Str) -> Bool {
  gear.locker.any(whole => whole != start and whole.starts_with(start))
}

spec fn is_true_advice(gear: Gear, problem: Problem, words: [Text]) -> Bool {
  match problem {
    :unfinished(word) => words.last() == word and lacks_only_an_ending(gear, words)
    else => gear.is_real(problem, words)
  }
}

// The words fit the rope, and their only trouble is that the last is just the start of a locker's.
spec fn lacks_only_an_ending(gear: Gear, words: [Text]) -> Bool {
  words.last() is some(last)
    and not gear.allows(words)
    and rope_for(words) <= gear.rope_length
    and (words.size == 1 or gear.allows(words[..words.size - 1]))
    and any whole in gear.locker { whole.size > last.size and whole.starts_with(last) }
}
