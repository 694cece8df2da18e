// What the text in the field comes to, at a berth or on the practice rope.
import ./advising { problem_as_typed }
import ./berth { Berth }
import ./phrases { Problem }
import ./practice
import ./reading { is_last_word_open }

// `problem` is what stops the ferry from pulling, and `problem_to_show` is what the deckhand is
// told, which allows for a word that's still being typed.
pub data Draft {
  rope_length: Size,
  words: List<Text>,
  problem: Problem?,
  problem_to_show: Problem?,
}

// The job that has no berth is the practice rope.
pub fn Draft.of(typed: Str, berth: Berth?) -> Draft {
  // Whatever the practice rope lets through, a berth gets the words as they were spelled.
  claim if berth is not none { result.words == reading.words_in(typed) }

  match berth {
    some(Berth { gear, .. }) => {
      words = reading.words_in(typed)
      Draft {
        rope_length: gear.rope_length,
        words,
        problem: gear.problem_with(words),
        problem_to_show: problem_as_typed(gear, words, is_last_word_open(typed)),
      }
    }
    none => {
      words = practice.words_in(typed)
      problem = practice.problem_with(words, practice.length)
      Draft { rope_length: practice.length, words, problem, problem_to_show: problem }
    }
  }
}
