// Which job the deckhand is on, what they've typed, and what that puts on the rope.
import time { Date }

import ./pull
import ./rules/berth { Berth }
import ./rules/loops { pair_off }
import ./rules/phrases { Problem }
import ./rules/timetable { Sailing, berth_for }
import ./today

pub const practice_length = 20

// The practice rope takes any letters, and has no tide to hold against.
pub type Job = sailing(day: Date, sailing: Sailing) | practice

pub var job: Job = :sailing(today.date, :dawn)

// Each job keeps its own phrase, so that nothing is lost by looking at another.
var drafts = Map<Job, Text>()

pub live berth: Berth? = match @job {
  :sailing(day, sailing) => berth_for(day, sailing)
  :practice => none
}

pub live rope_length: Size = @berth?.gear.rope_length else practice_length
pub live typed: Text = @drafts.get(@job) else ""
pub live words = phrases.words_in(@typed)
pub live letters = phrases.letters_that_fit(@words, @rope_length)
pub live loops = pair_off(@letters)

pub live problem: Problem? = match @berth {
  some(berth) => berth.gear.problem_with(@words)
  none => phrases.practice_problem(@words, practice_length)
}

pub fn take_up(next: Job) {
  pull.call_off()
  @job = next
}

pub fn set_typed(text: Str) {
  pull.call_off()
  @drafts[@job] = text
}

pub fn toggle(word: Str) {
  gear = @berth?.gear else return
  set_words(gear.toggled(@words, word))
}

// The space at the end lets the next word be typed straight away.
pub fn set_words(phrase: [Text]) { set_typed(phrase.map(word => "{word} ").join("")) }
