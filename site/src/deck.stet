// Which job the deckhand is on, what they've typed, and what that puts on the rope.
import time { Date }

import ./log
import ./pull
import ./rules/berth { Berth }
import ./rules/jobs { Job }
import ./rules/lessons { Lesson }
import ./rules/loops { pair_off }
import ./rules/phrases { Problem }
import ./rules/picking { toggled }
import ./rules/practice
import ./rules/timetable { Sailing }
import ./today

pub const practice_length = 20

pub var job = first_job()

// Each job keeps its own phrase, so that nothing is lost by looking at another.
var drafts = Map<Job, Text>()

pub live berth: Berth? = @job.berth()
pub live rope_length: Size = @berth?.gear.rope_length else practice_length
pub live typed: Text = @drafts.get(@job) else @job.opening()
pub live words = @job.words_in(@typed)
pub live letters = phrases.letters_that_fit(@words, @rope_length)
pub live loops = pair_off(@letters)

pub live problem: Problem? = match @berth {
  some(berth) => berth.gear.problem_with(@words)
  none => practice.problem_with(@words, practice_length)
}

// What may be pulled is all on the rope.
tested claim if @problem is none { @letters == phrases.letters_of(@words).bytes }

// A newcomer starts with the lessons, and anyone else with today's tide.
fn first_job() -> Job {
  if log.is_apprentice() and lesson_to_do() is some(lesson) { return :lesson(lesson) }
  first_sailing_on(today.date)
}

pub fn lesson_to_do() -> Lesson? {
  Lesson.all.first_where(lesson => not log.entry_for(:lesson(lesson)).has_held())
}

// The day's first sailing that hasn't been moored, or its last if they all have.
pub fn first_sailing_on(day: Date) -> Job {
  waiting = Sailing.all.first_where(sailing => not log.entry_for(:sailing(day, sailing)).has_held())
  :sailing(day, waiting else :night)
}

pub fn take_up(next: Job) {
  if next == @job { return }
  pull.call_off()
  @job = next
}

// A pull goes on if only the spaces, marks or capitals have changed, since it's the same phrase.
pub fn set_typed(text: Str) {
  if not pull.is_under_way or @job.words_in(text) != @words { pull.call_off() }
  @drafts[@job] = text
}

pub fn toggle(word: Str) {
  gear = @berth?.gear else return
  set_words(toggled(gear, @words, word))
}

// The space at the end lets the next word be typed straight away.
pub fn set_words(phrase: [Text]) { set_typed(phrase.map(word => "{word} ").join("")) }
