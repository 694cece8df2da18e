// Which job the deckhand is on, what they've typed, and what that puts on the rope.
import time { Date }

import ./log
import ./pull
import ./rules/berth { Berth }
import ./rules/draft { Draft }
import ./rules/jobs { Job }
import ./rules/lessons { Lesson }
import ./rules/loops { pair_off }
import ./rules/phrases
import ./rules/picking { toggled }
import ./rules/timetable { Sailing }
import ./today

pub var job = first_job()

// Each job keeps its own phrase, so that nothing is lost by looking at another.
var texts = Map<Job, Text>()

pub live berth: Berth? = @job.berth()
pub live typed: Text = @texts.get(@job) else @job.opening()

live draft = Draft.of(@typed, @berth)

pub live rope_length = @draft.rope_length
pub live words = @draft.words
pub live problem = @draft.problem
pub live problem_to_show = @draft.problem_to_show
pub live letters = phrases.letters_that_fit(@words, @rope_length)
pub live loops = pair_off(@letters)

// What may be pulled is all on the rope.
tested claim if @problem is none { @letters == phrases.letters_of(@words).bytes }

// A newcomer starts with the lessons, and anyone else with today's tide.
fn first_job() -> Job {
  if log.is_apprentice() and lesson_to_do() is some(lesson) { return :lesson(lesson) }
  first_sailing_on(today.date)
}

pub fn lesson_to_do() -> Lesson? {
  Lesson.all.first_where(lesson => not log.entry_for(:lesson(lesson)).has_held())
}

// The day's first sailing that hasn't been moored, or its last if they all have.
pub fn first_sailing_on(day: Date) -> Job {
  waiting = Sailing.all.first_where(sailing => not log.entry_for(:sailing(day, sailing)).has_held())
  :sailing(day, waiting else :night)
}

pub fn take_up(next: Job) {
  if next == @job { return }
  pull.call_off()
  @job = next
}

// A pull goes on if only the spaces, marks or capitals have changed, since it's the same phrase.
pub fn set_typed(text: Str) {
  if not pull.is_under_way or Draft.of(text, @berth).words != @words { pull.call_off() }
  @texts[@job] = text
}

pub fn toggle(word: Str) {
  gear = @berth?.gear else return
  set_words(toggled(gear, @words, word))
}

// The space at the end lets the next word be typed straight away.
pub fn set_words(phrase: [Text]) { set_typed(phrase.map(word => "{word} ").join("")) }
