// The player's logbook, which is the same in all of their tabs.
import storage
import time { Date }

import ./rules/berth { Trial }
import ./rules/jobs { Job }
import ./rules/lessons { Lesson }
import ./rules/logbook { Entry, Logbook }
import ./rules/summary { summary_of }

live saved = storage.slot("logbook", Logbook())

// This lasts until the next save, which first copies the old text to "logbook.unread".
pub live is_unreadable = @saved.is_unreadable

pub fn entry_for(job: Job) -> Entry { @saved.value.entry(job.log_name()) }

// Whether the player has done nothing yet but lessons.
pub fn is_apprentice() -> Bool {
  @saved.value.entries.all((name, _) => Lesson.all.any(it => Job.lesson(it).log_name() == name))
}

pub fn summary(day: Date) -> Text { summary_of(@saved.value, day) }

pub fn record(job: Job, trial: Trial) {
  name = job.log_name()
  @saved.change(book => book.record(name, trial))
}

pub fn note_hints(job: Job, hints: u8) {
  name = job.log_name()
  @saved.change(book => book.note_hints(name, hints))
}

pub fn note_nudge(job: Job, words: List<Text>) {
  name = job.log_name()
  @saved.change(book => book.note_nudge(name, words))
}
