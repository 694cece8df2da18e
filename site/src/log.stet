// The player's logbook, which is the same in all of their tabs.
import json
import storage
import time { Date }

import ./rules/berth { Trial }
import ./rules/jobs { Job }
import ./rules/lessons { Lesson }
import ./rules/logbook { Entry, Logbook }
import ./rules/saved_log { SavedLog, is_in_interim_form }
import ./rules/summary { summary_of }
import ./saving

const key = "logbook"

type Deed = tried(Trial) | hinted(u8) | nudged(List<Text>)

live saved = storage.slot(key, SavedLog {})

// What has been done at each berth since the last save that worked.
var unsaved: List<(Text, Deed)> = []

live logbook = with_deeds(@saved.value.logbook(), @unsaved)

// This lasts until the next save, which first copies the old text to "logbook.unread".
pub live is_unreadable = @saved.is_unreadable

pub fn entry_for(job: Job) -> Entry { @logbook.entry(job.log_name()) }

// Whether the player has done nothing yet but lessons.
pub fn is_apprentice() -> Bool {
  @logbook.entries.all((name, _) => Lesson.all.any(it => Job.lesson(it).log_name() == name))
}

pub fn summary(day: Date) -> Text { summary_of(@logbook, day) }

pub fn record(job: Job, trial: Trial) { note(job, :tried(trial)) }

pub fn note_hints(job: Job, hints: u8) { note(job, :hinted(hints)) }

pub fn note_nudge(job: Job, words: List<Text>) { note(job, :nudged(words)) }

fn note(job: Job, deed: Deed) {
  @unsaved.push((job.log_name(), deed))
  save()
}

fn with_deeds(take book: Logbook, deeds: [(Text, Deed)]) -> Logbook {
  for (name, deed) in deeds {
    match deed {
      :tried(trial) => book.record(name, trial)
      :hinted(hints) => book.note_hints(name, hints)
      :nudged(words) => book.note_nudge(name, words)
    }
  }

  book
}

fn save() {
  // Another tab may have saved something that this one hasn't heard of, which mustn't be lost.
  @saved.read_again()
  if @is_unreadable and not saving.set_aside(key) { return }
  if not saving.save(key, json.encode(SavedLog.of(@logbook))) { return }

  // That save went round the slot, which has to hold the deeds before they're let go of here.
  @saved.read_again()
  @unsaved.clear()
}

// Once an interim tab has saved, a tab from before the mate refuses to save over its field of
// nudges. Saving the log again turns that field into rows, which lifts the block.
//
// It's only done as the page opens. An interim tab shows only the nudges that are in its field, so
// if this answered each of its saves, it would never get to show one.
task let_old_tabs_save {
  text = Storage.get(:local, key) else return
  if is_in_interim_form(text) and not @is_unreadable { save() }
}
