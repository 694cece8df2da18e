// The logbook in the form that's written to a browser's storage, and read back from it.
//
// Tabs of earlier releases may still be sharing it. One that meets a field that it doesn't know
// either drops it or refuses to save, so no field may be added here. But every release keeps a row
// of any name. So a nudge is saved as an empty row, such as "2027-01-09 dawn nudged bacon".
//
// The interim releases came after the mate and before this form. Their tabs still save a berth's
// nudges as a field of its row, which a tab from before the mate doesn't know.
import format { Flat }
import json { Json }

import ./berth { Trial }
import ./logbook { Entry, Logbook }

const nudge_sign = " nudged "

pub data SavedLog { entries: Map<Text, Row> = Map() }
SavedLog is Json

pub data Row { trials: List<Trial> = [], hints: u8 = 0, interim: Flat<Interim> = Flat(Interim {}) }
Row is Json

// The field that an interim tab adds to a row. This page reads it, and leaves it empty, so that it
// isn't written.
pub data Interim { nudged: List<List<Text>> = [] }
Interim is Json { omits_defaults = true }

pub fn SavedLog.of(book: Logbook) -> SavedLog {
  var entries = Map<Text, Row>()
  for berth_name, entry in book.entries {
    entries[berth_name] = Row { trials: entry.trials, hints: entry.hints }
    for words in entry.nudged {
      entries["{berth_name}{nudge_sign}{words.join(" ")}"] = Row {}
    }
  }

  SavedLog { entries }
}

// The berths go in first, since a nudge's row may come before its berth's.
pub fn SavedLog.logbook(self) -> Logbook {
  var book = Logbook()
  for name, row in @entries {
    if name.contains(nudge_sign) { continue }
    book.restore(name, Entry {
      trials: row.trials,
      hints: row.hints,
      nudged: row.interim.value.nudged,
    })
  }

  for name, _ in @entries {
    (berth_name, some(phrase)) = name.cut_text(nudge_sign) else continue
    book.note_nudge(berth_name, phrase.words().list().map(word => Text(word)))
  }

  book
}

// Whether the text has an interim tab's field of nudges. An empty one is read as if it weren't
// there, so only the text can tell. A plain search is safe, since no release puts a space before a
// colon, no row is called "nudged", and a word that's spelled so has no colon after it. If a log
// that was edited by hand matches by chance, that only costs a save.
pub fn is_in_interim_form(text: Str) -> Bool { text.contains(`"nudged":`) }
