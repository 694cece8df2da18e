// The logbook as it's saved in a browser, where tabs of earlier releases may still be sharing it.
//
// A tab that meets a field that it doesn't know either drops it or refuses to save, so no field may
// be added to a Row. But every release keeps a row of any name. So a nudge is an empty row, such as
// "2027-01-09 dawn nudged bacon".
import json { Json }

import ./berth { Trial }
import ./logbook { Logbook }

const nudge_sign = " nudged "

data Row { trials: List<Trial> = [], hints: u8 = 0 }
Row is Json

data Rows { entries: Map<Text, Row> }
Rows is Json

pub fn text_of(book: Logbook) -> Text {
  var entries = Map<Text, Row>()
  for name, entry in book.entries {
    entries[name] = Row { trials: entry.trials, hints: entry.hints }
    for words in entry.nudged { entries["{name}{nudge_sign}{words.join(" ")}"] = Row {} }
  }

  json.encode(Rows { entries })
}

// The mate's first releases saved an entry's `nudged` as a field, and their tabs still do.
pub fn has_field_of_nudges(text: Str) -> Bool { text.contains(`"nudged":`) }

// This reads the nudges of both forms.
pub fn logbook_in(text: Str) -> Logbook? {
  rows = (try json.try_decode<Logbook>(text)).entries
  var book = Logbook(entries: rows.filter((name, _) => not name.contains(nudge_sign)))
  for name, _ in rows {
    (berth_name, some(phrase)) = name.cut_text(nudge_sign) else continue
    book.note_nudge(berth_name, phrase.words().list().map(word => Text(word)))
  }

  book
}
