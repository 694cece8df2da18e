import time { Date }

import ./jobs { Job }
import ./lessons { Lesson }
import ./logbook { Entry }

const berth_names: List<Text> = [
  Job.lesson(Lesson.nest).log_name(),
  Job.sailing(Date { year: 2027, month: 1, day: 9 }, :dawn).log_name(),
  Job.sailing(Date { year: 2027, month: 1, day: 9 }, :noon).log_name(),
]

// One word is spelled like the sign of a nudge, and one is the other two run together.
type Word = sea | man | seaman | nudged
type Deed = tried(Trial) | hinted(u8) | nudged(Word, List<Word>)
type BerthNumber = Int where 0 <= it < 3

fn do(edit book: Logbook, berth_name: Str, deed: Deed) {
  match deed {
    :tried(trial) => book.record(berth_name, trial)
    :hinted(hints) => book.note_hints(berth_name, hints)
    :nudged(first, rest) => book.note_nudge(berth_name, ([first] + rest).map(it => Text(it.name)))
  }
}

test "a log that's saved and read back after every deed is the same as one that never was" (
  deeds: List<(BerthNumber, Deed)>,
) {
  var kept = Logbook(), text = text_of(Logbook())
  for (number, deed) in deeds {
    var book = logbook_in(text) else panic("{text} can't be read")
    do(edit book, berth_names[number], deed)
    do(edit kept, berth_names[number], deed)
    text = text_of(book)
  }

  expect logbook_in(text) == kept and not has_field_of_nudges(text)

  // This is how the mate's first releases saved it.
  expect logbook_in(json.encode(kept)) == kept
  expect has_field_of_nudges(json.encode(kept)) == not deeds.is_empty()
}

const log_with_both_forms = `{"entries": {"lesson nest nudged redder": {},`
  + ` "lesson nest": {"hints": 1, "nudged": [["deed"], ["redder"]]},`
  + ` "lesson nest nudged noon peep": {"trials": [], "hints": 0, "nudged": []}}}`

test "the nudges of both forms are read, and one that's in both counts once" {
  book = logbook_in(log_with_both_forms) else panic("it can't be read")
  expect book.entries.keys() == ["lesson nest"]
  expect book.entry("lesson nest")
    == Entry { hints: 1, nudged: [["deed"], ["redder"], ["noon", "peep"]] }
}
