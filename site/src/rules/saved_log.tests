import ./date_helpers { date }
import ./jobs { Job }
import ./lessons { Lesson }
import ./log_helpers { RowText, TryText, log_of, try_of }

const berth_names: List<Text> = [
  Job.lesson(Lesson.nest).log_name(),
  Job.sailing(date("2027-01-09"), :dawn).log_name(),
  Job.sailing(date("2027-01-09"), :noon).log_name(),
]

// One word is spelled like the sign of a nudge, and one is the other two run together.
type Word = sea | man | seaman | nudged
type Deed = tried(Trial) | hinted(u8) | nudged(Word, List<Word>)
type BerthNumber = Int where 0 <= it < 3

fn do(edit book: Logbook, berth_name: Str, deed: Deed) {
  match deed {
    :tried(trial) => book.record(berth_name, trial)
    :hinted(hints) => book.note_hints(berth_name, hints)
    :nudged(first, rest) => book.note_nudge(berth_name, ([first] + rest).map(it => Text(it.name)))
  }
}

fn text_of(book: Logbook) -> Text { json.encode(SavedLog.of(book)) }

fn logbook_in(text: Str) -> Logbook { json.decode<SavedLog>(text).logbook() }

fn interim_text_of(book: Logbook) -> Text {
  log_of(book.entries.map((name, entry) => RowText {
    name,
    trials: entry.trials.map(it => TryText {
      words: it.words,
      grip: it.grip,
      outcome: it.outcome.name,
    }),
    hints: Int(entry.hints),
    nudged: entry.nudged,
  }))
}

test "a log that's saved and read back after every deed is the same as one that never was" (
  deeds: List<(BerthNumber, Deed)>,
) {
  var kept = Logbook(), text = text_of(Logbook())
  for (number, deed) in deeds {
    var book = logbook_in(text)
    do(edit book, berth_names[number], deed)
    do(edit kept, berth_names[number], deed)
    text = text_of(book)
  }

  expect logbook_in(text) == kept and not is_in_interim_form(text)
  expect logbook_in(interim_text_of(kept)) == kept
  expect is_in_interim_form(interim_text_of(kept)) == not deeds.is_empty()
}

test "the nudges of both forms are read, and one that's in both counts once" {
  book = logbook_in(log_of([
    RowText { name: "lesson nest nudged redder" },
    RowText { name: "lesson nest", hints: 1, nudged: [["deed"], ["redder"]] },
    RowText { name: "lesson nest nudged noon peep", trials: [], hints: 0, nudged: [] },
  ]))

  expect book.entries.keys() == ["lesson nest"]
  expect book.entry("lesson nest")
    == Entry { hints: 1, nudged: [["deed"], ["redder"], ["noon", "peep"]] }
}

test "a saved log's tries are all read back, even a repeat that wouldn't be logged today" {
  old_try = try_of("redder", 0, "adrift")
  book = logbook_in(log_of([RowText { name: "lesson nest", trials: [old_try, old_try] }]))
  expect book.entry("lesson nest").trials.size == 2
}
