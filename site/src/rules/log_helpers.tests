// Writes the saved logs that tests start from. These types mustn't follow the page's own, or one
// slip would change both what a test saves and what the page reads.
import json { Json }

pub data TryText { words: List<Text>, grip: Int, outcome: Text }
TryText is Json

// A field that's none is left out, as it is by a release that doesn't know it.
pub data RowText {
  name: Text = "",
  trials: List<TryText>? = none,
  hints: Int? = none,
  nudged: List<List<Text>>? = none,
}

RowText is Json { skip name }

data LogText { entries: Map<Text, RowText> }
LogText is Json

pub fn log_of(rows: [RowText]) -> Text {
  json.encode(LogText { entries: Map.of(rows, row => (row.name, row)) })
}

pub fn try_of(phrase: Str, grip: Int, outcome: Str) -> TryText {
  TryText { words: phrase.split(' ').list().map(word => Text(word)), grip, outcome }
}

// A log of one try, with nothing else in its row.
pub fn log_with_try(berth_name: Str, phrase: Str, grip: Int, outcome: Str) -> Text {
  log_of([RowText { name: berth_name, trials: [try_of(phrase, grip, outcome)] }])
}

// BACON at dawn on January 9, as each release has saved it. Only an interim one saves `nudged`.
pub fn log_with_bacon(hints: Int = 0, nudged: List<List<Text>>? = none) -> Text {
  log_of([
    RowText { name: "2027-01-09 dawn", trials: [try_of("bacon", 0, "adrift")], hints, nudged },
  ])
}

expect log_with_bacon(nudged: [])
  == `{"entries":{"2027-01-09 dawn":{"trials":[{"words":["bacon"],"grip":0,"outcome":"adrift"}],"hints":0,"nudged":[]}}}`

expect log_of([RowText { name: "lesson nest" }]) == `{"entries":{"lesson nest":{}}}`
