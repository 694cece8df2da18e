// Writes the saved logs that tests start from. These types mustn't follow the page's own, or one
// slip would change both what a test saves and what the page reads.
import json { Json }

pub data TryText { words: List<Text>, grip: Int, outcome: Text }
TryText is Json

// A field that's none is left out, as it is by a release that doesn't know it.
pub data RowText {
  name: Text = "",
  trials: List<TryText>? = none,
  hints: Int? = none,
  nudged: List<List<Text>>? = none,
}

RowText is Json { skip name }

data LogText { entries: Map<Text, RowText> }
LogText is Json

pub fn log_of(rows: [RowText]) -> Text {
  json.encode(LogText { entries: Map.of(rows, row => (row.name, row)) })
}
