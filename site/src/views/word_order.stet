// The phrase's words as chips that can be dragged, since their order changes the grip.
import extra/sortable { Sortable }

import ../deck

// A word can be typed twice, so a chip also has the number of times that its word came before.
data Chip { word: Text, repeat: Int }

fn chips_for(words: [Text]) -> List<Chip> {
  List.filled_by(words.size, at => Chip {
    word: words[at],
    repeat: words[..at].count(it => it == words[at]),
  })
}

pub view WordOrder() {
  live chips = chips_for(deck.words)

  fn reorder(move: sortable.Move<Chip>) {
    var moved = copy @chips
    move.apply(edit moved, chip => chip)
    deck.set_words(moved.map(chip => chip.word))
  }

  <div class="word-order">
    if @chips.size < 2 {
      <small>"Words line up here, to drag into order."</small>
    } else {
      <Sortable
        items={@chips}
        id={chip => chip}
        name={chip => chip.word}
        label="Order of words"
        flow={:across}
        on.move={reorder(value)}
      >
        view row(chip) { <span class="word">{chip.word.upper_ascii()}</span> }
      </Sortable>
    }
  </div>
}
