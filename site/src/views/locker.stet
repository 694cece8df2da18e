// The berth's words, as buttons that put each on the rope or take it off.
import ../deck
import ../rules/marks { marks_in }
import ../rules/phrases { Gear }
import ../rules/picking
import ./rope { capital }

pub view Locker(gear: Gear) {
  <div class="locker" role="group" aria-label="Locker">
    for word in gear.locker {
      <Word word={word} has_room={picking.has_room(gear, deck.words, word)}/>
    }
    <small>"Underlined letters would pair with one on the rope."</small>
  </div>
}

// The label keeps a screen reader from breaking the word up at its marks.
view Word(word: Str, has_room: Bool) {
  live is_tied = deck.words.has(word)
  live marked: List<Int> = if @is_tied { [] } else { marks_in(word, deck.letters) }

  <button
    type="button"
    aria-label={word}
    aria-description={marks_aloud(word, @marked)}
    aria-pressed={@is_tied}
    class.crowded={not @is_tied and not has_room}
    on.click={deck.toggle(word)}
  >
    <span>
      for at, letter in word.bytes key at {
        if @marked.has(at) { <mark>"{Char(letter)}"</mark> } else { "{Char(letter)}" }
      }
    </span>
  </button>
}

fn marks_aloud(word: Str, marked: [Int]) -> Text? {
  if marked.is_empty() { return none }
  "{marked.map(at => capital(word[at])).join(", ")} would pair"
}
