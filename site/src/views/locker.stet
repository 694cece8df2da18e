// The berth's words, as buttons that put each on the rope or take it off.
import ../deck
import ../rules/phrases { Gear }

pub view Locker(gear: Gear) {
  <div class="locker" role="group" aria-label="Locker">
    for word in gear.locker {
      <button
        type="button"
        aria-pressed={deck.words.has(word)}
        class.crowded={not deck.words.has(word) and not gear.has_room(deck.words, word)}
        on.click={deck.toggle(word)}
      >
        {word}
      </button>
    }
  </div>
}
