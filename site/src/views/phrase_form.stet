// Where the deckhand types a phrase, or picks its words from the locker.
import ../deck
import ../pull
import ../rules/phrases { Problem }
import ../screen
import ./locker { Locker }

pub view PhraseForm() {
  <form on.submit={start_pull()}>
    <div class="entry">
      <label for="phrase">"Your phrase"</label>
      <input
        id="phrase"
        value={deck.typed}
        on.input={deck.set_typed(value)}
        placeholder={if deck.berth is none { "Type anything" } else { "Type or pick words" }}
        maxlength="60"
        autocomplete="off"
        autocapitalize="none"
        spellcheck="false"
        aria-describedby="advice"
      />
      <button type="button" class="ghost small" disabled={deck.typed.is_empty()} on.click={clear()}>
        "Clear"
      </button>
      <small id="advice" class.danger={is_a_mistake(deck.problem_to_show)} aria-live="polite">
        {advice_on(deck.problem_to_show)}
      </small>
    </div>
    if not screen.is_narrow and deck.berth is some(berth) { <Locker gear={berth.gear}/> }
    <button class="primary" disabled={deck.problem is not none} aria-disabled={pull.is_under_way}>
      "Let the ferry pull"
    </button>
  </form>
}

// On a phone, the harbor may have been scrolled out of sight.
fn start_pull() {
  Window.scroll_into_view("harbor")
  pull.begin()
}

fn clear() { deck.set_typed("") }

fn room_left() -> Text {
  room = deck.rope_length - deck.letters.size
  if room == 0 { "The rope is full." } else { "Room for {room.with_noun("letter", "letters")}." }
}

fn is_a_mistake(problem: Problem?) -> Bool {
  problem is not none | some(:no_words | :unfinished(_))
}

fn advice_on(problem: Problem?) -> Text {
  found = problem else return room_left()
  match found {
    :no_words => room_left()
    :unfinished(word) => "“{word}” isn’t finished. {room_left()}"
    :not_in_locker(word) => "“{word}” isn’t in the locker."
    :used_twice(word) => "The locker has only one “{word}”."
    :too_long(extra) => "That’s {extra.with_noun("letter", "letters")} too long for this rope."
    :not_letters => "Only the letters A to Z go on a rope."
  }
}
