// What the deckhand has typed, and what that puts on the rope.
import ./rules/loops { pair_off }
import ./rules/phrases

pub var typed = ""

pub live rope_length: Size = 20
pub live words = phrases.words_in(@typed)
pub live letters = phrases.letters_that_fit(@words, @rope_length)
pub live loops = pair_off(@letters)

pub fn set_typed(text: Str) { @typed = text }
