// Which letters of a locker's word would pair with one that's already on the rope.
import ./loops { are_partners, pair_off }

// The places in the word of those letters, if it came next. Room on the rope doesn't matter.
pub fn marks_in(word: Str, on_rope: [u8]) -> List<Int> {
  claim every at in result { 0 <= at < word.size }
  claim every at in 0..word.size {
    result.has(at) == any start in 0..on_rope.size {
      are_partners(on_rope + word.bytes, start, on_rope.size + at)
    }
  }

  pair_off(on_rope + word.bytes)
    .filter(one => one.start < on_rope.size <= one.end)
    .map(one => one.end - on_rope.size)
}
