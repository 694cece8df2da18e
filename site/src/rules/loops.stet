// How letters pinch a rope into loops, and which of those loops grip.

// A loop's ends are the places of two matching letters, counted from the bollard.
pub data Loop { start: Size, end: Size } where start < end

// Whether the letters at these places are the first and second of their kind, or the third and
// fourth, and so on.
pub spec fn are_partners(letters: [u8], start: Int, end: Int) -> Bool {
  0 <= start < end < letters.size
    and letters[start] == letters[end]
    and seen_before(letters, start) % 2 == 0
    and seen_before(letters, end) == seen_before(letters, start) + 1
}

spec fn seen_before(letters: [u8], at: Int) -> Int {
  letters[..at].count(letter => letter == letters[at])
}

spec fn share_no_letter(a: Loop, b: Loop) -> Bool {
  a.start != b.start and a.start != b.end and a.end != b.start and a.end != b.end
}

pub spec fn are_in_closing_order(loops: [Loop]) -> Bool {
  every later in 0..loops.size {
    every earlier in 0..later { loops[earlier].end < loops[later].end }
  }
}

// Pairs off repeated letters in order of appearance. The loops come in the order that they close.
pub fn pair_off(letters: [u8]) -> List<Loop> {
  claim every found in result { are_partners(letters, found.start, found.end) }
  claim every end in 0..letters.size {
    every start in 0..end {
      if are_partners(letters, start, end) { result.has(Loop { start, end }) }
    }
  }

  // No letter belongs to two loops.
  claim every later in 0..result.size {
    every earlier in 0..later { share_no_letter(result[earlier], result[later]) }
  }

  claim are_in_closing_order(result)

  var loops = List<Loop>()
  for end in 0..letters.size {
    invariant every found in loops {
      found.end < end and are_partners(letters, found.start, found.end)
    }

    if partner_before(letters, end) is some(start) { loops.push(Loop { start, end }) }
  }

  loops
}

// The place of the earlier letter that has been waiting for this one, if any has.
fn partner_before(letters: [u8], end: Size) -> Size? {
  require end < letters.size
  claim every start in 0..end { are_partners(letters, start, end) == (result == some(start)) }
  claim if result is some(start) { start < end }

  var waiting: Size? = none
  for at in 0..end {
    spec seen = letters[..at].count(letter => letter == letters[end])

    invariant (waiting is none) == (seen % 2 == 0)
    invariant if waiting is some(start) {
      start < at and letters[start] == letters[end] and seen_before(letters, start) + 1 == seen
    }

    invariant every other in 0..at {
      if letters[other] == letters[end] {
        seen_before(letters, other) < seen
          and (waiting == some(other))
            == (seen % 2 == 1 and seen_before(letters, other) + 1 == seen)
      }
    }

    if letters[at] == letters[end] {
      waiting = if waiting is none { some(at) } else { none }
    }
  }

  waiting
}

// Whether the ends of two loops take turns along the rope, as the O and N pairs do in ONION.
pub fn interlock(a: Loop, b: Loop) -> Bool {
  // Put another way, a loop grips another when it has just one of its ends inside it.
  claim if share_no_letter(a, b) {
    result == ((a.start < b.start < a.end) != (a.start < b.end < a.end))
  }

  // A loop never grips itself, a loop that's nested in it or one that lies beside it.
  claim if a.start <= b.start and b.end <= a.end { not result }
  claim if a.end <= b.start or b.end <= a.start { not result }

  a.start < b.start < a.end < b.end or b.start < a.start < b.end < a.end
}

// The number of pairs of loops whose ends alternate. Each pair is counted once, at its later loop.
pub fn grip(loops: [Loop]) -> Int {
  claim result == alternating_pairs(loops)

  var total = 0
  for at, later in loops {
    total += loops[..at].count(earlier => interlock(earlier, later))
  }

  total
}

pub spec fn alternating_pairs(loops: [Loop]) -> Int {
  claim result >= 0

  later = loops.last() else return 0
  before = loops[..loops.size - 1]
  alternating_pairs(before) + before.count(earlier => interlock(earlier, later))
}

// Two loops that interlock, by their positions in a list of loops.
pub data Grip { earlier: Size, later: Size }

// The pairs that `grip` counts.
pub fn grips_among(loops: [Loop]) -> List<Grip> {
  claim result.size == alternating_pairs(loops)
  claim every found in result {
    found.earlier < found.later < loops.size and interlock(loops[found.earlier], loops[found.later])
  }

  // No pair is left out, and none is listed twice.
  claim every later in 0..loops.size {
    every earlier in 0..later {
      if interlock(loops[earlier], loops[later]) { result.has(Grip { earlier, later }) }
    }
  }

  claim every second in 0..result.size {
    every first in 0..second { result[first] != result[second] }
  }

  var grips = List<Grip>()
  for later in 0..loops.size {
    invariant every found in grips { found.later < later }

    for earlier in 0..later {
      invariant every found in grips {
        found.later < later or (found.later == later and found.earlier < earlier)
      }

      invariant grips.size
        == alternating_pairs(loops[..later])
          + loops[..earlier].count(one => interlock(one, loops[later]))

      if interlock(loops[earlier], loops[later]) { grips.push(Grip { earlier, later }) }
    }
  }

  grips
}
