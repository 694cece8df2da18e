// What the ferry's pull does to a tangle: the loose loops run out, and the rest remain.
import ./loops { Loop, alternating_pairs, are_in_closing_order, interlock }

// A loop is loose if it grips no other.
pub fn is_loose(one: Loop, all: [Loop]) -> Bool {
  claim result == every other in all { not interlock(one, other) }

  not all.any(other => interlock(one, other))
}

// The loose loops, in the order that they run out. The one that's nearest the ferry goes first.
pub fn running_order(all: [Loop]) -> List<Loop> {
  claim every one in all {
    result.has(one) == every other in all { not interlock(one, other) }
  }

  claim every one in result { all.has(one) }

  // No loop runs out twice, and each closes nearer the quay than the one before it.
  claim if are_in_closing_order(all) {
    every later in 0..result.size {
      every earlier in 0..later { result[later].end < result[earlier].end }
    }
  }

  all.filter(one => is_loose(one, all)).reversed()
}

// The loops that are left when every loose one has run out.
pub fn remainder(all: [Loop]) -> List<Loop> {
  claim every one in all {
    result.has(one) == any other in all { interlock(one, other) }
  }

  claim every one in result { all.has(one) }

  // Every loop either runs out or remains, just once.
  claim is_permutation(running_order(all) + result, all)

  // Losing the loose loops costs no grip.
  claim alternating_pairs(result) == alternating_pairs(all)

  var kept = List<Loop>()
  for at, one in all {
    invariant kept == all[..at].filter(it => not is_loose(it, all))
    invariant alternating_pairs(kept) == alternating_pairs(all[..at])

    if not is_loose(one, all) { kept.push(one) }
  }

  kept
}
