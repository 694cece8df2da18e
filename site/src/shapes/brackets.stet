// The chart shows the rope pulled straight, with a bracket over each loop. A bracket stands higher
// than every shorter one that it overlaps, so two brackets cross only if their loops interlock, and
// then just once.
import ../rules/loops { Grip, Loop, alternating_pairs, grips_among }

// Where the leg of one bracket passes through the top of a lower one.
pub data Crossing { place: Size, level: Int }

// Each loop's level, where 1 is the lowest.
pub fn levels_of(loops: [Loop]) -> List<Int> {
  var levels = List.filled(loops.size, 0)
  shortest_first = List.filled_by(loops.size, i => i).sorted_by(i => loops[i].end - loops[i].start)
  for i in shortest_first {
    var highest = 0
    for j, other in loops {
      if other.start < loops[i].end and loops[i].start < other.end {
        highest = max(highest, levels[j])
      }
    }

    levels[i] = highest + 1
  }

  levels
}

// There's one crossing for each grip, in the order of `grips_among`.
pub fn crossings_of(loops: [Loop]) -> List<Crossing> {
  claim result.size == alternating_pairs(loops)

  levels = levels_of(loops)
  grips_among(loops).map(grip => crossing_for(grip, loops, levels))
}

fn crossing_for(grip: Grip, loops: [Loop], levels: [Int]) -> Crossing {
  if levels[grip.earlier] > levels[grip.later] {
    Crossing { place: loops[grip.earlier].end, level: levels[grip.later] }
  } else {
    Crossing { place: loops[grip.later].start, level: levels[grip.earlier] }
  }
}
