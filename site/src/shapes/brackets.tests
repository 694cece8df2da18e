import ../rules/loops { pair_off }

expect levels_of(pair_off("redder")) == [1, 2, 3]
expect levels_of(pair_off("coffee")) == [1, 1]
expect crossings_of(pair_off("redder")) == []
expect crossings_of(pair_off("onion")) == [Crossing { place: 1, level: 1 }]
expect crossings_of(pair_off("abcdaed")) == [Crossing { place: 4, level: 1 }]

test "a crossing is marked wherever two brackets meet, and nowhere else" (drawn: List<u8>) {
  loops = pair_off(drawn.map(number => 'a' + number % 9))
  levels = levels_of(loops)
  var meetings = List<Crossing>()
  for i, one in loops {
    for j, other in loops {
      for leg in [other.start, other.end] {
        if one.start < leg < one.end and levels[j] >= levels[i] {
          meetings.push(Crossing { place: leg, level: levels[i] })
        }
      }
    }
  }

  crossings = crossings_of(loops)
  expect crossings.size == meetings.size and Set.of(crossings).size == meetings.size
  expect meetings.all(meeting => crossings.has(meeting))
}
