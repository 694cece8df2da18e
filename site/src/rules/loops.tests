fn ends(word: Str) -> List<(Int, Int)> {
  pair_off(word).map(found => (Int(found.start), Int(found.end)))
}

expect ends("") == []
expect ends("rope") == []
expect ends("onion") == [(0, 3), (1, 4)]
expect ends("noon") == [(1, 2), (0, 3)]

// A third letter waits for a fourth, and doesn't join the first two.
expect ends("banana") == [(1, 3), (2, 4)]
expect ends("aaaa") == [(0, 1), (2, 3)]

expect grip(pair_off("")) == 0
expect grip(pair_off("onion")) == 1
expect grip(pair_off("noon")) == 0
expect grip(pair_off("coffee")) == 0
expect grip(pair_off("murmur")) == 3
expect grip(pair_off("portstorm")) == 1
expect grip(pair_off("hotshots")) == 6

expect grips_among(pair_off("noon")) == []
expect grips_among(pair_off("portstorm")) == [Grip { earlier: 1, later: 2 }]

// This counts grip without making any loops. Each letter is renamed for the pair that it's in, and
// then every four places that read x, y, x, y are one grip.
fn grip_by_reading(letters: [u8]) -> Int {
  var names = List<(u8, Int)>()
  for at, letter in letters {
    names.push((letter, letters[..at].count(it => it == letter) / 2))
  }

  var total = 0
  for a in 0..names.size {
    for b in a + 1..names.size {
      for c in b + 1..names.size {
        for d in c + 1..names.size {
          if names[a] == names[c] and names[b] == names[d] { total += 1 }
        }
      }
    }
  }

  total
}

test "grip is the number of times that two pairs read x, y, x, y" (drawn: List<u8>) {
  letters = drawn[..min(drawn.size, 24)].map(number => 'a' + number % 6)
  expect grip(pair_off(letters)) == grip_by_reading(letters)
}
