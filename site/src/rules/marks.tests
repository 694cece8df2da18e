expect marks_in("honest", "") == []
expect marks_in("honest", "hoist") == [0, 1, 4, 5]

// Only the first T pairs with the rope's, and the two Es only with each other.
expect marks_in("bitter", "hoist") == [1, 2]
expect marks_in("green", "hoist") == []

// Two Os have paired already, and a third waits for a fourth.
expect marks_in("honest", "moon") == [2]
expect marks_in("honest", "moonold") == [1, 2]

test "a letter is marked just if the rope has an odd one of its kind, and it's the word's first" (
  picks: List<u8>,
) {
  on_rope = picks.map(pick => "aenrs"[Int(pick % 5)])
  word = each("earner", "season", "banana")
  marked = marks_in(word, on_rope)
  for at, letter in word.bytes {
    expect marked.has(at)
      == (on_rope.count(it => it == letter) % 2 == 1 and word.find(letter) == at)
  }
}
