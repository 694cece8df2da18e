import ./loops { grip, pair_off }

fn letters_of(word: Str, some_loops: [Loop]) -> Text {
  some_loops.map(one => "{Char(word[one.start])}").join("")
}

fn running_out(word: Str) -> Text { letters_of(word, running_order(pair_off(word))) }

fn remaining(word: Str) -> Text { letters_of(word, remainder(pair_off(word))) }

expect running_out("") == "" and remaining("") == ""
expect running_out("onion") == "" and remaining("onion") == "on"
expect running_out("redder") == "red" and remaining("redder") == ""
expect running_out("coffee") == "ef" and remaining("coffee") == ""
expect running_out("portstorm") == "t" and remaining("portstorm") == "or"

// A loop that lies round a whole knot is still loose.
expect running_out("sonions") == "s" and remaining("sonions") == "on"

test "every loop either runs out or remains, and the grip is the same" (drawn: List<u8>) {
  all = pair_off(drawn.map(number => 'a' + number % 9))
  expect running_order(all).size + remainder(all).size == all.size
  expect grip(remainder(all)) == grip(all)
  expect running_order(remainder(all)).is_empty()
}
