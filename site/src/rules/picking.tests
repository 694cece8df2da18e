test "a word is toggled onto the end of a phrase, and out of any part of it" {
  gear = Gear { locker: ["port", "storm", "sea"], rope_length: 8 }
  expect toggled(gear, ["sea", "sto"], "storm") == ["sea", "storm"]
  expect toggled(gear, ["sea", "port", "sea"], "sea") == ["port"]
  expect toggled(gear, ["sea", "port"], "storm") == ["sea", "storm"]
  expect toggled(gear, ["port", "sea"], "storm") == ["storm"]
  expect has_room(gear, ["sea", "sto"], "storm") and not has_room(gear, ["port"], "storm")
}
