test "a last word is let off only while it could grow into one from the locker" {
  gear = Gear { locker: ["port", "sea", "seal"], rope_length: 7 }
  expect problem_as_typed(gear, ["sea", "po"], true) == :unfinished("po")
  expect problem_as_typed(gear, ["sea", "po"], false) == :not_in_locker("po")
  expect problem_as_typed(gear, ["sea", "ort"], true) == :not_in_locker("ort")
  expect problem_as_typed(gear, ["sea", "sea"], true) == :unfinished("sea")
  expect problem_as_typed(gear, ["port", "sea"], true) is none
  expect problem_as_typed(gear, ["port", "sea", "s"], true) == :too_long(1)
  expect problem_as_typed(gear, ["port", "port"], true) == :used_twice("port")
  expect problem_as_typed(gear, ["port", "seal", "sea"], true) == :too_long(4)
}
