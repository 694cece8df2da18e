import ./phrases { grip_of }

// The words that hold when they're added to `start`.
fn answers(lesson: Lesson, start: List<Text>) -> List<Text> {
  berth = lesson.berth()
  berth.gear.locker.filter(word => berth.try_phrase(start + [word])?.outcome == :perfect)
}

expect Lesson.all.map(lesson => lesson.berth().demand) == [1, 1, 1, 3]
expect Lesson.all.map(lesson => grip_of(words_in(lesson.opening))) == [1, 0, 0, 0]
expect answers(:interlock, []) == ["onion"]
expect answers(:nest, []) == ["church"]
expect answers(:order, []) == ["pepper"]
expect answers(:reach, ["boat"]) == ["oats"]
