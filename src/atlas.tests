test "the first coast asks for a quarter, a quarter and a half" {
  expect coast_at(1).villages.map(village => village.wants.denominator) == [4, 4, 2]
}

fn expect_playable(puzzle: Coast) {
  expect puzzle.is_won_by(puzzle.answer) and not puzzle.is_won_by(puzzle.start())
  expect Set.of(puzzle.villages.map(village => village.name)).size == puzzle.villages.size

  var whole = 1
  for village in puzzle.villages { whole *= village.wants.denominator }
  expect puzzle.villages.sum(village => whole / village.wants.denominator) == whole
}

test "each lesson starts with its old channels, and can be won" {
  for at, lesson in lessons {
    puzzle = coast_at(at + 1)
    expect puzzle.start().words == lesson.old_words
    expect_playable(puzzle)
  }
}
