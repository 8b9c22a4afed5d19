test "the first coast asks for a quarter, a quarter and a half" {
  expect coast_at(1).villages.map(village => village.wants.denominator) == [4, 4, 2]
}

fn expect_playable(puzzle: Coast) {
  expect puzzle.is_won_by(puzzle.answer) and not puzzle.is_won_by(puzzle.start())
  expect Set.of(puzzle.villages.map(village => village.name)).size == puzzle.villages.size

  var whole = 1
  for village in puzzle.villages { whole *= village.wants.denominator }
  expect puzzle.villages.sum(village => whole / village.wants.denominator) == whole
}

test "each lesson starts with its old channels, and can be won" {
  for at, lesson in lessons {
    puzzle = coast_at(at + 1)
    expect puzzle.start().words == lesson.old_words
    expect_playable(puzzle)
  }
}

test "uncharted coasts grow, have a mix of shares, and can be won" {
  for number in 11..=100 {
    puzzle = coast_at(number)
    expect_playable(puzzle)
    expect puzzle.start().words.size == puzzle.villages.size / 2
    expect Set.of(puzzle.answer.shares.map(share => share.denominator)).size >= 3
  }

  expect [11, 14, 23, 100].map(number => coast_at(number).villages.size) == [5, 6, 9, 9]
}

test "any number gives a coast, and always the same one" (number: CoastNumber) {
  expect_playable(coast_at(number))
  expect coast_at(number) == coast_at(number)
}

// A coast's title, and each word of its answer with its share. Old channels are in capitals.
fn chart(number: CoastNumber) -> Text {
  puzzle = coast_at(number)
  var text = "{puzzle.title}:"
  for at, village in puzzle.villages {
    word = village.old_channel?.upper_ascii() else puzzle.answer.words[at]
    text.add(" {word} {village.wants}")
  }

  text
}

// Each line has a coast's number and its chart. Players come back to a coast by its number, so only
// change a line if you mean to change their puzzle, as an edit to words.txt does.
const pinned: [u8] = embed "pinned_coasts.txt"

test "a number gives the coast that it always has" {
  text = pinned.utf8_lossy()
  lines = text.lines()
  expect lines.size == 104
  for line in lines {
    number = line.cut(' ').0.to_int() else panic("no number in {line}")
    expect "{number} {chart(number)}" == line
  }
}
