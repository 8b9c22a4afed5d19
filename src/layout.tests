import random

test "words share their reaches until their spellings differ" {
  layout = Layout(Delta(["car", "cat", "dog"]), 12, 0)
  expect layout.mouth_rows == [1, 5, 9] and layout.source_row == 5
  lettered = layout.reaches.filter_map(reach => "{Char(try reach.letter)}{reach.row}")
  expect lettered == ["c3", "a3", "r1", "t5", "d9", "o9", "g9"]
  expect layout.village_rows([some(2), none, some(0)], 12) == [9, 6, 1]
}

test "the focus and every village are in sight, however many channels there are" (seed: u32) {
  var rng = random.new(seed)
  river = Delta(rng.sample(lexicon.listed, rng.between(1, 40)))
  rows = rng.between(9, 40)
  focus = rng.below(river.words.size)
  layout = Layout(river, rows, focus)
  expect 0 <= layout.mouth_rows[focus] < rows

  var homes: List<Size?> = List.filled_by(river.words.size, channel => some(channel))
  homes.grow_by(9, none)
  placed = layout.village_rows(rng.sample(homes, 9), rows)
  expect Set.of(placed).size == 9 and placed.all(row => 0 <= row < rows)
}
