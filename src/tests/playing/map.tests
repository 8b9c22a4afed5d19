// The channels, shares and villages that the map shows.
import /src/app { App }
import /src/tests/helpers/keyboard { backspace, ctrl_r, ctrl_u, down, escape, left, right, up }
import /src/tests/helpers/plain_flow { plain_denominator }
import /src/tests/helpers/session { play, row_with, screen_after }

test "each mouth shows its share, and the village that it waters" {
  screen = screen_after("car cat dog ")
  expect row_with(screen, "car   1/4").contains("has 1/4 ✓")
  expect row_with(screen, "cat   1/4").contains("has 1/4 ✓")
  expect row_with(screen, "dog   1/2").contains("has 1/2 ✓")
}

test "a thirsty village waits at its old channel" {
  row = row_with(screen_after("", coast: 3), "river all")
  expect row.contains("♜") and row.contains("wants 1/6")
}

test "a draft shows what it would take from the older channels" {
  screen = screen_after("car dog cat")
  expect row_with(screen, "car   1/2→1/4").contains("has 1/2 ✓")
  expect screen.contains("cat   0→1/4") and not row_with(screen, "dog   1/2").contains("→")
}

test "a village doesn't hide the end of a long fraction" {
  screen = screen_after("ant bee sad sea stab stem stop stow cat sun stu", coast: 5)
  expect row_with(screen, "♜").contains("stone 1/144→1/192")
}

test "the order of typing leaves no mark on the screen" {
  expect screen_after("car cat dog {escape}") == screen_after("dog cat car {escape}")
  expect screen_after("elk elk car cat dog {escape}")
    == screen_after("dog owl cat car owl {escape}")
  expect screen_after("car dog {escape}") == screen_after("dog owl car owl {escape}")
}

// On coast 4, the old channels sea and set want a quarter and a half, and one more village a
// quarter.
test "for every choice from a few words, the screen has the true shares, ticks and verdict" {
  chosen = ["seal", "seat", "see", "setup", "sun", "owl"].filter(_ => each(false, true))
  words: List<Text> = ["sea", "set"] + chosen.map(word => "{word}")
  screen = screen_after(chosen.join(" ") + " ", coast: 4)
  spaced = screen.replace("\n", " ")  // A label may end its row.
  for word in words {
    expect spaced.contains("{word.pad_end(5)} 1/{plain_denominator(words, word)} ")
  }

  watered = [
    plain_denominator(words, "sea") == 4,
    plain_denominator(words, "set") == 2,
    chosen.any(word => plain_denominator(words, word) == 4),
  ]

  ticks = watered.count(is_watered => is_watered)
  expect row_with(screen, "sea   1/").contains("✓") == watered[0]
  expect row_with(screen, "set   1/").contains("✓") == watered[1]
  expect row_with(screen, "Asked").count("✓") == ticks and screen.count(" wants ") == 3 - ticks
  expect screen.contains("Every village has its share") == (ticks == 3)
}

const moves: List<Text> = [
  "s",
  "t",
  "a",
  "e",
  "\t",
  "\t\r",
  "\r",
  backspace,
  ctrl_r,
  ctrl_u,
  "!",
  "?",
  up,
  down,
  down + "\r",
  left,
  right,
]

test "whatever is pressed, the old channels stay and every village is shown" (choices: [u8; 24]) {
  var game = App(8)
  screen = play(edit game, choices.map(choice => moves[choice % moves.size]).join(""))
  coast = game.attempt.coast
  expect coast.start().words.all(word => game.attempt.dug.has(word))
  if game.mode is :playing | :warned {
    expect screen.count("⌂") + screen.count("♜") == coast.villages.size
  }
}
