// What fits in windows of each size.
import /src/app { App }
import /src/lexicon
import /src/tests/helpers/keyboard { down }
import /src/tests/helpers/session { play, row_with, screen_after }

test "a window of any size shows all of the villages, or asks for room" {
  size = (each(40, 63, 64, 65, 80, 250), each(8..26))
  screen = screen_after("bay gull ", coast: 10, size: size)
  expect (screen.count("⌂") + screen.count("♜") == 9) != screen.contains("Enlarge the window")
  expect screen.contains("Enlarge the window") == (size.0 < 64 or size.1 < 16)
}

test "the narrowest window shows all that's asked, and how to quit" {
  screen = screen_after("", coast: 10, size: (64, 16))
  expect row_with(screen, "Asked").count("1/24") == 2
  expect screen.contains("Ctrl-Q quit")
}

test "the demands and the keys are packed more tightly below 80 columns" {
  (columns, asked, keys) = each(
    (
      80,
      "Asked 1/2 + 1/4 + 1/4 = 1",
      "Enter dig/fill  ↑↓ channels  ←→ coasts  ! hint  * logbook  ? help  Ctrl-Q quit",
    ),
    (79, "Asked 1/2+1/4+1/4 = 1", "Enter dig ↑↓ pick ←→ sail ! hint * logbook ? help Ctrl-Q quit"),
  )

  screen = screen_after("", size: (columns, 24))
  expect row_with(screen, "Asked").trim() == asked and screen.lines()[23].trim() == keys
}

// A line that doesn't fit ends in an ellipsis.
test "nothing is cut off from the start of a coast to its win" {
  set_time_limit(120s)
  number = each(1..=25)
  coast = App(number).attempt.coast
  winning = coast.answer.words.join(" ") + " "
  keys = each("", "!".repeat(9), "planets\r", down, down + "\r", winning)
  expect not screen_after(keys, number, (each(64, 79, 80), 16)).contains("…")
}

test "the word list is never cut off" {
  draft = each(Set.of(lexicon.listed.map(word => "{word.first_bytes(2)}")).keys())
  expect not screen_after(draft.first_bytes(each(1, 2)), size: (64, 16)).contains("…")
}

test "the title and its stars fit, however long the coast's number is" {
  number = each(1, 1_000_000_000_000, 1_000_000_000_000_000, Int.max_value())
  coast = App(number).attempt.coast
  screen = screen_after(coast.answer.words.join(" ") + " ", number, (64, 16))
  expect screen.contains("Coast {number}: {coast.title} ★★★")
}

test "every page has room to say that the voyage isn't saved" {
  var game = App(each(1, 30, Int.max_value()))
  keys = game.attempt.coast.answer.words.join(" ") + each(" ", " *", " ?")
  screen = play(edit game, keys, (64, 16), (edit current) => { current.is_unsaved = true })
  expect screen.contains("Not saved") and not screen.contains("…")
}

test "a tiny window does no harm" {
  expect screen_after("cat d", size: (each(0..3), each(0..3))) succeeds
}
