// The page that explains the game.
import /src/view
import /src/tests/helpers/keyboard { ctrl_r, escape, right }
import /src/tests/helpers/session { screen_after }

test "the help is whole in the smallest window" {
  screen = screen_after("?", size: (64, 16))
  for row in view.help_text.lines() { expect screen.contains(row) }
  expect screen.contains("Ctrl-U  take back")
}

test "keys don't reach the game while the help is open" {
  expect screen_after("?").contains("restart this coast")
  expect screen_after("cat?{right}{ctrl_r}" + each("x", "\r", escape)) == screen_after("cat")
}

test "* does nothing while the help is open" { expect screen_after("?*") == screen_after("?") }
