// Winning a coast, leaving it and coming back.
import /src/tests/helpers/keyboard { ctrl_r, escape, left, right }
import /src/tests/helpers/session { screen_after }

test "the first coast is won by car, cat and dog, and Enter then sails on" {
  expect screen_after("\r").contains("1/2 + 1/4 + 1/4 = 1")
  expect screen_after("car\rdog\r").contains("1/2✓ + 1/4 + 1/4 = 1")
  expect not screen_after("car\rdog\rcat").contains("Every village has its share")
  expect screen_after("car\rdog\rcat\r").contains("Every village has its share")
  expect screen_after("car\rdog\rcat\r\r").contains("Coast 2: Three Ways")
}

test "a won coast is only left by Enter with nothing typed, and more digging undoes the win" {
  won = "sea sun owl "
  expect screen_after(won + " ") == screen_after(won)
  expect screen_after(won + "\r" + left).contains("Every village has its share")
  spoiled = screen_after(won + "elk\r\r")
  expect spoiled.contains("Coast 1:") and not spoiled.contains("Every village has its share")
}

test "the prompt offers to sail on when Enter would" {
  offer = "Press Enter to sail on."
  expect screen_after("car cat dog " + each("", right + left)).contains(offer)
  expect not screen_after(each("car cat ", "car cat dog z")).contains(offer)
}

test "a coast is kept as it was left, until it's restarted" {
  expect screen_after("cat {right}owl {left}") == screen_after("cat {escape}")
  expect screen_after("cat dog {ctrl_r}") == screen_after("")
}

test "there's no coast before the first, or after the largest number" {
  expect screen_after(left) == screen_after("")
  expect screen_after(right, coast: Int.max_value()) == screen_after("", coast: Int.max_value())
}
