// Typing and entering words, the word list, and how keys and pastes arrive.
import /src/tests/helpers/keyboard {
  backspace, ctrl_h, ctrl_r, down, escape, left, pasted, right, up,
}
import /src/tests/helpers/session { row_with, screen_after }

test "the draft takes letters in either case, and can be erased" {
  expect screen_after("{backspace}C4é-ax{backspace}t").contains("> cat ")
  expect not screen_after("cat{escape}").contains("> cat")
}

test "the word list narrows as letters are typed" {
  expect screen_after("st").contains("words, e.g. stab stem stir stop strap stub sty")
  expect screen_after("riv").contains("rival river rivet")
  expect screen_after("rivv").contains("No listed word begins that way.")
}

test "Tab finishes a word that isn't dug" {
  expect screen_after("rive\t", coast: 3).contains("> rivet   Enter digs this channel.")
  expect screen_after("zz\t") == screen_after("zz")
}

test "Tab gives the first of the shortest words that go on from the draft" {
  (keys, word) = each(("\t", "ace"), ("\t\r\t", "act"), ("\t\r\t{escape}car\t", "card"))
  expect screen_after(keys).contains("> {word} ")
}

test "the prompt says what Enter will do, and then what it did" {
  (word, promise, done) = each(
    ("sea", "Enter digs this channel.", "Dug “sea”."),
    ("red", "Enter fills this channel in.", "Filled in “red”."),
    ("river", "This old channel is here to stay.", "“river” is an old channel"),
  )

  expect row_with(screen_after("red {word}", coast: 3), "> {word}").contains(promise)
  entered = screen_after("red {word}\r", coast: 3)
  expect entered.contains(done) and not entered.contains("0→")
}

test "refusals are explained" {
  expect screen_after("planet\r").contains("“planet” isn't in the list")
  expect screen_after("river\r", coast: 3).contains("“river” is an old channel")
}

test "the arrows pick a channel, and Enter fills it in" {
  expect screen_after(up + down) == screen_after("")
  expect screen_after("car cat dog {up}").contains("> dog")
  expect screen_after("car cat dog {up}{down}").contains("> car")
  expect screen_after("car cat dog {down}{down}\r").contains("Filled in “cat”")
}

test "Backspace may arrive as Ctrl-H, and Enter as a line feed" {
  expect screen_after("catx{ctrl_h}").contains("> cat ")
  expect screen_after("car\ncat\ndog\n").contains("Every village has its share")
}

// Each key that terminals send in two ways.
const encodings: List<(Text, Text)> = [
  ("\r", "\n"),
  (backspace, ctrl_h),
  (up, "\x1bOA"),
  (down, "\x1bOB"),
  (right, "\x1bOC"),
  (left, "\x1bOD"),
]

test "a key does the same however the terminal sends it" {
  before = each("", "re", "red", "red red", "red run owl ", "red?")
  (usual, other) = each(encodings)
  expect screen_after(before + other, coast: 3) == screen_after(before + usual, coast: 3)
}

test "pasted text is ignored, and the keys after it aren't" {
  before = each("", "ca", "car cat dog ", "?", "!", "*")
  paste = pasted(each("t", "owl\r", "\r", "!", ctrl_r, right))
  expect screen_after(before + paste) == screen_after(before)
  expect screen_after(before + paste + "be") == screen_after(before + "be")
}
