// Taking back a move with Ctrl-U.
import /src/app { App }
import /src/tests/helpers/keyboard {
  backspace, ctrl_r, ctrl_u, down, escape, left, pasted, right, up,
}
import /src/tests/helpers/session { play, row_with, screen_after, title_stars, verdict }

const no_move = "Nothing to take back."

// Each channel and its share after these keys, as in "car 1/2, dog 1/2".
fn river_after(keys: Str, coast: Int = 1) -> Text {
  var game = App(coast)
  _ = play(edit game, keys)
  dug = game.attempt.dug
  List.filled_by(dug.words.size, at => "{dug.words[at]} {dug.shares[at]}").join(", ")
}

test "a dig that's taken back costs nothing" {
  keys = "car cow {ctrl_u}"
  screen = screen_after(keys)
  expect row_with(screen, "> ").contains("Took back “cow”.") and screen.contains("car   all")
  expect verdict(screen_after(keys + "cat dog ")) == "★★★"
}

test "a filling in or a restart that's taken back costs nothing" {
  (slip, message) =
    each(("sea ", "Put back “sea”."), ("{ctrl_r}{ctrl_r}", "Took back the restart."))
  keys = "sea rain {slip}{ctrl_u}"
  expect row_with(screen_after(keys, coast: 3), "> ").contains(message)
  expect river_after(keys, coast: 3) == "rain 1/4, river 1/4, sea 1/2"
  expect verdict(screen_after(keys + "rock ", coast: 3)) == "★★★"
}

test "only the latest move can be taken back, and only once" {
  expect river_after("cow cow owl {ctrl_u}") == ""
  keys = "cow cow owl {ctrl_u}ca{ctrl_u}"
  expect row_with(screen_after(keys), "> ca ").contains(no_move) and river_after(keys) == ""
  expect verdict(screen_after(keys + "r cat dog ")) == "★★ as a channel was filled in."
}

test "a move can be taken back after a refusal, the help and the logbook" {
  keys = "eel fen zzz ?{ctrl_u}{escape}*{ctrl_u}{escape}"
  expect river_after(keys, coast: 2) == "eel 1/2, fen 1/2"
  var game = App(2)
  screen = play(edit game, "{keys}mu{ctrl_u}")
  expect screen.contains("eel   all") and game.draft == ""
}

test "Ctrl-U does nothing in the help or the logbook, even if they're scrolled" {
  keys = each("", "car ca") + each("?", "*") + down.repeat(3)
  size = (64, each(10, 16))
  then = each("", escape)
  expect screen_after(keys + ctrl_u + then, size: size) == screen_after(keys + then, size: size)
}

test "a key that makes no move and stays on the coast doesn't use up the chance" {
  key = each(" ", "\r", "s\t", backspace, escape, "!", "*\r", up, down, left, pasted(ctrl_u))
  expect screen_after("car cow {key}{ctrl_u}") == screen_after("car cow {ctrl_u}")
}

test "entering an old channel isn't a move" {
  expect screen_after("sea river {ctrl_u}", coast: 3) == screen_after("sea {ctrl_u}", coast: 3)
}

test "going to another coast uses up the chance" {
  away = "car " + each(right, "*{down}\r") + ctrl_u
  expect screen_after(away).contains(no_move) and river_after(away) == ""
  back = screen_after(away + left + ctrl_u)
  expect back.contains(no_move) and back.contains("car   all")
  expect screen_after("car cat dog \r{left}{ctrl_u}").contains(no_move)
}

test "a restart is a move only if it has more than the draft to reset" {
  expect screen_after(each("", "se", "!!") + "{ctrl_r}{ctrl_u}", coast: 3).contains(no_move)
  keys = "cow cow {ctrl_r}ca{ctrl_r}{ctrl_u}"
  expect screen_after(keys).contains("Took back the restart.")
  expect verdict(screen_after(keys + "car cat dog ")) == "★★ as a channel was filled in."
}

test "taking back a winning move undoes the win, and keeps its stars" {
  (keys, stars) = each(("car cat dog ", 3), ("ant bee car cat bee ", 2))
  screen = screen_after(keys + ctrl_u)
  expect not screen.contains("Every village") and title_stars(screen) == stars
}

test "a win that's brought back earns no more than it did" {
  slip = each("zebra ", "dog ", ctrl_r, "{ctrl_r}{ctrl_u}")
  screen = screen_after("cow cow car cat dog {slip}{ctrl_u}", size: (64, 16))
  expect verdict(screen) == "★★ as a channel was filled in." and title_stars(screen) == 2
  expect screen.contains("Press Enter to sail on.")
}
