// Hints, and the warning before the first.
import /src/tests/helpers/keyboard {
  backspace, ctrl_a, ctrl_r, ctrl_u, delete, escape, left, right, up,
}
import /src/tests/helpers/session { screen_after, title_stars, verdict }

const warning = "Wins after a hint earn one star. Press ! again."

test "the first ! on a coast only warns" {
  warned = screen_after(each("!", "!s{backspace}!", "{left}!!{right}!"), coast: 4, size: (64, 16))
  expect warned.contains(warning) and not warned.contains("seal")
  expect screen_after("!s{backspace}!!", coast: 4).contains("dig just: seal")
}

test "any other key cancels the warning, and does its usual job" {
  key = each(
    "s",
    "4",
    " ",
    "\r",
    "\t",
    backspace,
    escape,
    ctrl_r,
    ctrl_a,
    "?x",
    "**",
    up,
    right,
    ctrl_u,
    delete,
  )
  expect screen_after("!" + key, coast: 4) == screen_after(key, coast: 4)
  expect screen_after("!{key}!", coast: 4).contains(warning)
}

test "! does nothing while a coast is won" {
  won = each("", "!!") + "car cat dog "
  expect screen_after(won + each("!", "!!")) == screen_after(won)
  expect screen_after(won + "!!zoo ") == screen_after(won + "zoo ")
}

test "hints give an answer away a word at a time" {
  expect screen_after("!!", coast: 3).contains("dig just: rain ? ?")
  expect screen_after("!!!!!", coast: 3).contains("dig just: rain rock sea")
}

test "a restart keeps the hints, and so does a visit to another coast" {
  restarted = screen_after("!!owl !{ctrl_r}", coast: 3)
  expect restarted.contains("dig just: rain rock ?") and restarted == screen_after("!!!", coast: 3)
  expect screen_after("!!!{ctrl_r}!", coast: 3).contains("dig just: rain rock sea")
  expect screen_after("!!{right}!!{ctrl_r}{left}", coast: 3) == screen_after("!!", coast: 3)
}

test "a hint outlasts taking back the move before it" {
  expect screen_after("cow !!{ctrl_u}{escape}") == screen_after("!!")
  expect title_stars(screen_after("cow !!{ctrl_u}car cat dog ")) == 1
  won_again = screen_after("car cat dog cow !!{ctrl_u}")
  expect verdict(won_again) == "★ as a hint was taken." and title_stars(won_again) == 3
}
