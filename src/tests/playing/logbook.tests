// The page that lists the coasts.
import /src/app { App }
import /src/tests/helpers/keyboard { backspace, ctrl_r, down, escape, page_down, right, up }
import /src/tests/helpers/session { row_with, screen_after }

// The rows of the logbook's list, with single spaces.
fn entries(screen: Str) -> List<Text> {
  rows = screen.lines().map(row => row.words().list().join(" "))
  rows.filter(row => [" won", " begun", " new"].any(state => row.ends_with(state)))
}

test "the logbook lists the lessons, the current coast and those that are begun" {
  keys = "car cat dog {right.repeat(3)}!!seal {right.repeat(26)}mild {right}{right}*"
  screen = screen_after(keys)
  expect screen.contains("Logbook: 4 stars")
  expect entries(screen) == [
    "1 Headwaters ★★★ won",
    "2 Three Ways new",
    "3 The Old Channel new",
    "4 Word's End ★ won",
    "5 The Staircase new",
    "6 Two Marshes new",
    "7 Five Fingers new",
    "8 Close Neighbors new",
    "9 The Pearl Beds new",
    "10 The Great Fan new",
    "30 The Tangled Sands begun",
    "> 32 The Far Sound new",
  ]

  expect screen_after(keys + down) == screen
  expect screen_after(keys + up + "\r") == screen_after("mild {escape}", coast: 30)
}

test "the logbook's heading counts one star, or several" {
  one = "{right.repeat(3)}!!seal *"
  expect screen_after(one).lines()[0].ends_with("Logbook: 1 star")
  four = "{one}{up.repeat(3)}\rcar cat dog *"
  expect screen_after(four).lines()[0].ends_with("Logbook: 4 stars")
}

test "a coast is begun by stars, a hint or a channel that's still dug" {
  (keys, standing) = each(
    ("car cat dog !!zoo ", "★★★ begun"),
    ("car cat dog {ctrl_r}", "★★★ begun"),
    ("!!", "begun"),
    ("cow ", "begun"),
    ("cow cow ", "new"),
    ("cow!", "new"),
  )

  expect entries(screen_after(keys + "*"))[0] == "> 1 Headwaters {standing}"
}

test "the logbook scrolls to the choice, stops at the ends, and shows its advice" {
  steps = each(0..=26)
  key = each(up, down)
  opened = "!!{right}".repeat(24) + "*" + if key == down { up.repeat(24) } else { "" }
  screen = screen_after(opened + key.repeat(steps), size: (64, 16))
  chosen = if key == down { min(1 + steps, 25) } else { max(25 - steps, 1) }
  coast = App(chosen).attempt.coast
  expect row_with(screen, ">").contains(" {chosen} {coast.title} ") and entries(screen).size == 11
  expect screen.contains(coast.advice) and not screen.contains("…")
}

test "other keys do nothing in the logbook, and closing it changes nothing" {
  before = each("sea ra", "sea zzz ")
  stray = "x!!{right}{ctrl_r}? \t{backspace}{page_down}"
  expect screen_after("{before}*{stray}", coast: 3) == screen_after("{before}*", coast: 3)
  closed = "{before}*{stray}{down}" + each(escape, "*")
  expect screen_after(closed, coast: 3) == screen_after(before, coast: 3)
}

test "choosing the current coast only clears the draft" {
  expect screen_after("sea ra*\r", coast: 3) == screen_after("sea {escape}", coast: 3)
}

test "the logbook's key is named, and its longest row fits" {
  expect screen_after("", size: (each(64, 80), 16)).contains("* logbook")
  expect not screen_after("!!*", Int.max_value(), (64, 16)).contains("…")
  expect screen_after("*", size: (each(0..3), each(0..7))) succeeds
}
