// A map with more channels than fit, which has to scroll.
import random
import /src/app { App }
import /src/lexicon
import /src/villages
import /src/tests/helpers/keyboard { ctrl_u, down, escape, up }
import /src/tests/helpers/session { play, row_with, screen_after }

const crowd = "ant cow dog eel fox gnu hen imp jay koi owl pig ram yak zoo "

test "a crowded map follows the chosen channel, and still shows every village" {
  bottom = screen_after(crowd, coast: 10)
  expect bottom.contains("zoo   1/17") and not bottom.contains("ant   1/17")
  expect bottom.count(" wants ") == 9 and row_with(bottom, " more ").contains("↑")
  top = screen_after(crowd + down, coast: 10)
  expect top.contains("ant   1/17") and row_with(top, " more ").contains("↓")
}

test "a crowded map follows a word at every letter, and through a slip" {
  expect screen_after(crowd + each("z", "zo", "zoo", "zoom", "zon", "zonq")).contains("zoo   1/15")
  expect screen_after(crowd + each("a", "an", "anq", escape)).contains("ant   1/15")
}

test "a crowded map stays put when a word is filled in, refused or leads nowhere" {
  keys = each(up + "\r", "zonq\r", "vx")
  expect screen_after(crowd + keys).contains("yak   1/")
}

test "a crowded map goes to a word that's taken back or put back, and stays there" {
  keys = each("", "zoo ") + "a" + ctrl_u.repeat(each(1, 2))
  expect screen_after(crowd + keys, size: (64, 16)).contains("yak   1/")
}

test "a word's neighbors are in sight as it's typed, and once it's entered" (seed: u32) {
  var rng = random.new(seed)
  dug = rng.sample(lexicon.listed, 12).sorted()
  word = if rng.chance(0.5) { rng.sample(dug, 1)[0] } else { rng.sample(lexicon.listed, 1)[0] }
  typed = word.first_bytes(rng.between(1, 5)) + "x".repeat(rng.below(2))
  screen = screen_after("{dug.join(" ")} {typed}" + "\r".repeat(rng.below(2)), size: (64, 16))
  neighbors = [dug.last_where(other => other < typed), dug.first_where(other => other > typed)]
  for neighbor in neighbors {
    if neighbor is some(other) { expect screen.contains("{other.pad_end(5)} 1/") }
  }
}

// Oakford lives on brine, which has scrolled off the top.
test "a village doesn't seem to live on another's channel" {
  screen = screen_after("bay brink gull wade wave weir ", coast: 10, size: (80, 16))
  expect row_with(screen, "Oakford").contains("♜↑")
  expect row_with(screen_after(crowd, coast: 10, size: (80, 16)), "zoo   1/17").contains("♜↑")
}

test "a village stands at its channel, or points the way to it" (seed: u32) {
  var rng = random.new(seed)
  var game = App(rng.between(1, 30))
  words = rng.sample(game.attempt.coast.answer.words, rng.between(5, 9))
  extra = rng.sample(lexicon.listed, rng.below(3))  // The last is only planned.
  screen = play(edit game, "{words.join(" ")} {extra.join(" ")}", (80, rng.between(16, 24)))

  (coast, dug) = (game.attempt.coast, game.attempt.dug)
  in_sight = dug.words.filter(word => screen.contains("{word.pad_end(5)} 1/"))
  for at, source in villages.water(coast.villages, dug) {
    village = coast.villages[at]
    row = row_with(screen, village.name)
    home = source.map(channel => dug.words[channel]) else village.old_channel
    if home is some(word) and not in_sight.has(word) {
      expect row.contains("{if word < in_sight[0] { "↑" } else { "↓" }} {village.name}")
    } else {
      expect row.contains("  {village.name}")
      if home is some(word) { expect row.contains("{word.pad_end(5)} 1/") }
    }
  }
}
