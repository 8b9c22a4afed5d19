import random
import ./voyage
import ./tests/helpers/keyboard {
  backspace, ctrl_a, ctrl_h, ctrl_r, ctrl_u, delete, down, escape, left, page_down, pasted, right,
  up,
}
import ./tests/helpers/plain_flow { plain_denominator }

fn do_nothing(edit _game: App) {}

// Types the keys into the game, and returns the text on the screen.
fn play(
  edit game: App,
  keys: Str,
  size: (Int, Int) = (80, 24),
  after_key: fn(edit App) = do_nothing,
) -> Text {
  var session = ui.Session.new(size)
  session.send_keys(keys, uses_alt: false)
  frame =
    session.render((edit provider) => with ui.View = edit provider { show(edit game, after_key) })

  frame.text()
}

fn screen_after(keys: Str, coast: Int = 1, size: (Int, Int) = (80, 24)) -> Text {
  var game = App(coast)
  play(edit game, keys, size)
}

test "the first coast is won by car, cat and dog, and Enter then sails on" {
  expect screen_after("\r").contains("1/2 + 1/4 + 1/4 = 1")
  expect screen_after("car\rdog\r").contains("1/2✓ + 1/4 + 1/4 = 1")
  expect not screen_after("car\rdog\rcat").contains("Every village has its share")
  expect screen_after("car\rdog\rcat\r").contains("Every village has its share")
  expect screen_after("car\rdog\rcat\r\r").contains("Coast 2: Three Ways")
}

test "a won coast is only left by Enter with nothing typed, and more digging undoes the win" {
  won = "sea sun owl "
  expect screen_after(won + " ") == screen_after(won)
  expect screen_after(won + "\r" + left).contains("Every village has its share")
  spoiled = screen_after(won + "elk\r\r")
  expect spoiled.contains("Coast 1:") and not spoiled.contains("Every village has its share")
}

test "the order of typing leaves no mark on the screen" {
  expect screen_after("car cat dog {escape}") == screen_after("dog cat car {escape}")
  expect screen_after("elk elk car cat dog {escape}")
    == screen_after("dog owl cat car owl {escape}")
  expect screen_after("car dog {escape}") == screen_after("dog owl car owl {escape}")
}

test "the draft takes letters in either case, and can be erased" {
  expect screen_after("{backspace}C4é-ax{backspace}t").contains("> cat ")
  expect not screen_after("cat{escape}").contains("> cat")
}

test "Backspace may arrive as Ctrl-H, and Enter as a line feed" {
  expect screen_after("catx{ctrl_h}").contains("> cat ")
  expect screen_after("car\ncat\ndog\n").contains("Every village has its share")
}

// Each key that terminals send in two ways.
const encodings: List<(Text, Text)> = [
  ("\r", "\n"),
  (backspace, ctrl_h),
  (up, "\x1bOA"),
  (down, "\x1bOB"),
  (right, "\x1bOC"),
  (left, "\x1bOD"),
]

test "a key does the same however the terminal sends it" {
  before = each("", "re", "red", "red red", "red run owl ", "red?")
  (usual, other) = each(encodings)
  expect screen_after(before + other, coast: 3) == screen_after(before + usual, coast: 3)
}

test "pasted text is ignored, and the keys after it aren't" {
  before = each("", "ca", "car cat dog ", "?", "!", "*")
  paste = pasted(each("t", "owl\r", "\r", "!", ctrl_r, right))
  expect screen_after(before + paste) == screen_after(before)
  expect screen_after(before + paste + "be") == screen_after(before + "be")
}

test "refusals are explained" {
  expect screen_after("planet\r").contains("“planet” isn't in the list")
  expect screen_after("river\r", coast: 3).contains("“river” is an old channel")
}

test "the prompt says what Enter will do, and then what it did" {
  (word, promise, done) = each(
    ("sea", "Enter digs this channel.", "Dug “sea”."),
    ("red", "Enter fills this channel in.", "Filled in “red”."),
    ("river", "This old channel is here to stay.", "“river” is an old channel"),
  )

  expect row_with(screen_after("red {word}", coast: 3), "> {word}").contains(promise)
  entered = screen_after("red {word}\r", coast: 3)
  expect entered.contains(done) and not entered.contains("0→")
}

test "the arrows pick a channel, and Enter fills it in" {
  expect screen_after(up + down) == screen_after("")
  expect screen_after("car cat dog {up}").contains("> dog")
  expect screen_after("car cat dog {up}{down}").contains("> car")
  expect screen_after("car cat dog {down}{down}\r").contains("Filled in “cat”")
}

test "a coast is kept as it was left, until it's restarted" {
  expect screen_after("cat {right}owl {left}") == screen_after("cat {escape}")
  expect screen_after("cat dog {ctrl_r}") == screen_after("")
}

test "there's no coast before the first, or after the largest number" {
  expect screen_after(left) == screen_after("")
  expect screen_after(right, coast: Int.max_value()) == screen_after("", coast: Int.max_value())
}

const warning = "Wins after a hint earn one star. Press ! again."

test "the first ! on a coast only warns" {
  warned = screen_after(each("!", "!s{backspace}!", "{left}!!{right}!"), coast: 4, size: (64, 16))
  expect warned.contains(warning) and not warned.contains("seal")
  expect screen_after("!s{backspace}!!", coast: 4).contains("dig just: seal")
}

test "any other key cancels the warning, and does its usual job" {
  key = each(
    "s",
    "4",
    " ",
    "\r",
    "\t",
    backspace,
    escape,
    ctrl_r,
    ctrl_a,
    "?x",
    "**",
    up,
    right,
    ctrl_u,
    delete,
  )
  expect screen_after("!" + key, coast: 4) == screen_after(key, coast: 4)
  expect screen_after("!{key}!", coast: 4).contains(warning)
}

test "! does nothing while a coast is won" {
  won = each("", "!!") + "car cat dog "
  expect screen_after(won + each("!", "!!")) == screen_after(won)
  expect screen_after(won + "!!zoo ") == screen_after(won + "zoo ")
}

test "hints give an answer away a word at a time" {
  expect screen_after("!!", coast: 3).contains("dig just: rain ? ?")
  expect screen_after("!!!!!", coast: 3).contains("dig just: rain rock sea")
}

test "a restart keeps the hints, and so does a visit to another coast" {
  restarted = screen_after("!!owl !{ctrl_r}", coast: 3)
  expect restarted.contains("dig just: rain rock ?") and restarted == screen_after("!!!", coast: 3)
  expect screen_after("!!!{ctrl_r}!", coast: 3).contains("dig just: rain rock sea")
  expect screen_after("!!{right}!!{ctrl_r}{left}", coast: 3) == screen_after("!!", coast: 3)
}

fn row_with(screen: Str, text: Str) -> Text {
  screen.lines().first_where(row => row.contains(text)) else panic("no {text} in\n{screen}")
}

test "each mouth shows its share, and the village that it waters" {
  screen = screen_after("car cat dog ")
  expect row_with(screen, "car   1/4").contains("has 1/4 ✓")
  expect row_with(screen, "cat   1/4").contains("has 1/4 ✓")
  expect row_with(screen, "dog   1/2").contains("has 1/2 ✓")
}

// On coast 4, the old channels sea and set want a quarter and a half, and one more village a
// quarter.
test "for every choice from a few words, the screen has the true shares, ticks and verdict" {
  chosen = ["seal", "seat", "see", "setup", "sun", "owl"].filter(_ => each(false, true))
  words: List<Text> = ["sea", "set"] + chosen.map(word => "{word}")
  screen = screen_after(chosen.join(" ") + " ", coast: 4)
  spaced = screen.replace("\n", " ")  // A label may end its row.
  for word in words {
    expect spaced.contains("{word.pad_end(5)} 1/{plain_denominator(words, word)} ")
  }

  watered = [
    plain_denominator(words, "sea") == 4,
    plain_denominator(words, "set") == 2,
    chosen.any(word => plain_denominator(words, word) == 4),
  ]

  ticks = watered.count(is_watered => is_watered)
  expect row_with(screen, "sea   1/").contains("✓") == watered[0]
  expect row_with(screen, "set   1/").contains("✓") == watered[1]
  expect row_with(screen, "Asked").count("✓") == ticks and screen.count(" wants ") == 3 - ticks
  expect screen.contains("Every village has its share") == (ticks == 3)
}

test "a thirsty village waits at its old channel" {
  row = row_with(screen_after("", coast: 3), "river all")
  expect row.contains("♜") and row.contains("wants 1/6")
}

const crowd = "ant cow dog eel fox gnu hen imp jay koi owl pig ram yak zoo "

test "a crowded map follows the chosen channel, and still shows every village" {
  bottom = screen_after(crowd, coast: 10)
  expect bottom.contains("zoo   1/17") and not bottom.contains("ant   1/17")
  expect bottom.count(" wants ") == 9 and row_with(bottom, " more ").contains("↑")
  top = screen_after(crowd + down, coast: 10)
  expect top.contains("ant   1/17") and row_with(top, " more ").contains("↓")
}

test "a crowded map follows a word at every letter, and through a slip" {
  expect screen_after(crowd + each("z", "zo", "zoo", "zoom", "zon", "zonq")).contains("zoo   1/15")
  expect screen_after(crowd + each("a", "an", "anq", escape)).contains("ant   1/15")
}

test "a crowded map stays put when a word is filled in, refused or leads nowhere" {
  keys = each(up + "\r", "zonq\r", "vx")
  expect screen_after(crowd + keys).contains("yak   1/")
}

test "a word's neighbors are in sight as it's typed, and once it's entered" (seed: u32) {
  var rng = random.new(seed)
  dug = rng.sample(lexicon.listed, 12).sorted()
  word = if rng.chance(0.5) { rng.sample(dug, 1)[0] } else { rng.sample(lexicon.listed, 1)[0] }
  typed = word.first_bytes(rng.between(1, 5)) + "x".repeat(rng.below(2))
  screen = screen_after("{dug.join(" ")} {typed}" + "\r".repeat(rng.below(2)), size: (64, 16))
  neighbors = [dug.last_where(other => other < typed), dug.first_where(other => other > typed)]
  for neighbor in neighbors {
    if neighbor is some(other) { expect screen.contains("{other.pad_end(5)} 1/") }
  }
}

// Oakford lives on brine, which has scrolled off the top.
test "a village doesn't seem to live on another's channel" {
  screen = screen_after("bay brink gull wade wave weir ", coast: 10, size: (80, 16))
  expect row_with(screen, "Oakford").contains("♜↑")
  expect row_with(screen_after(crowd, coast: 10, size: (80, 16)), "zoo   1/17").contains("♜↑")
}

test "a village stands at its channel, or points the way to it" (seed: u32) {
  var rng = random.new(seed)
  var game = App(rng.between(1, 30))
  words = rng.sample(game.attempt.coast.answer.words, rng.between(5, 9))
  extra = rng.sample(lexicon.listed, rng.below(3))  // The last is only planned.
  screen = play(edit game, "{words.join(" ")} {extra.join(" ")}", (80, rng.between(16, 24)))

  (coast, dug) = (game.attempt.coast, game.attempt.dug)
  in_sight = dug.words.filter(word => screen.contains("{word.pad_end(5)} 1/"))
  for at, source in villages.water(coast.villages, dug) {
    village = coast.villages[at]
    row = row_with(screen, village.name)
    home = source.map(channel => dug.words[channel]) else village.old_channel
    if home is some(word) and not in_sight.has(word) {
      expect row.contains("{if word < in_sight[0] { "↑" } else { "↓" }} {village.name}")
    } else {
      expect row.contains("  {village.name}")
      if home is some(word) { expect row.contains("{word.pad_end(5)} 1/") }
    }
  }
}

test "a window of any size shows all of the villages, or asks for room" {
  size = (each(40, 63, 64, 65, 80, 250), each(8..26))
  screen = screen_after("bay gull ", coast: 10, size: size)
  expect (screen.count("⌂") + screen.count("♜") == 9) != screen.contains("Enlarge the window")
  expect screen.contains("Enlarge the window") == (size.0 < 64 or size.1 < 16)
}

test "the narrowest window shows all that's asked, and how to quit" {
  screen = screen_after("", coast: 10, size: (64, 16))
  expect row_with(screen, "Asked").count("1/24") == 2
  expect screen.contains("Ctrl-Q quit")
}

test "the demands and the keys are packed more tightly below 80 columns" {
  (columns, asked, keys) = each(
    (
      80,
      "Asked 1/2 + 1/4 + 1/4 = 1",
      "Enter dig/fill  ↑↓ channels  ←→ coasts  ! hint  * logbook  ? help  Ctrl-Q quit",
    ),
    (79, "Asked 1/2+1/4+1/4 = 1", "Enter dig ↑↓ pick ←→ sail ! hint * logbook ? help Ctrl-Q quit"),
  )

  screen = screen_after("", size: (columns, 24))
  expect row_with(screen, "Asked").trim() == asked and screen.lines()[23].trim() == keys
}

// A line that doesn't fit ends in an ellipsis.
test "nothing is cut off from the start of a coast to its win" {
  set_time_limit(120s)
  number = each(1..=25)
  coast = App(number).attempt.coast
  winning = coast.answer.words.join(" ") + " "
  keys = each("", "!".repeat(9), "planets\r", down, down + "\r", winning)
  expect not screen_after(keys, number, (each(64, 79, 80), 16)).contains("…")
}

test "the word list is never cut off" {
  draft = each(Set.of(lexicon.listed.map(word => "{word.first_bytes(2)}")).keys())
  expect not screen_after(draft.first_bytes(each(1, 2)), size: (64, 16)).contains("…")
}

test "the help is whole in the smallest window" {
  screen = screen_after("?", size: (64, 16))
  for row in help_text.lines() { expect screen.contains(row) }
  expect screen.contains("Ctrl-U  take back")
}

test "a tiny window does no harm" {
  expect screen_after("cat d", size: (each(0..3), each(0..3))) succeeds
}

test "a draft shows what it would take from the older channels" {
  screen = screen_after("car dog cat")
  expect row_with(screen, "car   1/2→1/4").contains("has 1/2 ✓")
  expect screen.contains("cat   0→1/4") and not row_with(screen, "dog   1/2").contains("→")
}

test "the word list narrows as letters are typed" {
  expect screen_after("st").contains("words, e.g. stab stem stir stop strap stub sty")
  expect screen_after("riv").contains("rival river rivet")
  expect screen_after("rivv").contains("No listed word begins that way.")
}

test "Tab finishes a word that isn't dug" {
  expect screen_after("rive\t", coast: 3).contains("> rivet   Enter digs this channel.")
  expect screen_after("zz\t") == screen_after("zz")
}

test "Tab gives the first of the shortest words that go on from the draft" {
  (keys, word) = each(("\t", "ace"), ("\t\r\t", "act"), ("\t\r\t{escape}car\t", "card"))
  expect screen_after(keys).contains("> {word} ")
}

test "keys don't reach the game while the help is open" {
  expect screen_after("?").contains("restart this coast")
  expect screen_after("cat?{right}{ctrl_r}" + each("x", "\r", escape)) == screen_after("cat")
}

const moves: List<Text> = [
  "s",
  "t",
  "a",
  "e",
  "\t",
  "\t\r",
  "\r",
  backspace,
  ctrl_r,
  ctrl_u,
  "!",
  "?",
  up,
  down,
  down + "\r",
  left,
  right,
]

test "whatever is pressed, the old channels stay and every village is shown" (choices: [u8; 24]) {
  var game = App(8)
  screen = play(edit game, choices.map(choice => moves[choice % moves.size]).join(""))
  coast = game.attempt.coast
  expect coast.start().words.all(word => game.attempt.dug.has(word))
  if game.mode is :playing | :warned {
    expect screen.count("⌂") + screen.count("♜") == coast.villages.size
  }
}

test "a village doesn't hide the end of a long fraction" {
  screen = screen_after("ant bee sad sea stab stem stop stow cat sun stu", coast: 5)
  expect row_with(screen, "♜").contains("stone 1/144→1/192")
}

fn title_stars(screen: Str) -> Int { row_with(screen, "Coast ").count("★") }

// The rating in the win's message, with its reason.
fn verdict(screen: Str) -> Text {
  row_with(screen, "Every village").trim_prefix(" Every village has its share! ")
}

test "previews, Tab and refused words cost no stars" {
  expect title_stars(screen_after("car cat dog")) == 0
  screen = screen_after("owl{escape}zzz river red {up}{escape}ru\t owl ", coast: 3)
  expect verdict(screen) == "★★★" and title_stars(screen) == 3
}

test "filling in a channel costs a star, until the coast is restarted" {
  mended = "cow cow ant arm bee "
  expect verdict(screen_after(mended)) == "★★ as a channel was filled in."
  expect title_stars(screen_after(mended + each("", ctrl_r))) == 2
  expect title_stars(screen_after(mended + "{ctrl_r}zzz car cat dog ")) == 3
}

test "a win by filling in earns two stars, and the title keeps the best" {
  screen = screen_after("car cat dog zoo zoo ", size: (64, 16))
  expect verdict(screen) == "★★ as a channel was filled in." and title_stars(screen) == 3
}

test "a win after a hint earns one star, even after a restart" {
  screen = screen_after("!!" + each("", ctrl_r, "owl owl ") + "seal ", coast: 4)
  expect verdict(screen) == "★ as a hint was taken." and title_stars(screen) == 1
}

test "the prompt offers to sail on when Enter would" {
  offer = "Press Enter to sail on."
  expect screen_after("car cat dog " + each("", right + left)).contains(offer)
  expect not screen_after(each("car cat ", "car cat dog z")).contains(offer)
}

test "the title and its stars fit, however long the coast's number is" {
  number = each(1, 1_000_000_000_000, 1_000_000_000_000_000, Int.max_value())
  coast = App(number).attempt.coast
  screen = screen_after(coast.answer.words.join(" ") + " ", number, (64, 16))
  expect screen.contains("Coast {number}: {coast.title} ★★★")
}

// The rows of the logbook's list, with single spaces.
fn entries(screen: Str) -> List<Text> {
  rows = screen.lines().map(row => row.words().list().join(" "))
  rows.filter(row => [" won", " begun", " new"].any(state => row.ends_with(state)))
}

test "the logbook lists the lessons, the current coast and those that are begun" {
  keys = "car cat dog {right.repeat(3)}!!seal {right.repeat(26)}mild {right}{right}*"
  screen = screen_after(keys)
  expect screen.contains("Logbook: 4 stars")
  expect entries(screen) == [
    "1 Headwaters ★★★ won",
    "2 Three Ways new",
    "3 The Old Channel new",
    "4 Word's End ★ won",
    "5 The Staircase new",
    "6 Two Marshes new",
    "7 Five Fingers new",
    "8 Close Neighbors new",
    "9 The Pearl Beds new",
    "10 The Great Fan new",
    "30 The Tangled Sands begun",
    "> 32 The Far Sound new",
  ]

  expect screen_after(keys + down) == screen
  expect screen_after(keys + up + "\r") == screen_after("mild {escape}", coast: 30)
}

test "the logbook's heading counts one star, or several" {
  one = "{right.repeat(3)}!!seal *"
  expect screen_after(one).lines()[0].ends_with("Logbook: 1 star")
  four = "{one}{up.repeat(3)}\rcar cat dog *"
  expect screen_after(four).lines()[0].ends_with("Logbook: 4 stars")
}

test "a coast is begun by stars, a hint or a channel that's still dug" {
  (keys, standing) = each(
    ("car cat dog !!zoo ", "★★★ begun"),
    ("car cat dog {ctrl_r}", "★★★ begun"),
    ("!!", "begun"),
    ("cow ", "begun"),
    ("cow cow ", "new"),
    ("cow!", "new"),
  )

  expect entries(screen_after(keys + "*"))[0] == "> 1 Headwaters {standing}"
}

test "the logbook scrolls to the choice, stops at the ends, and shows its advice" {
  steps = each(0..=26)
  key = each(up, down)
  opened = "!!{right}".repeat(24) + "*" + if key == down { up.repeat(24) } else { "" }
  screen = screen_after(opened + key.repeat(steps), size: (64, 16))
  chosen = if key == down { min(1 + steps, 25) } else { max(25 - steps, 1) }
  coast = App(chosen).attempt.coast
  expect row_with(screen, ">").contains(" {chosen} {coast.title} ") and entries(screen).size == 11
  expect screen.contains(coast.advice) and not screen.contains("…")
}

test "other keys do nothing in the logbook, and closing it changes nothing" {
  before = each("sea ra", "sea zzz ")
  stray = "x!!{right}{ctrl_r}? \t{backspace}{page_down}"
  expect screen_after("{before}*{stray}", coast: 3) == screen_after("{before}*", coast: 3)
  closed = "{before}*{stray}{down}" + each(escape, "*")
  expect screen_after(closed, coast: 3) == screen_after(before, coast: 3)
}

test "choosing the current coast only clears the draft" {
  expect screen_after("sea ra*\r", coast: 3) == screen_after("sea {escape}", coast: 3)
}

test "* does nothing while the help is open" { expect screen_after("?*") == screen_after("?") }

test "the logbook's key is named, and its longest row fits" {
  expect screen_after("", size: (each(64, 80), 16)).contains("* logbook")
  expect not screen_after("!!*", Int.max_value(), (64, 16)).contains("…")
  expect screen_after("*", size: (each(0..3), each(0..7))) succeeds
}

test "every page has room to say that the voyage isn't saved" {
  var game = App(each(1, 30, Int.max_value()))
  keys = game.attempt.coast.answer.words.join(" ") + each(" ", " *", " ?")
  screen = play(edit game, keys, (64, 16), (edit current) => { current.is_unsaved = true })
  expect screen.contains("Not saved") and not screen.contains("…")
}

// Each channel and its share after these keys, as in "car 1/2, dog 1/2".
fn river_after(keys: Str, coast: Int = 1) -> Text {
  var game = App(coast)
  _ = play(edit game, keys)
  dug = game.attempt.dug
  List.filled_by(dug.words.size, at => "{dug.words[at]} {dug.shares[at]}").join(", ")
}

const no_move = "Nothing to take back."

test "a dig that's taken back costs nothing" {
  keys = "car cow {ctrl_u}"
  screen = screen_after(keys)
  expect row_with(screen, "> ").contains("Took back “cow”.") and screen.contains("car   all")
  expect verdict(screen_after(keys + "cat dog ")) == "★★★"
}

test "a filling in or a restart that's taken back costs nothing" {
  (slip, message) =
    each(("sea ", "Put back “sea”."), ("{ctrl_r}{ctrl_r}", "Took back the restart."))
  keys = "sea rain {slip}{ctrl_u}"
  expect row_with(screen_after(keys, coast: 3), "> ").contains(message)
  expect river_after(keys, coast: 3) == "rain 1/4, river 1/4, sea 1/2"
  expect verdict(screen_after(keys + "rock ", coast: 3)) == "★★★"
}

test "only the latest move can be taken back, and only once" {
  expect river_after("cow cow owl {ctrl_u}") == ""
  keys = "cow cow owl {ctrl_u}ca{ctrl_u}"
  expect row_with(screen_after(keys), "> ca ").contains(no_move) and river_after(keys) == ""
  expect verdict(screen_after(keys + "r cat dog ")) == "★★ as a channel was filled in."
}

test "a move can be taken back after a refusal, the help and the logbook" {
  keys = "eel fen zzz ?{ctrl_u}{escape}*{ctrl_u}{escape}"
  expect river_after(keys, coast: 2) == "eel 1/2, fen 1/2"
  var game = App(2)
  screen = play(edit game, "{keys}mu{ctrl_u}")
  expect screen.contains("eel   all") and game.draft == ""
}

test "Ctrl-U does nothing in the help or the logbook, even if they're scrolled" {
  keys = each("", "car ca") + each("?", "*") + down.repeat(3)
  size = (64, each(10, 16))
  then = each("", escape)
  expect screen_after(keys + ctrl_u + then, size: size) == screen_after(keys + then, size: size)
}

test "a key that makes no move and stays on the coast doesn't use up the chance" {
  key = each(" ", "\r", "s\t", backspace, escape, "!", "*\r", up, down, left, pasted(ctrl_u))
  expect screen_after("car cow {key}{ctrl_u}") == screen_after("car cow {ctrl_u}")
}

test "entering an old channel isn't a move" {
  expect screen_after("sea river {ctrl_u}", coast: 3) == screen_after("sea {ctrl_u}", coast: 3)
}

test "going to another coast uses up the chance" {
  away = "car " + each(right, "*{down}\r") + ctrl_u
  expect screen_after(away).contains(no_move) and river_after(away) == ""
  back = screen_after(away + left + ctrl_u)
  expect back.contains(no_move) and back.contains("car   all")
  expect screen_after("car cat dog \r{left}{ctrl_u}").contains(no_move)
}

test "a restart is a move only if it has more than the draft to reset" {
  expect screen_after(each("", "se", "!!") + "{ctrl_r}{ctrl_u}", coast: 3).contains(no_move)
  keys = "cow cow {ctrl_r}ca{ctrl_r}{ctrl_u}"
  expect screen_after(keys).contains("Took back the restart.")
  expect verdict(screen_after(keys + "car cat dog ")) == "★★ as a channel was filled in."
}

test "taking back a winning move undoes the win, and keeps its stars" {
  (keys, stars) = each(("car cat dog ", 3), ("ant bee car cat bee ", 2))
  screen = screen_after(keys + ctrl_u)
  expect not screen.contains("Every village") and title_stars(screen) == stars
}

test "a win that's brought back earns no more than it did" {
  slip = each("zebra ", "dog ", ctrl_r, "{ctrl_r}{ctrl_u}")
  screen = screen_after("cow cow car cat dog {slip}{ctrl_u}", size: (64, 16))
  expect verdict(screen) == "★★ as a channel was filled in." and title_stars(screen) == 2
  expect screen.contains("Press Enter to sail on.")
}

test "a hint outlasts taking back the move before it" {
  expect screen_after("cow !!{ctrl_u}{escape}") == screen_after("!!")
  expect title_stars(screen_after("cow !!{ctrl_u}car cat dog ")) == 1
  won_again = screen_after("car cat dog cow !!{ctrl_u}")
  expect verdict(won_again) == "★ as a hint was taken." and title_stars(won_again) == 3
}

test "a crowded map goes to a word that's taken back or put back, and stays there" {
  keys = each("", "zoo ") + "a" + ctrl_u.repeat(each(1, 2))
  expect screen_after(crowd + keys, size: (64, 16)).contains("yak   1/")
}

// A plain model of the work on one coast.
data Ledger {
  words: List<Text>,
  is_hinted: Bool = false,
  has_filled_in: Bool = false,
  best: Int = 0,
}

// Coast 1 wants a half and two quarters, and coast 2 wants two thirds and two sixths.
fn Ledger.wins(self, coast: Int) -> Bool {
  wanted: List<Int> = if coast == 1 { [2, 4, 4] } else { [3, 3, 6, 6] }
  @words.map(word => plain_denominator(@words, word)).sorted() == wanted
}

fn Ledger.enter(edit self, coast: Int, word: Str) {
  if @words.any(dug => dug == word) {
    @words.retain(dug => dug != word)
    @has_filled_in = true
  } else {
    @words.push(word)
  }

  earned = if @is_hinted { 1 } else if @has_filled_in { 2 } else { 3 }
  if @wins(coast) { @best = max(@best, earned) }
}

test "stars follow a plain model, through any moves and any quitting" (choices: [u8; 60]) {
  steps = [
    "car",
    "cat",
    "dog",
    "car",
    "cat",
    "dog",
    "eel",
    "!",
    "!",
    ctrl_r,
    ctrl_u,
    "sail",
    "quit",
  ]
  var game = App(1), ledgers = List.filled(2, Ledger { words: [] }), coast = 1, was_warned = false
  var before_move: Ledger? = none
  for choice in choices {
    step = steps[choice % steps.size]
    edit ledger = ledgers[coast - 1]
    asks = step == "!" and not ledger.wins(coast)
    if asks and was_warned { ledger.is_hinted = true }
    was_warned = asks
    if step is "sail" | "quit" { before_move = none }

    var keys: Text = step
    match step {
      "!" => {}
      keyboard.ctrl_r => {
        if not ledger.words.is_empty() or ledger.has_filled_in { before_move = ledger }
        ledger = Ledger { ..ledger, words: [], has_filled_in: false }
      }
      keyboard.ctrl_u => if before_move.take() is some(earlier) {
        ledger = Ledger { ..earlier, is_hinted: ledger.is_hinted, best: ledger.best }
      }
      "sail" => (keys, coast) = (if coast == 1 { "*{down}\r" } else { left }, 3 - coast)
      "quit" => {
        game = App.resume(voyage.decode(voyage.encode(game.voyage()))) else panic("it was refused")
        keys = ""
      }
      else => {
        before_move = ledger
        ledger.enter(coast, step)
        keys += " "
      }
    }

    _ = play(edit game, keys, (20, 6))
    for at, expected in ledgers {
      work = game.attempt_at(at + 1)
      expect work.stars == expected.best and work.hints.is_empty() != expected.is_hinted
      expect work.dug.words.join(" ") == expected.words.sorted().join(" ")
    }
  }
}
