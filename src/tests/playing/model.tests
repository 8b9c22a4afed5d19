// Random play on two coasts, against a plain model of the channels, hints and stars.
import /src/app { App }
import /src/voyage
import /src/tests/helpers/keyboard { ctrl_r, ctrl_u, down, left }
import /src/tests/helpers/plain_flow { plain_denominator }
import /src/tests/helpers/session { play }

// A plain model of the work on one coast.
data Ledger {
  words: List<Text>,
  is_hinted: Bool = false,
  has_filled_in: Bool = false,
  best: Int = 0,
}

// Coast 1 wants a half and two quarters, and coast 2 wants two thirds and two sixths.
fn Ledger.wins(self, coast: Int) -> Bool {
  wanted: List<Int> = if coast == 1 { [2, 4, 4] } else { [3, 3, 6, 6] }
  @words.map(word => plain_denominator(@words, word)).sorted() == wanted
}

fn Ledger.enter(edit self, coast: Int, word: Str) {
  if @words.any(dug => dug == word) {
    @words.retain(dug => dug != word)
    @has_filled_in = true
  } else {
    @words.push(word)
  }

  earned = if @is_hinted { 1 } else if @has_filled_in { 2 } else { 3 }
  if @wins(coast) { @best = max(@best, earned) }
}

test "stars follow a plain model, through any moves and any quitting" (choices: [u8; 60]) {
  steps = [
    "car",
    "cat",
    "dog",
    "car",
    "cat",
    "dog",
    "eel",
    "!",
    "!",
    ctrl_r,
    ctrl_u,
    "sail",
    "quit",
  ]
  var game = App(1), ledgers = List.filled(2, Ledger { words: [] }), coast = 1, was_warned = false
  var before_move: Ledger? = none
  for choice in choices {
    step = steps[choice % steps.size]
    edit ledger = ledgers[coast - 1]
    asks = step == "!" and not ledger.wins(coast)
    if asks and was_warned { ledger.is_hinted = true }
    was_warned = asks
    if step is "sail" | "quit" { before_move = none }

    var keys: Text = step
    match step {
      "!" => {}
      keyboard.ctrl_r => {
        if not ledger.words.is_empty() or ledger.has_filled_in { before_move = ledger }
        ledger = Ledger { ..ledger, words: [], has_filled_in: false }
      }
      keyboard.ctrl_u => if before_move.take() is some(earlier) {
        ledger = Ledger { ..earlier, is_hinted: ledger.is_hinted, best: ledger.best }
      }
      "sail" => (keys, coast) = (if coast == 1 { "*{down}\r" } else { left }, 3 - coast)
      "quit" => {
        game = App.resume(voyage.decode(voyage.encode(game.voyage()))) else panic("it was refused")
        keys = ""
      }
      else => {
        before_move = ledger
        ledger.enter(coast, step)
        keys += " "
      }
    }

    _ = play(edit game, keys, (20, 6))
    for at, expected in ledgers {
      work = game.attempt_at(at + 1)
      expect work.stars == expected.best and work.hints.is_empty() != expected.is_hinted
      expect work.dug.words.join(" ") == expected.words.sorted().join(" ")
    }
  }
}
