// The page that explains the game.
import extra/term_ui as ui

pub const rules = """
  Each word you type becomes a channel to the sea. Channels run together
  until their spellings differ, and water divides equally at each fork.

        ╭─C──A─┬─R── car 1/4     Where one word ends and another goes
      ──┤      ╰─T── cat 1/4     on, as with car and cart, that's a
        ╰─D──O───G── dog 1/2     fork too.

  Give every village a channel that carries exactly its share.
    ⌂  moves to any channel that has the right share.
    ♜  lives on an old channel, which you can't fill in.

  Enter or Space digs the word, or fills it in if it's dug.
  Tab   finish the word             Esc     clear the word
  ↑ ↓   pick a dug channel          ← →     previous or next coast
  !     show a word of one answer   Ctrl-R  restart this coast
  """

pub fn show() {
  ui.dialog("help", "How to play (Esc closes this)", width: :fixed(76), () => ui.text(rules))
}
