// The page that explains the game.
part of view

// This just fills the smallest window that has room for the map.
pub const help_text = """
  Each word you type becomes a channel to the sea. Channels
  run together until their spellings differ, or one word ends.
    ╭─C──A─┬─R── car 1/4     Water divides equally at each
  ──┤      ╰─T── cat 1/4     fork. Give every village a
    ╰─D──O───G── dog 1/2     channel with exactly its share.
  A ⌂ village moves to any channel that has the right share.
  A ♜ village lives on an old channel, which stays dug.
  A win earns ★ if you ever took a hint on that coast, ★★ if
  you filled in a channel since it (re)started, or else ★★★.

  Enter or Space  dig or fill in  *       open the logbook
  Tab/Esc  finish/clear the word  ← →     previous/next coast
  ↑ ↓  pick a dug channel         Ctrl-U  take back last move
  !    show a word of one answer  Ctrl-R  restart this coast
  """

// In a small window this covers the heading, so it repeats any alert from there.
fn help_page(game: App) {
  title = "How to play (Esc closes this){save_alert(game)}"
  ui.dialog("help", title, width: :fixed(64), () => ui.text(help_text))
}
