// What the screen shows. Each page is drawn by a part, and this file has what they share.
import extra/term_ui as ui
import extra/tui { Run, Style }
import ./app { App, Notice }
import ./atlas { CoastNumber }
import ./attempt { Attempt, Rating, Stars }
import ./controls
import ./lexicon
import ./picture
import ./villages

part view/coast_page, view/logbook_page, view/help_page

const strong = Style { bold: true }
const faint = Style { dim: true }
const good = Style { color: :green, bold: true }
const wanting = Style { color: :yellow }
const gold = Style { color: :yellow, bold: true }
const bad = Style { color: :red, bold: true }

// `after_key` runs before the key's result is drawn, and before the next key is handled.
pub fn show(edit game: App, after_key: fn(edit App)) {
  ui.with_size((columns, _) => {
    if game.mode is :logbook(chosen) {
      logbook_page(game, chosen, columns)
    } else {
      coast_page(game, columns)
    }
  })

  if game.mode is :help { help_page(game) }
  ui.intercept_keys(event => {
    is_handled = controls.handle_key(edit game, controls.usual_form(event))
    after_key(edit game)
    is_handled
  })
}

// The game's name is left out if the title needs its room.
fn heading(game: App, take title: List<Run>, columns: Int) {
  title.push(Run { text: save_alert(game), style: bad })
  name: List<Run> = [
    Run { text: "A Delta of Words", style: Style { color: :cyan, bold: true } },
    Run { text: "  ·  ", style: faint },
  ]

  in_full = name + title
  line(if in_full.sum(run => run.text.char_count()) < columns { in_full } else { title })
}

fn save_alert(game: App) -> Text {
  if game.is_unsaved { "  Not saved" } else { "" }
}

fn key_line(keys: [(Text, Text)], gap: Str) {
  var runs = List<Run>()
  for (key, action) in keys {
    if not runs.is_empty() { runs.push(Run { text: gap }) }
    runs.push(Run { text: key, style: strong })
    runs.push(Run { text: " {action}", style: faint })
  }

  line(runs)
}

// One row of text, with a margin.
fn line(take runs: List<Run>) {
  runs.insert(0, Run { text: " " })
  ui.styled_text(runs, wraps: false)
}

fn star_marks(stars: Stars) -> Text { "★".repeat(stars) }
