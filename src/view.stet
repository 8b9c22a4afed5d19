// What the screen shows, and what each key does.
import extra/term_ui as ui
import extra/tui { Run, Style }
import ./app { App, Notice }
import ./atlas { CoastNumber }
import ./attempt { Attempt, Rating, Stars }
import ./help
import ./lexicon
import ./picture
import ./villages

part logbook

const ripple_period = 200ms
const word_list_rows = 2

// With fewer columns than this, the longest lines are packed more tightly.
const roomy_columns = 80

const strong = Style { bold: true }
const faint = Style { dim: true }
const good = Style { color: :green, bold: true }
const wanting = Style { color: :yellow }
const gold = Style { color: :yellow, bold: true }
const bad = Style { color: :red, bold: true }

// `after_key` runs before the key's result is drawn, and before the next key is handled.
pub fn show(edit game: App, after_key: fn(edit App)) {
  ui.with_size((columns, _) => {
    if game.mode is :logbook(chosen) {
      logbook_page(game, chosen, columns)
    } else {
      coast_page(game, columns)
    }
  })

  if game.mode is :help { help.show(save_alert(game)) }
  ui.intercept_keys(event => {
    is_handled = handle_key(edit game, usual_form(event))
    after_key(edit game)
    is_handled
  })
}

fn coast_page(game: App, columns: Int) {
  is_roomy = columns >= roomy_columns
  heading(game, coast_title(game), columns)
  demands(game.attempt, plus: if is_roomy { " + " } else { "+" })
  river_map(game)
  line([if game.mode is :warned { hint_warning } else { guidance(game.attempt) }])
  prompt(game)
  word_list(game.draft)
  if is_roomy { key_line(main_keys, gap: "  ") } else { key_line(main_keys_in_brief, gap: " ") }
}

// Some terminals send Ctrl-H for Backspace, and an Enter that's typed while the program starts
// arrives as Ctrl-J.
fn usual_form(event: tui.Event) -> tui.Event {
  match event {
    :key(:char('h'), :ctrl) => :key(:backspace, :plain)
    :key(:char('j'), :ctrl) => :key(:enter, :plain)
    else => event
  }
}

// What the keys that dig, pick, sail, restart and take back have to do, in play.
spec fn obeys(event: tui.Event, before: App, after: App) -> Bool {
  match event {
    :key(:enter, _) => if before.draft == "" and before.attempt.is_won() {
      after.has_sailed(before, :next)
    } else {
      after.has_entered(before)
    }
    :key(:char(' '), :plain) => after.has_entered(before)
    :key(:left, _) => after.has_sailed(before, :previous)
    :key(:right, _) => after.has_sailed(before, :next)
    :key(:up, _) => after.has_picked(before, :previous) and after.attempt == before.attempt
    :key(:down, _) => after.has_picked(before, :next) and after.attempt == before.attempt
    :key(:char('r'), :ctrl) => after.has_restarted(before)
    :key(:char('u'), :ctrl) => after.has_taken_back(before)
    :key(:char('*'), :plain) => after.is_paused_at(before) and after.mode == :logbook(before.number)
    // No other key changes the river.
    else => after.number == before.number and after.attempt.dug == before.attempt.dug
  }
}

// What the keys that spell a word have to do to the draft, in play.
spec fn spells(event: tui.Event, before: Str, after: Str) -> Bool {
  match event {
    :key(:char(char), :plain) if char is 'a'..='z' | 'A'..='Z' =>
      after == "{before}{char.lower_ascii()}"
    :key(:backspace, _) => after == before.first_bytes(max(before.size - 1, 0))
    :key(:escape, _) => after == ""
    else => true
  }
}

// What ! has to do, in play.
spec fn hints_fairly(before: App, after: App) -> Bool {
  if before.attempt.is_won() {
    identical(after, before)
  } else if before.attempt.hints.is_empty() and before.mode is :playing {
    after.is_paused_at(before) and after.mode is :warned
  } else {
    after.mode is :playing and after.attempt.is_hinted_since(before.attempt)
  }
}

fn handle_key(edit game: App, event: tui.Event) -> Bool {
  claim match old game.mode {
    :playing | :warned => obeys(event, old game, game)
    :help => game.is_paused_at(old game)
    :logbook(chosen) => browses(event, chosen, old game, game)
  }

  claim game.keeps_work_of(old game)
  claim if event is :paste(_) { identical(game, old game) }

  // Only the latest move can be taken back, and only once. No stray key uses up the chance.
  claim if event is :key(:char('u'), :ctrl) and old game.mode is :playing | :warned {
    game.undo is none
  } else {
    game.tracks_move_since(old game)
  }

  // No letter is taken for a shortcut, so every word can be typed.
  claim if old game.mode is :playing | :warned { spells(event, old game.draft, game.draft) }

  // The voyage may not be saved, so a stray key must never end the game.
  claim if event is not :key(:char('q'), :ctrl) { ui.quit never called }

  // Nor may one give away a word of the answer.
  claim if event is not :key(:char('!'), :plain) and game.number == old game.number {
    game.attempt.hints == old game.attempt.hints
  }

  // A first hint takes two presses of !, with no other key between them.
  claim match event {
    :key(:char('!'), :plain) if old game.mode is :playing | :warned => hints_fairly(old game, game)
    :key(_, _) => game.mode is not :warned
    else => true
  }

  if game.mode is :warned and event is :key(_, _) and event is not :key(:char('!'), :plain) {
    game.mode = :playing
  }

  if event is :key(:char('q'), :ctrl) {
    ui.quit()
    return true
  }

  match game.mode {
    :playing | :warned => handle_play_key(edit game, event)
    :help => handle_help_key(edit game, event)
    :logbook(chosen) => handle_logbook_key(edit game, chosen, event)
  }
}

fn handle_help_key(edit game: App, event: tui.Event) -> Bool {
  match event {
    :key(:char('*'), :plain) => {}
    :key(:escape | :enter | :char(_), :plain) => game.mode = :playing
    else => return false  // The dialog has keys for scrolling.
  }

  true
}

fn handle_play_key(edit game: App, event: tui.Event) -> Bool {
  match event {
    :key(:char('?'), :plain) => game.mode = :help
    :key(:char('*'), :plain) => game.mode = :logbook(game.number)
    :key(:char('r'), :ctrl) => game.restart()
    :key(:char('u'), :ctrl) => game.take_back()
    :key(:char('!'), :plain) => game.ask_for_hint()
    :key(:enter, _) if game.draft.is_empty() and game.attempt.is_won() => game.sail(:next)
    :key(:enter, _) | :key(:char(' '), :plain) => game.enter_draft()
    :key(:char(char), :plain) => game.type_char(char)
    :key(:tab, _) => game.complete_draft()
    :key(:backspace, _) => game.erase_letter()
    :key(:escape, _) => game.set_draft("")
    :key(:up, _) => game.pick_channel(:previous)
    :key(:down, _) => game.pick_channel(:next)
    :key(:left, _) => game.sail(:previous)
    :key(:right, _) => game.sail(:next)
    else => return false
  }

  true
}

// One row of text, with a margin.
fn line(take runs: List<Run>) {
  runs.insert(0, Run { text: " " })
  ui.styled_text(runs, wraps: false)
}

fn save_alert(game: App) -> Text {
  if game.is_unsaved { "  Not saved" } else { "" }
}

// The game's name is left out if the title needs its room.
fn heading(game: App, take title: List<Run>, columns: Int) {
  title.push(Run { text: save_alert(game), style: bad })
  name: List<Run> = [
    Run { text: "A Delta of Words", style: Style { color: :cyan, bold: true } },
    Run { text: "  ·  ", style: faint },
  ]

  in_full = name + title
  line(if in_full.sum(run => run.text.char_count()) < columns { in_full } else { title })
}

fn coast_title(game: App) -> List<Run> {
  [
    Run { text: "Coast {game.number}: ", style: faint },
    Run { text: game.attempt.coast.title, style: strong },
    Run { text: " {star_marks(game.attempt.stars)}", style: gold },
  ]
}

fn star_marks(stars: Stars) -> Text { "★".repeat(stars) }

// The shares that are asked for, largest first, since the villages' own order hints at the answer.
fn demands(current: Attempt, plus: Str) {
  coast = current.coast
  sources = villages.water(coast.villages, current.dug)
  var terms = List.filled_by(sources.size, at => (coast.villages[at].wants, sources[at] is none))
  terms.sort_by(((share, is_thirsty)) => (share.denominator, is_thirsty))

  var runs = List<Run>()
  for (share, is_thirsty) in terms {
    if not runs.is_empty() { runs.push(Run { text: plus, style: faint }) }
    runs.push(
      if is_thirsty {
        Run { text: "{share}", style: wanting }
      } else {
        Run { text: "{share}✓", style: good }
      }
    )
  }

  runs.insert(0, Run { text: "Asked ", style: faint })
  runs.push(Run { text: " = 1", style: faint })
  line(runs)
}

fn river_map(game: App) {
  _ = ui.every("ripple", ripple_period)
  beat = ui.elapsed().ms() / ripple_period.ms()
  ui.canvas((edit frame) => {
    if frame.columns < picture.min_columns or frame.rows < picture.min_rows {
      frame.put(1, frame.rows / 2, "Enlarge the window to see the map.", bad)
    } else {
      picture.draw(edit frame, game.attempt, game.draft, game.focus, beat)
    }
  })
}

const hint_warning = Run { text: "Wins after a hint earn one star. Press ! again.", style: bad }

fn guidance(current: Attempt) -> Run {
  if current.is_won() {
    rating = current.rating()
    verdict = star_marks(rating.stars) + reason(rating)
    return Run { text: "Every village has its share! {verdict}", style: good }
  }

  if current.hints.is_empty() { return Run { text: current.coast.advice } }
  untold = " ?".repeat(current.secrets().size)
  Run { text: "One answer is to dig just: {current.hints.join(" ")}{untold}", style: wanting }
}

table reason(rating: Rating) -> Str {
  :hinted    => " as a hint was taken."
  :filled_in => " as a channel was filled in."
  :flawless  => ""
}

fn prompt(game: App) {
  // A refusal needs the whole line.
  offers_to_sail =
    game.draft.is_empty() and game.attempt.is_won() and game.notice is not some(:refused(_, _))
  line([
    Run { text: "> {game.draft}", style: strong },
    Run { text: " ", style: Style { reverse: true } },
    Run { text: "  " },
    if game.notice is some(notice) { report(notice) } else { outlook(game.attempt, game.draft) },
    Run { text: if offers_to_sail { " Press Enter to sail on." } else { "" }, style: good },
  ])
}

// What Enter would do with the draft.
fn outlook(current: Attempt, draft: Str) -> Run {
  text = if current.coast.is_old_channel(draft) {
    "This old channel is here to stay."
  } else if current.dug.has(draft) {
    "Enter fills this channel in."
  } else if lexicon.find(draft) is not none {
    "Enter digs this channel."
  } else {
    ""
  }

  Run { text, style: faint }
}

fn word_list(draft: Str) {
  ui.column(height: :fixed(word_list_rows), padding: (1, 0), () => ui.with_size((columns, _) => {
    ui.styled_text([Run { text: suggestions(draft, columns), style: faint }])
  }))
}

// All of the words that begin with the draft if they fit, and otherwise one for each next letter.
fn suggestions(draft: Str, columns: Int) -> Text {
  matches = lexicon.starting_with(draft)
  if matches.is_empty() { return "No listed word begins that way." }
  in_full = matches.join(" ")
  if in_full.size <= word_list_rows * (columns - lexicon.max_letters) { return in_full }
  "{matches.size.with_commas()} words, e.g. {lexicon.one_for_each_branch(draft).join(" ")}"
}

fn report(notice: Notice) -> Run {
  match notice {
    :dug(word) => Run { text: "Dug “{word}”.", style: faint }
    :filled_in(word) => Run { text: "Filled in “{word}”.", style: faint }
    :refused(word, refusal) => Run { text: "“{word}” {excuse(refusal)}.", style: bad }
    :took_back(:dig(word)) => Run { text: "Took back “{word}”.", style: faint }
    :took_back(:fill_in(word)) => Run { text: "Put back “{word}”.", style: faint }
    :took_back(:restart) => Run { text: "Took back the restart.", style: faint }
    :nothing_to_take_back => Run { text: "Nothing to take back.", style: bad }
  }
}

table excuse(refusal: attempt.Refusal) -> Str {
  :not_listed  => "isn't in the list of 3- to 5-letter words"
  :already_dug => "is dug already"
  :not_dug     => "isn't dug"
  :old_channel => "is an old channel, and can't be filled in"
}

const main_keys: List<(Text, Text)> = [
  ("Enter", "dig/fill"),
  ("↑↓", "channels"),
  ("←→", "coasts"),
  ("!", "hint"),
  ("*", "logbook"),
  ("?", "help"),
  ("Ctrl-Q", "quit"),
]

const main_keys_in_brief: List<(Text, Text)> = [
  ("Enter", "dig"),
  ("↑↓", "pick"),
  ("←→", "sail"),
  ("!", "hint"),
  ("*", "logbook"),
  ("?", "help"),
  ("Ctrl-Q", "quit"),
]

fn key_line(keys: [(Text, Text)], gap: Str) {
  var runs = List<Run>()
  for (key, action) in keys {
    if not runs.is_empty() { runs.push(Run { text: gap }) }
    runs.push(Run { text: key, style: strong })
    runs.push(Run { text: " {action}", style: faint })
  }

  line(runs)
}
