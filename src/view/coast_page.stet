// The page where a coast is played: its demands, the map, the prompt and the word list.
part of view

const ripple_period = 200ms
const word_list_rows = 2

// With fewer columns than this, the longest lines are packed more tightly.
const roomy_columns = 80

const main_keys: List<(Text, Text)> = [
  ("Enter", "dig/fill"),
  ("↑↓", "channels"),
  ("←→", "coasts"),
  ("!", "hint"),
  ("*", "logbook"),
  ("?", "help"),
  ("Ctrl-Q", "quit"),
]

const main_keys_in_brief: List<(Text, Text)> = [
  ("Enter", "dig"),
  ("↑↓", "pick"),
  ("←→", "sail"),
  ("!", "hint"),
  ("*", "logbook"),
  ("?", "help"),
  ("Ctrl-Q", "quit"),
]

fn coast_page(game: App, columns: Int) {
  is_roomy = columns >= roomy_columns
  heading(game, coast_title(game), columns)
  demands(game.attempt, plus: if is_roomy { " + " } else { "+" })
  river_map(game)
  line([if game.mode is :warned { hint_warning } else { guidance(game.attempt) }])
  prompt(game)
  word_list(game.draft)
  if is_roomy { key_line(main_keys, gap: "  ") } else { key_line(main_keys_in_brief, gap: " ") }
}

fn coast_title(game: App) -> List<Run> {
  [
    Run { text: "Coast {game.number}: ", style: faint },
    Run { text: game.attempt.coast.title, style: strong },
    Run { text: " {star_marks(game.attempt.stars)}", style: gold },
  ]
}

// The shares that are asked for, largest first, since the villages' own order hints at the answer.
fn demands(current: Attempt, plus: Str) {
  coast = current.coast
  sources = villages.water(coast.villages, current.dug)
  var terms = List.filled_by(sources.size, at => (coast.villages[at].wants, sources[at] is none))
  terms.sort_by(((share, is_thirsty)) => (share.denominator, is_thirsty))

  var runs = List<Run>()
  for (share, is_thirsty) in terms {
    if not runs.is_empty() { runs.push(Run { text: plus, style: faint }) }
    runs.push(
      if is_thirsty {
        Run { text: "{share}", style: wanting }
      } else {
        Run { text: "{share}✓", style: good }
      }
    )
  }

  runs.insert(0, Run { text: "Asked ", style: faint })
  runs.push(Run { text: " = 1", style: faint })
  line(runs)
}

fn river_map(game: App) {
  _ = ui.every("ripple", ripple_period)
  beat = ui.elapsed().ms() / ripple_period.ms()
  ui.canvas((edit frame) => {
    if frame.columns < picture.min_columns or frame.rows < picture.min_rows {
      frame.put(1, frame.rows / 2, "Enlarge the window to see the map.", bad)
    } else {
      picture.draw(edit frame, game.attempt, game.draft, game.focus, beat)
    }
  })
}

const hint_warning = Run { text: "Wins after a hint earn one star. Press ! again.", style: bad }

fn guidance(current: Attempt) -> Run {
  if current.is_won() {
    rating = current.rating()
    verdict = star_marks(rating.stars) + reason(rating)
    return Run { text: "Every village has its share! {verdict}", style: good }
  }

  if current.hints.is_empty() { return Run { text: current.coast.advice } }
  untold = " ?".repeat(current.secrets().size)
  Run { text: "One answer is to dig just: {current.hints.join(" ")}{untold}", style: wanting }
}

table reason(rating: Rating) -> Str {
  :hinted    => " as a hint was taken."
  :filled_in => " as a channel was filled in."
  :flawless  => ""
}

fn prompt(game: App) {
  // A refusal needs the whole line.
  offers_to_sail =
    game.draft.is_empty() and game.attempt.is_won() and game.notice is not some(:refused(_, _))
  line([
    Run { text: "> {game.draft}", style: strong },
    Run { text: " ", style: Style { reverse: true } },
    Run { text: "  " },
    if game.notice is some(notice) { report(notice) } else { outlook(game.attempt, game.draft) },
    Run { text: if offers_to_sail { " Press Enter to sail on." } else { "" }, style: good },
  ])
}

// What Enter would do with the draft.
fn outlook(current: Attempt, draft: Str) -> Run {
  text = if current.coast.is_old_channel(draft) {
    "This old channel is here to stay."
  } else if current.dug.has(draft) {
    "Enter fills this channel in."
  } else if lexicon.find(draft) is not none {
    "Enter digs this channel."
  } else {
    ""
  }

  Run { text, style: faint }
}

fn report(notice: Notice) -> Run {
  match notice {
    :dug(word) => Run { text: "Dug “{word}”.", style: faint }
    :filled_in(word) => Run { text: "Filled in “{word}”.", style: faint }
    :refused(word, refusal) => Run { text: "“{word}” {excuse(refusal)}.", style: bad }
    :took_back(:dig(word)) => Run { text: "Took back “{word}”.", style: faint }
    :took_back(:fill_in(word)) => Run { text: "Put back “{word}”.", style: faint }
    :took_back(:restart) => Run { text: "Took back the restart.", style: faint }
    :nothing_to_take_back => Run { text: "Nothing to take back.", style: bad }
  }
}

table excuse(refusal: attempt.Refusal) -> Str {
  :not_listed  => "isn't in the list of 3- to 5-letter words"
  :already_dug => "is dug already"
  :not_dug     => "isn't dug"
  :old_channel => "is an old channel, and can't be filled in"
}

fn word_list(draft: Str) {
  ui.column(height: :fixed(word_list_rows), padding: (1, 0), () => ui.with_size((columns, _) => {
    ui.styled_text([Run { text: suggestions(draft, columns), style: faint }])
  }))
}

// All of the words that begin with the draft if they fit, and otherwise one for each next letter.
fn suggestions(draft: Str, columns: Int) -> Text {
  matches = lexicon.starting_with(draft)
  if matches.is_empty() { return "No listed word begins that way." }
  in_full = matches.join(" ")
  if in_full.size <= word_list_rows * (columns - lexicon.max_letters) { return in_full }
  "{matches.size.with_commas()} words, e.g. {lexicon.one_for_each_branch(draft).join(" ")}"
}
