// The page that lists the voyage's coasts.
part of view

const logbook_keys: List<(Text, Text)> = [
  ("↑↓", "choose"),
  ("Enter", "go there"),
  ("Esc or *", "close"),
  ("Ctrl-Q", "quit"),
]

const title_columns = 20

fn logbook_page(game: App, chosen: CoastNumber, columns: Int) {
  total = game.total_stars().with_noun("star", "stars")
  heading(
    game,
    [Run { text: "Logbook: ", style: strong }, Run { text: total, style: gold }],
    columns,
  )
  ui.column(padding: (0, 1), () => ui.with_size((_, rows) => logbook_rows(game, chosen, rows)))
  line([Run { text: game.attempt_at(chosen).coast.advice }])
  key_line(logbook_keys, gap: "  ")
}

// A list that doesn't fit is scrolled to keep the choice in the middle.
fn logbook_rows(game: App, chosen: CoastNumber, rows: Size) {
  numbers = game.logged_coasts()
  above = numbers.count(number => number < chosen)
  first = (above - rows / 2).clamp(0, max(numbers.size - rows, 0))
  digits = "{numbers[numbers.size - 1]}".size
  for number in numbers[first..].first_items(rows) {
    work = game.attempt_at(number)
    label = "{"{number}".pad_start(digits)} {work.coast.title.pad_end(title_columns)}"
    line([
      Run { text: if number == chosen { "> " } else { "  " }, style: strong },
      Run { text: label, style: Style { reverse: number == chosen } },
      Run { text: " {star_marks(work.stars).pad_end(3)}  ", style: gold },
      progress(work),
    ])
  }
}

fn progress(work: Attempt) -> Run {
  if work.is_won() {
    Run { text: "won", style: good }
  } else if work.is_begun() {
    Run { text: "begun", style: wanting }
  } else {
    Run { text: "new", style: faint }
  }
}
