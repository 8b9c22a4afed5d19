// Playing the game with no terminal and no file, and reading its screen.
import extra/term_ui as ui
import /src/app { App }
import /src/view

// Types the keys into the game, and returns the text on the screen.
pub fn play(
  edit game: App,
  keys: Str,
  size: (Int, Int) = (80, 24),
  after_key: fn(edit App) = do_nothing,
) -> Text {
  var session = ui.Session.new(size)
  session.send_keys(keys, uses_alt: false)
  frame = session.render((edit provider) => with ui.View = edit provider {
    view.show(edit game, after_key)
  })

  frame.text()
}

pub fn do_nothing(edit _game: App) {}

pub fn screen_after(keys: Str, coast: Int = 1, size: (Int, Int) = (80, 24)) -> Text {
  var game = App(coast)
  play(edit game, keys, size)
}

pub fn row_with(screen: Str, text: Str) -> Text {
  screen.lines().first_where(row => row.contains(text)) else panic("no {text} in\n{screen}")
}

pub fn title_stars(screen: Str) -> Int { row_with(screen, "Coast ").count("★") }

// The rating in the win's message, with its reason.
pub fn verdict(screen: Str) -> Text {
  row_with(screen, "Every village").trim_prefix(" Every village has its share! ")
}
