// delta [--coast N]
//
// Plays A Delta of Words on the terminal.
import cli
import io
import screen_io { ScreenIo }
import terminal
import extra/term_ui as ui
import ./app { App }
import ./atlas { CoastNumber }
import ./view

// A Delta of Words: type words to dig channels, and give each village its share of the river.
data Options {
  coast: CoastNumber = 1,  // the coast to start at
}

Options is cli.Cli { coast as "--coast N" }

// How long the program has to finish after a signal such as SIGTERM.
const time_to_stop = 5s

// Takes over the terminal, runs the view until it ends, and then puts the terminal back.
fn run_on_screen(edit game: App) -> ui.Ending {
  (ending, received) = terminal.full_screen(time_to_stop, screen => with ScreenIo = screen.io() {
    // No key uses Alt, so a letter that's typed just after Esc is still a letter.
    options = ui.Options { uses_mouse: false, uses_alt: false }
    ui.run(edit game, options, (edit draft, edit provider) => with ui.View = edit provider {
      view.show(edit draft)
    })
  })

  // If a signal stopped the program, it exits by that signal once main has returned.
  if received is some(signal) { Signals.exit_with_signal(signal) }
  ending
}

fn main() -> u8 {
  options = cli.read<Options>("delta") catch e { return cli.report(e) }
  var game = App(options.coast)
  ending = run_on_screen(edit game) catch e {
    return io.report(1, "delta: can't use the terminal: {e}")
  }

  if game.number > 1 {
    Console.print("To come back to this coast, start with --coast {game.number}")
  }

  match ending {
    :quit => 0
    :interrupted => 130  // as a shell reports Ctrl-C
  }
}
