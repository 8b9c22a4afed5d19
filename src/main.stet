// delta [--coast N] [--save FILE | --no-save]
//
// Plays A Delta of Words on the terminal.
import cli
import io
import screen_io { ScreenIo }
import settings
import system
import terminal
import extra/term_ui as ui
import ./app { App }
import ./atlas { CoastNumber }
import ./save_file { SaveFile }
import ./view
import ./voyage

// A Delta of Words: type words to dig channels, and give each village its share of the river.
data Options {
  coast: CoastNumber?,  // the coast to start at, if not where you left off
  save: cli.File?,      // keep the voyage here, and not in ~/.delta-of-words
  no_save: Bool,        // neither read nor write a saved voyage
} where save is none or not no_save, "--save and --no-save can't both be given"

Options is cli.Cli { coast as "--coast N", save as "--save FILE" }

// How long the program has to finish after a signal such as SIGTERM.
const time_to_stop = 5s

fn save_path(options: Options) -> Path? {
  if options.no_save { return none }
  if options.save is some(file) { return file.path() }
  settings.path("HOME/.delta-of-words") else fail settings.invalid("HOME", "it isn't set")
}

// Resumes the voyage in this file, or creates the file for a new one.
fn embark(path: Path) -> (App, SaveFile) {
  var file = SaveFile(path)
  if file.load() is some(resumed) { return (resumed, file) }
  game = App(1)
  file.save(game.voyage())
  (game, file)
}

// The view runs in a task of its own, so it shares the file with main. A shared type's method can't
// wait for the disk, so the file is lent out for each save.
shared type FileShelf { file: SaveFile? }

fn FileShelf.lend(edit self) -> SaveFile? { @file.take() }
fn FileShelf.put_back(edit self, take file: SaveFile) { @file = file }

shared port Shelf = FileShelf { lend, put_back }

// Play goes on if the save fails.
fn save(edit game: App) {
  var file = Shelf.lend() else return
  game.is_unsaved = false
  file.save(game.voyage()) catch _ { game.is_unsaved = true }
  Shelf.put_back(file)
}

// Returns false, and says why, if there's a file and it's left without the voyage as it stands.
fn save_on_leaving(game: App) -> Bool {
  var file = Shelf.lend() else return true
  file.ensure_saved(game.voyage()) catch e {
    reason: LogLine = match e.reason {
      :changed | :exists => "it was changed during play"
      :busy => "it's in use by another game"
      else => "{e.reason}"
    }

    name = system.unquoted_line(file.path.display())
    Log.line("delta: this voyage wasn't saved to {name}: {reason}")
    return false
  }

  true
}

// Takes over the terminal, runs the view until it ends, and then puts the terminal back.
fn run_on_screen(edit game: App) -> ui.Ending {
  (ending, received) = terminal.full_screen(time_to_stop, screen => with ScreenIo = screen.io() {
    save(edit game)  // --coast may have changed the current coast.

    // No key uses Alt, so a letter that's typed just after Esc is still a letter.
    options = ui.Options { uses_mouse: false, uses_alt: false }
    ui.run(edit game, options, (edit draft, edit provider) => with ui.View = edit provider {
      view.show(edit draft, after_key: (edit current) => save(edit current))
    })
  })

  game.is_unsaved = not save_on_leaving(game)

  // If a signal stopped the program, it exits by that signal once main has returned.
  if received is some(signal) { Signals.exit_with_signal(signal) }
  ending
}

pub fn main() -> u8 {
  options = cli.read<Options>("delta") catch e { return cli.report(e) }
  var game = App(1), file: SaveFile? = none
  place = save_path(options) catch e {
    return io.report(1, "delta: can't use ~/.delta-of-words: {e}")
  }

  if place is some(path) {
    (game, file) = embark(path) catch e {
      reason: LogLine = match e {
        voyage.Flaw(:not_a_logbook) => "it isn't a logbook"
        voyage.Flaw(:damaged) => "the logbook is damaged"
        voyage.Flaw(:does_not_fit) => "it doesn't fit this game's words and coasts"
        io.Error { reason: :busy | :exists, .. } => "it's in use by another game"
        io.Error(error) => "{error.reason}"
      }

      return io.report(1, "delta: can't use {path.display()}: {reason}")
    }
  }

  if options.coast is some(number) { game.go_to(number) }
  ending = with Shelf = FileShelf { file } {
    run_on_screen(edit game) catch e { return io.report(1, "delta: can't use the terminal: {e}") }
  }

  if options.no_save and game.number > 1 {
    Console.print("To come back to this coast, start with --coast {game.number}")
  }

  match ending {
    :quit => if game.is_unsaved { 1 } else { 0 }
    :interrupted => 130  // as a shell reports Ctrl-C
  }
}
