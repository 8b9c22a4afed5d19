// delta [--coast N] [--save FILE | --no-save]
//
// Plays A Delta of Words on the terminal.
import cli
import io
import screen_io { ScreenIo }
import settings
import system
import terminal
import unix
import extra/term_ui as ui
import ./app { App }
import ./atlas { CoastNumber }
import ./save_file { SaveFile }
import ./view
import ./voyage

// A Delta of Words: type words to dig channels, and give each village its share of the river.
data Options {
  coast: CoastNumber?,  // the coast to start at, if not where you left off
  save: cli.File?,      // keep the voyage here, and not in ~/.delta-of-words
  no_save: Bool,        // neither read nor write a saved voyage
} where save is none or not no_save, "--save and --no-save can't both be given"

Options is cli.Cli { coast as "--coast N", save as "--save FILE" }

// How long the program has to finish after a signal such as SIGTERM.
const time_to_stop = 5s

pub fn main() -> u8 {
  options = cli.read<Options>("delta") catch e { return cli.report(e) }
  place = save_path(options) catch e {
    return io.report(1, "delta: can't use ~/.delta-of-words: {e}")
  }

  match place {
    some(path) => play_and_save(path, options.coast)
    none => play_without_saving(options.coast)
  } catch e {
    io.report(1, "delta: can't use the terminal: {e}")
  }
}

fn save_path(options: Options) -> Path? {
  if options.no_save { return none }
  if options.save is some(file) { return file.path() }
  settings.path("HOME/.delta-of-words") else fail settings.invalid("HOME", "it isn't set")
}

// Returns the exit code, and fails only if the terminal can't be used.
fn play_and_save(path: Path, coast: CoastNumber?) -> u8 {
  var file = SaveFile(path)
  var game = embark(edit file) catch e {
    reason = match e {
      voyage.Flaw(flaw) => explain_flaw(flaw)
      io.Error(error) => explain_error(error, :starting)
    }

    return io.report(1, "delta: can't use {path.display()}: {reason}")
  }

  if coast is some(number) { game.go_to(number) }
  with Shelf = FileShelf { path, file } {
    (ending, signal) = run_on_screen(edit game, (edit current) => autosave(edit current))
    is_saved = save_on_leaving(Shelf.lend(), game)
    end_by(signal)
    if ending is :quit and not is_saved { 1 } else { exit_code(ending) }
  }
}

// Returns the exit code, and fails only if the terminal can't be used.
fn play_without_saving(coast: CoastNumber?) -> u8 {
  var game = App(coast else 1)
  (ending, signal) = run_on_screen(edit game, _ => {})
  end_by(signal)
  if game.number > 1 {
    Console.print("To come back to this coast, start with --coast {game.number}")
  }

  exit_code(ending)
}

// Takes over the terminal, runs the view until it ends, and then puts the terminal back. Returns
// how it ended, and any signal that stopped it.
fn run_on_screen(edit game: App, save: concurrent fn(edit App)) -> (ui.Ending, unix.SignalKind?) {
  terminal.full_screen(time_to_stop, screen => with ScreenIo = screen.io() {
    save(edit game)  // --coast may have changed the current coast.

    // No key uses Alt, so a letter that's typed just after Esc is still a letter.
    options = ui.Options { uses_mouse: false, uses_alt: false }
    ui.run(edit game, options, (edit draft, edit provider) => with ui.View = edit provider {
      view.show(edit draft, after_key: save)
    })
  })
}

// If a signal stopped the game, the program exits by that signal once main has returned.
fn end_by(received: unix.SignalKind?) {
  if received is some(signal) { Signals.exit_with_signal(signal) }
}

table exit_code(ending: ui.Ending) -> u8 {
  :quit        => 0
  :interrupted => 130  // as a shell reports Ctrl-C
}

// Resumes the voyage in this file, or creates the file for a new one.
fn embark(edit file: SaveFile) -> App {
  if file.load() is some(resumed) { return resumed }
  game = App(1)
  file.save(game.voyage())
  game
}

// The view runs in a task of its own, so it shares the file with main. A shared type's method can't
// wait for the disk, so the file is lent out for each save, and `file` is none only while it's out.
shared type FileShelf { path: Path, file: SaveFile? }

// A save that panics never puts the file back, and play goes on. A new SaveFile takes no bytes for
// its own, so it saves over nothing, and the player is told that the voyage isn't saved.
fn FileShelf.lend(edit self) -> SaveFile { @file.take() else SaveFile(@path) }

fn FileShelf.put_back(edit self, take file: SaveFile) { @file = file }

shared port Shelf = FileShelf { lend, put_back }

// If the save fails, play goes on, with a warning on the screen.
fn autosave(edit game: App) {
  var file = Shelf.lend()
  game.is_unsaved = false
  file.save(game.voyage()) catch _ { game.is_unsaved = true }
  Shelf.put_back(file)
}

// Returns false, and says why, if the file is left without the voyage as it stands.
fn save_on_leaving(take file: SaveFile, game: App) -> Bool {
  file.ensure_saved(game.voyage()) catch e {
    name = system.unquoted_line(file.path.display())
    Log.line("delta: this voyage wasn't saved to {name}: {explain_error(e, :leaving)}")
    return false
  }

  true
}

// What's wrong with the file, in the player's words.
table explain_flaw(flaw: voyage.Flaw) -> LogLine {
  :not_a_logbook => "it isn't a logbook"
  :damaged       => "the logbook is damaged"
  :does_not_fit  => "it doesn't fit this game's words and coasts"
}

type Stage = starting | leaving

// :exists means that the file was missing, but appeared before this game could create it. At the
// start, the likely cause is a second game that was started at the same moment. On leaving, the
// file that this game had was removed and replaced, which is a change like any other.
fn explain_error(error: io.Error, stage: Stage) -> LogLine {
  match (error.reason, stage) {
    (:busy, _) | (:exists, :starting) => "it's in use by another game"
    (:changed | :exists, :leaving) => "it was changed during play"
    else => "{error.reason}"
  }
}
