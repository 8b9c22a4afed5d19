// Running whole games, one after another or side by side, on a simulated machine.
import extra/tui
import server/scenarios {
  CommandResult, HostProcess, becomes_true, read_file_bytes, run_command, start_command,
}
import /src/main
import /src/tests/helpers/keyboard { ctrl_c, ctrl_q }

pub const home_file = "/here/.delta-of-words"
pub const changed = "it was changed during play"
pub const in_use = "it's in use by another game"

pub fn on_machine(scene: fn()) {
  scenarios.run(main.main, autostart: false, settings: ["HOME=/here"], scene)
}

pub fn screen_of(game: HostProcess) -> Text {
  var pane = tui.Pane.new(80, 24, 0)
  _ = pane.push(game.terminal_output().bytes)
  pane.frame(0).text()
}

// Types the keys, and waits for the screen to show the text.
pub fn press(game: HostProcess, keys: Str, expected: Str) {
  game.type_text(keys)
  _ = becomes_true(1s, () => screen_of(game).contains(expected))
  expect screen_of(game).contains(expected)
}

pub fn start(arguments: Str, expected: Str) -> HostProcess {
  game = start_command(arguments, has_terminal: true)
  press(game, "", expected)
  game
}

pub table Exit | code: Int {
  ctrl_q       | 0
  ctrl_c       | 130
  end_of_input | 130
  sigterm      | 143
  hangup       | 129
}

// Returns the exit code.
pub fn leave_by(game: HostProcess, exit: Exit) -> Int? {
  match exit {
    :ctrl_q => game.type_text(ctrl_q)
    :ctrl_c => game.type_text(ctrl_c)
    :end_of_input => game.close_input()
    :sigterm => game.signal(:term)
    :hangup => game.signal(:hup)
  }

  game.wait_for_exit(1s)
}

// Leaves the game, and expects it to have nothing to say.
pub fn quit(game: HostProcess, exit: Exit = :ctrl_q) {
  expect leave_by(game, exit) == exit.code
  expect screen_of(game).trim() == ""
}

// Leaves the game, and expects it to say that the voyage wasn't saved.
pub fn quit_unsaved(game: HostProcess, exit: Exit, file: Str, reason: Str) {
  code = leave_by(game, exit)
  expect screen_of(game).trim() == "delta: this voyage wasn't saved to {file}: {reason}"
  expect code == if exit is :ctrl_q { 1 } else { exit.code }
}

pub fn quit_or_kill(game: HostProcess) {
  if each(false, true) {
    game.signal(:kill)
    expect game.wait_for_exit(1s) is not none
  } else {
    quit(game)
  }
}

pub fn expect_refused(file: Str, reason: Str) {
  before = read_file_bytes(file)
  stderr = "delta: can't use {file}: {reason}\n"
  expect run_command("--save {file}") == CommandResult { exit_code: 1, stderr }
  expect read_file_bytes(file) == before
}
