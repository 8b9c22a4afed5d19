// These tests run whole games, one after another or side by side, on a simulated machine.
import crc
import file_details
import random
import system { FakeDisk }
import extra/tui
import server/scenarios {
  CommandResult, HostProcess, becomes_true, main_host, read_file_bytes, remove_file, run_command,
  set_disk_fault, start_command, write_file,
}
import ./main
import ./atlas { CoastNumber }
import ./tests/helpers/keyboard { ctrl_c, ctrl_q, ctrl_r, ctrl_u, left, right }

const home_file = "/here/.delta-of-words"
const changed = "it was changed during play"
const in_use = "it's in use by another game"

fn on_machine(scene: fn()) {
  scenarios.run(main.main, autostart: false, settings: ["HOME=/here"], scene)
}

fn screen_of(game: HostProcess) -> Text {
  var pane = tui.Pane.new(80, 24, 0)
  _ = pane.push(game.terminal_output().bytes)
  pane.frame(0).text()
}

// Types the keys, and waits for the screen to show the text.
fn press(game: HostProcess, keys: Str, expected: Str) {
  game.type_text(keys)
  _ = becomes_true(1s, () => screen_of(game).contains(expected))
  expect screen_of(game).contains(expected)
}

fn start(arguments: Str, expected: Str) -> HostProcess {
  game = start_command(arguments, has_terminal: true)
  press(game, "", expected)
  game
}

table Exit     | code: Int {
  ctrl_q       | 0
  ctrl_c       | 130
  end_of_input | 130
  sigterm      | 143
  hangup       | 129
}

// Returns the exit code.
fn leave_by(game: HostProcess, exit: Exit) -> Int? {
  match exit {
    :ctrl_q => game.type_text(ctrl_q)
    :ctrl_c => game.type_text(ctrl_c)
    :end_of_input => game.close_input()
    :sigterm => game.signal(:term)
    :hangup => game.signal(:hup)
  }

  game.wait_for_exit(1s)
}

// Leaves the game, and expects it to have nothing to say.
fn quit(game: HostProcess, exit: Exit = :ctrl_q) {
  expect leave_by(game, exit) == exit.code
  expect screen_of(game).trim() == ""
}

// Leaves the game, and expects it to say that the voyage wasn't saved.
fn quit_unsaved(game: HostProcess, exit: Exit, file: Str, reason: Str) {
  code = leave_by(game, exit)
  expect screen_of(game).trim() == "delta: this voyage wasn't saved to {file}: {reason}"
  expect code == if exit is :ctrl_q { 1 } else { exit.code }
}

fn quit_or_kill(game: HostProcess) {
  if each(false, true) {
    game.signal(:kill)
    expect game.wait_for_exit(1s) is not none
  } else {
    quit(game)
  }
}

fn expect_refused(file: Str, reason: Str) {
  before = read_file_bytes(file)
  stderr = "delta: can't use {file}: {reason}\n"
  expect run_command("--save {file}") == CommandResult { exit_code: 1, stderr }
  expect read_file_bytes(file) == before
}

fn rename(from: Path, to: Path) {
  main_host().run_function(() => io.rename(from, to) catch e { panic("{e}") })
}

fn make_folder(path: Path) {
  main_host().run_function(() => io.make_folders(path) catch e { panic("{e}") })
}

fn make_link(target: Path, at: Path) {
  main_host().run_function(() => file_details.make_symlink(target, at) catch e { panic("{e}") })
}

fn set_mode(path: Path, mode: Int) {
  main_host().run_function(() => file_details.chmod(path, mode) catch e { panic("{e}") })
}

fn mode_of(path: Path) -> Int? {
  main_host()
    .run_function(() => file_details.metadata(path, follow: true)?.mode catch e { panic("{e}") })
}

fn target_of(link: Path) -> List<u8> {
  main_host().run_function(() => file_details.link_target(link) catch e { panic("{e}") })
}

// Changes the file "log" as another program might: in place, or by renaming a new file over it.
fn overwrite_log(contents: [u8], is_in_place: Bool) {
  write_file(if is_in_place { "log" } else { "new" }, contents)
  if not is_in_place { rename("new", "log") }
}

fn contents_of(file: Str) -> List<u8> { read_file_bytes(file) else panic("{file} is missing") }

fn names_in(folder: Path) -> List<Text> {
  main_host().run_function(() => io.list_names(folder) catch e { panic("{e}") })
}

fn voyage_at(current: CoastNumber) -> Voyage { Voyage { current, records: Map() } }

test "a plain start resumes the voyage, without the draft" with scenarios {
  on_machine(() => {
    first = start("", "Coast 1:")
    press(first, "car cat dog \reel fe", "> fe")
    quit_or_kill(first)
    second = start("", "Coast 2:")
    expect screen_of(second).contains("eel   all") and not screen_of(second).contains("> fe")
    press(second, left, "Every village has its share! ★★★")
    expect read_file_bytes(home_file) is not none
  })
}

test "a channel that was filled in still costs a star after quitting" with scenarios {
  on_machine(() => {
    first = start("", "Coast 1:")
    press(first, "cow cow ", "Filled in")
    quit_or_kill(first)
    press(start("", "Coast 1:"), "ant arm bee ", "! ★★ as a channel was filled in")
  })
}

test "a hint outlasts a restart and quitting" with scenarios {
  on_machine(() => {
    first = start("--coast 4", "Coast 4:")
    press(first, "!!{ctrl_r}x", "> x")
    quit_or_kill(first)
    second = start("", "dig just: seal")
    press(second, "seal ", "! ★ as a hint was taken")
    press(second, "*", "Where one word ends and another goes on, that's a fork too.")
  })
}

test "taking back a move is saved at once, and the chance to do so isn't" with scenarios {
  on_machine(() => {
    first = start("", "Coast 1:")
    press(first, "car cow {ctrl_u}", "Took back “cow”.")
    quit_or_kill(first)
    second = start("", "car   all")
    press(second, "cat ", "Dug “cat”")
    quit(second)
    third = start("", "cat   1/2")
    press(third, ctrl_u, "Nothing to take back.")
    press(third, "dog ", "Every village has its share! ★★★")
  })
}

test "a filling in that was taken back costs no star after quitting" with scenarios {
  on_machine(() => {
    first = start("", "Coast 1:")
    press(first, "car car {ctrl_u}", "Put back “car”.")
    quit_or_kill(first)
    press(start("", "car   all"), "cat dog ", "Every village has its share! ★★★")
  })
}

test "--coast moves the voyage there, with all of its work" with scenarios {
  on_machine(() => {
    first = start("", "Coast 1:")
    press(first, "car cat dog ", "★★★")
    quit(first)
    quit_or_kill(start("--coast 30", "Coast 30:"))
    press(start("", "Coast 30:"), "*", "Logbook: 3 stars")
  })
}

test "--no-save reads and writes nothing" with scenarios {
  on_machine(() => {
    if each(false, true) {
      write_file(home_file, "hello")
    } else {
      _ = start("--coast 5", "Coast 5:")
    }

    before = read_file_bytes(home_file)
    game = start("--no-save", "Coast 1:")
    press(game, "car cat dog \r", "Coast 2:")
    expect leave_by(game, :ctrl_q) == 0
    expect screen_of(game).trim() == "To come back to this coast, start with --coast 2"
    expect read_file_bytes(home_file) == before
  })
}

test "with --no-save, any way of leaving says how to come back" with scenarios {
  on_machine(() => {
    game = start("--no-save --coast 3", "Coast 3:")
    exit = each(Exit.all)
    expect leave_by(game, exit) == exit.code
    expect screen_of(game).trim() == "To come back to this coast, start with --coast 3"
  })
}

test "a new logbook is private, and a save keeps the file's mode" with scenarios {
  on_machine(() => {
    first = start("--save log", "Coast 1:")
    press(first, "car ", "Dug “car”")
    quit(first)
    expect mode_of("log") == 0o600
    set_mode("log", 0o644)
    second = start("--save log", "car   all")
    press(second, "cat ", "Dug “cat”")
    quit(second)
    expect mode_of("log") == 0o644
  })
}

test "a link to a missing file stays, and the logbook is made at its target" with scenarios {
  on_machine(() => {
    make_folder("folder")
    make_link("target", at: "folder/log")
    game = start("--save folder/log", "Coast 1:")
    press(game, "car ", "Dug “car”")
    quit(game)
    expect target_of("folder/log") == "target".bytes and names_in("folder") == ["log", "target"]
    _ = start("--save folder/target", "car   all")
  })
}

test "a file that can't be used is named, and left as it is" with scenarios {
  on_machine(() => {
    game = start("--save real", "Coast 1:")
    press(game, "car cat dog \reel {right}{right}seal ", "Dug “seal”")
    real = contents_of("real")
    write_file("half", real[..real.size / 2])
    expect_refused("half", "the logbook is damaged")
    write_file("other", each("", "hello", "hello, this is longer than the signature"))
    expect_refused("other", "it isn't a logbook")
    expect_refused("nowhere/log", "no such file or folder")
    expect_refused("/tmp", "it's a folder")
  })
}

test "an intact logbook from a game with other words isn't called damaged" with scenarios {
  on_machine(() => {
    number = each(1, 11)
    var record = App(number).attempt.record(), saved = voyage_at(number)
    if number == 1 { record.dug = ["aback"] } else { record.hints = ["owl"] }
    saved.records[number] = record
    write_file("log", voyage.encode(saved))
    expect_refused("log", "it doesn't fit this game's words and coasts")
  })
}

// Changes one word of a logbook to another of the same length, and puts the checksum right.
fn forged(logbook: [u8], word: Str, forgery: Str) -> List<u8> {
  body = logbook[voyage.signature.size + 4..].replace(word, forgery)
  concat([voyage.signature, crc.crc32(0, body).be_bytes(), body])
}

test "with a right checksum, only a word that no game could write counts as damage" with scenarios {
  on_machine(() => {
    game = start("--save log", "Coast 1:")
    press(game, "car cat dog {right.repeat(3)}seal ", "Dug “seal”")
    quit(game)
    (word, forgery, reason) = each(
      ("dog", "DOG", "the logbook is damaged"),
      ("dog", "dxg", "it doesn't fit this game's words and coasts"),
      ("set", "sew", "it doesn't fit this game's words and coasts"),
    )

    write_file("log", forged(contents_of("log"), word, forgery))
    expect_refused("log", reason)
  })
}

test "a running game keeps others out of its file, by any name" with scenarios {
  on_machine(() => {
    make_link("log", at: "link")
    first = start("--save " + each("log", "link"), "Coast 1:")
    expect_refused("log", in_use)
    press(first, "car ", "Dug “car”")
    expect_refused("log", in_use)
    expect_refused("link", in_use)
    quit_or_kill(first)
    _ = start("--save log", "car   all")
    expect_refused("log", in_use)
  })
}

test "of several games that start and save at once, only one plays" with scenarios {
  on_machine(() => {
    if each(false, true) { quit(start("", "Coast 1:")) }
    games = simulate(only: [], () => {
      started = List.filled_by(3, at => start_command("--coast {at + 2}", has_terminal: true))

      // The simulator may pause each game for seconds, before any file operation.
      expect becomes_true(2m, () => started.all(game => not game.terminal_output().is_empty()))
      started
    })

    expect becomes_true(1s, () => games.count(game => game.exit_code() == 1) == 2)
    expect games.count(game => game.exit_code() is none) == 1
  })
}

test "play goes on when a save fails, with a warning until one succeeds" with scenarios {
  on_machine(() => {
    game = start("--save log", "Coast 1:")
    press(game, "car ", "Dug “car”")
    set_disk_fault(each(:full, :error))
    press(game, "cat ", "Not saved")
    expect screen_of(game).contains("car   1/2") and screen_of(game).contains("cat   1/2")
    set_disk_fault(:ok)
    expect_refused("log", in_use)
    press(game, "dog ", "Dug “dog”")
    expect not screen_of(game).contains("Not saved")
    quit_or_kill(game)
    _ = start("--save log", "Every village has its share! ★★★")
  })
}

test "leaving tries a failed save again, or else says why it failed" with scenarios {
  on_machine(() => {
    game = start("", "Coast 1:")
    set_disk_fault(:full)
    press(game, "car cat dog \r", "Coast 2: Three Ways   Not saved")
    recovers = each(false, true)
    exit = each(Exit.all)
    if recovers {
      set_disk_fault(:ok)
      quit(game, exit)
    } else {
      quit_unsaved(game, exit, home_file, "the disk is full")
      set_disk_fault(:ok)
    }

    _ = start("", if recovers { "Coast 2:" } else { "Coast 1:" })
  })
}

test "a game whose file was removed doesn't save over another running game's" with scenarios {
  on_machine(() => {
    first = start("--save log", "Coast 1:")
    remove_file("log")
    second = start("--save log --coast 2", "Coast 2:")
    before = read_file_bytes("log")
    press(first, "car ", "Not saved")
    expect read_file_bytes("log") == before
    quit(second)
    remove_file("log")
    quit(first)
    _ = start("--save log", "car   all")
  })
}

test "a game keeps its file through a time when that's out of reach" with scenarios {
  on_machine(() => {
    game = start("--save log", "Coast 1:")
    rename("log", "away")
    set_disk_fault(:full)
    press(game, "car ", "Not saved")
    set_disk_fault(:ok)
    rename("away", "log")
    expect_refused("log", in_use)
  })
}

test "whatever fails, the file opens, with every move that was shown as saved" with scenarios {
  on_machine(() => {
    shown = simulate(() => {
      game = start_command("", has_terminal: true)
      var saved = List<Text>()
      for word in ["car", "cat"] {
        game.type_text("{word} ")
        _ = becomes_true(1s, () => screen_of(game).contains("Dug “{word}”"))
        screen = screen_of(game)
        if screen.contains("Dug “{word}”") and not screen.contains("Not saved") { saved.push(word) }
      }

      game.signal(:kill)
      _ = game.wait_for_exit(1m)
      saved
    })

    resumed = screen_of(start("", "Coast 1:"))
    for word in shown { expect resumed.contains("{word}   ") }
  })
}

test "a backup that's restored during play isn't saved over" with scenarios {
  on_machine(() => {
    earlier = start("--save backup", "Coast 1:")
    press(earlier, "car cat dog {right}{right}{right}seal ", "Dug “seal”")
    quit(earlier)
    game = start("--save log", "Coast 1:")
    overwrite_log(contents_of("backup"), is_in_place: each(true, false))
    press(game, right, "Coast 2: Three Ways   Not saved")
    quit_unsaved(game, :ctrl_q, "log", changed)
    expect contents_of("log") == contents_of("backup")
    press(start("--save log", "Coast 4:"), "*", "Logbook: 6 stars")
  })
}

test "saving goes on once an exact copy is put back" with scenarios {
  on_machine(() => {
    game = start("--save log", "Coast 1:")
    press(game, "car ", "Dug “car”")
    kept = contents_of("log")
    write_file("log", "hello")
    press(game, "cat ", "Not saved")
    expect contents_of("log") == "hello".bytes
    overwrite_log(kept, is_in_place: false)
    press(game, "dog ", "Dug “dog”")
    expect not screen_of(game).contains("Not saved")
    quit(game)
    _ = start("--save log", "Every village has its share! ★★★")
  })
}

test "any key saves again once a changed file is removed" with scenarios {
  on_machine(() => {
    game = start("--save log", "Coast 1:")
    press(game, "car ", "Dug “car”")
    write_file("log", "hello")
    press(game, "cat ", "Not saved")
    remove_file("log")
    press(game, "x", "> x")
    expect not screen_of(game).contains("Not saved")
    game.signal(:kill)
    expect game.wait_for_exit(1s) is not none
    expect screen_of(start("--save log", "car   1/2")).contains("cat   1/2")
  })
}

// When the second game quits: around the first one's move, or only after that game has quit.
type Timing = before_the_move | after_the_move | last

test "the stars that a second game won aren't saved over" with scenarios {
  on_machine(() => {
    first = start("--save log", "Coast 1:")
    if each(false, true) {
      remove_file("log")
    } else {
      overwrite_log(contents_of("log"), is_in_place: false)
    }

    second = start("--save log", "Coast 1:")
    press(second, "car cat dog ", "★★★")
    won = contents_of("log")
    second_quits = each(Timing.all)
    if second_quits is :before_the_move { quit(second) }
    press(first, "cow ", "Not saved")
    if second_quits is :after_the_move { quit(second) }
    quit_unsaved(first, :ctrl_q, "log", if second_quits is :last { in_use } else { changed })
    if second_quits is :last { quit(second) }
    expect contents_of("log") == won
    _ = start("--save log", "Every village has its share! ★★★")
  })
}

test "a change is noticed even while a slow disk holds up the save" with scenarios {
  on_machine(() => {
    game = start("--save log", "Coast 1:")
    set_disk_fault(:slow(500ms))
    game.type_text(right)
    scenarios.wait(200ms)
    write_file("log", "hello")
    press(game, "", "Not saved")
    expect contents_of("log") == "hello".bytes
  })
}

test "wherever two saves in a row fail, the file is still this game's"
    with Fs, Disk, FileInfo, FileControl = FakeDisk.new() {
  var file = SaveFile("log")
  file.save(voyage_at(1))
  for coast in 2..=3 {
    good_calls = each(0..=40)
    Fs.failing_calls = [good_calls]
    file.save(voyage_at(coast)) catch _ {}
    if good_calls == 40 { expect not Fs.failing_calls.is_empty() }  // So no call was left out.
  }

  Fs.failing_calls = []
  file.save(voyage_at(4))
  expect voyage.decode(io.read("log")) == voyage_at(4)
}

test "leaving in the middle of a slow save keeps the move" with scenarios {
  on_machine(() => {
    game = start("--save log", "Coast 1:")
    set_disk_fault(:slow(200ms))
    game.type_text(right)
    scenarios.wait(each(50ms, 250ms))
    quit(game, each(Exit.all))
    set_disk_fault(:ok)
    _ = start("--save log", "Coast 2:")
  })
}

test "leaving writes a removed file again, with no move since" with scenarios {
  on_machine(() => {
    game = start("--save log", "Coast 1:")
    press(game, "car cat dog ", "★★★")
    remove_file("log")
    quit(game, each(Exit.all))
    _ = start("--save log", "Every village has its share! ★★★")
  })
}

test "leaving says that the file was changed, with no move since" with scenarios {
  on_machine(() => {
    game = start("--save log", "Coast 1:")
    press(game, "car cat dog ", "★★★")
    overwrite_log("hello", is_in_place: each(true, false))
    set_mode("log", each(0o600, 0o400))
    quit_unsaved(game, :ctrl_q, "log", changed)
    expect contents_of("log") == "hello".bytes
  })
}

test "leaving says that a win wasn't saved, if the folder was moved away" with scenarios {
  on_machine(() => {
    make_folder("folder")
    game = start("--save folder/log", "Coast 1:")
    rename("folder", "away")
    press(game, "car cat dog ", "★★★")
    quit_unsaved(game, each(Exit.all), "folder/log", "no such file or folder")
  })
}

test "leaving says nothing if the file holds the voyage, even when no save can succeed"
    with scenarios {
  on_machine(() => {
    game = start("--save log", "Coast 1:")
    press(game, "car {right}eel {right}owl ", "Dug “owl”")
    if each(false, true) { set_disk_fault(each(:full, :error)) } else { set_mode("log", 0) }

    // Sailing there and back changes the order in which the coasts would be written.
    press(game, "cow {ctrl_u}{left}{left}{right}{right}x", "> x")
    expect screen_of(game).contains("Not saved")
    quit(game)
  })
}

test "whatever fails on leaving, the file holds the voyage or the player is told" with scenarios {
  on_machine(() => {
    game = start("--save log", "Coast 1:")
    press(game, right, "Coast 2:")
    if each(false, true) {
      remove_file("log")
    } else {
      write_file("log", voyage.encode(voyage_at(1)))
    }

    good_calls = each(0..=40)
    main_host().edit_disk(disk => { disk.failing_calls = [good_calls] })
    code = leave_by(game, :ctrl_q)
    unused = main_host().edit_disk(disk => replace(edit disk.failing_calls, []))
    if good_calls == 40 { expect not unused.is_empty() }  // So no call was left out.
    is_told = screen_of(game).contains("delta: this voyage wasn't saved to log: ")
    expect code == if is_told { 1 } else { 0 }
    main_host().power_loss()
    expect is_told or contents_of("log") == voyage.encode(voyage_at(2))
  })
}

test "a link that's removed or replaced during play counts as the file" with scenarios {
  on_machine(() => {
    make_link("target", at: "log")
    game = start("--save log", "Coast 1:")
    is_removed = each(true, false)
    if is_removed { rename("log", "away") } else { overwrite_log("hello", is_in_place: false) }
    coast = each(1, 2)
    if coast == 2 { press(game, right, "Coast 2:") }
    if is_removed {
      quit(game)
      expect read_file_bytes("log") == voyage.encode(voyage_at(coast))
    } else {
      quit_unsaved(game, :ctrl_q, "log", changed)
      expect contents_of("log") == "hello".bytes
    }
  })
}

test "a logbook in a read-only folder is refused" with scenarios {
  on_machine(() => {
    make_folder("folder")
    first = start("--save folder/log", "Coast 1:")
    press(first, "car ", "Dug “car”")
    quit(first)
    set_mode("folder", 0o555)
    expect_refused("folder/log", "access is denied")
    set_mode("folder", 0o755)
    quit(start("--save folder/log", "car   all"))
    expect names_in("folder") == ["log"]
  })
}

test "whatever the modes, a game starts just if a running one could have saved" with scenarios {
  on_machine(() => {
    make_folder("folder")
    make_folder("links")
    make_link("../folder/log", at: "links/log")
    file = each("folder/log", "links/log")
    running = start("--save {file}", "Coast 1:")
    if each(false, true) {
      remove_file("folder/log")
    } else {
      set_mode("folder/log", each(0o600, 0o400))
    }

    set_mode("folder", each(0..8) << 6)
    set_mode("links", each(0o700, 0o500))
    press(running, right, "Coast 2:")
    can_save = leave_by(running, :ctrl_q) == 0
    if can_save {
      _ = start("--save {file}", "Coast 2:")
    } else {
      expect_refused(file, "access is denied")
    }
  })
}

test "a full or failing disk doesn't keep a voyage from resuming" with scenarios {
  on_machine(() => {
    quit(start("--coast 2", "Coast 2:"))
    set_disk_fault(each(:full, :error))
    press(start("", "Coast 2:"), "eel ", "Not saved")
  })
}

// A plain model of two games that share the file "log" with other programs. The games only sail, so
// a coast's number stands for a whole voyage.
type Seat = first | second
type Contents = hello | logbook(coast: CoastNumber)

type Voyager { process: HostProcess, coast: CoastNumber, own: Contents, is_unsaved: Bool = false }

type Model { file: Contents? = none, holder: Seat? = none, games: Map<Seat, Voyager> = Map() }

fn Contents.encoded(self) -> List<u8> {
  match self {
    :hello => copy "hello".bytes
    :logbook(current) => voyage.encode(voyage_at(current))
  }
}

// Starts this seat's game if it isn't running. Returns false if it's refused.
fn Model.embark(edit self, seat: Seat) -> Bool {
  if @games.has(seat) { return true }
  found = @file else Contents.logbook(1)
  if @holder is none and found is :logbook(coast) {
    @games[seat] = Voyager { process: start("--save log", "Coast {coast}:"), coast, own: found }
    (@file, @holder) = (found, seat)
    return true
  }

  expect_refused("log", if @holder is none { "it isn't a logbook" } else { in_use })
  false
}

// Why this seat's game mustn't save, or none if it may.
fn Model.obstacle(self, seat: Seat) -> Text? {
  if @holder is not none and @holder != seat { return in_use }
  if @file is none or @file == @games.get(seat)?.own { none } else { changed }
}

fn Model.save(edit self, seat: Seat, is_disk_full: Bool) {
  may_save = @obstacle(seat) is none
  if may_save and @file is not none { @holder = seat }
  edit game = @games.get(seat) else panic("it isn't running")
  game.is_unsaved = is_disk_full or not may_save
  if game.is_unsaved { return }
  game.own = :logbook(game.coast)
  (@file, @holder) = (game.own, seat)
}

fn Model.press(edit self, seat: Seat, key: Str, is_disk_full: Bool) {
  if not @embark(seat) { return }
  edit game = @games.get(seat) else panic("it has just embarked")
  set_disk_fault(if is_disk_full { :full } else { :ok }, optional: true)
  game.process.type_text(key)
  scenarios.wait(150ms)
  set_disk_fault(:ok)
  if key == right { game.coast += 1 }
  if key == right or game.is_unsaved { @save(seat, is_disk_full) }
}

fn Model.leave(edit self, seat: Seat, exit: Exit, is_disk_full: Bool) {
  game = @games.get(seat) else return
  if @file != :logbook(game.coast) { @save(seat, is_disk_full) }
  set_disk_fault(if is_disk_full { :full } else { :ok }, optional: true)
  if @file == :logbook(game.coast) {
    quit(game.process, exit)
  } else {
    quit_unsaved(game.process, exit, "log", @obstacle(seat) else "the disk is full")
  }

  set_disk_fault(:ok)
  if @holder == seat { @holder = none }
  _ = @games.swap_remove(seat)
}

fn Model.remove(edit self) {
  remove_file("log")
  (@file, @holder) = (none, none)
}

fn Model.overwrite(edit self, contents: Contents, is_in_place: Bool) {
  overwrite_log(contents.encoded(), is_in_place)
  @file = contents
  if not is_in_place { @holder = none }
}

fn Model.take_random_step(edit self, edit rng: random.Rng) {
  seat = Seat.all[rng.below(2)]
  is_disk_full = rng.below(3) == 0
  is_in_place = rng.below(2) == 0
  match rng.below(12) {
    0..=3 => @press(seat, right, is_disk_full)
    4 => @press(seat, "x", is_disk_full: false)
    5 | 6 => @leave(seat, Exit.all[rng.below(Exit.all.size)], is_disk_full)
    7 => @remove()
    8 => @overwrite(:hello, is_in_place)
    9 => @overwrite(:logbook(1 + rng.below(3)), is_in_place)
    else => if @games.get(seat) is some(game) { @overwrite(game.own, is_in_place) }
  }
}

test "whoever changes the file, the games do as a plain model does" with scenarios {
  set_time_limit(120s)
  on_machine(() => {
    var model = Model {}, rng = random.new(each(0..8))
    for _ in 0..100 {
      model.take_random_step(edit rng)
      expect read_file_bytes("log") == model.file?.encoded()
      for _, game in model.games {
        screen = screen_of(game.process)
        expect screen.contains("Coast {game.coast}:")
        expect screen.contains("Not saved") == game.is_unsaved
      }
    }
  })
}
