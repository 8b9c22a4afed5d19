// Games that want the same file.
import server/scenarios {
  becomes_true, read_file_bytes, remove_file, set_disk_fault, start_command,
}
import /src/tests/helpers/disk { contents_of, make_link, overwrite_log, rename }
import /src/tests/helpers/machine {
  changed, expect_refused, in_use, on_machine, press, quit, quit_or_kill, quit_unsaved, start,
}

test "a running game keeps others out of its file, by any name" with scenarios {
  on_machine(() => {
    make_link("log", at: "link")
    first = start("--save " + each("log", "link"), "Coast 1:")
    expect_refused("log", in_use)
    press(first, "car ", "Dug “car”")
    expect_refused("log", in_use)
    expect_refused("link", in_use)
    quit_or_kill(first)
    _ = start("--save log", "car   all")
    expect_refused("log", in_use)
  })
}

test "of several games that start and save at once, only one plays" with scenarios {
  on_machine(() => {
    if each(false, true) { quit(start("", "Coast 1:")) }
    games = simulate(only: [], () => {
      started = List.filled_by(3, at => start_command("--coast {at + 2}", has_terminal: true))

      // The simulator may pause each game for seconds, before any file operation.
      expect becomes_true(2m, () => started.all(game => not game.terminal_output().is_empty()))
      started
    })

    expect becomes_true(1s, () => games.count(game => game.exit_code() == 1) == 2)
    expect games.count(game => game.exit_code() is none) == 1
  })
}

test "a game keeps its file through a time when that's out of reach" with scenarios {
  on_machine(() => {
    game = start("--save log", "Coast 1:")
    rename("log", "away")
    set_disk_fault(:full)
    press(game, "car ", "Not saved")
    set_disk_fault(:ok)
    rename("away", "log")
    expect_refused("log", in_use)
  })
}

test "a game whose file was removed doesn't save over another running game's" with scenarios {
  on_machine(() => {
    first = start("--save log", "Coast 1:")
    remove_file("log")
    second = start("--save log --coast 2", "Coast 2:")
    before = read_file_bytes("log")
    press(first, "car ", "Not saved")
    expect read_file_bytes("log") == before
    quit(second)
    remove_file("log")
    quit(first)
    _ = start("--save log", "car   all")
  })
}

// When the second game quits: around the first one's move, or only after that game has quit.
type Timing = before_the_move | after_the_move | last

test "the stars that a second game won aren't saved over" with scenarios {
  on_machine(() => {
    first = start("--save log", "Coast 1:")
    if each(false, true) {
      remove_file("log")
    } else {
      overwrite_log(contents_of("log"), is_in_place: false)
    }

    second = start("--save log", "Coast 1:")
    press(second, "car cat dog ", "★★★")
    won = contents_of("log")
    second_quits = each(Timing.all)
    if second_quits is :before_the_move { quit(second) }
    press(first, "cow ", "Not saved")
    if second_quits is :after_the_move { quit(second) }
    quit_unsaved(first, :ctrl_q, "log", if second_quits is :last { in_use } else { changed })
    if second_quits is :last { quit(second) }
    expect contents_of("log") == won
    _ = start("--save log", "Every village has its share! ★★★")
  })
}
