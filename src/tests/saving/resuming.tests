// What a voyage keeps from one game to the next, and where.
import server/scenarios { read_file_bytes, write_file }
import /src/tests/helpers/disk { make_folder, make_link, mode_of, names_in, set_mode, target_of }
import /src/tests/helpers/keyboard { ctrl_r, ctrl_u, left }
import /src/tests/helpers/machine {
  home_file, leave_by, on_machine, press, quit, quit_or_kill, screen_of, start,
}

test "a plain start resumes the voyage, without the draft" with scenarios {
  on_machine(() => {
    first = start("", "Coast 1:")
    press(first, "car cat dog \reel fe", "> fe")
    quit_or_kill(first)
    second = start("", "Coast 2:")
    expect screen_of(second).contains("eel   all") and not screen_of(second).contains("> fe")
    press(second, left, "Every village has its share! ★★★")
    expect read_file_bytes(home_file) is not none
  })
}

test "a channel that was filled in still costs a star after quitting" with scenarios {
  on_machine(() => {
    first = start("", "Coast 1:")
    press(first, "cow cow ", "Filled in")
    quit_or_kill(first)
    press(start("", "Coast 1:"), "ant arm bee ", "! ★★ as a channel was filled in")
  })
}

test "a hint outlasts a restart and quitting" with scenarios {
  on_machine(() => {
    first = start("--coast 4", "Coast 4:")
    press(first, "!!{ctrl_r}x", "> x")
    quit_or_kill(first)
    second = start("", "dig just: seal")
    press(second, "seal ", "! ★ as a hint was taken")
    press(second, "*", "Where one word ends and another goes on, that's a fork too.")
  })
}

test "taking back a move is saved at once, and the chance to do so isn't" with scenarios {
  on_machine(() => {
    first = start("", "Coast 1:")
    press(first, "car cow {ctrl_u}", "Took back “cow”.")
    quit_or_kill(first)
    second = start("", "car   all")
    press(second, "cat ", "Dug “cat”")
    quit(second)
    third = start("", "cat   1/2")
    press(third, ctrl_u, "Nothing to take back.")
    press(third, "dog ", "Every village has its share! ★★★")
  })
}

test "a filling in that was taken back costs no star after quitting" with scenarios {
  on_machine(() => {
    first = start("", "Coast 1:")
    press(first, "car car {ctrl_u}", "Put back “car”.")
    quit_or_kill(first)
    press(start("", "car   all"), "cat dog ", "Every village has its share! ★★★")
  })
}

test "--coast moves the voyage there, with all of its work" with scenarios {
  on_machine(() => {
    first = start("", "Coast 1:")
    press(first, "car cat dog ", "★★★")
    quit(first)
    quit_or_kill(start("--coast 30", "Coast 30:"))
    press(start("", "Coast 30:"), "*", "Logbook: 3 stars")
  })
}

test "--no-save reads and writes nothing" with scenarios {
  on_machine(() => {
    if each(false, true) {
      write_file(home_file, "hello")
    } else {
      _ = start("--coast 5", "Coast 5:")
    }

    before = read_file_bytes(home_file)
    game = start("--no-save", "Coast 1:")
    press(game, "car cat dog \r", "Coast 2:")
    expect leave_by(game, :ctrl_q) == 0
    expect screen_of(game).trim() == "To come back to this coast, start with --coast 2"
    expect read_file_bytes(home_file) == before
  })
}

test "a new logbook is private, and a save keeps the file's mode" with scenarios {
  on_machine(() => {
    first = start("--save log", "Coast 1:")
    press(first, "car ", "Dug “car”")
    quit(first)
    expect mode_of("log") == 0o600
    set_mode("log", 0o644)
    second = start("--save log", "car   all")
    press(second, "cat ", "Dug “cat”")
    quit(second)
    expect mode_of("log") == 0o644
  })
}

test "a link to a missing file stays, and the logbook is made at its target" with scenarios {
  on_machine(() => {
    make_folder("folder")
    make_link("target", at: "folder/log")
    game = start("--save folder/log", "Coast 1:")
    press(game, "car ", "Dug “car”")
    quit(game)
    expect target_of("folder/log") == "target".bytes and names_in("folder") == ["log", "target"]
    _ = start("--save folder/target", "car   all")
  })
}
