// Leaving the game, which either saves the voyage or says why not.
import server/scenarios { main_host, remove_file, set_disk_fault, write_file }
import /src/voyage
import /src/tests/helpers/disk {
  contents_of, make_folder, overwrite_log, rename, set_mode, voyage_at,
}
import /src/tests/helpers/keyboard { ctrl_u, left, right }
import /src/tests/helpers/machine {
  Exit, changed, home_file, leave_by, on_machine, press, quit, quit_unsaved, screen_of, start,
}

test "leaving tries a failed save again, or else says why it failed" with scenarios {
  on_machine(() => {
    game = start("", "Coast 1:")
    set_disk_fault(:full)
    press(game, "car cat dog \r", "Coast 2: Three Ways   Not saved")
    recovers = each(false, true)
    exit = each(Exit.all)
    if recovers {
      set_disk_fault(:ok)
      quit(game, exit)
    } else {
      quit_unsaved(game, exit, home_file, "the disk is full")
      set_disk_fault(:ok)
    }

    _ = start("", if recovers { "Coast 2:" } else { "Coast 1:" })
  })
}

test "leaving in the middle of a slow save keeps the move" with scenarios {
  on_machine(() => {
    game = start("--save log", "Coast 1:")
    set_disk_fault(:slow(200ms))
    game.type_text(right)
    scenarios.wait(each(50ms, 250ms))
    quit(game, each(Exit.all))
    set_disk_fault(:ok)
    _ = start("--save log", "Coast 2:")
  })
}

test "leaving writes a removed file again, with no move since" with scenarios {
  on_machine(() => {
    game = start("--save log", "Coast 1:")
    press(game, "car cat dog ", "★★★")
    remove_file("log")
    quit(game, each(Exit.all))
    _ = start("--save log", "Every village has its share! ★★★")
  })
}

test "leaving says that the file was changed, with no move since" with scenarios {
  on_machine(() => {
    game = start("--save log", "Coast 1:")
    press(game, "car cat dog ", "★★★")
    overwrite_log("hello", is_in_place: each(true, false))
    set_mode("log", each(0o600, 0o400))
    quit_unsaved(game, :ctrl_q, "log", changed)
    expect contents_of("log") == "hello".bytes
  })
}

test "leaving says that a win wasn't saved, if the folder was moved away" with scenarios {
  on_machine(() => {
    make_folder("folder")
    game = start("--save folder/log", "Coast 1:")
    rename("folder", "away")
    press(game, "car cat dog ", "★★★")
    quit_unsaved(game, each(Exit.all), "folder/log", "no such file or folder")
  })
}

test "leaving says nothing if the file holds the voyage, even when no save can succeed"
    with scenarios {
  on_machine(() => {
    game = start("--save log", "Coast 1:")
    press(game, "car {right}eel {right}owl ", "Dug “owl”")
    if each(false, true) { set_disk_fault(each(:full, :error)) } else { set_mode("log", 0) }

    // Sailing there and back changes the order in which the coasts would be written.
    press(game, "cow {ctrl_u}{left}{left}{right}{right}x", "> x")
    expect screen_of(game).contains("Not saved")
    quit(game)
  })
}

test "whatever fails on leaving, the file holds the voyage or the player is told" with scenarios {
  on_machine(() => {
    game = start("--save log", "Coast 1:")
    press(game, right, "Coast 2:")
    if each(false, true) {
      remove_file("log")
    } else {
      write_file("log", voyage.encode(voyage_at(1)))
    }

    good_calls = each(0..=40)
    main_host().edit_disk(disk => { disk.failing_calls = [good_calls] })
    code = leave_by(game, :ctrl_q)
    unused = main_host().edit_disk(disk => replace(edit disk.failing_calls, []))
    if good_calls == 40 { expect not unused.is_empty() }  // So no call was left out.
    is_told = screen_of(game).contains("delta: this voyage wasn't saved to log: ")
    expect code == if is_told { 1 } else { 0 }
    main_host().power_loss()
    expect is_told or contents_of("log") == voyage.encode(voyage_at(2))
  })
}

test "with --no-save, any way of leaving says how to come back" with scenarios {
  on_machine(() => {
    game = start("--no-save --coast 3", "Coast 3:")
    exit = each(Exit.all)
    expect leave_by(game, exit) == exit.code
    expect screen_of(game).trim() == "To come back to this coast, start with --coast 3"
  })
}
