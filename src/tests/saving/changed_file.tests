// A file that another program changes during play.
import server/scenarios { read_file_bytes, remove_file, set_disk_fault, write_file }
import /src/voyage
import /src/tests/helpers/disk { contents_of, make_link, overwrite_log, rename, voyage_at }
import /src/tests/helpers/keyboard { right }
import /src/tests/helpers/machine {
  changed, on_machine, press, quit, quit_unsaved, screen_of, start,
}

test "a backup that's restored during play isn't saved over" with scenarios {
  on_machine(() => {
    earlier = start("--save backup", "Coast 1:")
    press(earlier, "car cat dog {right}{right}{right}seal ", "Dug “seal”")
    quit(earlier)
    game = start("--save log", "Coast 1:")
    overwrite_log(contents_of("backup"), is_in_place: each(true, false))
    press(game, right, "Coast 2: Three Ways   Not saved")
    quit_unsaved(game, :ctrl_q, "log", changed)
    expect contents_of("log") == contents_of("backup")
    press(start("--save log", "Coast 4:"), "*", "Logbook: 6 stars")
  })
}

test "saving goes on once an exact copy is put back" with scenarios {
  on_machine(() => {
    game = start("--save log", "Coast 1:")
    press(game, "car ", "Dug “car”")
    kept = contents_of("log")
    write_file("log", "hello")
    press(game, "cat ", "Not saved")
    expect contents_of("log") == "hello".bytes
    overwrite_log(kept, is_in_place: false)
    press(game, "dog ", "Dug “dog”")
    expect not screen_of(game).contains("Not saved")
    quit(game)
    _ = start("--save log", "Every village has its share! ★★★")
  })
}

test "any key saves again once a changed file is removed" with scenarios {
  on_machine(() => {
    game = start("--save log", "Coast 1:")
    press(game, "car ", "Dug “car”")
    write_file("log", "hello")
    press(game, "cat ", "Not saved")
    remove_file("log")
    press(game, "x", "> x")
    expect not screen_of(game).contains("Not saved")
    game.signal(:kill)
    expect game.wait_for_exit(1s) is not none
    expect screen_of(start("--save log", "car   1/2")).contains("cat   1/2")
  })
}

test "a change is noticed even while a slow disk holds up the save" with scenarios {
  on_machine(() => {
    game = start("--save log", "Coast 1:")
    set_disk_fault(:slow(500ms))
    game.type_text(right)
    scenarios.wait(200ms)
    write_file("log", "hello")
    press(game, "", "Not saved")
    expect contents_of("log") == "hello".bytes
  })
}

test "a link that's removed or replaced during play counts as the file" with scenarios {
  on_machine(() => {
    make_link("target", at: "log")
    game = start("--save log", "Coast 1:")
    is_removed = each(true, false)
    if is_removed { rename("log", "away") } else { overwrite_log("hello", is_in_place: false) }
    coast = each(1, 2)
    if coast == 2 { press(game, right, "Coast 2:") }
    if is_removed {
      quit(game)
      expect read_file_bytes("log") == voyage.encode(voyage_at(coast))
    } else {
      quit_unsaved(game, :ctrl_q, "log", changed)
      expect contents_of("log") == "hello".bytes
    }
  })
}
