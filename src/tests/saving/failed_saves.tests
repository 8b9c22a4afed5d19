// Saving on a disk that is full or failing.
import io
import system { FakeDisk }
import server/scenarios { becomes_true, set_disk_fault, start_command }
import /src/save_file { SaveFile }
import /src/voyage
import /src/tests/helpers/disk { voyage_at }
import /src/tests/helpers/machine {
  expect_refused, in_use, leave_by, quit, on_machine, press, quit_or_kill, screen_of, start,
}

test "play goes on when a save fails, with a warning until one succeeds" with scenarios {
  on_machine(() => {
    game = start("--save log", "Coast 1:")
    press(game, "car ", "Dug “car”")
    set_disk_fault(each(:full, :error))
    press(game, "cat ", "Not saved")
    expect screen_of(game).contains("car   1/2") and screen_of(game).contains("cat   1/2")
    set_disk_fault(:ok)
    expect_refused("log", in_use)
    press(game, "dog ", "Dug “dog”")
    expect not screen_of(game).contains("Not saved")
    quit_or_kill(game)
    _ = start("--save log", "Every village has its share! ★★★")
  })
}

test "whatever fails, the file opens, with every move that was shown as saved" with scenarios {
  on_machine(() => {
    shown = simulate(() => {
      game = start_command("", has_terminal: true)
      var saved = List<Text>()
      for word in ["car", "cat"] {
        game.type_text("{word} ")
        _ = becomes_true(1s, () => screen_of(game).contains("Dug “{word}”"))
        screen = screen_of(game)
        if screen.contains("Dug “{word}”") and not screen.contains("Not saved") { saved.push(word) }
      }

      game.signal(:kill)
      _ = game.wait_for_exit(1m)
      saved
    })

    resumed = screen_of(start("", "Coast 1:"))
    for word in shown { expect resumed.contains("{word}   ") }
  })
}

test "wherever two saves in a row fail, the file is still this game's"
    with Fs, Disk, FileInfo, FileControl = FakeDisk.new() {
  var file = SaveFile("log")
  file.save(voyage_at(1))
  for coast in 2..=3 {
    good_calls = each(0..=40)
    Fs.failing_calls = [good_calls]
    file.save(voyage_at(coast)) catch _ {}
    if good_calls == 40 { expect not Fs.failing_calls.is_empty() }  // So no call was left out.
  }

  Fs.failing_calls = []
  file.save(voyage_at(4))
  expect voyage.decode(io.read("log")) == voyage_at(4)
}

test "after a panic in a save, no move is lost in silence" with scenarios {
  on_machine(() => {
    game = simulate(replay: "task_panic(FileControl.check_write_access_in, 2)", () => {
      started = start("--save log", "Coast 1:")
      press(started, "car", "> car")
      started.type_text(" ")
      scenarios.wait(1s)
      started
    })

    press(game, " ", "Dug “car”")
    expect screen_of(game).contains("Not saved")
    expect leave_by(game, :ctrl_q) == 1
    expect screen_of(game).contains("delta: this voyage wasn't saved to log: ")
    quit(start("--save log", "Coast 1:"))
  })
}
