// Which files a game starts with, and which it refuses.
import crc
import server/scenarios { remove_file, set_disk_fault, write_file }
import /src/app { App }
import /src/voyage
import /src/tests/helpers/disk {
  contents_of, make_folder, make_link, names_in, set_mode, voyage_at,
}
import /src/tests/helpers/keyboard { right }
import /src/tests/helpers/machine { expect_refused, leave_by, on_machine, press, quit, start }

test "a file that can't be used is named, and left as it is" with scenarios {
  on_machine(() => {
    game = start("--save real", "Coast 1:")
    press(game, "car cat dog \reel {right}{right}seal ", "Dug “seal”")
    real = contents_of("real")
    write_file("half", real[..real.size / 2])
    expect_refused("half", "the logbook is damaged")
    write_file("other", each("", "hello", "hello, this is longer than the signature"))
    expect_refused("other", "it isn't a logbook")
    expect_refused("nowhere/log", "no such file or folder")
    expect_refused("/tmp", "it's a folder")
  })
}

test "an intact logbook from a game with other words isn't called damaged" with scenarios {
  on_machine(() => {
    number = each(1, 11)
    var record = App(number).attempt.record(), saved = voyage_at(number)
    if number == 1 { record.dug = ["aback"] } else { record.hints = ["owl"] }
    saved.records[number] = record
    write_file("log", voyage.encode(saved))
    expect_refused("log", "it doesn't fit this game's words and coasts")
  })
}

// Changes one word of a logbook to another of the same length, and puts the checksum right.
fn forged(logbook: [u8], word: Str, forgery: Str) -> List<u8> {
  body = logbook[voyage.signature.size + 4..].replace(word, forgery)
  concat([voyage.signature, crc.crc32(0, body).be_bytes(), body])
}

test "with a right checksum, only a word that no game could write counts as damage" with scenarios {
  on_machine(() => {
    game = start("--save log", "Coast 1:")
    press(game, "car cat dog {right.repeat(3)}seal ", "Dug “seal”")
    quit(game)
    (word, forgery, reason) = each(
      ("dog", "DOG", "the logbook is damaged"),
      ("dog", "dxg", "it doesn't fit this game's words and coasts"),
      ("set", "sew", "it doesn't fit this game's words and coasts"),
    )

    write_file("log", forged(contents_of("log"), word, forgery))
    expect_refused("log", reason)
  })
}

test "a logbook in a read-only folder is refused" with scenarios {
  on_machine(() => {
    make_folder("folder")
    first = start("--save folder/log", "Coast 1:")
    press(first, "car ", "Dug “car”")
    quit(first)
    set_mode("folder", 0o555)
    expect_refused("folder/log", "access is denied")
    set_mode("folder", 0o755)
    quit(start("--save folder/log", "car   all"))
    expect names_in("folder") == ["log"]
  })
}

test "whatever the modes, a game starts just if a running one could have saved" with scenarios {
  on_machine(() => {
    make_folder("folder")
    make_folder("links")
    make_link("../folder/log", at: "links/log")
    file = each("folder/log", "links/log")
    running = start("--save {file}", "Coast 1:")
    if each(false, true) {
      remove_file("folder/log")
    } else {
      set_mode("folder/log", each(0o600, 0o400))
    }

    set_mode("folder", each(0..8) << 6)
    set_mode("links", each(0o700, 0o500))
    press(running, right, "Coast 2:")
    can_save = leave_by(running, :ctrl_q) == 0
    if can_save {
      _ = start("--save {file}", "Coast 2:")
    } else {
      expect_refused(file, "access is denied")
    }
  })
}

test "a full or failing disk doesn't keep a voyage from resuming" with scenarios {
  on_machine(() => {
    quit(start("--coast 2", "Coast 2:"))
    set_disk_fault(each(:full, :error))
    press(start("", "Coast 2:"), "eel ", "Not saved")
  })
}
