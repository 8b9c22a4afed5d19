import ./app { App }

fn sample() -> Voyage {
  won = Record { dug: ["car", "cat", "dog"], hints: [], has_filled_in: true, stars: 3 }
  hinted = Record { dug: ["sea", "set"], hints: ["seal"], has_filled_in: false, stars: 0 }
  Voyage { current: 30, records: Map.of_pairs([(1, won), (4, hinted)]) }
}

test "a voyage is resumed as it was saved" {
  game = App.resume(decode(encode(sample()))) else panic("it was refused")
  expect game.number == 30 and game.attempt_at(1).is_won() and game.voyage() == sample()
}

test "a file that's cut short, or has any byte changed or added, is refused" {
  whole = encode(sample())
  at = each(0..whole.size)
  var changed = copy whole
  changed[at] ^= each(1, 0x80)
  for contents in [copy whole[..at], changed, concat([whole[..at], "+", whole[at..]])] {
    flaw: Flaw? = {
      _ = decode(contents)
      none
    } catch e {
      e
    }

    expect flaw == if at < signature.size { :not_a_logbook } else { :damaged }
  }
}

test "an unlisted word, a missing old channel or a false hint is refused, on any coast" {
  var forged = sample()
  forged.current = each(4, 30)
  edit record = forged.records.get(4) else panic("the sample has coast 4")
  match each(0..3) {
    0 => record.dug.push("zzz")
    1 => record.dug = ["sea"]
    else => record.hints = ["owl"]
  }

  expect App.resume(forged) is none
}
