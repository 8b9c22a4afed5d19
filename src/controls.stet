// What each key does, on every page.
import extra/term_ui as ui
import extra/tui
import ./app { App }
import ./atlas { CoastNumber }

// Some terminals send Ctrl-H for Backspace, and an Enter that's typed while the program starts
// arrives as Ctrl-J.
pub fn usual_form(event: tui.Event) -> tui.Event {
  match event {
    :key(:char('h'), :ctrl) => :key(:backspace, :plain)
    :key(:char('j'), :ctrl) => :key(:enter, :plain)
    else => event
  }
}

// Returns false if the game has no use for this event.
pub fn handle_key(edit game: App, event: tui.Event) -> Bool {
  claim match old game.mode {
    :playing | :warned => obeys(event, old game, game)
    :help => game.is_paused_at(old game)
    :logbook(chosen) => browses(event, chosen, old game, game)
  }

  claim game.keeps_work_of(old game)
  claim if event is :paste(_) { identical(game, old game) }

  // Only the latest move can be taken back, and only once. No stray key uses up the chance.
  claim if event is :key(:char('u'), :ctrl) and old game.mode is :playing | :warned {
    game.undo is none
  } else {
    game.tracks_move_since(old game)
  }

  // No letter is taken for a shortcut, so every word can be typed.
  claim if old game.mode is :playing | :warned { spells(event, old game.draft, game.draft) }

  // The voyage may not be saved, so a stray key must never end the game.
  claim if event is not :key(:char('q'), :ctrl) { ui.quit never called }

  // Nor may one give away a word of the answer.
  claim if event is not :key(:char('!'), :plain) and game.number == old game.number {
    game.attempt.hints == old game.attempt.hints
  }

  // A first hint takes two presses of !, with no other key between them.
  claim match event {
    :key(:char('!'), :plain) if old game.mode is :playing | :warned => hints_fairly(old game, game)
    :key(_, _) => game.mode is not :warned
    else => true
  }

  if game.mode is :warned and event is :key(_, _) and event is not :key(:char('!'), :plain) {
    game.mode = :playing
  }

  if event is :key(:char('q'), :ctrl) {
    ui.quit()
    return true
  }

  match game.mode {
    :playing | :warned => handle_play_key(edit game, event)
    :help => handle_help_key(edit game, event)
    :logbook(chosen) => handle_logbook_key(edit game, chosen, event)
  }
}

fn handle_play_key(edit game: App, event: tui.Event) -> Bool {
  match event {
    :key(:char('?'), :plain) => game.mode = :help
    :key(:char('*'), :plain) => game.mode = :logbook(game.number)
    :key(:char('r'), :ctrl) => game.restart()
    :key(:char('u'), :ctrl) => game.take_back()
    :key(:char('!'), :plain) => game.ask_for_hint()
    :key(:enter, _) if game.draft.is_empty() and game.attempt.is_won() => game.sail(:next)
    :key(:enter, _) | :key(:char(' '), :plain) => game.enter_draft()
    :key(:char(char), :plain) => game.type_char(char)
    :key(:tab, _) => game.complete_draft()
    :key(:backspace, _) => game.erase_letter()
    :key(:escape, _) => game.set_draft("")
    :key(:up, _) => game.pick_channel(:previous)
    :key(:down, _) => game.pick_channel(:next)
    :key(:left, _) => game.sail(:previous)
    :key(:right, _) => game.sail(:next)
    else => return false
  }

  true
}

fn handle_help_key(edit game: App, event: tui.Event) -> Bool {
  match event {
    :key(:char('*'), :plain) => {}
    :key(:escape | :enter | :char(_), :plain) => game.mode = :playing
    else => return false  // The dialog has keys for scrolling.
  }

  true
}

fn handle_logbook_key(edit game: App, chosen: CoastNumber, event: tui.Event) -> Bool {
  match event {
    :key(:enter, _) => {
      game.go_to(chosen)
      game.mode = :playing
    }
    :key(:escape, _) | :key(:char('*'), :plain) => game.mode = :playing
    :key(:up, _) => game.mode = :logbook(game.logged_beside(chosen, :previous))
    :key(:down, _) => game.mode = :logbook(game.logged_beside(chosen, :next))
    else => return false
  }

  true
}

// The rest of this file is for the claims, and never runs.

// What the keys that dig, pick, sail, restart and take back have to do, in play.
spec fn obeys(event: tui.Event, before: App, after: App) -> Bool {
  match event {
    :key(:enter, _) => if before.draft == "" and before.attempt.is_won() {
      after.has_sailed(before, :next)
    } else {
      after.has_entered(before)
    }
    :key(:char(' '), :plain) => after.has_entered(before)
    :key(:left, _) => after.has_sailed(before, :previous)
    :key(:right, _) => after.has_sailed(before, :next)
    :key(:up, _) => after.has_picked(before, :previous) and after.attempt == before.attempt
    :key(:down, _) => after.has_picked(before, :next) and after.attempt == before.attempt
    :key(:char('r'), :ctrl) => after.has_restarted(before)
    :key(:char('u'), :ctrl) => after.has_taken_back(before)
    :key(:char('*'), :plain) => after.is_paused_at(before) and after.mode == :logbook(before.number)
    // No other key changes the river.
    else => after.number == before.number and after.attempt.dug == before.attempt.dug
  }
}

// What the keys that spell a word have to do to the draft, in play.
spec fn spells(event: tui.Event, before: Str, after: Str) -> Bool {
  match event {
    :key(:char(char), :plain) if char is 'a'..='z' | 'A'..='Z' =>
      after == "{before}{char.lower_ascii()}"
    :key(:backspace, _) => after == before.first_bytes(max(before.size - 1, 0))
    :key(:escape, _) => after == ""
    else => true
  }
}

// What ! has to do, in play.
spec fn hints_fairly(before: App, after: App) -> Bool {
  if before.attempt.is_won() {
    identical(after, before)
  } else if before.attempt.hints.is_empty() and before.mode is :playing {
    after.is_paused_at(before) and after.mode is :warned
  } else {
    after.mode is :playing and after.attempt.is_hinted_since(before.attempt)
  }
}

// What each key has to do while the logbook is open.
spec fn browses(event: tui.Event, chosen: CoastNumber, before: App, after: App) -> Bool {
  match event {
    :key(:enter, _) => after.has_gone_to(before, chosen) and after.mode is :playing
    :key(:escape, _) | :key(:char('*'), :plain) =>
      after.is_paused_at(before) and after.mode is :playing
    :key(:up | :down, _) => after.is_paused_at(before) and after.mode is :logbook(_)
    else => identical(after, before)
  }
}
