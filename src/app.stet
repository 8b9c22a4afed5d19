// The state of the game, and what the player can do to it. That includes which page is open and
// where the map is looking, but not how they're drawn or which key does what.
import ./atlas { CoastNumber }
import ./attempt { Attempt, Refusal }
import ./lexicon { Word }
import ./villages
import ./voyage { Voyage }

part app/draft, app/moves, app/hints, app/sailing, app/logbook, app/saving

// What the next key means. A player who is `warned` has just been told what a hint costs.
pub type Mode = playing | warned | help | logbook(chosen: CoastNumber)

pub table Direction | step: Int {
  previous          | -1
  next              | 1
}

pub type App {
  pub readonly number: CoastNumber,
  pub readonly attempt: Attempt,
  // The letters that are typed and not yet entered.
  pub readonly draft: Text = "",
  pub readonly notice: Notice? = none,
  // The word that's being typed, or was just entered or taken back. The map keeps it in sight.
  pub readonly focus: Text = "",
  pub mode: Mode = :playing,
  // Whether the latest try at saving the voyage failed.
  pub is_unsaved: Bool = false,
  // The latest move, until it's taken back or the player leaves this coast. It isn't saved.
  pub readonly undo: Undo? = none,
  // The other coasts that the player has visited, as they were left.
  set_aside: Map<CoastNumber, Attempt> = Map(),
}
  // Work is never shown or kept under another coast's number.
  claim @attempt.coast == atlas.coast_at(@number)
  claim every number, attempt in @set_aside { attempt.coast == atlas.coast_at(number) }
  claim not @set_aside.has(@number)
  claim if @undo is some(undo) { undo.before.coast == @attempt.coast }
  // Nothing that's done on one coast touches another.
  claim every method except [go_to, sail] {
    @number == old @number and identical(@set_aside, old @set_aside)
  }
  // Typing, erasing, finishing or picking a word never changes the river or the hints.
  claim every pub method except [enter_draft, go_to, sail, restart, take_back, ask_for_hint] {
    @attempt == old @attempt
  }

pub fn App.new(number: CoastNumber) -> App {
  claim result.number == number and result.attempt.is_fresh() and result.set_aside.is_empty()

  App { number, attempt: Attempt(atlas.coast_at(number)) }
}

// What the player would find on a coast.
pub fn App.attempt_at(self, number: CoastNumber) -> Attempt {
  if number == @number { return @attempt }
  @set_aside.get(number) else Attempt(atlas.coast_at(number))
}

// The rest of this file is for the claims, and never runs.

// The player's work on a coast, or none if they haven't been there.
spec fn App.work_on(self, number: CoastNumber) -> Attempt? {
  if number == @number { @attempt } else { @set_aside.get(number) }
}

spec fn App.is_fresh_on(self, number: CoastNumber) -> Bool {
  if @work_on(number) is some(work) { work.is_fresh() } else { true }
}

// Whether nothing has changed since `before`, except perhaps the mode.
pub spec fn App.is_paused_at(self, before: App) -> Bool {
  identical(self, App { ..before, mode: @mode })
}

// Whether the coast that `before` was on still has its hints and stars, and has earned any new
// stars, and the others are as they were left.
pub spec fn App.keeps_work_of(self, before: App) -> Bool {
  every number: CoastNumber {
    if number == before.number {
      @work_on(number) is some(work)
        and before.attempt.hints.is_prefix_of(work.hints)
        and work.has_earned_stars_since(before.attempt)
    } else if before.work_on(number) is none {
      @is_fresh_on(number)
    } else {
      @work_on(number) == before.work_on(number)
    }
  }
}
