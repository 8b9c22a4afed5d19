// Turning the game into a voyage that can be saved, and resuming one.
part of app

pub fn App.voyage(self) -> Voyage {
  claim @is_saved_as(result)

  var records = Map<CoastNumber, attempt.Record>()
  for number, work in @set_aside {
    invariant every done: CoastNumber {
      if not _rest.has(done) and @set_aside.get(done) is some(left) and not left.is_fresh() {
        records.get(done) == left.record()
      } else {
        not records.has(done)
      }
    }

    if is_worth_saving(work) { records[number] = work.record() }
  }

  if is_worth_saving(@attempt) { records[@number] = @attempt.record() }
  Voyage { current: @number, records }
}

// A coast where a channel was dug and filled in looks new, but its next win earns less.
fn is_worth_saving(work: Attempt) -> Bool {
  claim result == not work.is_fresh()

  work.is_begun() or work.has_filled_in
}

// Returns none if any coast's record breaks its rules.
pub fn App.resume(saved: Voyage) -> App? {
  claim every left: App {
    if left.is_saved_as(saved) { result is not none }
  }

  claim if result is some(game) { game.is_resumed_from(saved) }

  var set_aside = Map<CoastNumber, Attempt>()
  for number, record in saved.records {
    invariant every done, work in set_aside { work.coast == atlas.coast_at(done) }
    invariant every done: CoastNumber {
      if not _rest.has(done) and saved.records.get(done) is some(kept) {
        set_aside.get(done) is some(work) and work.matches(kept)
      } else {
        not set_aside.has(done)
      }
    }

    set_aside[number] = try Attempt.resume(atlas.coast_at(number), record)
  }

  current = set_aside.swap_remove(saved.current) else Attempt(atlas.coast_at(saved.current))
  App { number: saved.current, attempt: current, set_aside }
}

// The rest of this file is for the claims, and never runs.

spec fn App.is_saved_as(self, saved: Voyage) -> Bool {
  saved.current == @number and every number: CoastNumber {
    if @work_on(number) is some(work) and not work.is_fresh() {
      saved.records.get(number) == work.record()
    } else {
      not saved.records.has(number)
    }
  }
}

spec fn App.is_resumed_from(self, saved: Voyage) -> Bool {
  @number == saved.current and @draft == "" and every number: CoastNumber {
    match saved.records.get(number) {
      some(record) => @work_on(number) is some(work) and work.matches(record)
      none => @is_fresh_on(number)
    }
  }
}

// A voyage that's saved and resumed is on the same coast, and every coast is as it was left.
pub proof fn coming_back_changes_nothing(left: App, saved: Voyage, back: App, number: CoastNumber) {
  require left.is_saved_as(saved) and back.is_resumed_from(saved)

  claim back.number == left.number
  claim if left.is_fresh_on(number) {
    back.is_fresh_on(number)
  } else {
    back.work_on(number) == left.work_on(number)
  }

  if left.work_on(number) is some(before)
      and not before.is_fresh()
      and back.work_on(number) is some(after) {
    attempt.record_is_enough(before, after)
  }
}
