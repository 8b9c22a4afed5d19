// Going from one coast to another.
part of app

pub fn App.go_to(edit self, destination: CoastNumber) {
  claim @has_gone_to(old self, destination)

  if destination != @number {
    resumed = @set_aside.swap_remove(destination) else Attempt(atlas.coast_at(destination))
    @set_aside[@number] = replace(edit @attempt, resumed)
    @number = destination
    @undo = none
  }

  @set_draft("")
}

pub fn App.sail(edit self, direction: Direction) {
  claim @has_sailed(old self, direction)

  neighbor = @number.checked_add(direction.step) else return
  @go_to(CoastNumber.of(neighbor) else return)
}

// The rest of this file is for the claims, and never runs.

// Whether this is `before` moved to `destination`. All of the player's work is as they left it, and
// a coast that's new to them is fresh.
pub spec fn App.has_gone_to(self, before: App, destination: Int) -> Bool {
  @number == destination and @draft == "" and every number: CoastNumber {
    match before.work_on(number) {
      some(left) => @work_on(number) == left
      none => if number == destination { @attempt.is_fresh() } else { @work_on(number) is none }
    }
  }
}

// Whether this is `before` moved to the neighboring coast, if there is one.
pub spec fn App.has_sailed(self, before: App, direction: Direction) -> Bool {
  neighbor = if direction is :next { before.number + 1 } else { before.number - 1 }
  if not 1 <= neighbor <= Int.max_value() {
    return @is_paused_at(before) and (@mode == before.mode or before.mode is :warned)
  }

  @has_gone_to(before, neighbor)
}
