// The state of the game, and what the player can do to it. That includes which page is open and
// where the map is looking, but not how they're drawn or which key does what.
import ./atlas { CoastNumber }
import ./attempt { Attempt, Refusal }
import ./lexicon { Word }
import ./villages
import ./voyage { Voyage }

pub type Move = dig(Text) | fill_in(Text) | restart

fn Move.word(self) -> Text {
  match self {
    :dig(word) | :fill_in(word) => word
    :restart => ""
  }
}

// A move that can be taken back, and the work as it was just before it.
pub data Undo { move: Move, before: Attempt }

// What came of the word that was last entered, or of asking to take back a move.
pub type Notice =
  | dug(Text)
  | filled_in(Text)
  | refused(Text, Refusal)
  | took_back(Move)
  | nothing_to_take_back

// What the next key means. A player who is `warned` has just been told what a hint costs.
pub type Mode = playing | warned | help | logbook(chosen: CoastNumber)

pub type App {
  pub readonly number: CoastNumber,
  pub readonly attempt: Attempt,
  // The letters that are typed and not yet entered.
  pub readonly draft: Text = "",
  pub readonly notice: Notice? = none,
  // The word that's being typed, or was just entered or taken back. The map keeps it in sight.
  pub readonly focus: Text = "",
  pub mode: Mode = :playing,
  // Whether the latest try at saving the voyage failed.
  pub is_unsaved: Bool = false,
  // The latest move, until it's taken back or the player leaves this coast. It isn't saved.
  pub readonly undo: Undo? = none,
  // The other coasts that the player has visited, as they were left.
  set_aside: Map<CoastNumber, Attempt> = Map(),
}
  // Work is never shown or kept under another coast's number.
  claim @attempt.coast == atlas.coast_at(@number)
  claim every number, attempt in @set_aside { attempt.coast == atlas.coast_at(number) }
  claim not @set_aside.has(@number)
  claim if @undo is some(undo) { undo.before.coast == @attempt.coast }
  // Nothing that's done on one coast touches another.
  claim every method except [go_to, sail] {
    @number == old @number and identical(@set_aside, old @set_aside)
  }
  // Typing, erasing, finishing or picking a word never changes the river or the hints.
  claim every pub method except [enter_draft, go_to, sail, restart, take_back, ask_for_hint] {
    @attempt == old @attempt
  }

pub fn App.new(number: CoastNumber) -> App {
  claim result.number == number and result.attempt.is_fresh() and result.set_aside.is_empty()

  App { number, attempt: Attempt(atlas.coast_at(number)) }
}

// A coast where a channel was dug and filled in looks new, but its next win earns less.
fn is_worth_saving(work: Attempt) -> Bool {
  claim result == not work.is_fresh()

  work.is_begun() or work.has_filled_in
}

spec fn App.is_saved_as(self, saved: Voyage) -> Bool {
  saved.current == @number and every number: CoastNumber {
    if @work_on(number) is some(work) and not work.is_fresh() {
      saved.records.get(number) == work.record()
    } else {
      not saved.records.has(number)
    }
  }
}

pub fn App.voyage(self) -> Voyage {
  claim @is_saved_as(result)

  var records = Map<CoastNumber, attempt.Record>()
  for number, work in @set_aside {
    invariant every done: CoastNumber {
      if not _rest.has(done) and @set_aside.get(done) is some(left) and not left.is_fresh() {
        records.get(done) == left.record()
      } else {
        not records.has(done)
      }
    }

    if is_worth_saving(work) { records[number] = work.record() }
  }

  if is_worth_saving(@attempt) { records[@number] = @attempt.record() }
  Voyage { current: @number, records }
}

spec fn App.is_fresh_on(self, number: CoastNumber) -> Bool {
  if @work_on(number) is some(work) { work.is_fresh() } else { true }
}

spec fn App.is_resumed_from(self, saved: Voyage) -> Bool {
  @number == saved.current and @draft == "" and every number: CoastNumber {
    match saved.records.get(number) {
      some(record) => @work_on(number) is some(work) and work.matches(record)
      none => @is_fresh_on(number)
    }
  }
}

// Returns none if any coast's record breaks its rules.
pub fn App.resume(saved: Voyage) -> App? {
  claim every left: App {
    if left.is_saved_as(saved) { result is not none }
  }

  claim if result is some(game) { game.is_resumed_from(saved) }

  var set_aside = Map<CoastNumber, Attempt>()
  for number, record in saved.records {
    invariant every done, work in set_aside { work.coast == atlas.coast_at(done) }
    invariant every done: CoastNumber {
      if not _rest.has(done) and saved.records.get(done) is some(kept) {
        set_aside.get(done) is some(work) and work.matches(kept)
      } else {
        not set_aside.has(done)
      }
    }

    set_aside[number] = try Attempt.resume(atlas.coast_at(number), record)
  }

  current = set_aside.swap_remove(saved.current) else Attempt(atlas.coast_at(saved.current))
  App { number: saved.current, attempt: current, set_aside }
}

// A voyage that's saved and resumed is on the same coast, and every coast is as it was left.
pub proof fn coming_back_changes_nothing(left: App, saved: Voyage, back: App, number: CoastNumber) {
  require left.is_saved_as(saved) and back.is_resumed_from(saved)

  claim back.number == left.number
  claim if left.is_fresh_on(number) {
    back.is_fresh_on(number)
  } else {
    back.work_on(number) == left.work_on(number)
  }

  if left.work_on(number) is some(before)
      and not before.is_fresh()
      and back.work_on(number) is some(after) {
    attempt.record_is_enough(before, after)
  }
}

// Whether nothing has changed since `before`, except perhaps the mode.
pub spec fn App.is_paused_at(self, before: App) -> Bool {
  identical(self, App { ..before, mode: @mode })
}

pub fn App.set_draft(edit self, take draft: Text) {
  @focus = draft
  @draft = draft
  @notice = none
}

// Clears the draft, and tells the player what became of the word `focus`.
fn App.announce(edit self, take notice: Notice, take focus: Text) {
  @draft = ""
  @notice = notice
  @focus = focus
}

// Anything but a letter is ignored.
pub fn App.type_char(edit self, char: Char) {
  claim if char is 'a'..='z' | 'A'..='Z' {
    @draft == "{old @draft}{char.lower_ascii()}"
  } else {
    identical(self, old self)
  }

  letter = char.lower_ascii()
  if letter is 'a'..='z' { @set_draft("{@draft}{letter}") }
}

pub fn App.erase_letter(edit self) {
  if not @draft.is_empty() { @set_draft(@draft.first_bytes(@draft.size - 1)) }
}

// Extends the draft to the shortest listed word that isn't dug.
pub fn App.complete_draft(edit self) {
  longer =
    lexicon.starting_with(@draft).filter(word => word != @draft and not @attempt.dug.has(word))
  if longer.min_by(word => word.size) is some(word) { @set_draft(word) }
}

// What the player should be told on entering this word.
spec fn outcome(before: Attempt, word: Text) -> Notice {
  if not lexicon.is_listed(word) {
    :refused(word, :not_listed)
  } else if villages.is_settled(before.coast.villages, word) {
    :refused(word, :old_channel)
  } else if before.dug.has(word) {
    :filled_in(word)
  } else {
    :dug(word)
  }
}

// Whether this is `before` with its draft entered. Only that word's channel may have changed, and
// the notice tells the truth about it.
pub spec fn App.has_entered(self, before: App) -> Bool {
  if @number != before.number or @draft != "" { return false }
  if before.draft == "" {
    return @attempt == before.attempt and @notice == before.notice
  }

  notice = outcome(before.attempt, before.draft)
  (was, now) = (before.attempt.dug.words, @attempt.dug.words)
  @notice == notice and @attempt.hints == before.attempt.hints and match notice {
    :dug(added) => @attempt.has_filled_in == before.attempt.has_filled_in
      and @attempt.is_rated_since(before.attempt)
      and every word: Word { now.has(word) == (was.has(word) or word == added) }
    :filled_in(gone) => @attempt.has_filled_in
      and @attempt.is_rated_since(before.attempt)
      and every word: Word { now.has(word) == (was.has(word) and word != gone) }
    :refused(_, _) => @attempt == before.attempt
    :took_back(_) | :nothing_to_take_back => false
  }
}

// Digs the draft, or fills it in if it's dug already.
pub fn App.enter_draft(edit self) {
  claim @has_entered(old self)
  claim @tracks_move_since(old self)

  if @draft.is_empty() { return }
  word = @draft
  notice = @toggle(word) catch refusal { Notice.refused(word, refusal) }
  @announce(notice, focus: word)
}

fn App.toggle(edit self, word: Str) -> Notice {
  before = @attempt
  if @attempt.dug.has(word) {
    @attempt.fill_in(word)
    @undo = Undo { move: :fill_in(word), before }
    :filled_in(word)
  } else {
    @attempt.dig(word)
    @undo = Undo { move: :dig(word), before }
    :dug(word)
  }
}

pub table Direction | step: Int {
  previous          | -1
  next              | 1
}

// Whether the draft has moved from `before`'s channel to the one beside it. From the last channel
// in that direction, or from no channel, it goes to the first.
pub spec fn App.has_picked(self, before: App, direction: Direction) -> Bool {
  dug = before.attempt.dug.words
  words = if direction is :next { dug } else { dug.reversed() }
  if words.is_empty() { return @draft == before.draft }
  if words.find_where(word => word == before.draft) is some(at) and at + 1 < words.size {
    @draft == words[at + 1]
  } else {
    @draft == words[0]
  }
}

// Puts a neighboring channel's word in the draft, going round at the ends.
pub fn App.pick_channel(edit self, direction: Direction) {
  claim @has_picked(old self, direction)

  words = @attempt.dug.words
  if words.is_empty() { return }
  channel = match @attempt.dug.find(@draft) {
    some(current) => (current + direction.step).floor_mod(words.size)
    none => if direction is :next { 0 } else { words.size - 1 }
  }

  @set_draft(words[channel])
}

// The player's work on a coast, or none if they haven't been there.
spec fn App.work_on(self, number: CoastNumber) -> Attempt? {
  if number == @number { @attempt } else { @set_aside.get(number) }
}

// Whether the coast that `before` was on still has its hints and stars, and has earned any new
// stars, and the others are as they were left.
pub spec fn App.keeps_work_of(self, before: App) -> Bool {
  every number: CoastNumber {
    if number == before.number {
      @work_on(number) is some(work)
        and before.attempt.hints.is_prefix_of(work.hints)
        and work.has_earned_stars_since(before.attempt)
    } else if before.work_on(number) is none {
      @is_fresh_on(number)
    } else {
      @work_on(number) == before.work_on(number)
    }
  }
}

// What the player would find on a coast.
pub fn App.attempt_at(self, number: CoastNumber) -> Attempt {
  if number == @number { return @attempt }
  @set_aside.get(number) else Attempt(atlas.coast_at(number))
}

// Whether this is `before` moved to `destination`. All of the player's work is as they left it, and
// a coast that's new to them is fresh.
pub spec fn App.has_gone_to(self, before: App, destination: Int) -> Bool {
  @number == destination and @draft == "" and every number: CoastNumber {
    match before.work_on(number) {
      some(left) => @work_on(number) == left
      none => if number == destination { @attempt.is_fresh() } else { @work_on(number) is none }
    }
  }
}

pub fn App.go_to(edit self, destination: CoastNumber) {
  claim @has_gone_to(old self, destination)

  if destination != @number {
    resumed = @set_aside.swap_remove(destination) else Attempt(atlas.coast_at(destination))
    @set_aside[@number] = replace(edit @attempt, resumed)
    @number = destination
    @undo = none
  }

  @set_draft("")
}

// Whether this is `before` moved to the neighboring coast, if there is one.
pub spec fn App.has_sailed(self, before: App, direction: Direction) -> Bool {
  neighbor = if direction is :next { before.number + 1 } else { before.number - 1 }
  if not 1 <= neighbor <= Int.max_value() {
    return @is_paused_at(before) and (@mode == before.mode or before.mode is :warned)
  }

  @has_gone_to(before, neighbor)
}

pub fn App.sail(edit self, direction: Direction) {
  claim @has_sailed(old self, direction)

  neighbor = @number.checked_add(direction.step) else return
  @go_to(CoastNumber.of(neighbor) else return)
}

pub spec fn App.is_logged(self, number: CoastNumber) -> Bool {
  number <= 10 or number == @number or (@work_on(number) is some(work) and work.has_progress())
}

// The coasts that the logbook lists.
pub fn App.logged_coasts(self) -> List<CoastNumber> {
  claim every number: CoastNumber { result.has(number) == @is_logged(number) }
  claim result.is_sorted()

  var numbers = Set<CoastNumber>()
  for lesson in 0..atlas.lesson_count {
    invariant every number: CoastNumber { numbers.has(number) == (number <= lesson) }

    numbers.add(lesson + 1)
  }

  for number, work in @set_aside {
    invariant every done: CoastNumber {
      numbers.has(done)
        == (done <= atlas.lesson_count
          or (not _rest.has(done) and @set_aside.get(done) is some(left) and left.has_progress()))
    }

    if work.is_begun() { numbers.add(number) }
  }

  numbers.add(@number)
  numbers.keys().sorted()
}

// The logbook's coast beside `chosen`, or `chosen` itself at either end.
pub fn App.logged_beside(self, chosen: CoastNumber, direction: Direction) -> CoastNumber {
  numbers = @logged_coasts()
  match direction {
    :previous => numbers.last_where(number => number < chosen) else chosen
    :next => numbers.first_where(number => number > chosen) else chosen
  }
}

pub fn App.total_stars(self) -> Int {
  var total: Int = @attempt.stars
  for _, work in @set_aside { total += work.stars }
  total
}

// Whether this is `before` with just its old channels, and with the hints and stars that it had.
pub spec fn App.has_restarted(self, before: App) -> Bool {
  @number == before.number
    and @attempt.coast.is_untouched(@attempt.dug)
    and not @attempt.has_filled_in
    and @attempt.hints == before.attempt.hints
    and @attempt.stars == before.attempt.stars
    and @draft == ""
}

pub fn App.restart(edit self) {
  claim @has_restarted(old self)
  claim @tracks_move_since(old self)

  before = @attempt
  @attempt.restart()
  if @attempt != before { @undo = Undo { move: :restart, before } }
  @set_draft("")
}

// Whether `move` is a true account of the change since `before`.
spec fn App.has_made(self, before: App, move: Move) -> Bool {
  match move {
    :dig(word) => @has_entered(before) and @notice == :dug(word)
    :fill_in(word) => @has_entered(before) and @notice == :filled_in(word)
    :restart => @has_restarted(before)
  }
}

// Whether the latest move on this visit to the coast is the one that can be taken back. A move is
// known here by what it changes, whichever key made it.
pub spec fn App.tracks_move_since(self, before: App) -> Bool {
  if @number != before.number { return @undo is none }
  (was, now) = (before.attempt, @attempt)
  if now.dug == was.dug and now.has_filled_in == was.has_filled_in { return @undo == before.undo }
  @undo is some(undo) and undo.before == was and @has_made(before, undo.move)
}

// Whether this is `before` with its latest move undone, and with the hints and stars that it had.
pub spec fn App.has_taken_back(self, before: App) -> Bool {
  undo = before.undo else return @notice is some(:nothing_to_take_back)
    and identical(self, App { ..before, notice: @notice, mode: @mode })

  @number == before.number
    and @attempt.dug.words == undo.before.dug.words
    and @attempt.dug.shares == undo.before.dug.shares
    and @attempt.has_filled_in == undo.before.has_filled_in
    and @attempt.hints == before.attempt.hints
    and @attempt.stars == before.attempt.stars
    and @draft == ""
    and @notice == :took_back(undo.move)
}

pub fn App.take_back(edit self) {
  claim @has_taken_back(old self)

  if @undo.take() is some(undo) {
    @attempt.rewind_to(undo.before)
    @announce(:took_back(undo.move), focus: undo.move.word())
  } else {
    @notice = :nothing_to_take_back
  }
}

// A coast's first hint costs stars, so it has to be asked for twice.
pub fn App.ask_for_hint(edit self) {
  if @attempt.is_won() { return }
  if @attempt.hints.is_empty() and @mode is not :warned {
    @mode = :warned
  } else {
    @attempt.take_hint()
    @mode = :playing
  }
}
