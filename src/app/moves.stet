// Digging, filling in and restarting, and taking back the latest of those.
part of app

pub type Move = dig(Text) | fill_in(Text) | restart

fn Move.word(self) -> Text {
  match self {
    :dig(word) | :fill_in(word) => word
    :restart => ""
  }
}

// A move that can be taken back, and the work as it was just before it.
pub data Undo { move: Move, before: Attempt }

// What came of the word that was last entered, or of asking to take back a move.
pub type Notice =
  | dug(Text)
  | filled_in(Text)
  | refused(Text, Refusal)
  | took_back(Move)
  | nothing_to_take_back

// Digs the draft, or fills it in if it's dug already.
pub fn App.enter_draft(edit self) {
  claim @has_entered(old self)
  claim @tracks_move_since(old self)

  if @draft.is_empty() { return }
  word = @draft
  notice = @toggle(word) catch refusal { Notice.refused(word, refusal) }
  @announce(notice, focus: word)
}

fn App.toggle(edit self, word: Str) -> Notice {
  before = @attempt
  if @attempt.dug.has(word) {
    @attempt.fill_in(word)
    @undo = Undo { move: :fill_in(word), before }
    :filled_in(word)
  } else {
    @attempt.dig(word)
    @undo = Undo { move: :dig(word), before }
    :dug(word)
  }
}

pub fn App.restart(edit self) {
  claim @has_restarted(old self)
  claim @tracks_move_since(old self)

  before = @attempt
  @attempt.restart()
  if @attempt != before { @undo = Undo { move: :restart, before } }
  @set_draft("")
}

pub fn App.take_back(edit self) {
  claim @has_taken_back(old self)

  if @undo.take() is some(undo) {
    @attempt.rewind_to(undo.before)
    @announce(:took_back(undo.move), focus: undo.move.word())
  } else {
    @notice = :nothing_to_take_back
  }
}

// Clears the draft, and tells the player what became of the word `focus`.
fn App.announce(edit self, take notice: Notice, take focus: Text) {
  @draft = ""
  @notice = notice
  @focus = focus
}

// The rest of this file is for the claims, and never runs.

// Whether this is `before` with its draft entered. Only that word's channel may have changed, and
// the notice tells the truth about it.
pub spec fn App.has_entered(self, before: App) -> Bool {
  if @number != before.number or @draft != "" { return false }
  if before.draft == "" {
    return @attempt == before.attempt and @notice == before.notice
  }

  notice = outcome(before.attempt, before.draft)
  (was, now) = (before.attempt.dug.words, @attempt.dug.words)
  @notice == notice and @attempt.hints == before.attempt.hints and match notice {
    :dug(added) => @attempt.has_filled_in == before.attempt.has_filled_in
      and @attempt.is_rated_since(before.attempt)
      and every word: Word { now.has(word) == (was.has(word) or word == added) }
    :filled_in(gone) => @attempt.has_filled_in
      and @attempt.is_rated_since(before.attempt)
      and every word: Word { now.has(word) == (was.has(word) and word != gone) }
    :refused(_, _) => @attempt == before.attempt
    :took_back(_) | :nothing_to_take_back => false
  }
}

// What the player should be told on entering this word.
spec fn outcome(before: Attempt, word: Text) -> Notice {
  if not lexicon.is_listed(word) {
    :refused(word, :not_listed)
  } else if villages.is_settled(before.coast.villages, word) {
    :refused(word, :old_channel)
  } else if before.dug.has(word) {
    :filled_in(word)
  } else {
    :dug(word)
  }
}

// Whether this is `before` with just its old channels, and with the hints and stars that it had.
pub spec fn App.has_restarted(self, before: App) -> Bool {
  @number == before.number
    and @attempt.coast.is_untouched(@attempt.dug)
    and not @attempt.has_filled_in
    and @attempt.hints == before.attempt.hints
    and @attempt.stars == before.attempt.stars
    and @draft == ""
}

// Whether this is `before` with its latest move undone, and with the hints and stars that it had.
pub spec fn App.has_taken_back(self, before: App) -> Bool {
  undo = before.undo else return @notice is some(:nothing_to_take_back)
    and identical(self, App { ..before, notice: @notice, mode: @mode })

  @number == before.number
    and @attempt.dug.words == undo.before.dug.words
    and @attempt.dug.shares == undo.before.dug.shares
    and @attempt.has_filled_in == undo.before.has_filled_in
    and @attempt.hints == before.attempt.hints
    and @attempt.stars == before.attempt.stars
    and @draft == ""
    and @notice == :took_back(undo.move)
}

// Whether the latest move on this visit to the coast is the one that can be taken back. A move is
// known here by what it changes, whichever key made it.
pub spec fn App.tracks_move_since(self, before: App) -> Bool {
  if @number != before.number { return @undo is none }
  (was, now) = (before.attempt, @attempt)
  if now.dug == was.dug and now.has_filled_in == was.has_filled_in { return @undo == before.undo }
  @undo is some(undo) and undo.before == was and @has_made(before, undo.move)
}

// Whether `move` is a true account of the change since `before`.
spec fn App.has_made(self, before: App, move: Move) -> Bool {
  match move {
    :dig(word) => @has_entered(before) and @notice == :dug(word)
    :fill_in(word) => @has_entered(before) and @notice == :filled_in(word)
    :restart => @has_restarted(before)
  }
}
