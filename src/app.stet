// The state of the game, and what the player can do to it. It knows nothing about the screen.
import ./atlas { CoastNumber }
import ./attempt { Attempt, Refusal }
import ./lexicon

// What came of the word that was last entered.
pub type Notice = dug(Text) | filled_in(Text) | refused(Text, Refusal)

pub type App {
  pub readonly number: CoastNumber,
  pub readonly attempt: Attempt,
  // The letters that are typed and not yet entered.
  pub readonly draft: Text = "",
  pub readonly notice: Notice? = none,
  pub shows_help: Bool = false,
  // The other coasts that the player has visited, as they were left.
  set_aside: Map<CoastNumber, Attempt> = Map(),
}

pub fn App.new(number: CoastNumber) -> App {
  App { number, attempt: Attempt(atlas.coast_at(number)) }
}

pub fn App.set_draft(edit self, take draft: Text) {
  @draft = draft
  @notice = none
}

// The word that the player is working on, which the map keeps in sight.
pub fn App.focus(self) -> Text {
  if @notice is some(:dug(word)) { word } else { @draft }
}

// Anything but a letter is ignored.
pub fn App.type_char(edit self, char: Char) {
  letter = char.lower_ascii()
  if letter is 'a'..='z' { @set_draft("{@draft}{letter}") }
}

pub fn App.erase_letter(edit self) {
  if not @draft.is_empty() { @set_draft(@draft.first_bytes(@draft.size - 1)) }
}

// Extends the draft to the shortest listed word that isn't dug.
pub fn App.complete_draft(edit self) {
  longer =
    lexicon.starting_with(@draft).filter(word => word != @draft and not @attempt.dug.has(word))
  if longer.min_by(word => word.size) is some(word) { @set_draft(word) }
}

// Digs the draft, or fills it in if it's dug already.
pub fn App.enter_draft(edit self) {
  if @draft.is_empty() { return }
  word = @draft
  notice = @toggle(word) catch refusal { Notice.refused(word, refusal) }
  @set_draft("")
  @notice = notice
}

fn App.toggle(edit self, word: Str) -> Notice {
  if @attempt.dug.has(word) {
    @attempt.fill_in(word)
    :filled_in(word)
  } else {
    @attempt.dig(word)
    :dug(word)
  }
}

pub table Direction | step: Int {
  previous          | -1
  next              | 1
}

// Puts a neighboring channel's word in the draft, going round at the ends.
pub fn App.pick_channel(edit self, direction: Direction) {
  words = @attempt.dug.words
  if words.is_empty() { return }
  channel = match @attempt.dug.find(@draft) {
    some(current) => (current + direction.step).floor_mod(words.size)
    none => if direction is :next { 0 } else { words.size - 1 }
  }

  @set_draft(words[channel])
}

pub fn App.sail(edit self, direction: Direction) {
  neighbor = @number.checked_add(direction.step) else return
  destination = CoastNumber.of(neighbor) else return
  resumed = @set_aside.swap_remove(destination) else Attempt(atlas.coast_at(destination))
  @set_aside[@number] = replace(edit @attempt, resumed)
  @number = destination
  @set_draft("")
}

pub fn App.restart(edit self) {
  @attempt.restart()
  @set_draft("")
}

pub fn App.take_hint(edit self) { @attempt.take_hint() }
