// Typing, erasing, finishing and picking the word that's to be entered.
part of app

pub fn App.set_draft(edit self, take draft: Text) {
  @focus = draft
  @draft = draft
  @notice = none
}

// Anything but a letter is ignored.
pub fn App.type_char(edit self, char: Char) {
  claim if char is 'a'..='z' | 'A'..='Z' {
    @draft == "{old @draft}{char.lower_ascii()}"
  } else {
    identical(self, old self)
  }

  letter = char.lower_ascii()
  if letter is 'a'..='z' { @set_draft("{@draft}{letter}") }
}

pub fn App.erase_letter(edit self) {
  if not @draft.is_empty() { @set_draft(@draft.first_bytes(@draft.size - 1)) }
}

// Extends the draft to the shortest listed word that isn't dug.
pub fn App.complete_draft(edit self) {
  longer =
    lexicon.starting_with(@draft).filter(word => word != @draft and not @attempt.dug.has(word))
  if longer.min_by(word => word.size) is some(word) { @set_draft(word) }
}

// Puts a neighboring channel's word in the draft, going round at the ends.
pub fn App.pick_channel(edit self, direction: Direction) {
  claim @has_picked(old self, direction)

  words = @attempt.dug.words
  if words.is_empty() { return }
  channel = match @attempt.dug.find(@draft) {
    some(current) => (current + direction.step).floor_mod(words.size)
    none => if direction is :next { 0 } else { words.size - 1 }
  }

  @set_draft(words[channel])
}

// The rest of this file is for the claims, and never runs.

// Whether the draft has moved from `before`'s channel to the one beside it. From the last channel
// in that direction, or from no channel, it goes to the first.
pub spec fn App.has_picked(self, before: App, direction: Direction) -> Bool {
  dug = before.attempt.dug.words
  words = if direction is :next { dug } else { dug.reversed() }
  if words.is_empty() { return @draft == before.draft }
  if words.find_where(word => word == before.draft) is some(at) and at + 1 < words.size {
    @draft == words[at + 1]
  } else {
    @draft == words[0]
  }
}
