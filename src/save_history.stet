// What a game knows about its file, from its own reads and saves.
import ./voyage { Voyage }

// Every save begins by making this `unsaved`, and only its success makes it `saved` again.
pub type History =
  // The latest read or save succeeded, so the file had this voyage, in these bytes.
  | saved(voyage: Voyage, contents: List<u8>)
  // `last_good` has the bytes of the last read or save that succeeded, if any has. `unconfirmed`
  // has those of the saves since then that got so far that they may be in the file.
  | unsaved(last_good: List<u8>?, unconfirmed: List<List<u8>>)

pub fn History.new() -> History { :unsaved(none, []) }

pub fn History.is_saved(self, latest: Voyage) -> Bool { self is :saved(kept, _) and kept == latest }

// All that this game may have left in the file, and so may save over.
pub fn History.own_contents(self) -> List<[u8]> {
  var own = List<[u8]>()
  match self {
    :saved(_, contents) => own.push(contents)
    :unsaved(last_good, unconfirmed) => {
      if last_good is some(contents) { own.push(contents) }
      for contents in unconfirmed { own.push(contents) }
    }
  }

  own
}

// Whether these bytes are from a save that failed, and so may not survive a power cut.
pub fn History.is_unconfirmed(self, contents: List<u8>) -> Bool {
  self is :unsaved(_, unconfirmed) and unconfirmed.has(contents)
}

pub fn History.begin_save(edit self) {
  if self is :saved(_, contents) { self = :unsaved(contents, []) }
}

// Call this just before the file is replaced, since a failure may come after that has happened.
pub fn History.add_unconfirmed(edit self, contents: List<u8>) {
  :unsaved(_, unconfirmed) = edit self else panic("no save has begun")
  unconfirmed.push_unique(contents)
}

// The game's own file has `found`, so no other failed save is still in it.
pub fn History.forget_unconfirmed_except(edit self, found: List<u8>) {
  if edit self is :unsaved(_, unconfirmed) { unconfirmed.retain(contents => contents == found) }
}
