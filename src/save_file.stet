// The file that holds a voyage. A running game keeps it locked.
import file_changes { PendingFile, SaveOptions }
import file_details
import io
import ./app { App }
import ./voyage { Voyage }

pub type SaveFile {
  path: Path,
  lock: io.File? = none,
  // What the file is known to hold. After a failed save, that may be the old voyage or the new.
  holds: Voyage? = none,
}

pub fn SaveFile.new(path: Path) -> SaveFile {
  // If the player's file is a link, a save replaces what that leads to.
  SaveFile { path: file_details.resolve_link(path) }
}

// Locks the file and returns its game, or none if it's missing.
pub fn SaveFile.load(edit self) -> App? {
  file = try open_locked(@path, shared: false)

  // The wrong file may be huge, so it isn't read without a look at its start.
  if file.read_exact(0, voyage.signature.size) != voyage.signature.bytes {
    fail voyage.Flaw.not_a_logbook
  }

  saved = voyage.decode(file.read_all())
  game = App.resume(saved) else fail voyage.Flaw.damaged
  (@lock, @holds) = (file, saved)
  game
}

// Replaces the file in one step, unless it holds this voyage already.
pub fn SaveFile.save(edit self, take latest: Voyage) {
  if @holds == latest { return }
  @holds = none

  // If the file was moved or removed during play, another game may have its name by now.
  var exists = @lock is some(file) and is_named(file, @path)
  if not exists {
    other = open_locked(@path, shared: false)
    exists = other is not none
    if exists { @lock = other }
  }

  options = SaveOptions { overwrite: if exists { :writable } else { :nothing } }
  path = @path
  file_details.with_parent(path, (folder, name) => {
    file_changes.with_uncommitted_file_in(folder, name, options, pending => {
      @publish(pending, voyage.encode(latest))
    })
  })

  @holds = latest
}

// The new file is locked before it gets its name, so that no other game can slip in. That lock ends
// with `pending`, and is shared so that a lasting one can be taken first. It still keeps other
// games out, since they start by asking for an exclusive one.
fn SaveFile.publish(edit self, pending: PendingFile, contents: [u8]) {
  pending.file.write_at(0, contents)
  pending.file.sync()
  if FileControl.flock(pending.file, :shared) is :failed(reason) { fail reason }
  pending.commit_unsynced()
  @lock = open_locked(@path, shared: true)
  pending.commit()
}

// Returns none if the file is missing, and fails with :busy if another game has it.
fn open_locked(path: Path, shared: Bool) -> io.File? {
  file = io.open_to_write(path, create: false) catch io.Error { reason: :missing, .. } {
    return none
  }

  file.lock(0s, shared)

  // A game that saved in the meantime has let go of this file, and holds its replacement.
  if not is_named(file, path) { fail file.error(:busy) }
  file
}

fn is_named(file: io.File, path: Path) -> Bool {
  io.stat(path) is some(named) and named.is_same_file(file.stat())
}
