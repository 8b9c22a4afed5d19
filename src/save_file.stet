// The file that holds a voyage. A running game keeps it locked.
import file_changes { PendingFile, SaveOptions }
import file_details
import io
import system
import ./app { App }
import ./voyage { Voyage }

pub type SaveFile {
  // As the player gave it. If it's a link, it's followed anew each time, since it may have changed.
  pub readonly path: Path,
  lock: io.File? = none,
  // The voyage that was last read or saved, or none if a save has failed since.
  holds: Voyage? = none,
  // The bytes that were last read or saved.
  last_contents: List<u8>? = none,
  // The bytes of any saves since then that failed so late that they may be in the file.
  unfinished: List<List<u8>> = [],
}

pub fn SaveFile.new(path: Path) -> SaveFile { SaveFile { path } }

// Locks the file and returns its game, or none if it's missing. Fails if it couldn't be saved.
pub fn SaveFile.load(edit self) -> App? {
  file = try open_locked(@path, shared: false)

  // The wrong file may be huge, so it isn't read without a look at its start.
  if file.read_exact(0, voyage.signature.size) != voyage.signature.bytes {
    fail voyage.Flaw.not_a_logbook
  }

  contents = file.read_all()
  (saved, game) = resume(contents)
  check_replaceable(@path)
  (@lock, @holds, @last_contents) = (file, saved, contents)
  game
}

fn resume(contents: [u8]) -> (Voyage, App) {
  // Nothing that a game wrote is called damaged, whatever its words and coasts were.
  claim every written: Voyage {
    if contents == voyage.encode(written) { succeeds or fails voyage.Flaw.does_not_fit }
  }

  saved = voyage.decode(contents)
  game = App.resume(saved) else fail voyage.Flaw.does_not_fit
  (saved, game)
}

// Fails if this user isn't allowed to put a new file in this one's place. Other trouble, such as a
// full disk, may pass, so it doesn't keep the player out.
fn check_replaceable(path: Path) {
  with_replacement(path, :writable, _ => {}) catch e {
    if e.reason is :denied | :read_only { fail e }
  }
}

// Passes `fill` a new file, which takes the place of the one at `path` only if it's committed.
fn with_replacement(
  path: Path,
  overwrite: system.Overwrite,
  fill: fn(PendingFile) fails io.Error | system.FsError,
) {
  file_details.with_parent(file_details.resolve_link(path), (folder, name) => {
    // Ask first, since the runtime prints a line of its own when a save is denied.
    access =
      FileControl.check_write_access_in(folder.handle, system.raw_name_bytes(name), tests: false)
    if access is :failed(reason) { fail reason }
    file_changes.with_uncommitted_file_in(folder, name, SaveOptions { overwrite }, fill)
  })
}

// Replaces the file in one step, unless this voyage is saved already. Fails with :changed if the
// file holds anything that this game didn't leave there, and with :busy if another game has it.
pub fn SaveFile.save(edit self, take latest: Voyage) {
  if @holds == latest { return }
  @holds = none

  overwrite: system.Overwrite = if @lock_if_unchanged() { :writable } else { :nothing }
  path = @path
  with_replacement(path, overwrite, pending => @publish(pending, voyage.encode(latest)))
  @holds = latest
}

// Like `save`, but it looks at the file, which may have changed since the last save.
pub fn SaveFile.ensure_saved(edit self, take latest: Voyage) {
  // If the file can't be read, trying to save either mends that or finds the reason.
  is_saved = @has_voyage(latest) catch _ { false }
  if is_saved { return }
  @holds = none
  @save(latest)
}

// It doesn't matter who wrote the file. But what a failed save left may not survive a power cut.
fn SaveFile.has_voyage(self, latest: Voyage) -> Bool {
  max_bytes = voyage.encode(latest).size
  contents = if @lock is some(file) and is_named(file, @path) {
    file.read_all(max_bytes)
  } else {
    file_details.open_regular_file(@path).read_all(max_bytes)
  }

  voyage.decode(contents) == latest and not @unfinished.has(contents)
}

// The new file is locked before it gets its name, so that no other game can slip in. That lock ends
// with `pending`, and is shared so that a lasting one can be taken first. It still keeps other
// games out, since they start by asking for an exclusive one.
fn SaveFile.publish(edit self, pending: PendingFile, contents: [u8]) {
  pending.file.write_at(0, contents)
  pending.file.sync()
  if FileControl.flock(pending.file, :shared) is :failed(reason) { fail reason }
  _ = @lock_if_unchanged()  // On a slow disk, the first look was long ago.
  @unfinished.push_unique(contents)
  pending.commit_unsynced()
  @lock = open_locked(@path, shared: true)
  pending.commit()
  (@last_contents, @unfinished) = (contents, [])
}

// Makes sure that the file which now has the name is this game's. Returns false if there's none.
fn SaveFile.lock_if_unchanged(edit self) -> Bool {
  if @lock is some(file) and is_named(file, @path) {
    found = @read_own(file)
    @unfinished.retain(contents => contents == found)
    return true
  }

  opened = open_locked(@path, shared: false) catch e {
    // If a read-only file has taken its place, the change is what the player needs to hear of.
    if e.reason is :denied | :read_only { _ = @read_own(file_details.open_regular_file(@path)) }
    fail e
  }

  replacement = take opened else return false
  _ = @read_own(replacement)
  @lock = replacement
  true
}

// Returns the file's bytes, or fails with :changed unless this game left them there.
fn SaveFile.read_own(self, file: io.File) -> List<u8> {
  if @last_contents is some(contents) and has_contents(file, contents) { return contents }
  for contents in @unfinished {
    if has_contents(file, contents) { return contents }
  }

  fail file.error(:changed)
}

fn has_contents(file: io.File, contents: [u8]) -> Bool {
  file.size() == contents.size and file.read_exact(0, contents.size) == contents
}

// Returns none if the file is missing, and fails with :busy if another game has it.
fn open_locked(path: Path, shared: Bool) -> io.File? {
  file = io.open_to_write(path, create: false) catch io.Error { reason: :missing, .. } {
    return none
  }

  file.lock(0s, shared)

  // A game that saved in the meantime has let go of this file, and holds its replacement.
  if not is_named(file, path) { fail file.error(:busy) }
  file
}

fn is_named(file: io.File, path: Path) -> Bool {
  io.stat(path) is some(named) and named.is_same_file(file.stat())
}
