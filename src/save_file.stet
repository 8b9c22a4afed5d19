// The file that holds a voyage. A running game keeps it locked.
import file_changes { PendingFile, SaveOptions }
import file_details
import io
import system
import ./app { App }
import ./save_history { History }
import ./voyage { Voyage }

pub type SaveFile {
  // As the player gave it. If it's a link, it's followed anew each time, since it may have changed.
  pub readonly path: Path,
  // The file that this game has locked. Another program may have taken its name away since.
  lock: io.File? = none,
  history: History = History(),
}

pub fn SaveFile.new(path: Path) -> SaveFile { SaveFile { path } }

// Locks the file and returns its game, or none if it's missing. Fails if it couldn't be saved.
pub fn SaveFile.load(edit self) -> App? {
  file = try open_locked(@path, shared: false)

  // The wrong file may be huge, so it isn't read without a look at its start.
  if file.read_exact(0, voyage.signature.size) != voyage.signature.bytes {
    fail voyage.Flaw.not_a_logbook
  }

  contents = file.read_all()
  (saved, game) = resume(contents)
  check_replaceable(@path)
  (@lock, @history) = (file, :saved(saved, contents))
  game
}

fn resume(contents: [u8]) -> (Voyage, App) {
  // Nothing that a game wrote is called damaged, whatever its words and coasts were.
  claim every written: Voyage {
    if contents == voyage.encode(written) { succeeds or fails voyage.Flaw.does_not_fit }
  }

  saved = voyage.decode(contents)
  game = App.resume(saved) else fail voyage.Flaw.does_not_fit
  (saved, game)
}

// Fails if this user isn't allowed to put a new file in this one's place. Other trouble, such as a
// full disk, may pass, so it doesn't keep the player out.
fn check_replaceable(path: Path) {
  with_replacement(path, :writable, _ => {}) catch e {
    if e.reason is :denied | :read_only { fail e }
  }
}

// Writes this voyage, unless it's the one that was just read or saved. That takes no look at the
// file, so it's cheap enough for every key.
pub fn SaveFile.save(edit self, take latest: Voyage) {
  if not @history.is_saved(latest) { @write(latest) }
}

// Writes this voyage, unless a look at the file shows that it's there.
pub fn SaveFile.ensure_saved(edit self, take latest: Voyage) {
  // If the file can't be read, trying to write it either mends that or finds the reason.
  is_saved = @has_voyage(latest) catch _ { false }
  if not is_saved { @write(latest) }
}

// It doesn't matter who wrote the file. But what a failed save left may not survive a power cut.
fn SaveFile.has_voyage(self, latest: Voyage) -> Bool {
  max_bytes = voyage.encode(latest).size
  contents = if @lock is some(file) and is_named(file, @path) {
    file.read_all(max_bytes)
  } else {
    file_details.open_regular_file(@path).read_all(max_bytes)
  }

  voyage.decode(contents) == latest and not @history.is_unconfirmed(contents)
}

// Replaces the file in one step. Fails with :changed if it holds anything that this game didn't
// leave there, with :busy if another game has it, and with :exists if a missing one has just
// appeared.
fn SaveFile.write(edit self, take latest: Voyage) {
  @history.begin_save()
  found = @look()
  overwrite: system.Overwrite = if found is :missing { :nothing } else { :writable }
  @take_possession(found)

  path = @path
  contents = with_replacement(path, overwrite, pending => @publish(pending, latest))
  @history = :saved(latest, contents)
}

// Puts the voyage in the new file, gives that the old one's name, and returns its bytes.
//
// The new file is locked before it gets its name, so that no other game can slip in. That lock ends
// with `pending`, and is shared so that a lasting one can be taken first. It still keeps other
// games out, since they start by asking for an exclusive one.
fn SaveFile.publish(edit self, pending: PendingFile, latest: Voyage) -> List<u8> {
  contents = voyage.encode(latest)
  pending.file.write_at(0, contents)
  pending.file.sync()
  if FileControl.flock(pending.file, :shared) is :failed(reason) { fail reason }
  @take_possession(@look())  // On a slow disk, the first look was long ago.
  @history.add_unconfirmed(contents)
  pending.commit_unsynced()
  @lock = open_locked(@path, shared: true)
  pending.commit()
  contents
}

// What has the file's name now.
type Finding =
  | missing
  // The file that this game has locked, with bytes that it left there.
  | held(contents: List<u8>)
  // Another file with such bytes. It's locked for as long as it's kept open.
  | exact_copy(io.File)
  // A file with any other bytes.
  | changed

// Fails with :busy if another game has the file.
fn SaveFile.look(self) -> Finding {
  if @lock is some(file) and is_named(file, @path) {
    return :held(@own_contents_in(file) else return :changed)
  }

  opened = open_locked(@path, shared: false) catch e {
    // If a read-only file has taken its place, the change is what the player needs to hear of.
    is_read_only = e.reason is :denied | :read_only
    if is_read_only and @own_contents_in(file_details.open_regular_file(@path)) is none {
      return :changed
    }

    fail e
  }

  other = take opened else return :missing
  if @own_contents_in(other) is none { :changed } else { :exact_copy(other) }
}

// Makes what was found this game's to replace, or fails with :changed.
fn SaveFile.take_possession(edit self, take found: Finding) {
  match take found {
    :missing => {}
    :held(contents) => @history.forget_unconfirmed_except(contents)
    :exact_copy(file) => @lock = file
    :changed => fail io.error(@path, :changed)
  }
}

// Returns the file's bytes if this game left them there.
fn SaveFile.own_contents_in(self, file: io.File) -> List<u8>? {
  for contents in @history.own_contents() {
    if has_contents(file, contents) { return copy contents }
  }

  none
}

fn has_contents(file: io.File, contents: [u8]) -> Bool {
  file.size() == contents.size and file.read_exact(0, contents.size) == contents
}

// Passes `fill` a new file, which takes the place of the one at `path` only if it's committed.
fn with_replacement<T: Owned>(
  path: Path,
  overwrite: system.Overwrite,
  fill: fn(PendingFile) -> T fails io.Error | system.FsError,
) -> T {
  file_details.with_parent(file_details.resolve_link(path), (folder, name) => {
    // Ask first, since the runtime prints a line of its own when a save is denied.
    access =
      FileControl.check_write_access_in(folder.handle, system.raw_name_bytes(name), tests: false)
    if access is :failed(reason) { fail reason }
    file_changes.with_uncommitted_file_in(folder, name, SaveOptions { overwrite }, fill)
  })
}

// Returns none if the file is missing, and fails with :busy if another game has it.
fn open_locked(path: Path, shared: Bool) -> io.File? {
  file = io.open_to_write(path, create: false) catch io.Error { reason: :missing, .. } {
    return none
  }

  file.lock(0s, shared)

  // A game that saved in the meantime has let go of this file, and holds its replacement.
  if not is_named(file, path) { fail file.error(:busy) }
  file
}

fn is_named(file: io.File, path: Path) -> Bool {
  io.stat(path) is some(named) and named.is_same_file(file.stat())
}
