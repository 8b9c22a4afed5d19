// A plain model of two games that share the file "log" with other programs. The games only sail, so
// a coast's number stands for a whole voyage.
import random
import server/scenarios { HostProcess, read_file_bytes, remove_file, set_disk_fault }
import /src/atlas { CoastNumber }
import /src/voyage
import /src/tests/helpers/disk { overwrite_log, voyage_at }
import /src/tests/helpers/keyboard { right }
import /src/tests/helpers/machine {
  Exit, changed, expect_refused, in_use, on_machine, quit, quit_unsaved, screen_of, start,
}

type Seat = first | second
type Contents = hello | logbook(coast: CoastNumber)

type Voyager { process: HostProcess, coast: CoastNumber, own: Contents, is_unsaved: Bool = false }

type Model { file: Contents? = none, holder: Seat? = none, games: Map<Seat, Voyager> = Map() }

fn Contents.encoded(self) -> List<u8> {
  match self {
    :hello => copy "hello".bytes
    :logbook(current) => voyage.encode(voyage_at(current))
  }
}

// Starts this seat's game if it isn't running. Returns false if it's refused.
fn Model.embark(edit self, seat: Seat) -> Bool {
  if @games.has(seat) { return true }
  found = @file else Contents.logbook(1)
  if @holder is none and found is :logbook(coast) {
    @games[seat] = Voyager { process: start("--save log", "Coast {coast}:"), coast, own: found }
    (@file, @holder) = (found, seat)
    return true
  }

  expect_refused("log", if @holder is none { "it isn't a logbook" } else { in_use })
  false
}

// Why this seat's game mustn't save, or none if it may.
fn Model.obstacle(self, seat: Seat) -> Text? {
  if @holder is not none and @holder != seat { return in_use }
  if @file is none or @file == @games.get(seat)?.own { none } else { changed }
}

fn Model.save(edit self, seat: Seat, is_disk_full: Bool) {
  may_save = @obstacle(seat) is none
  if may_save and @file is not none { @holder = seat }
  edit game = @games.get(seat) else panic("it isn't running")
  game.is_unsaved = is_disk_full or not may_save
  if game.is_unsaved { return }
  game.own = :logbook(game.coast)
  (@file, @holder) = (game.own, seat)
}

fn Model.press(edit self, seat: Seat, key: Str, is_disk_full: Bool) {
  if not @embark(seat) { return }
  edit game = @games.get(seat) else panic("it has just embarked")
  set_disk_fault(if is_disk_full { :full } else { :ok }, optional: true)
  game.process.type_text(key)
  scenarios.wait(150ms)
  set_disk_fault(:ok)
  if key == right { game.coast += 1 }
  if key == right or game.is_unsaved { @save(seat, is_disk_full) }
}

fn Model.leave(edit self, seat: Seat, exit: Exit, is_disk_full: Bool) {
  game = @games.get(seat) else return
  if @file != :logbook(game.coast) { @save(seat, is_disk_full) }
  set_disk_fault(if is_disk_full { :full } else { :ok }, optional: true)
  if @file == :logbook(game.coast) {
    quit(game.process, exit)
  } else {
    quit_unsaved(game.process, exit, "log", @obstacle(seat) else "the disk is full")
  }

  set_disk_fault(:ok)
  if @holder == seat { @holder = none }
  _ = @games.swap_remove(seat)
}

fn Model.remove(edit self) {
  remove_file("log")
  (@file, @holder) = (none, none)
}

fn Model.overwrite(edit self, contents: Contents, is_in_place: Bool) {
  overwrite_log(contents.encoded(), is_in_place)
  @file = contents
  if not is_in_place { @holder = none }
}

fn Model.take_random_step(edit self, edit rng: random.Rng) {
  seat = Seat.all[rng.below(2)]
  is_disk_full = rng.below(3) == 0
  is_in_place = rng.below(2) == 0
  match rng.below(12) {
    0..=3 => @press(seat, right, is_disk_full)
    4 => @press(seat, "x", is_disk_full: false)
    5 | 6 => @leave(seat, Exit.all[rng.below(Exit.all.size)], is_disk_full)
    7 => @remove()
    8 => @overwrite(:hello, is_in_place)
    9 => @overwrite(:logbook(1 + rng.below(3)), is_in_place)
    else => if @games.get(seat) is some(game) { @overwrite(game.own, is_in_place) }
  }
}

test "whoever changes the file, the games do as a plain model does" with scenarios {
  set_time_limit(120s)
  on_machine(() => {
    var model = Model {}, rng = random.new(each(0..8))
    for _ in 0..100 {
      model.take_random_step(edit rng)
      expect read_file_bytes("log") == model.file?.encoded()
      for _, game in model.games {
        screen = screen_of(game.process)
        expect screen.contains("Coast {game.coast}:")
        expect screen.contains("Not saved") == game.is_unsaved
      }
    }
  })
}
