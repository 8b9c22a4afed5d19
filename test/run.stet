// Types into the built program, PROGRAM, on a terminal of its own, and checks what it draws.
import exec
import io
import net
import settings
import tasks
import extra/tui
import /src/app { App }
import /src/voyage

const ctrl_q = "\x11"
const ctrl_r = "\x12"
const ctrl_u = "\x15"

// Plays the program's output on `screen`, which is a terminal emulator, until that shows `text`.
fn wait_for(terminal: net.Conn, edit screen: tui.Pane, text: Str) {
  while not screen.frame(0).text().contains(text) {
    output = tasks.limit_waits(10s, () => terminal.next()) catch _ { none }
    _ = screen.push(output else panic("it didn't show {text}, but {screen.frame(0).text()}"))
  }
}

// Runs the program while `session` types into it, and then quits.
fn play<E>(session: fn(net.Conn, edit tui.Pane) fails E) {
  program = settings.text("PROGRAM") else panic("PROGRAM isn't set")
  options = exec.Start {
    input: :terminal,
    output: :terminal,
    rows: 24,
    columns: 80,
    input_permit: exec.any_input(),
  }

  :started(child) = exec.start("{program} --save logbook", options) else panic("it didn't start")
  terminal = Exec.stream(child, :input) else panic("it has no terminal")
  var screen = tui.Pane.new(80, 24, 0)
  session(terminal, edit screen)
  terminal.add(ctrl_q.bytes)

  // Read to the end, since it can't end while the terminal's buffer is full.
  while tasks.limit_waits(10s, () => terminal.next()) is not none {}
  if not exec.wait_for_end(child) is :exited(0) { panic("it didn't end cleanly") }
}

fn crowd_the_first_coast(terminal: net.Conn, edit screen: tui.Pane) {
  wait_for(terminal, edit screen, "Coast 1: Headwaters")

  // The terminal only marks a paste if the program has asked it to. An owl would spoil the win.
  terminal.add(screen.encode_event(:paste("owl "), 0, 0))
  terminal.add("car\rcat\rdog\r".bytes)
  wait_for(terminal, edit screen, "Every village has its share")

  // Far more channels than any coast needs: Tab finds 100 different words.
  terminal.add("b\t\rc\t\rp\t\rs\t\r".repeat(25).bytes)
  terminal.add("zebra\r".bytes)
  wait_for(terminal, edit screen, "zebra 1/6")

  // Ctrl-U has to reach the game, though a terminal usually takes it to erase the line.
  terminal.add("{ctrl_r}{ctrl_u}".bytes)
  wait_for(terminal, edit screen, "Took back the restart.")
  terminal.add("zebra".bytes)
  wait_for(terminal, edit screen, "zebra 1/6")
}

fn save_a_thousand_wins() {
  var game = App(1)
  for number in 1..=1000 {
    game.go_to(number)
    for word in game.attempt.secrets() {
      game.set_draft(word)
      game.enter_draft()
    }
  }

  io.save("logbook", voyage.encode(game.voyage()))
}

// Checks that a step took under a second, and starts timing the next.
fn lap(edit since: MonotonicTime, step: Str) {
  taken = Clock.monotonic() - since
  Console.print("{step} took {taken}")
  if taken >= 1s { panic("{step} was too slow") }
  since = Clock.monotonic()
}

fn main() {
  play(crowd_the_first_coast)
  play((terminal, edit screen) => wait_for(terminal, edit screen, "Headwaters ★★★"))

  save_a_thousand_wins()
  var since = Clock.monotonic()
  play((terminal, edit screen) => {
    wait_for(terminal, edit screen, "Coast 1000:")
    lap(edit since, "starting")
    terminal.add("*".bytes)
    wait_for(terminal, edit screen, "000 stars")
    lap(edit since, "opening the logbook")
    terminal.add("*abcdefghijklmnopqrst".bytes)
    wait_for(terminal, edit screen, "> abcdefghijklmnopqrst")
    lap(edit since, "typing 20 letters")
    terminal.add("{ctrl_r}{ctrl_u}".bytes)
    wait_for(terminal, edit screen, "Took back the restart.")
    lap(edit since, "taking back a restart")
    io.remove("logbook")
  })

  lap(edit since, "writing a removed file again")
  if voyage.decode(io.read("logbook")).records.size != 1000 { panic("the voyage was lost") }
}
