// Types into the built program, PROGRAM, on a terminal of its own, and checks what it draws.
import crc
import exec
import io
import json
import net
import settings
import tasks
import extra/tui

// Plays the program's output on `screen`, which is a terminal emulator, until that shows `text`.
fn wait_for(terminal: net.Conn, edit screen: tui.Pane, text: Str) {
  while not screen.frame(0).text().contains(text) {
    output = tasks.limit_waits(10s, () => terminal.next()) catch _ { none }
    _ = screen.push(output else panic("it didn't show {text}, but {screen.frame(0).text()}"))
  }
}

// Starts the command on a terminal, plays on that, and then quits.
fn on_terminal<E>(command: exec.Command, play: fn(net.Conn) fails E) {
  options = exec.Start {
    input: :terminal,
    output: :terminal,
    error: :terminal,
    rows: 24,
    columns: 80,
    // This keeps the game away from the real book of whoever runs the tests.
    settings: [exec.EnvVar { name: "XDG_STATE_HOME", value: "state" }],
    input_permit: exec.any_input(),
  }

  :started(child) = exec.start(command, options) else panic("it didn't start")
  terminal = Exec.stream(child, :input) else panic("it has no terminal")
  play(terminal)
  terminal.add("q".bytes)

  // Read to the end, since it can't end while the terminal's buffer is full.
  while tasks.limit_waits(10s, () => terminal.next()) is not none {}
  if not exec.wait_for_end(child) is :exited(0) { panic("it didn't end cleanly") }
}

fn spill_a_mug_and_miss_a_beat(terminal: net.Conn) {
  var screen = tui.Pane.new(80, 24, 0)
  wait_for(terminal, edit screen, "Space start")
  terminal.add(" ".bytes)
  wait_for(terminal, edit screen, "D heel")
  terminal.add("ddddddd".bytes)
  wait_for(terminal, edit screen, "× 5 mugs")

  // The beats only arrive if the real clock moves the lane along.
  wait_for(terminal, edit screen, "Missed")
}

// Ctrl-Z stops a program only under a shell that has job control. This one resumes it at Enter.
const as_a_job = `set -m; "$PROGRAM"; echo suspended; read line; fg`

fn suspend_and_resume(terminal: net.Conn) {
  var screen = tui.Pane.new(80, 24, 0)
  wait_for(terminal, edit screen, "Space start")
  terminal.add(" \x1a".bytes)
  wait_for(terminal, edit screen, "suspended")

  // Three flags of the bunting would fade in this time, if it counted.
  _ = tasks.sleep(5s)
  terminal.add("\n".bytes)
  wait_for(terminal, edit screen, "Paused")
  if screen.frame(0).text().count("▽") >= 3 { panic("the tune played on while it was suspended") }

  // Keys are dropped for the first quarter of a second.
  _ = tasks.sleep(1s)
  terminal.add(" ".bytes)
  wait_for(terminal, edit screen, "D heel")

  // "Missed" can't show again until the real clock has played the run-up out.
  wait_for(terminal, edit screen, "Missed")
  terminal.add("  ".bytes)
  wait_for(terminal, edit screen, "Get ready")
  wait_for(terminal, edit screen, "Missed")
}

const book_path = "state/dancing-on-the-door/harvest-book.json"

// This is over a month of dancing without a rest. The next door has the shortest tune.
fn write_long_book() {
  bests = json.encode(List.filled(99_995, 30_000))
  io.make_folders("state/dancing-on-the-door")
  io.save(book_path, `{"bests":` + "{bests}," + `"crc32":` + "{crc.crc32(0, bests)}" + `}`)
}

fn finish_a_door(terminal: net.Conn) {
  var screen = tui.Pane.new(80, 24, 0)
  wait_for(terminal, edit screen, "Door 99996:")
  terminal.add(" ".bytes)
  wait_for(terminal, edit screen, "Best 0")
}

fn read_the_book(terminal: net.Conn) {
  var screen = tui.Pane.new(80, 24, 0)
  wait_for(terminal, edit screen, "Door 99997:")
  terminal.add("b".bytes)
  wait_for(terminal, edit screen, "2,999,850,000")
}

const with_a_linked_folder =
  `mv state/* elsewhere; ln -s ../elsewhere state/dancing-on-the-door; "$PROGRAM"`

// It's the limits in package.stet that refuse this link, so a fake disk can't show it.
const with_a_linked_book =
  `mv state/*/*.json book.json; ln -s "$PWD/book.json" elsewhere/harvest-book.json; "$PROGRAM"`

// Nobody will ever write to this pipe, so a read of it wouldn't end.
const with_a_pipe_for_a_book =
  `cd state/*; rm *.json; mkfifo harvest-book.json; cd ../..; "$PROGRAM"`

fn see_the_warning(terminal: net.Conn) {
  var screen = tui.Pane.new(80, 24, 0)
  wait_for(terminal, edit screen, "Scores aren't being saved")
}

fn main() {
  program = settings.program("PROGRAM") else panic("PROGRAM isn't set")
  on_terminal(program, terminal => spill_a_mug_and_miss_a_beat(terminal))
  on_terminal(exec.any_shell("sh", as_a_job), terminal => suspend_and_resume(terminal))

  write_long_book()
  on_terminal(program, terminal => finish_a_door(terminal))
  on_terminal(program, terminal => read_the_book(terminal))
  on_terminal(exec.any_shell("sh", with_a_linked_folder), terminal => read_the_book(terminal))
  on_terminal(exec.any_shell("sh", with_a_linked_book), terminal => see_the_warning(terminal))
  on_terminal(exec.any_shell("sh", with_a_pipe_for_a_book), terminal => see_the_warning(terminal))
}
