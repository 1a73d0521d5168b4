// Runs the real main as a process on a simulated machine, which has a disk, signals and room for
// several games at once. A test that uses these helpers says `with scenarios`.
import tasks
import server/scenarios { HostProcess, start_command }
import ../level { Level }
import ../main
import ./screens { listed, text_after }

pub const machine_settings = ["XDG_STATE_HOME=/state"]
pub const saved_at = "/state/dancing-on-the-door/harvest-book.json"
pub const warning = "Scores aren't being saved"

pub fn on_machine(scene: fn()) {
  scenarios.run(main.main, autostart: false, settings: machine_settings, () => scene())
}

pub fn start_game() -> HostProcess {
  game = start_command("", has_terminal: true)
  play(game, "", 1s)
  game
}

pub fn play(game: HostProcess, keys: Str, then_wait: Duration = 20ms) {
  game.type_text(keys)
  _ = tasks.sleep(then_wait)
}

pub fn stop_for(game: HostProcess, time: Duration, typed_meanwhile: Str = "") {
  game.signal(:stop)
  play(game, "", time / 2)
  play(game, typed_meanwhile, time / 2)
  game.signal(:cont)
}

// Lets time pass in stops that are too short to be hold-ups, which takes far fewer frames.
pub fn hurry(game: HostProcess, time: Duration) {
  var left = time
  while left > 500ms {
    stop_for(game, 450ms)
    play(game, "", 1ms)
    left -= 451ms
  }

  play(game, "", left)
}

// Presses these keys at 3.0 s, 3.6 s and so on, and lets the tune end.
pub fn dance(game: HostProcess, keys: Str) {
  play(game, " ")
  hurry(game, 2980ms)
  for key in keys.chars { play(game, "{key}", 600ms) }
  hurry(game, 50s)
}

// Hits the first beat, for 600, and plays on until the tune has 100 ms to go.
pub fn dance_almost_to_the_end(game: HostProcess, door: Int) {
  play(game, " ", 3s)
  play(game, "d")
  hurry(game, Level { number: door }.tune().length + 50ms - 3020ms)
}

// Dances, and stops the game partway through its save, so that it stays busy with the book.
pub fn get_stuck_in_save(game: HostProcess, door: Int) {
  dance_almost_to_the_end(game, door)
  while not is_saving() { play(game, "", 200us) }
  game.signal(:stop)
}

// A save has a second file beside the book, which is also its lock.
fn is_saving() -> Bool { scenarios.main_host().edit_disk(disk => disk.files.size > 1) }

pub fn screen(game: HostProcess) -> Text { text_after(game.terminal_output()) }

// The best of each open door, and then the total.
pub fn bests_shown(game: HostProcess) -> List<Text> {
  play(game, "b")
  rows = listed(screen(game))
  play(game, "b")
  rows.map(row => row.cut_last(' ').1 else panic("a row has several words"))
}

pub fn expect_next_start(door: Int, bests: [Text]) {
  game = start_game()
  welcome = screen(game)
  expect welcome.starts_with(" Door {door}: ") and welcome.contains("Space start")
  expect not welcome.contains(warning) and bests_shown(game) == bests
  play(game, "q")
}
