// What a closed terminal, SIGHUP, SIGTERM and SIGINT do to a dance and to its save. The dance is on
// door 6, and ends at 28.75 s.
import sockets
import unix { SignalKind }
import server/scenarios { HostProcess, read_file, set_disk_fault, write_file }
import ./main
import ./test_helpers/machine {
  dance_almost_to_the_end, expect_next_start, get_stuck_in_save, hurry, machine_settings,
  on_machine, play, saved_at, screen, start_game,
}

const five_doors = `{"bests":[0,0,0,0,0],"crc32":3126165921}`

table Stop        | signal: SignalKind {
  closed_terminal | :hup
  sighup          | :hup
  sigterm         | :term
  sigint          | :int
}

fn send(game: HostProcess, stop: Stop) {
  if stop is :closed_terminal { game.close_input() }
  game.signal(stop.signal)
}

fn on_door_6(scene: fn(HostProcess)) {
  run_as_written()
  on_machine(() => {
    write_file(saved_at, five_doors)
    scene(start_game())
  })
}

// Hits the first beat, and plays on until this long after the end of the dance.
fn dance_past_the_end(game: HostProcess, time: Duration) {
  dance_almost_to_the_end(game, 6)
  play(game, "", 100ms + time)
}

// Another game, which is busy with the book until it's killed.
fn start_stuck_game() -> HostProcess {
  stuck = start_game()
  get_stuck_in_save(stuck, 6)
  stuck
}

fn expect_end_by(game: HostProcess, stop: Stop, time: Duration) {
  expect game.wait_for_exit(time) == Int(stop.signal.exit_code())
  expect game.terminal_output().contains("\x1b[?1049l")  // It has left the full screen.
}

fn expect_saved() {
  expect_next_start(7, ["0", "0", "0", "0", "0", "600", "-", "600"])
}

test "a save that's waiting for another game is finished before the game ends" with scenarios {
  stop = each(Stop.all)
  on_door_6(game => {
    other = start_stuck_game()
    dance_past_the_end(game, 500ms)
    send(game, stop)
    play(other, "", 300ms)
    other.signal(:kill)
    expect_end_by(game, stop, 500ms)
    expect_saved()
  })
}

test "so is a save on a slow disk" with scenarios {
  on_door_6(game => {
    set_disk_fault(:slow(800ms))
    dance_past_the_end(game, 250ms)
    send(game, :sigterm)
    expect_end_by(game, :sigterm, 5s)
    expect_saved()
  })
}

test "a signal ends the game after the save, even if Q was typed first" with scenarios {
  on_door_6(game => {
    other = start_stuck_game()
    dance_past_the_end(game, 300ms)
    play(game, "q", 200ms)
    send(game, :sigterm)
    play(other, "", 300ms)
    other.signal(:kill)
    expect_end_by(game, :sigterm, 500ms)
    expect_saved()
  })
}

// The simulated machine can't start a process with a signal ignored, as nohup does. So this drops
// SIGHUP around main, and leaves it out of what main catches, as the real `Signals.catch` would.
fn main_ignoring_sighup() -> u8 {
  sockets.ignore_signals([:hup], () => with Signals = WithoutSighup {} { main.main() })
}

data WithoutSighup {}

WithoutSighup is Signals {
  forward open_queue, release, received, exit_with_signal

  fn catch(self, these: [SignalKind], mutes: Bool, ms: Int) -> Signals.catch {
    Signals.catch(these.filter(signal => signal is not :hup), mutes, ms)
  }
}

test "a game that was started with SIGHUP ignored carries on after one in its save" with scenarios {
  run_as_written()
  scenarios.run(main_ignoring_sighup, autostart: false, settings: machine_settings, () => {
    write_file(saved_at, five_doors)
    (game, other) = (start_game(), start_stuck_game())
    dance_past_the_end(game, 500ms)
    send(game, :sighup)
    play(other, "", 300ms)
    other.signal(:kill)
    play(game, "", 1s)
    expect screen(game).contains("timing 100 × 6 mugs = 600") and screen(game).contains("New best!")
    expect_saved()
    expect game.exit_code() is none
    play(game, "q")
    expect game.exit_code() == 0
  })
}

test "if the other game never lets go, this one still ends, and leaves the book" with scenarios {
  stop = each(Stop.all)
  on_door_6(game => {
    _ = start_stuck_game()
    dance_past_the_end(game, 500ms)
    send(game, stop)
    expect_end_by(game, stop, 2s - 1ms)
    expect read_file(saved_at) == five_doors
  })
}

test "a signal during a dance leaves no trace" with scenarios {
  (stop, at) = (each(Stop.all), each(20s, 28740ms))
  on_door_6(game => {
    play(game, " ", 3s)
    play(game, "d")
    hurry(game, at - 3020ms)
    send(game, stop)
    expect_end_by(game, stop, 100ms)
    expect read_file(saved_at) == five_doors
  })
}

// The other game lets go well before the save would give up on it, or never.
type Rival = nobody | lets_go | never_lets_go
type SyncSeconds = Int where 1 <= it <= 30
type Trouble { sync_seconds: SyncSeconds, rival: Rival, is_damaged: Bool }

// The book's text and the game's exit code, if the player leaves this long after the dance.
fn outcome_of(trouble: Trouble, time: Duration, leave: fn(HostProcess)) -> (Text?, Int?) {
  var outcome: (Text?, Int?) = (none, none)
  on_door_6(game => {
    other = if trouble.rival is :nobody { none } else { some(start_stuck_game()) }
    if trouble.is_damaged { write_file(saved_at, "hello") }
    set_disk_fault(:slow(1s * trouble.sync_seconds), optional: true)
    dance_past_the_end(game, time)
    leave(game)
    play(game, "", 100ms)
    if other is some(stuck) and trouble.rival is :lets_go { stuck.signal(:kill) }
    exit_code = game.wait_for_exit(5m)
    outcome = (read_file(saved_at), exit_code)
  })

  outcome
}

type LateMs = Int where 30 <= it <= 1000
type Repeats = Int where 1 <= it <= 2

test "however the game is stopped in a save, the book is as it would be after Q" (
  trouble: Trouble,
  late_ms: LateMs,
  stop: Stop,
  repeats: Repeats,
  types_first: Bool,
) with scenarios {
  time = Duration.from_ms(late_ms)
  (after_q, _) = outcome_of(trouble, time, game => game.type_text("q"))
  (after_stop, exit_code) = outcome_of(trouble, time, game => {
    if types_first { game.type_text("\r d") }
    for _ in 0..repeats {
      send(game, stop)
      play(game, "", 250ms)
    }
  })

  expect after_stop == after_q and exit_code == Int(stop.signal.exit_code())
}
