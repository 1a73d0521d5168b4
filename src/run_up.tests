// Run-ups as the player sees them. Door 1 begins with a heel at 3.0 s, a toe at 3.6 s and a heel
// at 4.2 s.
import server/scenarios
import ./test_helpers/machine { expect_next_start, hurry, on_machine, play, screen, start_game }
import ./test_helpers/screens { beat_at_mark, is_mark_lit }
import ./test_helpers/session { Game }

fn is_getting_ready(edit game: Game) -> Bool { game.screen().contains("Get ready") }

// Hits the first two beats, and plays on to 3.9 s.
fn after_two_beats() -> Game {
  var game = Game()
  game.play(" ", 3s)
  game.play("d", 600ms)
  game.play("f", 300ms)
  game
}

fn expect_result(edit game: Game, sum: Str, breakdown: Str) {
  game.play("", 1m)
  expect game.screen().lines()[3..5].map(line => line.trim()) == [sum, breakdown]
}

fn expect_three_perfect(edit game: Game) {
  expect_result(
    edit game,
    "timing 300 × 6 mugs = 1,800",
    "3 perfect, 0 good, 0 ragged, 64 missed, 0 stray",
  )
  expect game.app.bookkeeping.book.bests == [1800]
}

// Carries on from a pause at 3.9 s, watches the run-up, hits the third beat and lets the tune end.
fn expect_whole_run_up(edit game: Game) {
  expect game.screen().contains("Paused") and not is_getting_ready(edit game)
  bunting = game.screen().lines()[1]
  game.play(" ", 100ms)
  expect is_getting_ready(edit game) and game.screen().lines()[1] == bunting
  game.play("", 1s)
  expect beat_at_mark(game.frame(), :heel) == "faint [D]"
  game.play("", 600ms)
  expect beat_at_mark(game.frame(), :toe) == "faint (F)"
  game.play("", 200ms)
  expect is_getting_ready(edit game)
  game.play("", 200ms)
  expect not is_getting_ready(edit game)
  game.play("", 200ms)
  game.play("d")
  expect_three_perfect(edit game)
}

type Cause = space | stop | ctrl_z | small_window

fn pause(edit game: Game, cause: Cause) {
  match cause {
    :space => game.play(" ")
    :stop => game.stop_for(60s)
    :ctrl_z => game.play("\x1a")
    :small_window => {
      game.resize((79, 24))
      game.play("", 20ms)
      game.resize((80, 24))
    }
  }

  game.play("", 1s)
}

test "every kind of pause gets a run-up of two seconds" {
  var game = after_two_beats()
  pause(edit game, each(Cause.all))
  expect_whole_run_up(edit game)
}

test "a run-up that's paused or held up begins afresh, however often" {
  cause = each(Cause.all)
  var game = after_two_beats()
  pause(edit game, :space)
  for _ in 0..5 {
    game.play(" ", 500ms)
    pause(edit game, cause)
  }

  expect_whole_run_up(edit game)
}

test "a pause in a run-up says so, and leaves a faint beat where it is" {
  var game = Game()
  game.play(" ", 3s)
  game.play("d", 900ms)
  game.play("  ", 1100ms)
  game.play(" ", each(0s, 1m))
  expect game.screen().contains("Paused") and not is_getting_ready(edit game)
  expect beat_at_mark(game.frame(), :heel) == "faint [D]"
}

test "tapping along lights the mark, and changes neither the score nor the mugs" {
  var game = after_two_beats(), untapped = after_two_beats()
  mugs = game.app.attempt.dance.mugs
  game.play("  ", 200ms)
  for _ in 0..10 { game.play("d", 50ms) }
  game.play("", 400ms)
  game.play("d")
  expect is_mark_lit(game.frame(), :heel) and not game.screen().contains("°o°")
  game.play("", 600ms)
  game.play("f", 280ms)
  expect game.app.attempt.dance.mugs == mugs and game.screen().contains("timing 200 × 6 mugs")
  game.play("", 320ms)
  game.play("d")
  expect_three_perfect(edit game)

  pause(edit untapped, :space)
  expect_whole_run_up(edit untapped)
  expect game.app.attempt.dance.mugs == untapped.app.attempt.dance.mugs
}

test "a run-up gives no second try at a missed beat" {
  var game = Game()
  game.play(" ", 3900ms)
  game.play("  ", 1100ms)
  for key in ["d", "f", "d"] { game.play(key, 600ms) }
  expect_result(
    edit game,
    "timing 100 × 6 mugs = 600",
    "1 perfect, 0 good, 0 ragged, 66 missed, 0 stray",
  )
}

test "a run-up near the start is shorter, and a stray after it counts" {
  var game = Game()
  mugs = game.app.attempt.dance.mugs
  game.play(" ", 1s)
  game.play("  ", 500ms)
  game.play("d", 480ms)
  expect is_getting_ready(edit game) and game.app.attempt.dance.mugs == mugs
  game.play("", 20ms)
  expect not is_getting_ready(edit game)
  game.play("", 500ms)
  game.play("d", 1500ms)
  expect game.app.attempt.dance.mugs != mugs
  game.play("d")
  expect_result(
    edit game,
    "timing 100 × 6 mugs = 600",
    "1 perfect, 0 good, 0 ragged, 66 missed, 1 stray",
  )
}

test "the dancer can shift in a run-up, B does nothing, and R leaves no run-up behind" {
  var game = after_two_beats()
  game.play("  ", 500ms)
  expect game.screen().lines()[12].contains("<O>")
  game.play("jb", 500ms)
  expect game.screen().lines()[14].contains("<O>") and is_getting_ready(edit game)
  game.play(" r ")
  expect not is_getting_ready(edit game)
  game.play("", 3s)
  game.play("d")
  expect game.screen().contains("Perfect!")
}

test "a hold-up that comes just as a beat is due doesn't cost that beat" {
  var game = after_two_beats()
  late_by = each(-100ms, 0ms, 20ms, 150ms)
  game.play("", 300ms + late_by)
  game.stop_for(60s, "d")
  game.play("", 1s)

  // The press is 10 ms early, which is inside the run-up unless the hold-up came sooner still.
  game.play(" ", 1990ms - late_by)
  expect beat_at_mark(game.frame(), :heel) == "[D]"
  game.play("d")
  expect game.screen().contains("Perfect!")
  expect_three_perfect(edit game)
}

test "a pause just before the end has its whole run-up, and quitting in that leaves no trace"
    with scenarios {
  run_as_written()
  quit = each<(Str, Int)?>(none, ("q", 0), ("\x03", 130))
  on_machine(() => {
    game = start_game()
    play(game, " ")
    hurry(game, 48680ms)
    play(game, "  ", 1s)
    if quit is some((key, exit_code)) {
      play(game, key)
      expect game.exit_code() == exit_code
      return expect_next_start(1, ["-", "0"])
    }

    play(game, "", 900ms)
    expect screen(game).contains("Get ready")
    play(game, "", 300ms)
    expect screen(game).contains("Door 2 is looser")
    expect_next_start(2, ["0", "-", "0"])
  })
}

test "a beat that was hit early can be tapped when it's due, though the run-up has ended" {
  var game = Game(door: 10)
  game.play(" ", 2960ms)
  game.play("d", 10ms)
  mugs = game.app.attempt.dance.mugs
  pause(edit game, each(Cause.space, :ctrl_z))
  game.play(" ", 2030ms)
  expect not is_getting_ready(edit game) and not is_mark_lit(game.frame(), :heel)
  game.play("d")
  expect game.app.attempt.dance.mugs == mugs and is_mark_lit(game.frame(), :heel)
  expect beat_at_mark(game.frame(), :heel) == "faint [D]"
  game.play("", 460ms)
  game.play("f")
  expect_result(
    edit game,
    "timing 200 × 6 mugs = 1,200",
    "2 perfect, 0 good, 0 ragged, 73 missed, 0 stray",
  )
}

test "a faint beat can be tapped again and again, but only for 150 ms and with its own foot" {
  var game = Game()
  game.play(" ", 3s)
  game.play("d", 20ms)
  mugs = game.app.attempt.dance.mugs
  game.play("  ", 2050ms)
  stray = each("d", "f")
  if stray == "d" {
    game.play("d", 80ms)
    game.play("d", 10ms)
  }

  expect game.app.attempt.dance.mugs == mugs and game.screen().contains("timing 100 × 6 mugs")
  game.play(stray)
  expect game.app.attempt.dance.mugs != mugs and game.screen().contains("timing 80 × 6 mugs")
}

// Door 6 begins with a heel at 3.0 s, and toes at 3.4 s and 3.6 s. This hits the heel, and types
// the keys at the first toe.
fn paused_between_toes(keys: Str, at: Duration) -> Game {
  var game = Game(door: 6)
  game.play(" ", 3s)
  game.play("d", 400ms)
  game.play(keys, at - 3400ms)
  pause(edit game, :space)
  game
}

test "a tap on a claimed beat doesn't take a free one that's further away" {
  var game = paused_between_toes("f", 3550ms)
  game.play(" ", 1910ms)
  game.play("f", 140ms)
  game.play("f")
  expect_result(
    edit game,
    "timing 300 × 6 mugs = 1,800",
    "3 perfect, 0 good, 0 ragged, 74 missed, 0 stray",
  )
}

test "nor does a tap on a missed beat" {
  var game = paused_between_toes("", 3560ms)
  game.play(" ", 1900ms)
  game.play("f", 140ms)
  game.play("f")
  expect_result(
    edit game,
    "timing 200 × 6 mugs = 1,200",
    "2 perfect, 0 good, 0 ragged, 75 missed, 0 stray",
  )
}

test "a press halfway between a faint beat and a free one claims the free one" {
  var game = paused_between_toes("f", 3550ms)
  game.play(" ", 1950ms)
  game.play("f", 100ms)
  expect game.screen().contains("Good, a touch early")
  game.play("f")
  expect game.screen().contains("Stray step") and game.screen().contains("timing 240 × 6 mugs")
}

test "a very late press for a free beat is a tap if the faint beat after it is nearer" {
  (press_at, timing) = each((1990ms, 60), (1870ms, 160), (1730ms, 90))
  var game = Game(door: 6)
  game.play(" ", 3520ms)
  game.play("f", 10ms)
  expect game.screen().contains("timing 60 × 6 mugs")
  game.play("  ", press_at)
  game.play("f")
  expect game.screen().contains("timing {timing} × 6 mugs")
}

test "a beat that's claimed in a run-up doesn't become faint" {
  var game = Game()
  mugs = game.app.attempt.dance.mugs
  game.play(" ", 3130ms)
  game.play("  ", 1870ms)
  game.play("d")
  expect game.screen().contains("Perfect!") and game.app.attempt.dance.mugs != mugs
  expect beat_at_mark(game.frame(), :heel) == ""
  game.play("", 140ms)
  game.play("d")
  expect game.screen().contains("Stray step") and game.screen().contains("timing 80 × 6 mugs")
}
