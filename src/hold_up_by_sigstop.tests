// Hold-ups in which the process is stopped, on a simulated machine.
import server/scenarios { HostProcess }
import ./test_helpers/machine { on_machine, play, screen, start_game, stop_for }

// The rows that show the dancer and the mugs.
fn door_rows(game: HostProcess) -> Text { screen(game).lines()[8..21].join("\n") }

// Hits the first two beats, and plays on to 3.7 s.
fn hit_two_beats(game: HostProcess) {
  play(game, " ", 3s)
  play(game, "d", 600ms)
  play(game, "f", 100ms)
}

test "a stop pauses the dance where it was, and Space carries on" with scenarios {
  run_as_written()
  (time, typed) = each((6s, "dfdfddfdf"), (60s, " jdr"))
  on_machine(() => {
    game = start_game()
    hit_two_beats(game)
    before = door_rows(game)
    stop_for(game, time, typed)
    play(game, "", 1s)
    expect screen(game).contains("Paused") and screen(game).contains("timing 200 × 6 mugs")
    expect door_rows(game) == before

    play(game, " ", 2500ms)
    play(game, "d")
    expect screen(game).contains("Perfect!") and screen(game).contains("timing 300 × 6 mugs")
  })
}

test "Q or Ctrl-C that's typed during a stop ends the game when it comes back" with scenarios {
  run_as_written()
  (key, exit_code) = each(("q", 0), ("\x03", 130))
  on_machine(() => {
    game = start_game()
    hit_two_beats(game)
    stop_for(game, 60s, " jdr{key}")
    expect game.wait_for_exit(100ms) == exit_code
  })
}

test "a short stop counts as time in the tune" with scenarios {
  run_as_written()
  on_machine(() => {
    game = start_game()
    play(game, " ", 1s)
    stop_for(game, 300ms)
    play(game, "", 1700ms)
    play(game, "d")
    expect screen(game).contains("Perfect!") and screen(game).contains("timing 100 × 6 mugs")
  })
}

test "a stop before the dance changes nothing" with scenarios {
  run_as_written()
  on_machine(() => {
    game = start_game()
    welcome = screen(game)
    stop_for(game, 5s)
    play(game, "")
    expect screen(game) == welcome and welcome.contains("Space start")
    play(game, " ")
    expect screen(game).contains("Space pause")
  })
}
