// What the harvest book keeps from one game to the next, on a simulated machine.
import server/scenarios { read_file, remove_file, write_file }
import ./test_helpers/machine {
  bests_shown, dance, expect_next_start, hurry, on_machine, play, saved_at, screen, start_game,
  stop_for, warning,
}
import ./test_helpers/screens { listed }

fn save_1200_on_door_1() {
  game = start_game()
  dance(game, "df")
  result = screen(game)
  expect result.contains("timing 200 × 6 mugs = 1,200") and not result.contains(warning)
  expect result.lines()[5].trim() == "New best!   yellow needs 28,140"
  game.signal(:kill)
}

test "a dance that's quit leaves no trace" with scenarios {
  run_as_written()
  on_machine(() => {
    game = start_game()
    expect not screen(game).contains(warning) and bests_shown(game) == ["-", "0"]
    play(game, " ", 3s)
    play(game, "d", 1s)
    play(game, "q")
    expect game.exit_code() == 0 and read_file(saved_at) is none
    expect_next_start(1, ["-", "0"])
  })
}

test "a best and an open door outlast a kill, and a worse dance or a tie changes neither"
    with scenarios {
  run_as_written()
  on_machine(() => {
    save_1200_on_door_1()
    expect_next_start(2, ["1,200", "-", "1,200"])

    game = start_game()
    play(game, "b\x1b[A\r")
    expect screen(game).starts_with(" Door 1: ") and screen(game).contains("Best 1,200")
    dance(game, "d")
    expect screen(game).contains("= 600") and screen(game).contains("Best 1,200")
    play(game, "r")
    dance(game, "df")
    result = screen(game)
    expect result.contains("= 1,200") and not result.contains("New best!")
    play(game, "bb")
    expect screen(game) == result
    play(game, "\r")
    expect screen(game).starts_with(" Door 2: ")
  })
}

test "thirty doors stay open, even after going back to the first" with scenarios {
  set_time_limit(120s)
  run_as_written()
  on_machine(() => {
    first = start_game()
    for _ in 0..30 {
      dance(first, "")
      play(first, "\r")
    }

    expect not first.terminal_output().contains("New best!")
    play(first, "q")

    game = start_game()
    expect screen(game).starts_with(" Door 31: ")
    expect bests_shown(game) == List<Text>.filled(13, "0") + ["-", "0"]
    play(game, "b\x1b[B")
    expect screen(game).contains("▶ 31 ")
    play(game, "k".repeat(40))
    expect screen(game).contains("▶ 1 ") and listed(screen(game)).all(row => row.ends_with(" 0"))
    play(game, "\r")
    expect screen(game).starts_with(" Door 1: ")
    dance(game, "")
    play(game, "\r")
    expect screen(game).starts_with(" Door 2: ")
    expect screen(start_game()).starts_with(" Door 31: ")
  })
}

test "two games at once keep each other's bests" with scenarios {
  run_as_written()
  on_machine(() => {
    save_1200_on_door_1()
    (first, second) = (start_game(), start_game())
    dance(first, "d")
    play(second, "bk\r")
    dance(second, "dfd")
    expect_next_start(3, ["1,800", "600", "-", "2,400"])
  })
}

test "a damaged book is left alone, and the run's bests are saved once it's gone" with scenarios {
  run_as_written()
  on_machine(() => {
    write_file(saved_at, "hello")
    game = start_game()
    expect screen(game).starts_with(" Door 1: ") and screen(game).contains(warning)
    dance(game, "df")
    expect screen(game).contains(warning) and bests_shown(game) == ["1,200", "-", "1,200"]
    play(game, "b")
    expect screen(game).contains(warning) and read_file(saved_at) == "hello"

    remove_file(saved_at)
    play(game, "b\r")
    expect screen(game).starts_with(" Door 2: ") and screen(game).contains(warning)
    dance(game, "")
    expect not screen(game).contains(warning)
    expect_next_start(3, ["1,200", "0", "-", "1,200"])
  })
}

test "B does nothing in a dance or after a hold-up, and the dance still counts" with scenarios {
  run_as_written()
  carries_on = each(false, true)
  on_machine(() => {
    game = start_game()
    play(game, " ", 3s)
    play(game, "d", 200ms)
    play(game, "b", 400ms)
    play(game, "f", 100ms)
    expect screen(game).contains("Perfect!")
    stop_for(game, 60s)
    for _ in 0..2 {
      play(game, "b", 1s)
      expect screen(game).contains("Paused")
    }

    if carries_on {
      play(game, " ")
      hurry(game, 50s)
    }

    play(game, "q")
    if carries_on {
      expect_next_start(2, ["1,200", "-", "1,200"])
    } else {
      expect_next_start(1, ["-", "0"])
    }
  })
}
