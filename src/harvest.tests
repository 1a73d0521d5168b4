// These tests run the real main on a simulated machine, whose disk keeps the book between games.
import server/scenarios { HostProcess, read_file, remove_file, start_command, write_file }
import ./book_file { saved_at }
import ./book_view { listed }
import ./hold_up { play, screen, stop_for }
import ./main

pub const warning = "Scores aren't being saved"

pub fn on_machine(scene: fn()) {
  scenarios.run(main.main, autostart: false, settings: ["XDG_STATE_HOME=/state"], () => scene())
}

pub fn start_game() -> HostProcess {
  game = start_command("", has_terminal: true)
  play(game, "", 1s)
  game
}

// Lets time pass in stops that are too short to be hold-ups, which takes far fewer frames.
pub fn hurry(game: HostProcess, time: Duration) {
  var left = time
  while left > 500ms {
    stop_for(game, 450ms)
    play(game, "", 1ms)
    left -= 451ms
  }

  play(game, "", left)
}

// Presses these keys at 3.0 s, 3.6 s and so on, and lets the tune end.
pub fn dance(game: HostProcess, keys: Str) {
  play(game, " ")
  hurry(game, 2980ms)
  for key in keys.chars { play(game, "{key}", 600ms) }
  hurry(game, 50s)
}

// The best of each open door, and then the total.
pub fn bests_shown(game: HostProcess) -> List<Text> {
  play(game, "b")
  rows = listed(screen(game))
  play(game, "b")
  rows.map(row => row.cut_last(' ').1 else panic("a row has several words"))
}

pub fn expect_next_start(door: Int, bests: [Text]) {
  game = start_game()
  welcome = screen(game)
  expect welcome.starts_with(" Door {door}: ") and welcome.contains("Space start")
  expect not welcome.contains(warning) and bests_shown(game) == bests
  play(game, "q")
}

fn save_1200_on_door_1() {
  game = start_game()
  dance(game, "df")
  result = screen(game)
  expect result.contains("timing 200 × 6 mugs = 1,200") and not result.contains(warning)
  expect result.lines()[5].trim() == "New best!   yellow needs 28,140"
  game.signal(:kill)
}

test "a dance that's quit leaves no trace" with scenarios {
  run_as_written()
  on_machine(() => {
    game = start_game()
    expect not screen(game).contains(warning) and bests_shown(game) == ["-", "0"]
    play(game, " ", 3s)
    play(game, "d", 1s)
    play(game, "q")
    expect game.exit_code() == 0 and read_file(saved_at) is none
    expect_next_start(1, ["-", "0"])
  })
}

test "a best and an open door outlast a kill, and a worse dance or a tie changes neither"
    with scenarios {
  run_as_written()
  on_machine(() => {
    save_1200_on_door_1()
    expect_next_start(2, ["1,200", "-", "1,200"])

    game = start_game()
    play(game, "b\x1b[A\r")
    expect screen(game).starts_with(" Door 1: ") and screen(game).contains("Best 1,200")
    dance(game, "d")
    expect screen(game).contains("= 600") and screen(game).contains("Best 1,200")
    play(game, "r")
    dance(game, "df")
    result = screen(game)
    expect result.contains("= 1,200") and not result.contains("New best!")
    play(game, "bb")
    expect screen(game) == result
    play(game, "\r")
    expect screen(game).starts_with(" Door 2: ")
  })
}

test "thirty doors stay open, even after going back to the first" with scenarios {
  set_time_limit(120s)
  run_as_written()
  on_machine(() => {
    first = start_game()
    for _ in 0..30 {
      dance(first, "")
      play(first, "\r")
    }

    expect not first.terminal_output().contains("New best!")
    play(first, "q")

    game = start_game()
    expect screen(game).starts_with(" Door 31: ")
    expect bests_shown(game) == List<Text>.filled(13, "0") + ["-", "0"]
    play(game, "b\x1b[B")
    expect screen(game).contains("▶ 31 ")
    play(game, "k".repeat(40))
    expect screen(game).contains("▶ 1 ") and listed(screen(game)).all(row => row.ends_with(" 0"))
    play(game, "\r")
    expect screen(game).starts_with(" Door 1: ")
    dance(game, "")
    play(game, "\r")
    expect screen(game).starts_with(" Door 2: ")
    expect screen(start_game()).starts_with(" Door 31: ")
  })
}

test "two games at once keep each other's bests" with scenarios {
  run_as_written()
  on_machine(() => {
    save_1200_on_door_1()
    (first, second) = (start_game(), start_game())
    dance(first, "d")
    play(second, "bk\r")
    dance(second, "dfd")
    expect_next_start(3, ["1,800", "600", "-", "2,400"])
  })
}

test "a damaged book is left alone, and the run's bests are saved once it's gone" with scenarios {
  run_as_written()
  on_machine(() => {
    write_file(saved_at, "hello")
    game = start_game()
    expect screen(game).starts_with(" Door 1: ") and screen(game).contains(warning)
    dance(game, "df")
    expect screen(game).contains(warning) and bests_shown(game) == ["1,200", "-", "1,200"]
    play(game, "b")
    expect screen(game).contains(warning) and read_file(saved_at) == "hello"

    remove_file(saved_at)
    play(game, "b\r")
    expect screen(game).starts_with(" Door 2: ") and screen(game).contains(warning)
    dance(game, "")
    expect not screen(game).contains(warning)
    expect_next_start(3, ["1,200", "0", "-", "1,200"])
  })
}

test "B does nothing in a dance or after a hold-up, and the dance still counts" with scenarios {
  run_as_written()
  carries_on = each(false, true)
  on_machine(() => {
    game = start_game()
    play(game, " ", 3s)
    play(game, "d", 200ms)
    play(game, "b", 400ms)
    play(game, "f", 100ms)
    expect screen(game).contains("Perfect!")
    stop_for(game, 60s)
    for _ in 0..2 {
      play(game, "b", 1s)
      expect screen(game).contains("Paused")
    }

    if carries_on {
      play(game, " ")
      hurry(game, 50s)
    }

    play(game, "q")
    if carries_on {
      expect_next_start(2, ["1,200", "-", "1,200"])
    } else {
      expect_next_start(1, ["-", "0"])
    }
  })
}
