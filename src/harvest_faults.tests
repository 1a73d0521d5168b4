// These tests try to lose a best, with quick keys, kills, a failing disk and a second game.
import io
import server/scenarios {
  check_all_or_nothing, check_concurrent, read_file, run_command, set_disk_fault, write_file,
}
import ./book { Book, Score }
import ./book_file
import ./level { Level }
import ./test_helpers/machine {
  bests_shown, dance, dance_almost_to_the_end, expect_next_start, get_stuck_in_save, hurry,
  machine_settings, on_machine, play, saved_at, screen, start_game, warning,
}

const old_book = `{"bests":[1200],"crc32":4280223393}`

test "a dance is saved however soon a key follows its end" with scenarios {
  run_as_written()
  keys = each("q", "\x03", "\x1a", "r", "\r ", "b\r ")
  on_machine(() => {
    game = start_game()
    dance_almost_to_the_end(game, 1)

    // The keys come a millisecond after the end of the tune, which is before the next frame.
    play(game, "", 101ms)
    expect screen(game).contains("Space pause") and read_file(saved_at) is none
    play(game, keys, 1s)
    game.signal(:kill)
    expect_next_start(2, ["600", "-", "600"])
  })
}

test "a kill, a power cut or a failing disk leaves the old book or the new one" with scenarios {
  set_time_limit(120s)
  on_machine(() => {
    write_file(saved_at, old_book)
    game = start_game()
    dance_almost_to_the_end(game, 2)
    simulate(() => play(game, "", 1s))
    is_told_saved = screen(game).contains("New best!") and not screen(game).contains(warning)
    game.signal(:kill)
    if read_file(saved_at) == old_book and not is_told_saved {
      expect_next_start(2, ["1,200", "-", "1,200"])
    } else {
      expect_next_start(3, ["1,200", "600", "-", "1,800"])
    }
  })
}

test "after a failed save the game warns, but not in a dance, until a later tune saves it all"
    with scenarios {
  run_as_written()
  on_machine(() => {
    game = start_game()
    set_disk_fault(:full)
    dance(game, "df")
    expect screen(game).contains(warning) and screen(game).contains("New best!")
    set_disk_fault(:ok)
    play(game, "\r", 1m)
    expect screen(game).contains(warning) and read_file(saved_at) is none

    play(game, " ")
    expect not screen(game).contains(warning)
    hurry(game, 50s)
    expect not screen(game).contains(warning)
    expect_next_start(3, ["1,200", "0", "-", "1,200"])
  })
}

test "a book that's put back during the run is added to, and shown" with scenarios {
  run_as_written()
  on_machine(() => {
    write_file(saved_at, "hello")
    game = start_game()
    write_file(saved_at, old_book)
    dance(game, "d")
    expect screen(game).contains("Best 1,200") and not screen(game).contains(warning)
    expect bests_shown(game) == ["1,200", "-", "1,200"]
  })
}

test "a game that's stuck in its save holds another up for under two seconds" with scenarios {
  run_as_written()
  keys = each("", "r ")
  on_machine(() => {
    write_file(saved_at, old_book)
    (stuck, other) = (start_game(), start_game())
    play(other, "bk\r ", 3s)
    for key in ["d", "f", "d"] { play(other, key, 600ms) }
    hurry(other, Level { number: 1 }.tune().length - 4800ms)
    play(other, " ")
    get_stuck_in_save(stuck, 2)
    expect_next_start(2, ["1,200", "-", "1,200"])

    play(other, " ", 2200ms)  // The tune ends 150 ms after the run-up.
    play(other, keys, 1950ms)
    if keys.is_empty() {
      expect screen(other).contains("= 1,800") and screen(other).contains(warning)
      play(other, "r ")
    }

    // The wait isn't time in the next dance, even if its keys were typed meanwhile.
    play(other, "", 2950ms)
    play(other, "d")
    expect screen(other).contains("Perfect!")

    stuck.signal(:cont)
    hurry(other, 50s)
    expect_next_start(3, ["1,800", "600", "-", "2,400"])
  })
}

// Saves the bests that it's given, or prints the saved ones. It skips the dancing, so that every
// file operation of a save can be tried.
fn bookkeeper() -> u8 {
  bests = Env.args().filter_map(arg => Score.of(try arg.to_int()))
  {
    if bests.is_empty() {
      Console.print("{book_file.load().bests}")
    } else {
      _ = book_file.save(Book { bests })
    }
  } catch e {
    return io.report(1, "{e}")
  }

  0
}

test "a save is all or nothing, and two can overlap at any point" with scenarios {
  (has_book, overlaps) = (each(false, true), each(false, true))
  scenarios.run(bookkeeper, autostart: false, settings: machine_settings, () => {
    if has_book { expect run_command("1200").exit_code == 0 }
    if overlaps {
      check_concurrent("600 600", "1800", reads: ["show"], busy: ["busy"])
    } else {
      check_all_or_nothing("1800 600", reads: ["show"])
    }
  })
}
