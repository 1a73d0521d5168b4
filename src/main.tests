// How the program starts and ends, with its exit codes and one whole dance.
import ./level { Level }
import ./test_helpers/fake_terminal { last_screen }

with fake_terminal

test "q quits, and the terminal is put back" {
  // If the q were lost, the program would rightly keep running.
  run_as_written()
  Stdin.after(1s, " ")
  Stdin.after(2s, "q")
  expect main() == 0 and Terminal.mode is :normal
  expect Stdout.out.contains("Dairy")
}

test "sweeping across the first door, on every beat, earns the full score" {
  set_time_limit(120s)
  run_as_written()
  tune = Level { number: 1 }.tune()
  sweep = ["j", "j", "j", "k", "k", "k", "k", "k", "j", "j"]
  Stdin.after(1s, " ")
  for index, beat in tune.beats {
    Stdin.after(1s + beat.at, if beat.foot is :heel { "d" } else { "f" })
    Stdin.after(1100ms + beat.at, sweep[index % sweep.size])
  }

  Stdin.after(2s + tune.length, "q")
  expect main() == 0
  expect last_screen().contains("timing 6,700 × 6 mugs = 40,200")
}

test "Ctrl-C isn't a success" {
  run_as_written()
  Stdin.after(1s, "\x03")
  expect main() == 130
}

test "the terminal is put back after SIGTERM" {
  run_as_written()  // If the signal were lost, the program would rightly keep running.
  Signals.after(1s, :term)
  _ = main()
  expect Terminal.mode is :normal and Signals.exit_signal == :term
}

test "it says so if there's no terminal" {
  Terminal.attached = false
  expect main() == 1 and Log.lines.any(line => line.contains("can't use the terminal"))
}
