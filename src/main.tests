// These tests run the real main on a fake terminal. Time is simulated, so waiting takes no time.
import sockets { FakeSignals }
import system { FakeEnv, FakeLog, FakeStdin, FakeStdout }
import unix { FakeTerminal }
import extra/tui
import ./level { Level }

with Env = FakeEnv.new(),
  Log = FakeLog.new(),
  Signals = FakeSignals.new(),
  Stdin = FakeStdin { input: [], stays_open: true },
  Stdout, Console = FakeStdout.new(),
  Terminal = FakeTerminal.new()

test "q quits, and the terminal is put back" {
  // If the q were lost, the program would rightly keep running.
  run_as_written()
  Stdin.after(1s, " ")
  Stdin.after(2s, "q")
  expect main() == 0 and Terminal.mode is :normal
  expect Stdout.out.contains("Dairy")
}

// What a terminal would be showing just before the program left the full screen for good.
fn last_screen() -> Text {
  var pane = tui.Pane.new(80, 24, 0)
  (drawn, _) = Stdout.out.cut_last_bytes("\x1b[?1049l")
  _ = pane.push(drawn)
  pane.frame(0).text()
}

test "sweeping across the first door, on every beat, earns the full score" {
  set_time_limit(120s)
  run_as_written()
  tune = Level { number: 1 }.tune()
  sweep = ["j", "j", "j", "k", "k", "k", "k", "k", "j", "j"]
  Stdin.after(1s, " ")
  for index, beat in tune.beats {
    Stdin.after(1s + beat.at, if beat.foot is :heel { "d" } else { "f" })
    Stdin.after(1100ms + beat.at, sweep[index % sweep.size])
  }

  Stdin.after(2s + tune.length, "q")
  expect main() == 0
  expect last_screen().contains("timing 5,800 × 6 mugs = 34,800")
}

test "Ctrl-C isn't a success" {
  run_as_written()
  Stdin.after(1s, "\x03")
  expect main() == 130
}

test "the terminal is put back after SIGTERM" {
  run_as_written()  // If the signal were lost, the program would rightly keep running.
  Signals.after(1s, :term)
  _ = main()
  expect Terminal.mode is :normal and Signals.exit_signal == :term
}

test "it says so if there's no terminal" {
  Terminal.attached = false
  expect main() == 1 and Log.lines.any(line => line.contains("can't use the terminal"))
}

// A fake terminal can't stop the program, which carries on by itself if no SIGCONT comes within a
// second. So this suspension is short, and test/run.stet tries a real one.
test "Ctrl-Z pauses the dance, however soon it's brought back" {
  run_as_written()
  Stdin.after(1s, " ")
  Stdin.after(2s, "\x1a")
  Signals.after(2200ms, :cont)
  Stdin.after(2440ms, each("", " ", "r"))
  Stdin.after(3200ms, " ")

  // The first beat is 3 s into the tune, of which 1 s had been played.
  Stdin.after(5200ms, "d")
  Stdin.after(5300ms, "q")
  expect main() == 0 and Terminal.set_input_mode(mode: :stopped) called
  expect Stdout.out.contains("Paused") and last_screen().contains("timing 100 × 6 mugs")
}
