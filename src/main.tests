// These tests run the real main on a fake terminal. Time is simulated, so waiting takes no time.
import sockets { FakeSignals }
import system { FakeDisk, FakeEnv, FakeLog, FakeStdin, FakeStdout }
import tasks
import unix { FakeProcess, FakeTerminal, Process }
import ./level { Level }
import ./test_helpers/screens { text_after }

with Env = FakeEnv { vars: Map.of_pairs([("HOME", "/home/ann")]) },
  Fs, Disk, FileInfo, FileControl = FakeDisk.new(),
  Log = FakeLog.new(),
  Process = FakeProcess.new(),
  Signals = FakeSignals.new(),
  Stdin = FakeStdin { input: [], stays_open: true },
  Stdout, Console = FakeStdout.new(),
  Terminal = FakeTerminal.new()

test "q quits, and the terminal is put back" {
  // If the q were lost, the program would rightly keep running.
  run_as_written()
  Stdin.after(1s, " ")
  Stdin.after(2s, "q")
  expect main() == 0 and Terminal.mode is :normal
  expect Stdout.out.contains("Dairy")
}

// What a terminal would be showing just before the program left the full screen for good.
fn last_screen() -> Text {
  (drawn, _) = Stdout.out.cut_last_bytes("\x1b[?1049l")
  text_after(drawn)
}

test "sweeping across the first door, on every beat, earns the full score" {
  set_time_limit(120s)
  run_as_written()
  tune = Level { number: 1 }.tune()
  sweep = ["j", "j", "j", "k", "k", "k", "k", "k", "j", "j"]
  Stdin.after(1s, " ")
  for index, beat in tune.beats {
    Stdin.after(1s + beat.at, if beat.foot is :heel { "d" } else { "f" })
    Stdin.after(1100ms + beat.at, sweep[index % sweep.size])
  }

  Stdin.after(2s + tune.length, "q")
  expect main() == 0
  expect last_screen().contains("timing 6,700 × 6 mugs = 40,200")
}

test "Ctrl-C isn't a success" {
  run_as_written()
  Stdin.after(1s, "\x03")
  expect main() == 130
}

test "the terminal is put back after SIGTERM" {
  run_as_written()  // If the signal were lost, the program would rightly keep running.
  Signals.after(1s, :term)
  _ = main()
  expect Terminal.mode is :normal and Signals.exit_signal == :term
}

test "it says so if there's no terminal" {
  Terminal.attached = false
  expect main() == 1 and Log.lines.any(line => line.contains("can't use the terminal"))
}

// A fake terminal can't stop the program, which carries on by itself if no SIGCONT comes within a
// second. So this suspension is short, and test/run.stet tries a real one.
test "Ctrl-Z pauses the dance, however soon it's brought back" {
  run_as_written()
  Stdin.after(1s, " ")
  Stdin.after(2s, "\x1a")
  Signals.after(2200ms, :cont)
  Stdin.after(2440ms, each("", " ", "r"))
  Stdin.after(3200ms, " ")

  // The first beat is 3 s into the tune, and the run-up goes back to the start.
  Stdin.after(6200ms, "d")
  Stdin.after(6300ms, "q")
  expect main() == 0 and Terminal.set_input_mode(mode: :stopped) called
  expect Stdout.out.contains("Paused") and last_screen().contains("timing 100 × 6 mugs")
}

// A terminal that takes no output between these two times. As on a real one, a plain write blocks
// the whole program, and an unbuffered one only makes its own task wait.
type FreezingOutput { from: MonotonicTime, until: MonotonicTime }

fn FreezingOutput.time_to_thaw(self) -> Duration {
  now = Clock.monotonic()
  if @from <= now < @until { @until - now } else { 0s }
}

FreezingOutput is Stdout {
  forward flush

  fn write(self, data: [u8]) {
    if @time_to_thaw() > 0s { Timer.block_core(@time_to_thaw()) }
    Stdout.write(data)
  }

  fn write_unbuffered(self, data: [u8], more_ms: Int) -> Stdout.write_unbuffered {
    if @time_to_thaw() > 0s and tasks.sleep(@time_to_thaw()) is not :woke { return :canceled }
    Stdout.write_unbuffered(data, more_ms)
  }
}

// hold_up.tests has the hold-ups in which the process is stopped.
type Cause = frozen_terminal | sleeping_machine

// Hits the first two beats, and is held up at 3.7 s with these keys waiting. A second after coming
// back it presses Space, and then hits the third beat, which has to be half a second after
// the run-up.
fn expect_no_loss(cause: Cause, time: Duration, waiting_keys: Str) {
  run_as_written()

  // The test's clock is like the real one, in that it stands still while the machine sleeps.
  (frozen, asleep) = if cause is :frozen_terminal { (time, 0s) } else { (0s, time) }
  Stdin.after(1s, " ")
  Stdin.after(4s, "d")
  Stdin.after(4600ms, "f")
  Stdin.after(4800ms, waiting_keys)
  Stdin.after(5700ms + frozen, " ")
  Stdin.after(8200ms + frozen, "d")
  Stdin.after(9100ms + frozen, "q")
  from = Clock.monotonic() + 4700ms
  with Stdout = FreezingOutput { from, until: from + frozen } {
    exit_code = tasks.cancel_when(
      () => main(),
      () => {
        _ = tasks.sleep(4700ms)
        Process.time_asleep = asleep
        _ = tasks.sleep(1h)
      },
    )

    expect exit_code == 0
  }

  screen = last_screen()
  expect Stdout.out.contains("Paused") and screen.contains("timing 300 × 6 mugs")
  expect screen.lines()[12].contains("<O>")  // The dancer is still on the starting plank.
  expect screen.contains("Missed")  // Frames have kept coming, so the fourth beat has slipped by.
}

test "a frozen terminal is a hold-up, which lasts until it thaws" {
  expect_no_loss(:frozen_terminal, 6s, each("dfdfddfdf", " jdr"))
}

test "the machine's sleep is a hold-up" { expect_no_loss(:sleeping_machine, 8h, "") }

const game_keys = [" ", "d", "f", "j", "k", "r", "\r"]

type HoldUpMs = Int where 550 <= it <= 60_000
type WaitingKey = Int where 0 <= it < game_keys.size
type WaitingKeys = List<WaitingKey> where it.size <= 10

test "no hold-up costs anything" (cause: Cause, ms: HoldUpMs, keys: WaitingKeys) {
  expect_no_loss(cause, Duration.from_ms(ms), keys.map(key => game_keys[key]).join(""))
}
