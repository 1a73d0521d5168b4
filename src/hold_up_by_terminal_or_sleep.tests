// Hold-ups by Ctrl-Z, a frozen terminal and a sleeping machine.
import tasks
import unix { Process }
import ./main
import ./test_helpers/fake_terminal { last_screen }

with fake_terminal

// A fake terminal can't stop the program, which carries on by itself if no SIGCONT comes within a
// second. So this suspension is short, and test/run.stet tries a real one.
test "Ctrl-Z pauses the dance, however soon it's brought back" {
  run_as_written()
  Stdin.after(1s, " ")
  Stdin.after(2s, "\x1a")
  Signals.after(2200ms, :cont)
  Stdin.after(2440ms, each("", " ", "r"))
  Stdin.after(3200ms, " ")

  // The first beat is 3 s into the tune, and the run-up goes back to the start.
  Stdin.after(6200ms, "d")
  Stdin.after(6300ms, "q")
  expect main.main() == 0 and Terminal.set_input_mode(mode: :stopped) called
  expect Stdout.out.contains("Paused") and last_screen().contains("timing 100 × 6 mugs")
}

// A terminal that takes no output between these two times. As on a real one, a plain write blocks
// the whole program, and an unbuffered one only makes its own task wait.
type FreezingOutput { from: MonotonicTime, until: MonotonicTime }

fn FreezingOutput.time_to_thaw(self) -> Duration {
  now = Clock.monotonic()
  if @from <= now < @until { @until - now } else { 0s }
}

FreezingOutput is Stdout {
  forward flush

  fn write(self, data: [u8]) {
    if @time_to_thaw() > 0s { Timer.block_core(@time_to_thaw()) }
    Stdout.write(data)
  }

  fn write_unbuffered(self, data: [u8], more_ms: Int) -> Stdout.write_unbuffered {
    if @time_to_thaw() > 0s and tasks.sleep(@time_to_thaw()) is not :woke { return :canceled }
    Stdout.write_unbuffered(data, more_ms)
  }
}

type Cause = frozen_terminal | sleeping_machine

// Hits the first two beats, and is held up at 3.7 s with these keys waiting. A second after coming
// back it presses Space, and then hits the third beat, which has to be half a second after
// the run-up.
fn expect_no_loss(cause: Cause, time: Duration, waiting_keys: Str) {
  run_as_written()

  // The test's clock is like the real one, in that it stands still while the machine sleeps.
  (frozen, asleep) = if cause is :frozen_terminal { (time, 0s) } else { (0s, time) }
  Stdin.after(1s, " ")
  Stdin.after(4s, "d")
  Stdin.after(4600ms, "f")
  Stdin.after(4800ms, waiting_keys)
  Stdin.after(5700ms + frozen, " ")
  Stdin.after(8200ms + frozen, "d")
  Stdin.after(9100ms + frozen, "q")
  from = Clock.monotonic() + 4700ms
  with Stdout = FreezingOutput { from, until: from + frozen } {
    exit_code = tasks.cancel_when(
      () => main.main(),
      () => {
        _ = tasks.sleep(4700ms)
        Process.time_asleep = asleep
        _ = tasks.sleep(1h)
      },
    )

    expect exit_code == 0
  }

  screen = last_screen()
  expect Stdout.out.contains("Paused") and screen.contains("timing 300 × 6 mugs")
  expect screen.lines()[12].contains("<O>")  // The dancer is still on the starting plank.
  expect screen.contains("Missed")  // Frames have kept coming, so the fourth beat has slipped by.
}

test "a frozen terminal is a hold-up, which lasts until it thaws" {
  expect_no_loss(:frozen_terminal, 6s, each("dfdfddfdf", " jdr"))
}

test "the machine's sleep is a hold-up" { expect_no_loss(:sleeping_machine, 8h, "") }

const game_keys = [" ", "d", "f", "j", "k", "r", "\r"]

type HoldUpMs = Int where 550 <= it <= 60_000
type WaitingKey = Int where 0 <= it < game_keys.size
type WaitingKeys = List<WaitingKey> where it.size <= 10

test "no hold-up costs anything" (cause: Cause, ms: HoldUpMs, keys: WaitingKeys) {
  expect_no_loss(cause, Duration.from_ms(ms), keys.map(key => game_keys[key]).join(""))
}
