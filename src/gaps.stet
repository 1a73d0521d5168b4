// The game knows a hold-up by the gap that it leaves in `ui.elapsed`. A frozen terminal and a
// sleeping machine wouldn't leave the right one, so main gives the library these two providers.
import screen_io { ScreenIo }
import unix { Process }

// Left to itself, the library goes on running frames while the terminal takes no output, but reads
// no keys until it thaws. With this, the whole game waits, and so comes back when the keys do.
pub data BlockingScreen {}

pub BlockingScreen is ScreenIo {
  forward size, palette, is_full_screen, hold, release, write, read, wait_for_resize, suspend

  fn draw(self, text: Str) -> ScreenIo.draw {
    ScreenIo.write(text)
    :done
  }
}

// The usual monotonic clock stands still while the machine sleeps, and this one doesn't.
pub type SleeplessClock { booted_at: MonotonicTime }

pub fn SleeplessClock.new() -> SleeplessClock {
  SleeplessClock { booted_at: Clock.monotonic() - since_boot() }
}

pub SleeplessClock is Clock {
  forward now

  fn monotonic(self) -> MonotonicTime { @booted_at + since_boot() }
  fn monotonic_micros(self) -> Int { since_boot().micros() }
}

fn since_boot() -> Duration { Process.read_clock(:since_boot) / 1000 * 1us }
