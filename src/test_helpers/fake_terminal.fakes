// A test under `with fake_terminal` calls the real main itself, on these fakes and in simulated
// time. Unlike the simulated machine, they let it look at the terminal's modes and wrap a port.
import sockets { FakeSignals }
import system { FakeDisk, FakeEnv, FakeLog, FakeStdin, FakeStdout }
import unix { FakeProcess, FakeTerminal, Process }
import ./screens { text_after }

with Env = FakeEnv { vars: Map.of_pairs([("HOME", "/home/ann")]) },
  Fs, Disk, FileInfo, FileControl = FakeDisk.new(),
  Log = FakeLog.new(),
  Process = FakeProcess.new(),
  Signals = FakeSignals.new(),
  Stdin = FakeStdin { input: [], stays_open: true },
  Stdout, Console = FakeStdout.new(),
  Terminal = FakeTerminal.new()

// What a terminal would be showing just before the program left the full screen for good.
pub fn last_screen() -> Text {
  (drawn, _) = Stdout.out.cut_last_bytes("\x1b[?1049l")
  text_after(drawn)
}
