// The game takes no arguments but --help. Neither that nor a mistake needs a terminal.
import server/scenarios { run_command }
import ./test_helpers/machine { on_machine }

fn is_state_untouched() -> Bool {
  scenarios.main_host().edit_disk(disk => disk.files.is_empty() and not disk.is_folder("/state"))
}

test "--help says what the game is, and writes nothing" with scenarios {
  on_machine(() => {
    help = run_command("--help")
    expect help.stdout.lines().has("Clog out a rhythm on a barn door, and keep the mugs aboard.")
    expect help.exit_code == 0 and is_state_untouched()
  })
}

test "an operand is refused, and nothing is written" with scenarios {
  on_machine(() => {
    refusal = run_command("7")
    expect refusal.stderr.contains("it doesn't take any operands")
    expect refusal.exit_code == 2 and is_state_untouched()
  })
}
