// The whole game: which door is out, and what the player can do at each point. This module knows
// nothing about keys or the screen.
import ./dance { Dance, Direction }
import ./door { Foot }
import ./level { Level }

pub type Phase = ready | dancing | paused | finished

pub type Command = shift(Direction) | strike(Foot) | start_or_pause | retry | next_door

pub type App {
  pub readonly level: Level,
  pub readonly dance: Dance,
  pub readonly phase: Phase = :ready,
  // The clock's last reading.
  clock: Duration = 0s,
}

pub fn App.new(level: Level = Level { number: 1 }) -> App {
  App { level, dance: Dance.new(level.door(), level.tune()) }
}

// Brings the game up to this reading of the clock. The tune plays only during the dance.
pub fn App.tick(edit self, clock: Duration) {
  if @phase is :dancing {
    @dance.advance(clock - @clock)
    if @dance.is_over() { @phase = :finished }
  }

  @clock = clock
}

// A command is judged at its own time, and not at that of the last frame.
pub fn App.apply(edit self, command: Command, clock: Duration) {
  @tick(clock)
  match (command, @phase) {
    (:shift(direction), :ready | :dancing) => @dance.shift(direction)
    (:strike(foot), :dancing) => @dance.strike(foot)
    (:start_or_pause, :ready | :paused) => @phase = :dancing
    (:start_or_pause, :dancing) => @phase = :paused
    (:retry, :paused | :finished) => self = App.new(@level)
    (:next_door, :finished) => self = App.new(@level.next())
    else => {}
  }
}
