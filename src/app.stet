// The whole game: which door is out, and what the player can do at each point. This module knows
// nothing about keys or the screen.
import ./dance { Dance, Direction }
import ./door { Foot }
import ./level { Level }

pub type Phase = ready | dancing | paused | finished

pub type Command = shift(Direction) | strike(Foot) | start_or_pause | retry | next_door

pub type App {
  pub readonly level: Level,
  pub readonly dance: Dance,
  pub readonly phase: Phase = :ready,
  // The clock's last reading.
  clock: Duration = 0s,
}
  // The dance is always on the door that's out, and to its tune.
  claim @dance.door == @level.door() and @dance.tune == @level.tune()

  // **Only time ends the tune,** whatever has become of the mugs or the score.
  claim (@phase is :finished) == (@dance.now > @dance.tune.length + 150ms)

// How far the tune will have got at this reading of the clock.
spec fn App.tune_time_at(self, clock: Duration) -> Duration {
  if @phase is :dancing { @dance.now + (clock - @clock) } else { @dance.now }
}

// The phase that a command meets if it comes at this reading of the clock.
spec fn App.phase_at(self, clock: Duration) -> Phase {
  if @tune_time_at(clock) > @dance.tune.length + 150ms { :finished } else { @phase }
}

pub fn App.new(level: Level = Level { number: 1 }) -> App {
  claim result.level == level and result.phase is :ready
  claim result.dance == Dance.new(level.door(), level.tune())

  App { level, dance: Dance.new(level.door(), level.tune()) }
}

// Brings the game up to this reading of the clock. The tune plays only during the dance.
pub fn App.tick(edit self, clock: Duration) {
  claim @level == old @level and @clock == clock
  claim @phase == (old self).phase_at(clock) and @dance.now == (old self).tune_time_at(clock)

  if @phase is :dancing {
    @dance.advance(clock - @clock)
    if @dance.is_over() { @phase = :finished }
  }

  @clock = clock
}

// A command is judged at its own time, and not at that of the last frame.
pub fn App.apply(edit self, command: Command, clock: Duration) {
  spec phase = (old self).phase_at(clock)
  spec moves_on = command is :next_door and phase is :finished
  spec starts_again = command is :retry and phase is :paused | :finished

  // **There's always a looser door** once the tune has ended, on any door and with any result.
  claim if moves_on { @dance.door.looseness > old @dance.door.looseness }

  // Nothing else changes the door, so none is skipped and a retry keeps the one that's out.
  claim @level.number == old @level.number + if moves_on { 1 } else { 0 }

  // Either of those begins afresh. Otherwise the tune goes on from where it was.
  claim if moves_on or starts_again {
    @phase is :ready and @dance == Dance.new(@level.door(), @level.tune())
  } else {
    @dance.now == (old self).tune_time_at(clock) and @clock == clock
  }

  claim if not (moves_on or starts_again) {
    @phase == match (command, phase) {
      (:start_or_pause, :ready | :paused) => :dancing
      (:start_or_pause, :dancing) => :paused
      else => phase
    }
  }

  @tick(clock)
  match (command, @phase) {
    (:shift(direction), :ready | :dancing) => @dance.shift(direction)
    (:strike(foot), :dancing) => @dance.strike(foot)
    (:start_or_pause, :ready | :paused) => @phase = :dancing
    (:start_or_pause, :dancing) => @phase = :paused
    (:retry, :paused | :finished) => self = App.new(@level)
    (:next_door, :finished) => self = App.new(@level.next())
    else => {}
  }
}
