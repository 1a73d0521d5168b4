// One attempt at a door, from its welcome to its result: the phases of the dance, and how it keeps
// to the clock through pauses and hold-ups.
import ./command { Command }
import ./dance { Dance, Direction }
import ./door { Foot }
import ./level { Level }

// A longer gap in a dance, in which the game doesn't get to run, is a hold-up.
const longest_gap = 500ms

// After a hold-up, commands are dropped for this long, since their keys may have been waiting.
const deaf_time = 250ms

pub type Phase = ready | dancing | paused | finished

pub type Attempt {
  pub readonly dance: Dance,
  pub readonly phase: Phase = :ready,
  // The clock's last reading. It's safe for a new attempt to have 0s, however late it is, since no
  // gap counts until the dance starts, and `App.apply` ticks before the command that starts it.
  pub readonly clock: Duration = 0s,
  // Its reading when the game last came back from a hold-up.
  back_at: Duration? = none,
}
  // **Only time ends the tune,** whatever has become of the mugs or the score.
  claim (@phase is :finished) == (@dance.furthest > @dance.tune.length + 150ms)

  // A door starts with no run-up.
  claim if @phase is :ready { @dance.run_up_left == 0s }

// **Neither the tune nor the lane ever leaps ahead.** App claims this of all its methods.
pub spec fn makes_no_leap(earlier: Attempt, later: Attempt) -> Bool {
  later.dance.furthest <= earlier.dance.furthest + 500ms
    and later.dance.lane_time() <= earlier.dance.lane_time() + 500ms
}

// **Pausing gives no second try,** as App claims too. Until a door begins afresh, the furthest
// point never goes back, and a missed beat is still missed. That needs a clock that doesn't go
// back.
pub spec fn gives_no_second_try(earlier: Attempt, later: Attempt) -> Bool {
  if later.phase is not :ready and later.clock >= earlier.clock {
    later.dance.furthest >= earlier.dance.furthest and keeps_misses(earlier.dance, later.dance)
  } else {
    true
  }
}

spec fn keeps_misses(earlier: Dance, later: Dance) -> Bool {
  every i, entry in earlier.card.entries {
    if entry.grade is none and earlier.furthest > entry.beat.at + 150ms {
      later.card.entries.get(i) == entry and later.furthest > entry.beat.at + 150ms
    }
  }
}

pub fn Attempt.new(level: Level) -> Attempt {
  claim result.phase is :ready and result.back_at is none
  claim result.dance == Dance.new(level.door(), level.tune())

  Attempt { dance: Dance.new(level.door(), level.tune()) }
}

// Whether a hold-up has come between the clock's last reading and this one.
pub spec fn Attempt.is_held_up(self, clock: Duration) -> Bool {
  @phase is :dancing and clock - @clock > 500ms
}

// Brings the attempt up to this reading of the clock. The tune plays only during the dance.
pub fn Attempt.tick(edit self, clock: Duration) {
  spec before = old self
  claim @clock == clock

  // **A hold-up costs nothing.**
  claim if before.is_held_up(clock) {
    @phase is :paused and @dance == before.dance and @back_at == clock
  } else {
    @back_at == before.back_at
  }

  // Otherwise a dance keeps to the clock until its tune ends, and in other phases nothing happens.
  claim if before.phase is :dancing and not before.is_held_up(clock) {
    @dance == advanced(before.dance, clock - before.clock) and @phase is :dancing | :finished
  }

  claim if before.phase is not :dancing { @dance == before.dance and @phase == before.phase }

  if @phase is :dancing and clock - @clock > longest_gap {
    (@phase, @back_at) = (:paused, clock)
  } else if @phase is :dancing {
    @dance.advance(clock - @clock)
    if @dance.is_over() { @phase = :finished }
  }

  @clock = clock
}

// Has a dance that's under way held up at the clock's last reading, though there has been no gap.
pub fn Attempt.hold_up(edit self) {
  claim @dance == old @dance and @clock == old @clock
  claim if old @phase is :dancing {
    @phase is :paused and @back_at == @clock
  } else {
    self == old self
  }

  if @phase is :dancing { (@phase, @back_at) = (:paused, @clock) }
}

// Whether commands are being dropped, because the game has only just come back from a hold-up.
fn Attempt.is_deaf(self) -> Bool {
  claim result == (@phase is :paused and @back_at is some(back) and @clock - back < 250ms)

  @phase is :paused and @back_at is some(back) and @clock - back < deaf_time
}

pub fn Attempt.can_start_again(self) -> Bool {
  claim result == (@phase is :finished or (@phase is :paused and not @is_deaf()))

  @phase is :paused | :finished and not @is_deaf()
}

// Carries out a command at the clock's last reading. Those for the doors or the book do nothing.
pub fn Attempt.apply(edit self, command: Command) {
  spec before = old self

  // Only a hold-up starts the time in which commands are dropped, and a command doesn't prolong it.
  claim @clock == before.clock and @back_at == before.back_at
  claim if before.is_deaf() { self == before }

  // Otherwise **one command is at most one press or shift.**
  claim if not before.is_deaf() {
    @dance == match (command, before.phase) {
      (:press(foot), :dancing) => pressed(before.dance, foot)
      (:shift(direction), :ready | :dancing) => shifted(before.dance, direction)
      (:start_or_pause, :paused) => with_run_up(before.dance)
      else => before.dance
    }
  }

  claim @phase == match (command, before.phase) {
    (:start_or_pause, :ready | :paused) if not before.is_deaf() => :dancing
    (:start_or_pause, :dancing) => :paused
    else => before.phase
  }

  if @is_deaf() { return }
  match (command, @phase) {
    (:shift(direction), :ready | :dancing) => @dance.shift(direction)
    (:press(foot), :dancing) => @dance.press(foot)
    (:start_or_pause, :ready) => @phase = :dancing
    (:start_or_pause, :paused) => {
      @dance.start_run_up()
      @phase = :dancing
    }
    (:start_or_pause, :dancing) => @phase = :paused
    else => {}
  }
}

// A claim can't call a method that edits, so these make one call on a copy.
fn advanced(take dance: Dance, time: Duration) -> Dance {
  dance.advance(time)
  dance
}

fn with_run_up(take dance: Dance) -> Dance {
  dance.start_run_up()
  dance
}

fn shifted(take dance: Dance, direction: Direction) -> Dance {
  dance.shift(direction)
  dance
}

fn pressed(take dance: Dance, foot: Foot) -> Dance {
  dance.press(foot)
  dance
}

pub fn after_tick(take attempt: Attempt, clock: Duration) -> Attempt {
  attempt.tick(clock)
  attempt
}

pub fn after_hold_up(take attempt: Attempt) -> Attempt {
  attempt.hold_up()
  attempt
}

pub fn after_command(take attempt: Attempt, command: Command) -> Attempt {
  attempt.apply(command)
  attempt
}
