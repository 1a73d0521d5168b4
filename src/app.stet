// The whole game: which door is out, and what the player can do at each point. This module knows
// nothing about keys or the screen.
import ./book { Book, Score, is_merger, is_recorded, loses_nothing }
import ./dance { Dance, Direction }
import ./door { Foot }
import ./level { Level }

// A longer gap in a dance, in which the game doesn't get to run, is a hold-up.
const longest_gap = 500ms

// After a hold-up, commands are dropped for this long, since their keys may have been waiting.
const deaf_time = 250ms

pub type Phase = ready | dancing | paused | finished

pub type Command =
  | shift(Direction)  // moves the dancer, or the selection if the book is open
  | press(Foot)
  | start_or_pause
  | retry
  | bring_door  // brings out the next door, or the selected one if the book is open
  | open_or_close_book

pub type App {
  pub readonly book: Book,
  // Whether a tune has ended since the last try to save the book.
  pub readonly is_save_due: Bool = false,
  // Whether the last try to read or save it failed.
  pub readonly has_file_failed: Bool = false,
  pub readonly level: Level,
  pub readonly dance: Dance,
  pub readonly phase: Phase = :ready,
  // The door that's selected in the book, or none while the book is closed.
  pub readonly selection: Level? = none,
  // The door's best without this dance, which is 0 on a new door.
  best_to_beat: Score = 0,
  // The clock's last reading.
  clock: Duration = 0s,
  // Its reading when the game last came back from a hold-up.
  back_at: Duration? = none,
}
  // The dance is always on the door that's out, and to its tune.
  claim @dance.door == @level.door() and @dance.tune == @level.tune()

  // **The door that's out is open.**
  claim @level.number <= @book.bests.size + 1

  // So is the one that's selected, and the book is never open in a dance or a pause.
  claim if @selection is some(selected) {
    selected.number <= @book.bests.size + 1 and @phase is :ready | :finished
  }

  // A door whose result is showing has been finished.
  claim if @phase is :finished { @level.number <= @book.bests.size }

  // **No best is lowered and no door closes,** by these methods or by any that's added later.
  claim every method { loses_nothing(old @book, @book) }

  // **Only time ends the tune,** whatever has become of the mugs or the score.
  claim (@phase is :finished) == (@dance.furthest > @dance.tune.length + 150ms)

  // **The tune never leaps ahead,** by these methods or by any that's added later.
  claim every method { @dance.furthest <= max(old @dance.furthest + 500ms, 0s) }

  // Nor does the lane.
  claim every method {
    @dance.lane_time() <= max((old @dance).lane_time() + 500ms, 0s)
  }

  // A door starts with no run-up.
  claim if @phase is :ready { @dance.run_up_left == 0s }

  // **Pausing gives no second try.** Until a door begins afresh, the furthest point never goes
  // back, and a beat that was missed is still missed. That needs a clock that doesn't go back
  // either.
  claim every method {
    if @phase is not :ready and @clock >= old @clock {
      @dance.furthest >= old @dance.furthest and keeps_misses(old @dance, @dance)
    }
  }

spec fn keeps_misses(earlier: Dance, later: Dance) -> Bool {
  every i, entry in earlier.card.entries {
    if entry.grade is none and earlier.furthest > entry.beat.at + 150ms {
      later.card.entries.get(i) == entry and later.furthest > entry.beat.at + 150ms
    }
  }
}

// Whether a hold-up has come between the clock's last reading and this one.
spec fn App.is_held_up(self, clock: Duration) -> Bool {
  @phase is :dancing and clock - @clock > 500ms
}

// The dance as it will be at this reading of the clock, if no command comes first.
spec fn App.dance_at(self, clock: Duration) -> Dance {
  is_playing = @phase is :dancing and not @is_held_up(clock)
  if is_playing { advanced(@dance, clock - @clock) } else { @dance }
}

// The phase that a command meets if it comes at this reading of the clock.
spec fn App.phase_at(self, clock: Duration) -> Phase {
  if @is_held_up(clock) { return :paused }
  if @dance_at(clock).furthest > @dance.tune.length + 150ms { :finished } else { @phase }
}

// Whether a command at this reading comes within a quarter of a second of the end of a hold-up.
spec fn App.is_deaf_at(self, clock: Duration) -> Bool {
  @is_held_up(clock) or (@phase is :paused and @back_at is some(back) and clock - back < 250ms)
}

// Whether the tune ends between the clock's last reading and this one.
spec fn App.ends_at(self, clock: Duration) -> Bool {
  @phase is :dancing and @phase_at(clock) is :finished
}

// **A dance counts the moment its tune ends,** and nothing else does. This says whether `later` has
// the right book for this reading of the clock, and knows whether it needs saving.
spec fn App.has_book_at(self, clock: Duration, later: App) -> Bool {
  if later.has_file_failed != @has_file_failed { return false }
  if not @ends_at(clock) {
    return later.book == @book and later.is_save_due == @is_save_due
  }

  standing = @dance.mugs.by_plank.count(mug => mug is not :spilled(_))
  later.is_save_due
    and is_recorded(later.book, @book, @level.number, @dance.card.timing_score * standing)
}

// The dance after one command, in this phase. Only a shift, a press or carrying on from a pause
// does anything to it.
spec fn dance_after(dance: Dance, command: Command, phase: Phase) -> Dance {
  if command is :start_or_pause and phase is :paused { return with_run_up(dance) }
  if command is :press(foot) and phase is :dancing { return pressed(dance, foot) }
  if command is :shift(direction) and phase is :ready | :dancing {
    return shifted(dance, direction)
  }

  dance
}

// The game starts at the welcome of the furthest open door.
pub fn App.new(book: Book = Book {}) -> App {
  claim result.book == book and result.level.number == book.bests.size + 1
  claim result.phase is :ready and result.back_at is none and result.selection is none
  claim result.dance == Dance.new(result.level.door(), result.level.tune())

  level = book.furthest_open()
  App { book, level, dance: Dance.new(level.door(), level.tune()) }
}

// Everything begins afresh but the book, and how its saving stands.
fn App.bring_out(edit self, level: Level) {
  proved require level.number <= @book.bests.size + 1

  self = App {
    book: @book,
    is_save_due: @is_save_due,
    has_file_failed: @has_file_failed,
    level,
    dance: Dance.new(level.door(), level.tune()),
    best_to_beat: @book.best(level) else 0,
  }
}

// The book has been saved, on top of `found`. That may have bests that this game hasn't seen.
pub fn App.note_save(edit self, found: Book) {
  claim is_merger(@book, old @book, found) and not @is_save_due and not @has_file_failed
  claim @level == old @level and @dance == old @dance and @phase == old @phase
  claim @selection == old @selection and @clock == old @clock and @back_at == old @back_at

  @book = @book.merged_with(found)
  @best_to_beat = max(@best_to_beat, found.best(@level) else 0)
  (@is_save_due, @has_file_failed) = (false, false)
}

// The book couldn't be read or saved. The next try comes when a tune ends.
pub fn App.note_file_failure(edit self) {
  claim identical(self, App { ..old self, is_save_due: false, has_file_failed: true })

  (@is_save_due, @has_file_failed) = (false, true)
}

pub fn App.is_new_best(self) -> Bool { @dance.score() > @best_to_beat }

// Brings the game up to this reading of the clock. The tune plays only during the dance.
pub fn App.tick(edit self, clock: Duration) {
  claim @level == old @level and @clock == clock and (old self).has_book_at(clock, self)
  claim @phase == (old self).phase_at(clock) and @dance == (old self).dance_at(clock)
  claim @selection == old @selection

  // **A hold-up costs nothing.**
  claim if (old self).is_held_up(clock) { @phase is :paused and @dance == old @dance }
  claim @back_at == if (old self).is_held_up(clock) { some(clock) } else { old @back_at }

  if @phase is :dancing and clock - @clock > longest_gap {
    (@phase, @back_at) = (:paused, clock)
  } else if @phase is :dancing {
    @dance.advance(clock - @clock)
    if @dance.is_over() {
      @phase = :finished
      @book.record(@level, @dance.score())
      @is_save_due = true
    }
  }

  @clock = clock
}

// The program is about to be suspended. That's a hold-up if it comes in a dance, however short it
// is. The clock stands still meanwhile, so this is also its reading when the game comes back.
pub fn App.suspend(edit self, clock: Duration) {
  spec phase = (old self).phase_at(clock)
  claim @level == old @level and @clock == clock and @dance == (old self).dance_at(clock)
  claim (old self).has_book_at(clock, self) and @selection == old @selection
  claim @phase == if phase is :dancing { :paused } else { phase }
  claim @back_at
    == if phase is :dancing or (old self).is_held_up(clock) { some(clock) } else { old @back_at }

  @tick(clock)
  if @phase is :dancing { (@phase, @back_at) = (:paused, clock) }
}

// A command is judged at its own time, and not at that of the last frame.
pub fn App.apply(edit self, command: Command, clock: Duration) {
  spec phase = (old self).phase_at(clock)
  spec is_dropped = (old self).is_deaf_at(clock)
  spec in_book = old @selection is not none
  spec picks = command is :bring_door and in_book
  spec moves_on = command is :bring_door and phase is :finished and not in_book
  spec starts_again =
    command is :retry and phase is :paused | :finished and not (is_dropped or in_book)
  spec begins_afresh = picks or moves_on or starts_again

  // **There's always a looser door** once the tune has ended, on any door and with any result.
  claim if moves_on { @dance.door.looseness > old @dance.door.looseness }

  // **A hold-up costs nothing,** even if a key that was waiting comes before the next frame.
  claim if (old self).is_held_up(clock) { @phase is :paused and @dance == old @dance }

  // No command changes the book, or keeps a tune that has just ended out of it.
  claim (old self).has_book_at(clock, self)

  // The book is the only other way to change the door, so a retry keeps the one that's out.
  claim if picks {
    @level == old @selection
  } else {
    @level.number == old @level.number + if moves_on { 1 } else { 0 }
  }

  // Each of those begins afresh. Otherwise **one command is at most one step,** at its own time.
  claim if begins_afresh {
    @phase is :ready and @dance == Dance.new(@level.door(), @level.tune()) and @back_at is none
  } else if in_book or is_dropped {
    @dance == old @dance and @clock == clock
  } else {
    @dance == dance_after((old self).dance_at(clock), command, phase) and @clock == clock
  }

  // Only a hold-up starts the time in which commands are dropped, and a command doesn't prolong it.
  claim if not begins_afresh {
    @back_at == if (old self).is_held_up(clock) { some(clock) } else { old @back_at }
  }

  claim if not begins_afresh {
    @phase == match (command, phase) {
      (:start_or_pause, :ready | :paused) if not (is_dropped or in_book) => :dancing
      (:start_or_pause, :dancing) => :paused
      else => phase
    }
  }

  // The book opens on the door that's out, and the selection stops at the ends of the list.
  claim @selection?.number == match (command, (old @selection)?.number) {
    (:open_or_close_book, none) if phase is :ready | :finished => some(@level.number)
    (:open_or_close_book | :bring_door, _) | (_, none) => none
    (:shift(:up), some(number)) => some(max(number - 1, 1))
    (:shift(:down), some(number)) => some(min(number + 1, @book.bests.size + 1))
    (_, some(number)) => some(number)
  }

  @tick(clock)
  if @selection is some(selected) { return @apply_in_book(command, selected) }
  if @phase is :paused and @back_at is some(back) and clock - back < deaf_time { return }
  match (command, @phase) {
    (:shift(direction), :ready | :dancing) => @dance.shift(direction)
    (:press(foot), :dancing) => @dance.press(foot)
    (:start_or_pause, :ready) => @phase = :dancing
    (:start_or_pause, :paused) => {
      @dance.start_run_up()
      @phase = :dancing
    }
    (:start_or_pause, :dancing) => @phase = :paused
    (:retry, :paused | :finished) => @bring_out(@level)
    (:bring_door, :finished) => @bring_out(@level.next())
    (:open_or_close_book, :ready | :finished) => @selection = @level
    else => {}
  }
}

fn App.apply_in_book(edit self, command: Command, selected: Level) {
  proved require @selection == selected

  match command {
    :shift(:up) => if selected.number > 1 { @selection = Level { number: selected.number - 1 } }
    :shift(:down) => if selected != @book.furthest_open() { @selection = selected.next() }
    :bring_door => @bring_out(selected)
    :open_or_close_book => @selection = none
    :press(_) | :start_or_pause | :retry => {}
  }
}

// A claim can't call a method that edits, so these make one call on a copy.
fn advanced(take dance: Dance, time: Duration) -> Dance {
  dance.advance(time)
  dance
}

fn with_run_up(take dance: Dance) -> Dance {
  dance.start_run_up()
  dance
}

fn shifted(take dance: Dance, direction: Direction) -> Dance {
  dance.shift(direction)
  dance
}

fn pressed(take dance: Dance, foot: Foot) -> Dance {
  dance.press(foot)
  dance
}
