// The whole game: which door is out, and which part of the game each command goes to. This module
// knows nothing about keys or the screen.
import ./attempt {
  Attempt, after_command, after_hold_up, after_tick, gives_no_second_try, makes_no_leap,
}
import ./book { Book, Score, loses_nothing }
import ./bookkeeping { Bookkeeping, after_file_failure, after_record, after_save }
import ./command { Command }
import ./level { Level }

pub type App {
  pub readonly bookkeeping: Bookkeeping,
  // The door that's out.
  pub readonly level: Level,
  pub readonly attempt: Attempt,
  // The door that's selected in the book, or none while the book is closed.
  pub readonly selection: Level? = none,
  // The door's best without this dance, which is 0 on a new door.
  best_to_beat: Score = 0,
}
  // The dance is always on the door that's out, and to its tune.
  claim @attempt.dance.door == @level.door() and @attempt.dance.tune == @level.tune()

  // **The door that's out is open.**
  claim @level.number <= @bookkeeping.book.bests.size + 1

  // So is the one that's selected, and the book is never open in a dance or a pause.
  claim if @selection is some(selected) {
    selected.number <= @bookkeeping.book.bests.size + 1 and @attempt.phase is :ready | :finished
  }

  // A door whose result is showing has been finished.
  claim if @attempt.phase is :finished { @level.number <= @bookkeeping.book.bests.size }

  // **No best is lowered and no door closes,** by these methods or by any that's added later.
  claim every method { loses_nothing(old @bookkeeping.book, @bookkeeping.book) }

  // Nor does any of them make the tune leap ahead, or give a second try at a beat.
  claim every method { makes_no_leap(old @attempt, @attempt) }
  claim every method { gives_no_second_try(old @attempt, @attempt) }

// The game starts at the welcome of the furthest open door.
pub fn App.new(book: Book = Book {}) -> App {
  claim result.bookkeeping.book == book and result.level.number == book.bests.size + 1
  claim result.attempt == Attempt.new(result.level) and result.selection is none

  level = book.furthest_open()
  App { bookkeeping: Bookkeeping.new(book), level, attempt: Attempt.new(level) }
}

pub fn App.note_save(edit self, found: Book) {
  claim @bookkeeping == after_save(old @bookkeeping, found)
  claim @level == old @level and @attempt == old @attempt and @selection == old @selection

  @bookkeeping.note_save(found)
  @best_to_beat = max(@best_to_beat, found.best(@level) else 0)
}

pub fn App.note_file_failure(edit self) {
  claim identical(self, App { ..old self, bookkeeping: after_file_failure(old @bookkeeping) })

  @bookkeeping.note_file_failure()
}

pub fn App.is_new_best(self) -> Bool { @attempt.dance.score() > @best_to_beat }

// Brings the game up to this reading of the clock.
pub fn App.tick(edit self, clock: Duration) {
  spec later = after_tick(old @attempt, clock)
  claim @attempt == later and @level == old @level and @selection == old @selection

  // **A dance counts the moment its tune ends,** and nothing else does.
  claim @bookkeeping
    == if (old @attempt).phase is :dancing and later.phase is :finished {
      after_record(old @bookkeeping, @level, (old @attempt).dance.score())
    } else {
      old @bookkeeping
    }

  was_dancing = @attempt.phase is :dancing
  @attempt.tick(clock)
  if was_dancing and @attempt.phase is :finished {
    @bookkeeping.record(@level, @attempt.dance.score())
  }
}

// The program is about to be suspended. That's a hold-up if it comes in a dance, however short it
// is. The clock stands still meanwhile, so this is also its reading when the game comes back.
pub fn App.suspend(edit self, clock: Duration) {
  spec before = ticked(old self, clock)
  claim self == App { ..before, attempt: after_hold_up(before.attempt) }

  @tick(clock)
  @attempt.hold_up()
}

// A command is judged at its own time, and not at that of the last frame.
pub fn App.apply(edit self, command: Command, clock: Duration) {
  spec before = ticked(old self, clock)
  spec new_door = before.door_asked_for(command)

  // No command changes the book, or keeps a tune that has just ended out of it.
  claim @bookkeeping == before.bookkeeping

  // A door that's asked for begins afresh. Any other command goes to the attempt, unless the book
  // is open.
  claim if new_door is some(level) {
    @level == level and @attempt == Attempt.new(level)
  } else if before.selection is none {
    @level == before.level and @attempt == after_command(before.attempt, command)
  } else {
    @level == before.level and @attempt == before.attempt
  }

  // The book opens on the door that's out, and the selection stops at the ends of the list.
  claim @selection?.number == match (command, before.selection?.number) {
    (:open_or_close_book, none) if before.attempt.phase is :ready | :finished => some(@level.number)
    (:open_or_close_book | :bring_door, _) | (_, none) => none
    (:shift(:up), some(number)) => some(max(number - 1, 1))
    (:shift(:down), some(number)) => some(min(number + 1, @bookkeeping.book.bests.size + 1))
    (_, some(number)) => some(number)
  }

  // **There's always a looser door** once the tune has ended, on any door and with any result.
  claim if command is :bring_door
      and before.attempt.phase is :finished
      and before.selection is none {
    @attempt.dance.door.looseness > old @attempt.dance.door.looseness
  }

  // **A hold-up costs nothing,** even if a key that was waiting comes before the next frame.
  claim if (old @attempt).is_held_up(clock) {
    @attempt.phase is :paused and @attempt.dance == old @attempt.dance
  }

  @tick(clock)
  if @selection is some(selected) { return @apply_in_book(command, selected) }
  match (command, @attempt.phase) {
    (:retry, _) if @attempt.can_start_again() => @bring_out(@level)
    (:bring_door, :finished) => @bring_out(@level.next())
    (:open_or_close_book, :ready | :finished) => @selection = @level
    else => @attempt.apply(command)
  }
}

fn App.apply_in_book(edit self, command: Command, selected: Level) {
  proved require @selection == selected

  match command {
    :shift(:up) => if selected.number > 1 { @selection = Level { number: selected.number - 1 } }
    :shift(:down) => if selected != @bookkeeping.book.furthest_open() {
      @selection = selected.next()
    }
    :bring_door => @bring_out(selected)
    :open_or_close_book => @selection = none
    :press(_) | :start_or_pause | :retry => {}
  }
}

// The door that a command brings out, if any: the one that's picked in the book, the next one at a
// result, or the same one for a retry.
spec fn App.door_asked_for(self, command: Command) -> Level? {
  if @selection is some(selected) {
    return if command is :bring_door { selected } else { none }
  }

  if command is :bring_door and @attempt.phase is :finished {
    return Level { number: @level.number + 1 }
  }

  if command is :retry and @attempt.can_start_again() { @level } else { none }
}

// Everything begins afresh but the book, and how its saving stands.
fn App.bring_out(edit self, level: Level) {
  proved require level.number <= @bookkeeping.book.bests.size + 1

  self = App {
    bookkeeping: @bookkeeping,
    level,
    attempt: Attempt.new(level),
    best_to_beat: @bookkeeping.book.best(level) else 0,
  }
}

// A claim can't call a method that edits, so this makes the call on a copy.
fn ticked(take app: App, clock: Duration) -> App {
  app.tick(clock)
  app
}
