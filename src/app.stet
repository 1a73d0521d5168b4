// The whole game: which door is out, and which part of the game each command goes to. This module
// knows nothing about keys or the screen.
import ./attempt {
  Attempt, after_command, after_hold_up, after_tick, gives_no_second_try, makes_no_leap,
}
import ./book { Book, Score, loses_nothing }
import ./bookkeeping { Bookkeeping, after_file_failure, after_record, after_save }
import ./command { Command }
import ./level { Level }
import ./selection { selection_after }

pub type App {
  pub readonly bookkeeping: Bookkeeping,
  // The door that's out.
  pub readonly level: Level,
  pub readonly attempt: Attempt,
  // The door that's selected in the book, or none while the book is closed.
  pub readonly selection: Level? = none,
  // The door's best without this dance, which is 0 on a new door.
  best_to_beat: Score = 0,
}
  // The dance is always on the door that's out, and to its tune.
  claim @attempt.dance.door == @level.door() and @attempt.dance.tune == @level.tune()

  // **The door that's out is open.**
  claim @level.number <= @bookkeeping.book.bests.size + 1

  // So is the one that's selected, and the book is never open in a dance or a pause.
  claim if @selection is some(selected) {
    selected.number <= @bookkeeping.book.bests.size + 1 and @attempt.phase is :ready | :finished
  }

  // A door whose result is showing has been finished.
  claim if @attempt.phase is :finished { @level.number <= @bookkeeping.book.bests.size }

  // **No best is lowered and no door closes,** by these methods or by any that's added later.
  claim every method { loses_nothing(old @bookkeeping.book, @bookkeeping.book) }

  // Nor does any of them make the tune leap ahead, or give a second try at a beat.
  claim every method { makes_no_leap(old @attempt, @attempt) }
  claim every method { gives_no_second_try(old @attempt, @attempt) }

// The game starts at the welcome of the furthest open door.
pub fn App.new(book: Book = Book {}) -> App {
  claim result.bookkeeping == Bookkeeping.new(book) and result.is_at_welcome_of(book.bests.size + 1)

  level = book.furthest_open()
  App { bookkeeping: Bookkeeping.new(book), level, attempt: Attempt.new(level) }
}

pub fn App.note_save(edit self, found: Book) {
  claim @bookkeeping == after_save(old @bookkeeping, found)
  claim @level == old @level and @attempt == old @attempt and @selection == old @selection

  @bookkeeping.note_save(found)
  @best_to_beat = max(@best_to_beat, found.best(@level) else 0)
}

pub fn App.note_file_failure(edit self) {
  claim identical(self, App { ..old self, bookkeeping: after_file_failure(old @bookkeeping) })

  @bookkeeping.note_file_failure()
}

pub fn App.is_new_best(self) -> Bool { @attempt.dance.score() > @best_to_beat }

// Brings the game up to this reading of the clock.
pub fn App.tick(edit self, clock: Duration) {
  spec later = after_tick(old @attempt, clock)
  claim @attempt == later and @level == old @level and @selection == old @selection

  // **A dance counts the moment its tune ends,** and nothing else does.
  claim @bookkeeping
    == if (old @attempt).phase is :dancing and later.phase is :finished {
      after_record(old @bookkeeping, @level, (old @attempt).dance.score())
    } else {
      old @bookkeeping
    }

  was_dancing = @attempt.phase is :dancing
  @attempt.tick(clock)
  if was_dancing and @attempt.phase is :finished {
    @bookkeeping.record(@level, @attempt.dance.score())
  }
}

// The program is about to be suspended. That's a hold-up if it comes in a dance, however short it
// is. The clock stands still meanwhile, so this is also its reading when the game comes back.
pub fn App.suspend(edit self, clock: Duration) {
  spec before = ticked(old self, clock)
  claim self == App { ..before, attempt: after_hold_up(before.attempt) }

  @tick(clock)
  @attempt.hold_up()
}

// A command is judged at its own time, and not at that of the last frame.
pub fn App.apply(edit self, command: Command, clock: Duration) {
  spec before = ticked(old self, clock)
  claim self
    == if before.selection is some(selected) {
      applied_in_book(before, command, selected)
    } else {
      applied_in_barn(before, command)
    }

  // No command changes the book, or keeps a tune that has just ended out of it.
  claim @bookkeeping == before.bookkeeping

  // **There's always a looser door** once the tune has ended, on any door and with any result.
  claim if command is :bring_door
      and before.attempt.phase is :finished
      and before.selection is none {
    @attempt.dance.door.looseness > old @attempt.dance.door.looseness
  }

  // **A hold-up costs nothing,** even if a key that was waiting comes before the next frame.
  claim if (old @attempt).is_held_up(clock) {
    @attempt.phase is :paused and @attempt.dance == old @attempt.dance
  }

  @tick(clock)
  if @selection is some(selected) {
    @apply_in_book(command, selected)
  } else {
    @apply_in_barn(command)
  }
}

// While the book is open, nothing changes behind it until a door is picked.
fn App.apply_in_book(edit self, command: Command, selected: Level) {
  proved require @selection == selected
  claim if command is :bring_door {
    @is_at_welcome_of(selected.number)
  } else {
    self == App { ..old self, selection: selection_after(command, selected, @bookkeeping.book) }
  }

  if command is :bring_door { return @bring_out(selected) }
  @selection = selection_after(command, selected, @bookkeeping.book)
}

// While it's closed, a command can bring out a door or open the book. Any other is for the attempt.
fn App.apply_in_barn(edit self, command: Command) {
  proved require @selection is none
  spec before = old self
  claim match (command, before.attempt.phase) {
    (:retry, _) if before.attempt.can_start_again() => @is_at_welcome_of(before.level.number)
    (:bring_door, :finished) => @is_at_welcome_of(before.level.number + 1)
    (:open_or_close_book, :ready | :finished) => self == App { ..before, selection: before.level }
    else => self == App { ..before, attempt: after_command(before.attempt, command) }
  }

  match (command, @attempt.phase) {
    (:retry, _) if @attempt.can_start_again() => @bring_out(@level)
    (:bring_door, :finished) => @bring_out(@level.next())
    (:open_or_close_book, :ready | :finished) => @selection = @level
    else => @attempt.apply(command)
  }
}

// Whether this door is out, with a fresh attempt and the book closed.
spec fn App.is_at_welcome_of(self, number: Int) -> Bool {
  @level.number == number and @attempt == Attempt.new(@level) and @selection is none
}

// Everything begins afresh but the book, and how its saving stands.
fn App.bring_out(edit self, level: Level) {
  proved require level.number <= @bookkeeping.book.bests.size + 1

  self = App {
    bookkeeping: @bookkeeping,
    level,
    attempt: Attempt.new(level),
    best_to_beat: @bookkeeping.book.best(level) else 0,
  }
}

// A claim can't call a method that edits, so these make one call on a copy.
fn ticked(take app: App, clock: Duration) -> App {
  app.tick(clock)
  app
}

fn applied_in_book(take app: App, command: Command, selected: Level) -> App {
  proved require app.selection == selected

  app.apply_in_book(command, selected)
  app
}

fn applied_in_barn(take app: App, command: Command) -> App {
  proved require app.selection is none

  app.apply_in_barn(command)
  app
}
