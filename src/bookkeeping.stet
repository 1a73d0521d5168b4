// The harvest book as this game has it, and how its saving stands. main.stet does the saving.
import ./book { Book, Score, is_merger, is_recorded }
import ./level { Level }

pub type Bookkeeping {
  pub readonly book: Book,
  // Whether a tune has ended since the last try to save the book.
  pub readonly is_save_due: Bool = false,
  // Whether the last try to read or save it failed.
  pub readonly has_file_failed: Bool = false,
}

pub fn Bookkeeping.new(book: Book) -> Bookkeeping {
  claim result.book == book and not result.is_save_due and not result.has_file_failed

  Bookkeeping { book }
}

// A tune has ended on this door, with this score.
pub fn Bookkeeping.record(edit self, level: Level, score: Score) {
  proved require level.number <= @book.bests.size + 1
  claim is_recorded(@book, old @book, level.number, score)
  claim @is_save_due and @has_file_failed == old @has_file_failed

  @book.record(level, score)
  @is_save_due = true
}

// The book has been saved, on top of `found`. That may have bests that this game hasn't seen.
pub fn Bookkeeping.note_save(edit self, found: Book) {
  claim is_merger(@book, old @book, found) and not @is_save_due and not @has_file_failed

  @book = @book.merged_with(found)
  (@is_save_due, @has_file_failed) = (false, false)
}

// The book couldn't be read or saved. The next try comes when a tune ends.
pub fn Bookkeeping.note_file_failure(edit self) {
  claim @book == old @book and not @is_save_due and @has_file_failed

  (@is_save_due, @has_file_failed) = (false, true)
}

// A claim can't call a method that edits, so these make one call on a copy.
pub fn after_record(take bookkeeping: Bookkeeping, level: Level, score: Score) -> Bookkeeping {
  proved require level.number <= bookkeeping.book.bests.size + 1

  bookkeeping.record(level, score)
  bookkeeping
}

pub fn after_save(take bookkeeping: Bookkeeping, found: Book) -> Bookkeeping {
  bookkeeping.note_save(found)
  bookkeeping
}

pub fn after_file_failure(take bookkeeping: Bookkeeping) -> Bookkeeping {
  bookkeeping.note_file_failure()
  bookkeeping
}
