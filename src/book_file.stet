// Keeps the harvest book in the game's state folder, which other games may be using too.
import crc
import io
import json { Json }
import settings
import ./book { Book, Score, is_merger }

// A save may wait two seconds for another game. This leaves time for the last try to come late.
const longest_wait = 1900ms

// Without the checksum, a damaged digit would pass for a score.
data SavedBook { bests: List<Score>, crc32: u32 }

SavedBook is Json { is_saved = true }

pub type BookError = no_home | damaged

fn folder() -> Path {
  settings.path("XDG_STATE_HOME/dancing-on-the-door")
    else settings.path("HOME/.local/state/dancing-on-the-door")
    else fail BookError.no_home
}

fn book_path() -> Path {
  path: Path = "{folder()}/harvest-book.json"

  // Reading a named pipe would wait forever.
  if io.stat(path) is some(found) and found.kind is not :file { fail BookError.damaged }
  path
}

// This writes nothing, and doesn't wait for other games, since a save replaces the file in one
// step.
pub fn load() -> Book {
  claim never uses files except [files.read]

  decode(io.read(book_path()) catch io.Error { reason: :missing, .. } { return Book {} })
    else fail BookError.damaged
}

// Adds this book's bests to the saved ones, and returns those as they were before.
pub fn save(book: Book) -> Book {
  claim never uses files except [files.read, io.make_folders, io.update]
  claim if succeeds { io.update returned _ }

  io.make_folders(folder())
  var before = Book {}
  io.update(book_path(), wait: longest_wait, contents => {
    // **A damaged book is never overwritten.**
    claim fails == (contents is some(saved) and decode(saved) is none)

    // **No best is lowered or lost,** from the file or from this game, and none is made up.
    claim if succeeds {
      decode(result) is some(after)
        and if contents is some(saved) {
          decode(saved) is some(had) and is_merger(after, had, book)
        } else {
          is_merger(after, Book {}, book)
        }
    }

    before = if contents is some(saved) {
      decode(saved) else fail BookError.damaged
    } else {
      Book {}
    }

    encode(before.merged_with(book))
  })

  before
}

fn checksum(bests: List<Score>) -> u32 { crc.crc32(0, json.encode(bests)) }

fn encode(book: Book) -> List<u8> {
  claim decode(result) == book

  json.encode(SavedBook { bests: book.bests, crc32: checksum(book.bests) }).into_bytes()
}

fn decode(contents: [u8]) -> Book? {
  saved = json.decode_saved<SavedBook>(contents) catch _ { return none }
  if saved.crc32 == checksum(saved.bests) { Book { bests: saved.bests } } else { none }
}
