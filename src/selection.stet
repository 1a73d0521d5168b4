// Choosing a door while the harvest book is open.
import ./book { Book }
import ./command { Command }
import ./level { Level }

// The door that's selected after a command, or none if that closes the book.
pub fn selection_after(command: Command, selected: Level, book: Book) -> Level? {
  proved require selected.number <= book.bests.size + 1

  // The selection moves one door at a time, and stops at the ends of the list of open doors.
  claim result?.number == match command {
    :shift(:up) => some(max(selected.number - 1, 1))
    :shift(:down) => some(min(selected.number + 1, book.bests.size + 1))
    :bring_door | :open_or_close_book => none
    else => some(selected.number)
  }

  match command {
    :shift(:up) if selected.number > 1 => Level { number: selected.number - 1 }
    :shift(:down) if selected != book.furthest_open() => selected.next()
    :bring_door | :open_or_close_book => none
    :shift(_) | :press(_) | :start_or_pause | :retry => selected
  }
}
