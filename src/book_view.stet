// Draws the harvest book, which takes the place of the door while it's open.
import extra/tui { Color, Frame, Style }
import ./book { Book }
import ./lettering { heading }
import ./level { Level }
import ./ribbon { ribbon_for }
import ./score_phrases { ribbon_phrase }

const top_row = 2
const first_door_row = 5
const door_rows = 14
const end_door_row = first_door_row + door_rows
const total_row = end_door_row + 1
const bottom_row = total_row + 1

const left_column = 1
const inner_columns = 76
const ribbon_column = 64

const binding = Style { color: Color.rgb(176, 122, 64) }

pub fn draw(edit frame: Frame, book: Book, selected: Level) {
  draw_covers(edit frame)
  put_line(edit frame, top_row + 1, "Door", "Name", "Tune", "Best", heading)
  frame.put(ribbon_column, top_row + 1, "Ribbon", heading)

  // A long list keeps the selection in the middle, as far as its ends allow.
  count = book.furthest_open().number
  shown = min(count, door_rows)
  above = (selected.number - 1 - door_rows / 2).clamp(0, count - shown)
  for offset in 0..shown {
    level = Level { number: above + offset + 1 }
    draw_door(edit frame, first_door_row + offset, book, level, level == selected)
  }

  if above > 0 {
    frame.put(left_column + 3, first_door_row - 1, " ▲ more ", binding)
  }

  if above + shown < count {
    frame.put(left_column + 3, end_door_row, " ▼ more ", binding)
  }

  put_line(edit frame, total_row, "", "Total", "", book.total().with_commas(), heading)
}

fn draw_covers(edit frame: Frame) {
  for row in top_row..=bottom_row {
    (left, middle, right) = if row == top_row {
      ("╔", "═", "╗")
    } else if row == bottom_row {
      ("╚", "═", "╝")
    } else if row == first_door_row - 1 or row == end_door_row {
      ("╟", "─", "╢")
    } else {
      ("║", " ", "║")
    }

    frame.put(left_column, row, left + middle.repeat(inner_columns) + right, binding)
  }
}

fn draw_door(edit frame: Frame, row: Int, book: Book, level: Level, is_selected: Bool) {
  best = book.best(level)
  number = if is_selected { "▶ {level.number}" } else { "{level.number}" }
  score = best.map(each => each.with_commas()) else "-"
  style = Style { bold: is_selected, reverse: is_selected }
  put_line(edit frame, row, number, level.name(), level.tune().title, score, style)
  if ribbon_for(level, best else return) is some(ribbon) {
    (words, color) = ribbon_phrase(ribbon)
    frame.put(ribbon_column, row, words, color)
  }
}

// The last column is aligned on the right, so a large total grows into the room on its left.
fn put_line(edit frame: Frame, row: Int, door: Str, name: Str, tune: Str, best: Str, style: Style) {
  line = "{door.pad_start(7)}  {name.pad_end(21)}{tune.pad_end(30)} "
  frame.put(left_column + 1, row, line, style)
  frame.put(ribbon_column - 2 - best.char_count(), row, best, style)
}
