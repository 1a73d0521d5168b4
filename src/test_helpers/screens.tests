// Reads back what's on the screen.
import extra/tui { Frame, Style }
import ../door { Foot }

// What a terminal of 80 by 24 shows once it has been sent this output.
pub fn text_after(output: [u8]) -> Text {
  var pane = tui.Pane.new(80, 24, 0)
  _ = pane.push(output)
  pane.frame(0).text()
}

// The lines between the book's covers, below its headings, with single spaces between the words.
pub fn listed(screen: Str) -> List<Text> {
  rows = screen.lines()[4..].filter(line => line.contains("║")).map(line => line.replace("║", ""))
  rows.filter(row => not row.is_blank()).map(row => row.words().list().join(" "))
}

const mark_column = 16

// A foot's row in the lane, and how its beats look.
table lane_of(foot: Foot) -> (Int, Str) {
  :toe  => (3, "(F)")
  :heel => (4, "[D]")
}

// The beat that's at the mark in this foot's row, such as "[D]" or "faint [D]", or "" if there's
// none.
pub fn beat_at_mark(frame: Frame, foot: Foot) -> Text {
  (row, token) = lane_of(foot)
  if not frame.text().lines()[row].contains("┃{token}┃") { return "" }
  if style_at(frame, mark_column, row).dim { "faint {token}" } else { token }
}

pub fn is_mark_lit(frame: Frame, foot: Foot) -> Bool {
  (row, _) = lane_of(foot)
  style_at(frame, mark_column - 2, row).reverse
}

fn style_at(frame: Frame, column: Int, row: Int) -> Style {
  var end = 0
  for run in frame.runs()[row] {
    end += run.text.char_count()
    if column < end { return run.style }
  }

  Style {}
}
