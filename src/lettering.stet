// How the views set out a line of text.
import extra/tui { Frame, Style }

pub const heading = Style { color: :yellow, bold: true }

pub fn put_centered(edit frame: Frame, row: Int, text: Str, style: Style = Style {}) {
  frame.put((frame.columns - text.char_count()) / 2, row, text, style)
}

// Centers the phrases on one row, with a gap between them.
pub fn put_phrases(edit frame: Frame, row: Int, phrases: [(Text, Style)]) {
  gap = 3
  width = phrases.sum(((text, _)) => text.char_count() + gap) - gap
  var column = (frame.columns - width) / 2
  for (text, style) in phrases {
    frame.put(column, row, text, style)
    column += text.char_count() + gap
  }
}
