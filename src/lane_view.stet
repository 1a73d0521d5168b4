// Draws the lane, along which the beats scroll toward the mark.
import extra/tui { Color, Frame, Style }
import ./dance { Dance, JudgedStep }
import ./door { Foot }
import ./scorecard { Entry, stray_cost, window }

// The lane has a rail, the toe's row, the heel's row, another rail and a line of comment.
const top_row = 2
const bottom_row = 5
const comment_row = 6

const first_column = 8
const end_column = 79
const mark_column = 16
const ms_per_column = 40

const flash_time = 120ms
const comment_time = 600ms

table row_for(foot: Foot) -> Int {
  :toe  => 3
  :heel => 4
}

// A beat shows the key that claims it.
table token_for(foot: Foot) -> Str {
  :toe  => "(F)"
  :heel => "[D]"
}

table color_for(foot: Foot) -> Color {
  :toe  => :numbered(81)
  :heel => :numbered(214)
}

pub fn draw(edit frame: Frame, dance: Dance) {
  draw_rails(edit frame, dance)
  for foot in Foot.all {
    is_down =
      dance.step_within(flash_time)?.step.foot == foot or dance.tap_within(flash_time) == foot
    frame.put(2, row_for(foot), foot.name, Style { color: color_for(foot), bold: true })
    frame.put(mark_column - 2, row_for(foot), "┃   ┃", Style { bold: true, reverse: is_down })
  }

  for entry in dance.card.entries { draw_beat(edit frame, entry, dance) }
  if comment(dance) is some((text, color)) {
    frame.put(mark_column - 3, comment_row, text, Style { color, bold: true })
  }
}

// Where something that's due at `at` is drawn, or none if that's outside the lane.
fn column_for(at: Duration, lane_time: Duration) -> Int? {
  column = mark_column + ((at - lane_time).ms() + ms_per_column / 2).floor_div(ms_per_column)
  if first_column < column < end_column - 1 { column } else { none }
}

fn draw_rails(edit frame: Frame, dance: Dance) {
  rail_style = Style { dim: true }
  rail = "─".repeat(end_column - first_column)
  for row in [top_row, bottom_row] { frame.put(first_column, row, rail, rail_style) }

  // Bar lines are counted back from the end, so that they run through the lead-in too.
  var bar_start = dance.tune.length
  while bar_start >= 0s {
    if column_for(bar_start, dance.lane_time()) is some(column) {
      for offset, line in ["┬", "│", "│", "┴"] {
        frame.put(column, top_row + offset, line, rail_style)
      }
    }

    bar_start -= dance.tune.bar_length
  }

  frame.put(mark_column - 2, top_row, "┏━▼━┓", Style { bold: true })
  frame.put(mark_column - 2, bottom_row, "┗━▲━┛", Style { bold: true })
}

fn draw_beat(edit frame: Frame, entry: Entry, dance: Dance) {
  column = column_for(entry.beat.at, dance.lane_time()) else return
  foot = entry.beat.foot

  // A faint beat outlasts the run-up for as long as it can be tapped.
  shows_if_faint = dance.is_in_run_up() or dance.lane_time() <= entry.beat.at + window
  if shows_if_faint and dance.faint_beats.has(entry.beat) {
    frame.put(column - 1, row_for(foot), token_for(foot), Style {
      color: color_for(foot),
      dim: true,
    })
  } else if entry.is_missed(dance.furthest) {
    frame.put(column, row_for(foot), "x", Style { color: :red })
  } else if entry.grade is none {
    style = Style { color: :numbered(16), background: color_for(foot), bold: true }
    frame.put(column - 1, row_for(foot), token_for(foot), style)
  }
}

// What to say about the latest step, or about a beat that has slipped by since. One that was
// missed before a pause isn't news.
fn comment(dance: Dance) -> (Text, Color)? {
  missed = dance.card.entries.last_where(entry => {
    entry.is_missed(dance.furthest)
      and not dance.faint_beats.has(entry.beat)
      and dance.furthest - entry.beat.at < comment_time
  })

  latest = dance.step_within(comment_time)
  if missed is some(entry) and not entry.is_missed(latest?.at else 0s) { return ("Missed", :red) }
  describe(dance, try latest)
}

fn describe(dance: Dance, latest: JudgedStep) -> (Text, Color) {
  :claimed(index, grade) = latest.verdict else return ("Stray step, -{stray_cost}", :red)
  side = if latest.at < dance.card.entries[index].beat.at { "early" } else { "late" }
  match grade {
    :perfect => ("Perfect!", :green)
    :good => ("Good, a touch {side}", :cyan)
    :ragged => ("Ragged, {side}", :yellow)
  }
}
