// The player chooses each step from this picture, so it has to be true of every door.
import ./door { Foot }
import ./test_helpers/dances { dance_on, move_to }

// The screen's rows from the top plank down, two for each plank.
fn picture(dance: Dance) -> List<Text> {
  var frame = Frame.new((80, 24))
  draw(edit frame, dance)
  frame.text().lines()[8..20].map(line => line.pad_end(80))
}

// Reads the braces back from the picture, by following each bolt down its column.
fn braces_in(rows: [Text]) -> List<Brace> {
  cells = rows.map(row => row.char_list())
  var braces = List<Brace>()
  for column in 0..80 {
    for (kind, bolt, bar) in [(BraceKind.rocker, 'o', '│'), (BraceKind.batten, '#', '║')] {
      top = cells.find_where(row => row[column] == bolt) else continue
      bottom = cells.find_last_where(row => row[column] == bolt) else continue
      expect cells[top + 1..bottom].all(row => row[column] == bar)
      braces.push(Brace { upper: top / 2, lower: bottom / 2, kind })
    }
  }

  braces
}

test "every brace is drawn as its own kind, between the planks that it joins" {
  var dance = dance_on(each(1..=6))
  move_to(edit dance, each(0..plank_count))
  expect braces_in(picture(dance)) == dance.door.braces
}

fn mug_column(row: Str) -> Int { row.cut_text("███⊃").0.char_count() }

test "each mug's arrow points the way that the next step really sends it" {
  var dance = dance_on(each(1..=6))
  move_to(edit dance, each(0..plank_count))
  before = picture(dance)
  dance.press(:heel)
  after = picture(dance)
  for plank in 0..plank_count {
    row = 2 * plank + 1
    moved = mug_column(after[row]) - mug_column(before[row])
    expect (before[row].contains("◀"), before[row].contains("▶")) == (moved < 0, moved > 0)
  }
}

test "a mug has a warning exactly when the next heel spills it, and a puddle at that end after" {
  var dance = dance_on(each(1..=6))
  move_to(edit dance, each(0..plank_count))
  for _ in 0..60 {
    (mugs, before) = (dance.mugs.by_plank, picture(dance))
    dance.press(:heel)
    for plank in 0..plank_count {
      falls = mugs[plank] is :standing(_) and dance.mugs.by_plank[plank] is :spilled(_)
      expect before[2 * plank].contains("!") == falls
      if not falls { continue }
      row = 2 * plank + 1
      puddle_column = picture(dance)[row].cut_text("≈≈").0.char_count()
      was_on_left = mug_column(before[row]) < middle_column
      expect if was_on_left { puddle_column < first_column } else { puddle_column > end_column }
    }
  }
}

// The whole dancer is on the right plank, and so is every mug, with its arrows and any warning.
fn expect_all_in_sight(dance: Dance) {
  rows = picture(dance)
  head = rows[2 * dance.plank].char_list().find('O') else panic("the dancer has no head")
  for line_index, line in pose(dance) {
    drawn = rows[2 * dance.plank + line_index].char_list()[head - 2..]
    for offset, char in line.char_list() { expect char == ' ' or drawn[offset] == char }
  }

  for plank, mug in dance.mugs.by_plank {
    if mug is :spilled(_) { continue }
    (top, bottom) = (rows[2 * plank], rows[2 * plank + 1])
    hop = dance.door.hop(Step { foot: :heel, plank: dance.plank }, plank)
    arrows = if plank == dance.plank { 2 } else if hop != 0 { 1 } else { 0 }
    expect bottom.contains("███⊃") and bottom.count("◀") + bottom.count("▶") == arrows
    expect top.contains("!") == (mug.after_hop(hop) is :spilled(_))
  }
}

// On the first door, each heel draws a mug back by one column, so it stops at every one. Door 70 is
// loose enough for a mug in the middle to have a warning.
test "wherever a mug has got to, it and the dancer are both in full view" {
  (door, foot) = each((1, Foot.heel), (6, Foot.toe), (70, Foot.toe))
  var dance = dance_on(door)
  move_to(edit dance, each(0..plank_count))
  for _ in 0..53 {
    dance.press(foot)
    for plank in 0..plank_count {
      var shifted = copy dance
      move_to(edit shifted, plank)
      expect_all_in_sight(shifted)
    }
  }
}
