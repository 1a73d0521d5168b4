// Draws the door from above, with its braces, the dancer and the mugs.
import extra/tui { Color, Frame, Style }
import ./dance { Dance }
import ./door { Brace, BraceKind, Plank, Step, plank_count }
import ./mugs { End, Inset, door_length }

// Each plank takes two rows.
const first_row = 8
const end_row = first_row + 2 * plank_count
const first_column = 8
const door_columns = 64
const end_column = first_column + door_columns
const middle_column = first_column + door_columns / 2

const dancer_columns = 5
const mug_columns = 4

// The two arrows in front of the mug underfoot, and the gap between them and it.
const arrow_columns = 3

const rattle_time = 140ms

const plain_wood = Color.rgb(92, 58, 28)
const dark_wood = Color.rgb(48, 28, 12)
const iron = Color.numbered(244)
const foam = Color.numbered(231)
const ale = Color.numbered(220)
const safe = Color.numbered(120)
const alarm = Color.numbered(210)

pub fn draw(edit frame: Frame, dance: Dance) {
  draw_planks(edit frame, dance)
  for index, brace in dance.door.braces { draw_brace(edit frame, dance, index, brace) }
  for offset, line in pose(dance) {
    paint(edit frame, dance, dancer_column(dance), row_of(dance.plank) + offset, line, foam)
  }

  for plank in 0..plank_count {
    match dance.mugs.by_plank[plank] {
      :standing(inset) => draw_mug(edit frame, dance, plank, inset)
      :spilled(end) => draw_puddle(edit frame, plank, end)
    }
  }

  draw_legend(edit frame)
}

fn row_of(plank: Plank) -> Int { first_row + 2 * plank }

// The mugs start at alternate ends.
fn starts_on_left(plank: Plank) -> Bool { plank % 2 == 0 }

// The first column of a mug.
fn column_of(plank: Plank, inset: Inset) -> Int {
  // A mug on the very edge hangs half over it.
  from_end = inset * door_columns / door_length
  center = if starts_on_left(plank) { first_column + from_end } else { end_column - from_end }
  center - mug_columns / 2
}

fn is_rattling(dance: Dance, plank: Plank) -> Bool {
  dance.step_within(rattle_time) is some(latest) and dance.door.hop(latest.step, plank) != 0
}

fn wood_color(dance: Dance, plank: Plank) -> Color {
  if is_rattling(dance, plank) { return :rgb(150, 100, 48) }
  if plank == dance.plank { return :rgb(122, 80, 38) }
  if plank % 2 == 0 { plain_wood } else { :rgb(80, 50, 24) }
}

// Writes on a plank or on the floor beside it, and leaves the wood showing through spaces.
fn paint(edit frame: Frame, dance: Dance, column: Int, row: Int, text: Str, color: Color) {
  wood = wood_color(dance, (row - first_row) / 2)
  for offset, char in text.char_list() {
    if char == ' ' { continue }
    background = if first_column <= column + offset < end_column { wood } else { :usual }
    frame.put(column + offset, row, "{char}", Style { color, background, bold: true })
  }
}

fn draw_planks(edit frame: Frame, dance: Dance) {
  grain = "   ~-        -~~      ·        ~          --~     ·      ~~    -   "
  for plank in 0..plank_count {
    style = Style { color: dark_wood, background: wood_color(dance, plank) }
    marks = (grain + grain).char_list()[11 * plank..][..door_columns].map(char => "{char}")
    frame.put(first_column, row_of(plank), marks.join(""), style)
    frame.put(first_column, row_of(plank) + 1, "▁".repeat(door_columns), style)
  }

  for hinge_column in [first_column + 6, end_column - 12] {
    frame.put(hinge_column, first_row - 1, "▗▄▄▄▄▖", Style { color: iron })
  }

  frame.put(first_column, end_row, "▀".repeat(door_columns), Style { color: dark_wood })
}

// The bolt at each end of a brace, the bar between them, and its color when it's under the dancer.
table look_of(kind: BraceKind) -> (Str, Str, Color) {
  :rocker => ("o", "│", safe)
  :batten => ("#", "║", alarm)
}

// The braces are spread out to either side of the dancer.
fn draw_brace(edit frame: Frame, dance: Dance, index: Int, brace: Brace) {
  left_count = (dance.door.braces.size + 1) / 2
  column = middle_column + 3 * (index - left_count) + if index < left_count { -2 } else { 5 }
  (bolt, bar, lit) = look_of(brace.kind)
  color = if dance.plank == brace.upper or dance.plank == brace.lower { lit } else { iron }
  (top, bottom) = (row_of(brace.upper), row_of(brace.lower))
  for row in top..=bottom {
    paint(
      edit frame,
      dance,
      column,
      row,
      if row == top or row == bottom { bolt } else { bar },
      color,
    )
  }
}

// The dancer keeps to the middle of the plank, but stands behind its mug while that's in the way.
fn dancer_column(dance: Dance) -> Int {
  usual = middle_column - dancer_columns / 2
  :standing(inset) = dance.mugs.by_plank[dance.plank] else return usual
  mug = column_of(dance.plank, inset)
  (first, end, behind) = if starts_on_left(dance.plank) {
    (mug - arrow_columns, mug + mug_columns, mug + mug_columns)
  } else {
    (mug, mug + mug_columns + arrow_columns, mug - dancer_columns)
  }

  if first < usual + dancer_columns and usual < end { behind } else { usual }
}

fn pose(dance: Dance) -> [Str; 2] {
  match dance.step_within(rattle_time)?.step.foot {
    some(:heel) => [` \O/ `, `*▟ ▙*`]
    some(:toe) => [` /O/ `, ` ▟ \.`]
    none => [` <O> `, ` ▟ ▙ `]
  }
}

fn draw_mug(edit frame: Frame, dance: Dance, plank: Plank, inset: Inset) {
  (column, row) = (column_of(plank, inset), row_of(plank))
  paint(edit frame, dance, column, row, if is_rattling(dance, plank) { "°o°" } else { "▄▄▄" }, foam)
  paint(edit frame, dance, column, row + 1, "███⊃", ale)
  draw_forecast(edit frame, dance, plank, inset, column)
}

// Shows which way the next step would send the mug that's drawn at `column`. The arrows are red if
// that's toward the nearer edge, and a ! warns that a heel would spill it.
fn draw_forecast(edit frame: Frame, dance: Dance, plank: Plank, inset: Inset, column: Int) {
  hop = dance.door.hop(Step { foot: :heel, plank: dance.plank }, plank)
  if hop == 0 or dance.is_over() { return }
  color = if (hop > 0) == (inset < door_length / 2) { alarm } else { safe }
  count = if plank == dance.plank { 2 } else { 1 }
  row = row_of(plank)
  if (hop > 0) == starts_on_left(plank) {
    paint(edit frame, dance, column - 1 - count, row + 1, "◀".repeat(count), color)
  } else {
    paint(edit frame, dance, column + 5, row + 1, "▶".repeat(count), color)
  }

  if dance.mugs.by_plank[plank].after_hop(hop) is :spilled(_) {
    frame.put(column, row, " ! ", Style { color: foam, background: :red, bold: true })
  }
}

fn draw_legend(edit frame: Frame) {
  for offset, kind in [BraceKind.rocker, :batten] {
    (bolt, _, color) = look_of(kind)
    row = end_row + 1 + offset
    frame.put(first_column, row, " {bolt}─{bolt} ", Style {
      color,
      background: plain_wood,
      bold: true,
    })

    frame.put(first_column + 6, row, explanation_of(kind), Style { dim: true })
  }
}

table explanation_of(kind: BraceKind) -> Str {
  :rocker => "A rocker draws the other plank's mug back from its edge."
  :batten => "A batten drives the other plank's mug out, along with yours."
}

fn draw_puddle(edit frame: Frame, plank: Plank, end: End) {
  is_on_left = starts_on_left(plank) == (end is :own_end)
  (column, puddle) = if is_on_left { (1, "~≈≈▄▄▖") } else { (end_column + 1, "▗▄▄≈≈~") }
  frame.put(column, row_of(plank) + 1, puddle, Style { color: ale, dim: true })
}
