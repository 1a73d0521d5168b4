// Draws the notices that take the lane's place before and after a dance.
import extra/tui { Frame, Style }
import ./dance { Dance }
import ./level { Level }
import ./scorecard { Grade }

const first_row = 2

const heading = Style { color: :yellow, bold: true }

pub fn put_centered(edit frame: Frame, row: Int, text: Str, style: Style = Style {}) {
  frame.put((frame.columns - text.char_count()) / 2, row, text, style)
}

pub fn draw_welcome(edit frame: Frame, level: Level) {
  title = "Dancing on the Door: the fiddler calls \"{level.tune().title}\""
  put_centered(edit frame, first_row, title, heading)
  lines = [
    "Strike each beat as it reaches the mark: D for a heel, F for a toe.",
    "Every strike walks your plank's mug toward the edge, so keep shifting.",
    "Walk the door now, and the arrows will show how it's braced.",
  ]

  for offset, line in lines { put_centered(edit frame, first_row + 1 + offset, line) }
}

pub fn draw_result(edit frame: Frame, level: Level, dance: Dance) {
  put_centered(edit frame, first_row, remark(dance.mugs.standing_count()))
  sum = "{tally(dance)} = {dance.score().with_commas()}"
  put_centered(edit frame, first_row + 1, sum, heading)
  put_centered(edit frame, first_row + 2, breakdown(dance), Style { dim: true })
  next = level.next()
  put_centered(
    edit frame,
    first_row + 4,
    "Door {next.number} is looser. Will you try {next.name()}?",
  )
}

pub fn tally(dance: Dance) -> Text {
  mugs = dance.mugs.standing_count().with_noun("mug", "mugs")
  "timing {dance.card.timing_score.with_commas()} × {mugs}"
}

table remark(mugs_standing: Int) -> Str {
  6     => "Not a drop spilled!"
  4..=5 => "A little for the floor, and plenty left to drink."
  1..=3 => "Somebody fetch a mop."
  else  => "Not a mug left. The barn has gone very quiet."
}

fn breakdown(dance: Dance) -> Text {
  entries = dance.card.entries
  graded = Grade.all.map(grade => "{entries.count(entry => entry.grade == grade)} {grade.name}")
  "{graded.join(", ")}, {entries.count(entry => entry.grade is none)} missed, {dance.card.strays} stray"
}
