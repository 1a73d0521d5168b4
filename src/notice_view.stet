// Draws the notices that take the lane's place before and after a dance.
import extra/tui { Frame, Style }
import ./app { App }
import ./dance { Dance }
import ./lettering { heading, put_centered, put_phrases }
import ./ribbon { next_ribbon, ribbon_for }
import ./score_phrases { best_phrase, ribbon_phrase, tally }
import ./scorecard { Grade }

const first_row = 2
const cheer = Style { color: :green, bold: true }

pub fn draw_welcome(edit frame: Frame, app: App) {
  level = app.level
  title = "Dancing on the Door: the fiddler calls \"{level.tune().title}\""
  put_centered(edit frame, first_row, title, heading)
  lines = [
    "Strike each beat as it reaches the mark: D for a heel, F for a toe.",
    "Every strike walks your plank's mug toward the edge, so keep shifting.",
    "Walk the door now, and the arrows will show how it's braced.",
  ]

  for offset, line in lines { put_centered(edit frame, first_row + 1 + offset, line) }

  best = app.bookkeeping.book.best(level) else return
  var phrases: List<(Text, Style)> = [best_phrase(best)]
  if ribbon_for(level, best) is some(ribbon) { phrases.push(ribbon_phrase(ribbon)) }
  put_phrases(edit frame, first_row + 4, phrases)
}

pub fn draw_result(edit frame: Frame, app: App) {
  dance = app.attempt.dance
  put_centered(edit frame, first_row, remark(dance.mugs.standing_count()))
  sum = "{tally(dance)} = {dance.score().with_commas()}"
  put_centered(edit frame, first_row + 1, sum, heading)
  put_centered(edit frame, first_row + 2, breakdown(dance), Style { dim: true })
  put_phrases(edit frame, first_row + 3, best_and_ribbons(app))
  next = app.level.next()
  put_centered(
    edit frame,
    first_row + 4,
    "Door {next.number} is looser. Will you try {next.name()}?",
  )
}

// How the dance that has just ended measures up to the door's best and to the ribbons.
fn best_and_ribbons(app: App) -> List<(Text, Style)> {
  (level, score) = (app.level, app.attempt.dance.score())
  best = app.bookkeeping.book.best(level) else panic("a finished door is in the book")
  var phrases = List<(Text, Style)>()
  phrases.push(if app.is_new_best() { ("New best!", cheer) } else { best_phrase(best) })
  if ribbon_for(level, score) is some(ribbon) { phrases.push(ribbon_phrase(ribbon)) }
  if next_ribbon(level, score) is some(next) {
    phrases.push(("{next.name} needs {next.score_needed(level).with_commas()}", Style {}))
  }

  phrases
}

table remark(mugs_standing: Int) -> Str {
  6     => "Not a drop spilled!"
  4..=5 => "A little for the floor, and plenty left to drink."
  1..=3 => "Somebody fetch a mop."
  else  => "Not a mug left. The barn has gone very quiet."
}

fn breakdown(dance: Dance) -> Text {
  entries = dance.card.entries
  graded = Grade.all.map(grade => "{entries.count(entry => entry.grade == grade)} {grade.name}")
  "{graded.join(", ")}, {entries.count(entry => entry.grade is none)} missed, {dance.card.strays} stray"
}
