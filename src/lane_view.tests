import ./test_helpers/dances { dance_on }
import ./test_helpers/screens { beat_at_mark, is_mark_lit }

fn picture(dance: Dance) -> Frame {
  var frame = Frame.new((80, 24))
  draw(edit frame, dance)
  frame
}

// Door 1, with a heel at 3.0 s that's claimed, a toe at 3.6 s that's missed and a heel at 4.2 s.
fn danced_to(furthest: Duration) -> Dance {
  var dance = dance_on(1)
  dance.advance(3s)
  dance.press(:heel)
  dance.advance(furthest - 3s)
  dance
}

test "in a run-up, claimed and missed beats are faint, and a free one looks as ever" {
  (time, foot, beat) =
    each((3s, Foot.heel, "faint [D]"), (3600ms, Foot.toe, "faint (F)"), (4200ms, Foot.heel, "[D]"))

  var dance = danced_to(4300ms)
  dance.start_run_up()
  dance.advance(time - 2300ms)
  expect beat_at_mark(picture(dance), foot) == beat
  expect picture(dance).text().lines()[comment_row].is_blank()
}

test "after a run-up, a faint beat is in sight for just as long as it can be tapped" {
  (late_by, can_be_tapped) = each((0s, true), (150ms, true), (150ms + 1us, false))
  var dance = danced_to(3s)
  dance.start_run_up()
  dance.advance(2s + late_by)
  column = column_for(3s, dance.lane_time()) else panic("it's near the mark")
  cell = picture(dance).text().lines()[row_for(:heel)].char_list()[column]
  expect not dance.is_in_run_up() and (cell == 'D') == can_be_tapped
  dance.press(:heel)
  expect (dance.card.strays == 0) == can_be_tapped
}

test "the bar lines go back with the beats" {
  var dance = danced_to(5s)
  dance.start_run_up()
  expect picture(dance).runs()[top_row] == picture(danced_to(3s)).runs()[top_row]
}

test "after a run-up, the beats look as they did, but only a new miss gets a comment" {
  stopped = danced_to(3800ms)
  var dance = copy stopped
  dance.start_run_up()
  dance.advance(2s)
  expect picture(dance).runs()[..comment_row] == picture(stopped).runs()[..comment_row]
  expect picture(stopped).text().contains("Missed") and not picture(dance).text().contains("Missed")
  dance.advance(600ms)
  expect picture(dance).text().contains("Missed")
}

test "a tap lights its own mark for a moment, and a step from before the run-up doesn't" {
  var dance = danced_to(3s)
  dance.start_run_up()
  expect not is_mark_lit(picture(dance), :heel) and not picture(dance).text().contains("Perfect")
  dance.press(:toe)
  expect is_mark_lit(picture(dance), :toe) and not is_mark_lit(picture(dance), :heel)
  if each(false, true) { dance.start_run_up() } else { dance.advance(flash_time) }
  expect not is_mark_lit(picture(dance), :toe)
}
