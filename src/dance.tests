import ./door { Brace }
import ./tune { lead_in }

// A heel at 3 s and a toe at 3.5 s, on a door with a rocker below the starting plank.
fn short_dance() -> Dance {
  door = Door { looseness: 4, braces: [Brace { upper: 2, lower: 3, kind: :rocker }] }
  Dance.new(door, Tune.from_bars("Short", 500ms, "HT"))
}

test "the dancer stays on the door" {
  var dance = short_dance()
  for _ in 0..9 { dance.shift(:up) }
  expect dance.plank == 0
  for _ in 0..9 { dance.shift(:down) }
  expect dance.plank == 5
}

test "a step moves the mugs alike whether it's perfect, ragged or stray" {
  var dance = short_dance()
  dance.advance(lead_in + each(0s, 140ms, -2s))
  dance.press(:heel)
  expect dance.mugs.by_plank[1..4] == [:standing(192), :standing(160), :standing(208)]
}

test "the score is the timing score times the mugs still standing" {
  var dance = short_dance()
  for _ in 0..7 { dance.press(:heel) }
  dance.advance(lead_in)
  dance.press(:heel)
  dance.advance(570ms)
  dance.press(:toe)
  expect dance.card.timing_score == 160 and dance.mugs.standing_count() == 5
  expect dance.score() == 800
}

test "the dance ends with the tune, and a press after that does nothing" {
  var dance = short_dance()
  dance.advance(4150ms)
  expect not dance.is_over()
  dance.advance(1ms)
  dance.press(:heel)
  expect dance.is_over() and dance.last_step is none
}

// The tune has got this far with no step, and a run-up has just begun.
fn run_up_from(furthest: Duration) -> Dance {
  var dance = short_dance()
  dance.advance(furthest)
  dance.start_run_up()
  dance
}

fn Dance.press_at(edit self, foot: Foot, time: Duration) {
  @advance(time - @lane_time())
  @press(foot)
}

test "a run-up begins two seconds back, or at the start of the tune" {
  (furthest, start) = each((0s, 0s), (1s, 0s), (2s, 0s), (3900ms, 1900ms))
  var dance = run_up_from(furthest)
  expect dance.lane_time() == start and dance.is_in_run_up() == (furthest > 0s)
  dance.advance((furthest - start) / 2)
  dance.start_run_up()
  expect dance.lane_time() == start and dance.furthest == furthest
}

test "the tune waits for the lane, and takes the time that's left over" {
  var dance = run_up_from(3s)
  dance.advance(2s - 1us)
  expect dance.is_in_run_up() and dance.furthest == 3s
  dance.advance(100ms + 1us)
  expect not dance.is_in_run_up() and dance.furthest == 3100ms and dance.lane_time() == 3100ms
}

test "a tap changes nothing, on a missed beat, on the wrong foot or too soon for a free beat" {
  var dance = run_up_from(3500ms)
  before = dance
  (foot, time) = each((Foot.heel, 3s), (Foot.heel, 3500ms - 1us), (Foot.toe, 3350ms - 1us))
  dance.press_at(foot, time)
  expect dance.card == before.card and dance.mugs == before.mugs and dance.last_step is none
  expect dance.tap_within(1us) == foot
}

test "a press in a run-up that has a claimable beat is a step like any other" {
  (furthest, time) = each((2900ms, 2850ms), (3s, 2990ms), (3150ms, 3s), (3150ms, 3140ms))
  var paused = run_up_from(furthest), unpaused = short_dance()
  paused.press_at(:heel, time)
  unpaused.press_at(:heel, time)
  expect paused.card.entries[0].grade is not none
  expect paused.card == unpaused.card and paused.mugs == unpaused.mugs
}

test "a beat that was claimed in one run-up is only tapped in the next" {
  var dance = run_up_from(3100ms)
  dance.press_at(:heel, 2860ms)
  before = dance
  dance.start_run_up()
  dance.press_at(:heel, 3s)
  expect dance.card == before.card and dance.mugs == before.mugs and dance.card.timing_score == 30
}
