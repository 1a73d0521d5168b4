import ./door { Brace }
import ./tune { lead_in }

// A heel at 3 s and a toe at 3.5 s, on a door with a rocker below the starting plank.
fn short_dance() -> Dance {
  door = Door { looseness: 4, braces: [Brace { upper: 2, lower: 3, kind: :rocker }] }
  Dance.new(door, Tune.from_bars("Short", 500ms, "HT"))
}

test "the dancer stays on the door" {
  var dance = short_dance()
  for _ in 0..9 { dance.shift(:up) }
  expect dance.plank == 0
  for _ in 0..9 { dance.shift(:down) }
  expect dance.plank == 5
}

test "a step moves the mugs alike whether it's perfect, ragged or stray" {
  var dance = short_dance()
  dance.advance(lead_in + each(0s, 140ms, -2s))
  dance.strike(:heel)
  expect dance.mugs.by_plank[1..4] == [:standing(192), :standing(160), :standing(208)]
}

test "the score is the timing score times the mugs still standing" {
  var dance = short_dance()
  for _ in 0..7 { dance.strike(:heel) }
  dance.advance(lead_in)
  dance.strike(:heel)
  dance.advance(570ms)
  dance.strike(:toe)
  expect dance.card.timing_score == 160 and dance.mugs.standing_count() == 5
  expect dance.score() == 800
}

test "the dance ends with the tune, and a strike after that does nothing" {
  var dance = short_dance()
  dance.advance(4150ms)
  expect not dance.is_over()
  dance.advance(1ms)
  dance.strike(:heel)
  expect dance.is_over() and dance.last_strike is none
}
