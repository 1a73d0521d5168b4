test "bars are read slot by slot, after the lead-in" {
  tune = Tune.from_bars("Sample", 100ms, "H.T. .TH.")
  expect tune.beats.map(beat => (beat.at.ms(), beat.foot))
    == [(3000, :heel), (3200, :toe), (3500, :toe), (3600, :heel)]
  expect tune.bar_length == 400ms and tune.length == 3800ms
}

test "every tune is a whole number of bars, and lasts about half a minute" {
  tune = tunes[each(0..tunes.size)]
  expect (tune.length - lead_in).ms() % tune.bar_length.ms() == 0
  expect 25s <= tune.length <= 45s
}

// The scorecard gives a tie to the first beat on the card, so that has to be the earlier one.
test "every tune's beats are in order, after the lead-in and before the end" {
  tune = tunes[each(0..tunes.size)]
  expect tune.beats[0].at == 3s and tune.beats.all(beat => beat.at < tune.length)
  for i in 1..tune.beats.size { expect tune.beats[i - 1].at < tune.beats[i].at }
}
