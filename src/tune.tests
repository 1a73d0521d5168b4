test "bars are read slot by slot, after the lead-in" {
  tune = Tune.from_bars("Sample", 200ms, "H.T. .TH.")
  expect tune.beats.map(beat => (beat.at.ms(), beat.foot))
    == [(3000, :heel), (3400, :toe), (4000, :toe), (4200, :heel)]
  expect tune.bar_length == 800ms and tune.length == 4600ms
}

test "every tune is a whole number of bars, and lasts under a minute" {
  index = each(0..tunes.size)
  tune = tunes[index]
  expect (tune.length - lead_in).ms() % tune.bar_length.ms() == 0
  expect 25s <= tune.length <= if index == 0 { 49s } else { 45s }
}

// The scorecard gives a tie to the first beat on the card, so that has to be the earlier one.
test "every tune's beats are in order, after the lead-in and before the end" {
  tune = tunes[each(0..tunes.size)]
  expect tune.beats[0].at == 3s and tune.beats.all(beat => beat.at < tune.length)
  for i in 1..tune.beats.size { expect tune.beats[i - 1].at < tune.beats[i].at }
}

test "the first two tunes keep their opening bars and their pace, and stay easy" {
  (index, slot, opening, most_quick_beats) = each(
    (0, 300ms, "H.T.H.T. H.T.H... H.T.H.T. T.T.H...", 2),
    (1, 280ms, "H.T.T. H.T.T. H.TTT. H.....", 12),
  )

  tune = tunes[index]
  start = Tune.from_bars(tune.title, slot, opening)
  expect tune.beats.filter(beat => beat.at < start.length) == start.beats
  expect tune.bar_length == start.bar_length

  // A quick beat is one with no rest before it.
  quick_beats = tune.beats.count(beat => tune.beats.any(other => other.at == beat.at - slot))
  expect quick_beats <= most_quick_beats
}
