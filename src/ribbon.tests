test "on door 1, each ribbon begins at its share of 40,200" {
  level = Level { number: 1 }
  (score, won, next) = each<(Int, Ribbon?, Ribbon?)>(
    (0, none, :yellow),
    (28_139, none, :yellow),
    (28_140, :yellow, :red),
    (34_169, :yellow, :red),
    (34_170, :red, :blue),
    (38_189, :red, :blue),
    (38_190, :blue, none),
    (40_200, :blue, none),
  )

  expect ribbon_for(level, score) == won and next_ribbon(level, score) == next
}

test "each door's ribbons go by the beats of its own tune" {
  level = Level { number: each(1..=7) }
  beats = level.tune().beats.size
  needed = Ribbon.all.map(ribbon => ribbon.score_needed(level))
  expect needed == [420 * beats, 510 * beats, 570 * beats]
}
