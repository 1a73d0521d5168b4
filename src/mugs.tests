import ./door { Brace, Foot }

const rocking = Door { looseness: 4, braces: [Brace { upper: 0, lower: 1, kind: :rocker }] }

fn after_heels_on_top_plank(count: Int) -> Mugs {
  var mugs = Mugs.new()
  for _ in 0..count { mugs.jolt(rocking, Step { foot: :heel, plank: 0 }) }
  mugs
}

test "a mug stands on the very edge, and falls just past it" {
  expect Mug.standing(10).after_hop(10) == :standing(0)
  expect Mug.standing(10).after_hop(11) == :spilled(:own_end)
  expect Mug.standing(1020).after_hop(-4) == :standing(1024)
  expect Mug.standing(1020).after_hop(-5) == :spilled(:far_end)
}

test "a step walks one mug toward the edge and its rocker's mug away" {
  mugs = after_heels_on_top_plank(1)
  expect mugs.by_plank[..3] == [:standing(160), :standing(208), :standing(192)]
  expect mugs.standing_count() == 6
}

test "stamping on one plank spills its mug, and in the end the rocker's mug too" {
  expect after_heels_on_top_plank(6).standing_count() == 6
  expect after_heels_on_top_plank(7).standing_count() == 5
  expect after_heels_on_top_plank(53).by_plank[..2] == [:spilled(:own_end), :spilled(:far_end)]
}

test "a spilled mug isn't rocked back aboard" {
  var mugs = after_heels_on_top_plank(7)
  for _ in 0..3 { mugs.jolt(rocking, Step { foot: Foot.heel, plank: 1 }) }
  expect mugs.by_plank[0] == :spilled(:own_end)
}
