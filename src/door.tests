const sample = Door {
  looseness: 5,
  braces: [
    Brace { upper: 1, lower: 2, kind: :rocker },
    Brace { upper: 2, lower: 5, kind: :batten },
  ],
}

// The hop of each plank's mug on the sample door.
fn hops(foot: Foot, struck: Plank) -> List<Int> {
  List.filled_by(plank_count, plank => sample.hop(Step { foot, plank: struck }, plank))
}

test "a step drives its own mug out, a batten passes that on, and a rocker reverses it" {
  expect hops(:toe, 2) == [0, -10, 20, 0, 0, 10]
}

test "a heel hits twice as hard as a toe" { expect hops(:heel, 2) == [0, -20, 40, 0, 0, 20] }

test "a brace works both ways, and a jolt crosses only one brace" {
  expect hops(:toe, 1) == [0, 20, -10, 0, 0, 0]
  expect hops(:toe, 5) == [0, 0, 10, 0, 0, 20]
}

test "a plank with no braces jolts alone" { expect hops(:toe, 0) == [20, 0, 0, 0, 0, 0] }
