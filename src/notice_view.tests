import ./test_helpers/session { Game, danced, sweep }

// Standing still for the first ten beats spills one mug.
const late_sweep = ".".repeat(10) + sweep.repeat(6)

test "the result names the ribbon that was won, and the score that the next one needs" {
  (perfect, good, shifts, sum, line) = each(
    (36, 5, sweep, "4,680 × 6 mugs = 28,080", "yellow needs 28,140"),
    (37, 3, sweep, "4,690 × 6 mugs = 28,140", "yellow ribbon   red needs 34,170"),
    (50, 6, sweep, "5,690 × 6 mugs = 34,140", "yellow ribbon   red needs 34,170"),
    (51, 4, sweep, "5,700 × 6 mugs = 34,200", "red ribbon   blue needs 38,190"),
    (60, 5, sweep, "6,360 × 6 mugs = 38,160", "red ribbon   blue needs 38,190"),
    (61, 3, sweep, "6,370 × 6 mugs = 38,220", "blue ribbon"),
    (67, 0, late_sweep, "6,700 × 5 mugs = 33,500", "yellow ribbon   red needs 34,170"),
    (67, 0, "jk", "6,700 × 4 mugs = 26,800", "yellow needs 28,140"),
  )

  var game = danced(perfect, good, shifts)
  lines = game.screen().lines()
  expect lines[3].trim() == "timing {sum}" and lines[5].trim() == "New best!   {line}"
}

test "the welcome shows the door's best and its ribbon, if it has them" {
  var game = Game()
  expect game.screen().lines()[6].is_blank()
  (perfect, line) = each((0, "Best 12,060"), (67, "Best 40,200   blue ribbon"))
  game = danced(perfect, 0, sweep)
  game.play("r")
  expect game.screen().lines()[6].trim() == line
}

test "a worse dance shows the door's best, but its own ribbon" {
  var game = danced(67, 0, sweep)
  game.play("r ", 1m)
  expect game.screen().lines()[5].trim() == "Best 40,200   yellow needs 28,140"
}

test "a tie isn't a new best, and nor is 0 on a new door" {
  (step, first, second) = each(("d", "New best!", "Best 600"), ("", "Best 0", "Best 0"))
  var game = Game()
  for verdict in [first, second] {
    game.play(" ", 3s)
    game.play(step, 1m)
    expect game.screen().lines()[5].trim() == "{verdict}   yellow needs 28,140"
    game.play("r")
  }
}

test "the result's remark goes by the mugs that are left" {
  (door, remark, sum) = each(
    (6, "Not a drop spilled!", "timing 100 × 6 mugs = 600"),
    (24, "A little for the floor, and plenty left to drink.", "timing 100 × 5 mugs = 500"),
    (48, "Somebody fetch a mop.", "timing 100 × 3 mugs = 300"),
  )

  var game = Game(door: door)
  game.play(" ", 3s)
  game.play("d", 1m)
  expect game.screen().lines()[2..4].map(line => line.trim()) == [remark, sum]
}

test "a result with no mug left says so, and still counts the beats and the strays" {
  var game = Game(door: 48)
  game.play(" ", 500ms)
  game.play("kk" + "dddj".repeat(6), 2500ms)
  game.play("d", 1m)
  expect game.screen().lines()[2..5].map(line => line.trim()) == [
    "Not a mug left. The barn has gone very quiet.",
    "timing 100 × 0 mugs = 0",
    "1 perfect, 0 good, 0 ragged, 76 missed, 18 stray",
  ]
}

test "README.md's first dance has the result that it shows" {
  var game = Game()
  game.play(" ", 3s)
  game.play("d", 46s)
  expect game.screen().lines()[2..7].map(line => line.trim()) == [
    "Not a drop spilled!",
    "timing 100 × 6 mugs = 600",
    "1 perfect, 0 good, 0 ragged, 66 missed, 0 stray",
    "New best!   yellow needs 28,140",
    "Door 2 is looser. Will you try The Stable Door?",
  ]
}
