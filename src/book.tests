fn door(number: Int) -> Level { Level { number } }

test "a new book has door 1 open, and no bests" {
  book = Book {}
  expect book.furthest_open() == door(1) and book.best(door(1)) is none and book.total() == 0
}

test "finishing a door opens the next, even with a score of 0" {
  var book = Book {}
  book.record(door(1), 0)
  expect book.best(door(1)) == 0 and book.furthest_open() == door(2)
}

test "only a higher score replaces a best, and an earlier door opens nothing" {
  (score, best) = each((600, 1200), (1200, 1200), (1800, 1800))
  var book = Book { bests: [1200, 600] }
  book.record(door(1), score)
  expect book.bests == [best, 600] and book.total() == best + 600
  expect book.furthest_open() == door(3)
}

test "two books merge to the higher best on each door, in either order" {
  (one, other) = (Book { bests: [1200, 600, 0] }, Book { bests: [1800, 300] })
  expect one.merged_with(other).bests == [1800, 600, 0]
  expect other.merged_with(one).bests == [1800, 600, 0]
}
