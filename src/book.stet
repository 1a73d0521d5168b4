// The harvest book: the best score on each door that has been finished, and so which doors are
// open.
import ./level { Level }

// This is far more than any tune can give, and keeps the total from overflowing.
pub type Score = Int where 0 <= it < 1 << 32

// Doors are finished in order, so the bests are those of door 1, door 2 and so on, with no gaps.
pub data Book { bests: List<Score> = [] }

// Every door that `earlier` has finished is finished in `later`, with at least as high a best.
pub spec fn loses_nothing(earlier: Book, later: Book) -> Bool {
  later.bests.size >= earlier.bests.size
    and every i, best in earlier.bests { later.bests[i] >= best }
}

// `both` has the higher best of the two books on each door, and no other score.
pub spec fn is_merger(both: Book, one: Book, other: Book) -> Bool {
  loses_nothing(one, both)
    and loses_nothing(other, both)
    and every i, best in both.bests { one.bests.get(i) == best or other.bests.get(i) == best }
}

// `later` is `earlier` after a dance with this score on this door.
pub spec fn is_recorded(later: Book, earlier: Book, number: Int, score: Int) -> Bool {
  later.bests.size == max(earlier.bests.size, number) and every i, best in later.bests {
    if i == number - 1 {
      best == max(score, earlier.bests.get(i) else 0)
    } else {
      earlier.bests.get(i) == best
    }
  }
}

// This is none if the door has never been finished.
pub fn Book.best(self, level: Level) -> Score? { @bests.get(level.number - 1) }

// This door and all those before it are open.
pub fn Book.furthest_open(self) -> Level {
  // **A door opens when the one before it has been finished,** and no sooner.
  claim @best(result) is none
  claim every number in 1..result.number { @best(Level { number }) is not none }

  Level { number: @bests.size + 1 }
}

pub fn Book.total(self) -> Int { @bests.sum() }

pub fn Book.record(edit self, level: Level, score: Score) {
  proved require level.number <= @bests.size + 1
  claim is_recorded(self, old self, level.number, score) and loses_nothing(old self, self)

  if @best(level) is some(best) {
    @bests[level.number - 1] = max(best, score)
  } else {
    @bests.push(score)
  }
}

pub fn Book.merged_with(self, other: Book) -> Book {
  claim is_merger(result, self, other)

  count = max(@bests.size, other.bests.size)
  Book { bests: List.filled_by(count, i => max(@bests.get(i) else 0, other.bests.get(i) else 0)) }
}
