// The ribbons, and the score that each takes on a door.
import ./door { plank_count }
import ./level { Level }
import ./scorecard { Grade }

// These are in rising order. Each takes at least this much of a perfect score.
pub table Ribbon | percent: Int {
  yellow         | 70
  red            | 85
  blue           | 95
}

// The rule that README.md gives, kept apart from the code that applies it.
spec fn is_won(ribbon: Ribbon, level: Level, score: Int) -> Bool {
  perfect = 100 * level.tune().beats.size * 6
  match ribbon {
    :yellow => score * 100 >= perfect * 70
    :red => score * 100 >= perfect * 85
    :blue => score * 100 >= perfect * 95
  }
}

pub fn Ribbon.score_needed(self, level: Level) -> Int {
  // It's the lowest score that wins this ribbon.
  claim is_won(self, level, result) and not is_won(self, level, result - 1)

  perfect = Grade.perfect.points * level.tune().beats.size * plank_count
  (perfect * @percent).ceil_div(100)
}

// The highest ribbon that this score wins.
pub fn ribbon_for(level: Level, score: Int) -> Ribbon? {
  claim (result == :blue) == is_won(:blue, level, score)
  claim (result == :red) == (is_won(:red, level, score) and not is_won(:blue, level, score))
  claim (result == :yellow) == (is_won(:yellow, level, score) and not is_won(:red, level, score))

  Ribbon.all.last_where(ribbon => score >= ribbon.score_needed(level))
}

// The lowest ribbon that this score doesn't win.
pub fn next_ribbon(level: Level, score: Int) -> Ribbon? {
  Ribbon.all.first_where(ribbon => score < ribbon.score_needed(level))
}
