// One tune, danced on one door. There are no ports here, so the caller says how much time passes.
import ./door { Door, Foot, Plank, Step, plank_count }
import ./mugs { Mugs }
import ./scorecard { Scorecard, Verdict, window }
import ./tune { Tune }

const starting_plank = 2

pub type Direction = up | down

// A step that has been taken, kept so that the screen can show it for a moment.
pub data Strike { step: Step, at: Duration, verdict: Verdict, mugs_before: Mugs }

pub type Dance {
  pub readonly door: Door,
  pub readonly tune: Tune,
  pub readonly card: Scorecard,
  pub readonly mugs: Mugs,
  pub readonly plank: Plank = starting_plank,
  pub readonly now: Duration = 0s,
  pub readonly last_strike: Strike? = none,
}

pub fn Dance.new(door: Door, tune: Tune) -> Dance {
  Dance { door, tune, card: Scorecard.new(tune.beats), mugs: Mugs.new() }
}

// The last beat's window stays open to its end, even if the tune stops sooner.
pub fn Dance.is_over(self) -> Bool { @now > @tune.length + window }

pub fn Dance.advance(edit self, time: Duration) {
  // Time alone moves no mug and claims no beat.
  claim identical(self, Dance { ..old self, now: @now })

  @now += time
}

// Moves the dancer over by one plank, unless that would be off the door.
pub fn Dance.shift(edit self, direction: Direction) {
  // Nor does a shift.
  claim identical(self, Dance { ..old self, plank: @plank })

  match direction {
    :up => if @plank > 0 { @plank -= 1 }
    :down => if @plank < plank_count - 1 { @plank += 1 }
  }
}

// Brings a foot down on the plank that the dancer is on.
pub fn Dance.strike(edit self, foot: Foot) {
  // **Same step, same hop,** whatever the time is, and whether or not a beat is claimed.
  claim identical(@door, old @door) and @plank == old @plank
  claim if not (old self).is_over() {
    every plank in 0..plank_count {
      @mugs.by_plank[plank]
        == (old @mugs).by_plank[plank].after_hop(@door.hop(Step { foot, plank: @plank }, plank))
    }
  }

  // One strike is one press, so no two beats change.
  claim @card.entries.size == old @card.entries.size
  claim every i in 0..@card.entries.size {
    every j in 0..i {
      @card.entries[i] == (old @card).entries[i] or @card.entries[j] == (old @card).entries[j]
    }
  }

  // A beat that has been claimed keeps its grade.
  claim every i, entry in (old @card).entries {
    if entry.grade is not none { @card.entries[i] == entry }
  }

  // A strike that's in time for a free beat of its foot is never a stray.
  claim every entry in (old @card).entries {
    if entry.grade is none
        and entry.beat.foot == foot
        and @now - 150ms <= entry.beat.at <= @now + 150ms {
      @card.strays == old @card.strays
    }
  }

  // The result is final once the tune has ended.
  claim if (old self).is_over() { identical(self, old self) }

  if @is_over() { return }
  step = Step { foot, plank: @plank }
  verdict = @card.press(foot, @now)
  @last_strike = Strike { step, at: @now, verdict, mugs_before: @mugs }
  @mugs.jolt(@door, step)
}

// The latest strike, if it was less than `time` ago. Time stops at the end of the tune, so there's
// none after that, or its splash would hang in the air.
pub fn Dance.strike_within(self, time: Duration) -> Strike? {
  strike = try @last_strike
  if @now - strike.at < time and not @is_over() { strike } else { none }
}

pub fn Dance.score(self) -> Int {
  claim result == @card.timing_score * @mugs.by_plank.count(mug => mug is not :spilled(_))

  @card.timing_score * @mugs.standing_count()
}

// For the same timing, fewer mugs never score more.
pub proof fn a_spill_never_helps(careful: Dance, clumsy: Dance) {
  require careful.card.timing_score == clumsy.card.timing_score
  require careful.mugs.standing_count() >= clumsy.mugs.standing_count()

  claim careful.score() >= clumsy.score()
}
