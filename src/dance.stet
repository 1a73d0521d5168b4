// One tune, danced on one door. There are no ports here, so the caller says how much time passes.
import ./door { Door, Foot, Plank, Step, plank_count }
import ./mugs { Mugs }
import ./scorecard { Scorecard, Verdict, window }
import ./tune { Tune }

const starting_plank = 2

pub type Direction = up | down

// A step that has been taken, kept so that the screen can show it for a moment.
pub data Strike { step: Step, at: Duration, verdict: Verdict, mugs_before: Mugs }

pub type Dance {
  pub readonly door: Door,
  pub readonly tune: Tune,
  pub readonly card: Scorecard,
  pub readonly mugs: Mugs,
  pub readonly plank: Plank = starting_plank,
  pub readonly now: Duration = 0s,
  pub readonly last_strike: Strike? = none,
}
  // The beats on the card are the tune's own.
  claim @card.entries.size == @tune.beats.size
    and every i, beat in @tune.beats { @card.entries[i].beat == beat }

  // **Nothing is undone,** by these methods or by any that's added later.
  claim every method { undoes_nothing(old self, self) }

// The door and the tune are the same, claimed beats have kept their grades, and fallen mugs are
// down.
spec fn undoes_nothing(earlier: Dance, later: Dance) -> Bool {
  later.door == earlier.door
    and later.tune == earlier.tune
    and every i, entry in earlier.card.entries {
      if entry.grade is not none { later.card.entries.get(i) == entry }
    }
    and every plank, mug in earlier.mugs.by_plank {
      if mug is :spilled(_) { later.mugs.by_plank[plank] == mug }
    }
}

pub fn Dance.new(door: Door, tune: Tune) -> Dance {
  // A dance begins with all six mugs aboard and nothing scored.
  claim result.door == door and result.tune == tune and result.now == 0s
  claim result.mugs.by_plank.all(mug => mug is :standing(_))
  claim result.card.timing_score == 0 and result.card.strays == 0
  claim result.card.entries.all(entry => entry.grade is none)

  Dance { door, tune, card: Scorecard.new(tune.beats), mugs: Mugs.new() }
}

// The last beat's window stays open to its end, even if the tune stops sooner.
pub fn Dance.is_over(self) -> Bool { @now > @tune.length + window }

pub fn Dance.advance(edit self, time: Duration) {
  // Time alone moves no mug and claims no beat.
  claim identical(self, Dance { ..old self, now: old @now + time })

  @now += time
}

// Moves the dancer over by one plank, unless that would be off the door.
pub fn Dance.shift(edit self, direction: Direction) {
  // Nor does a shift.
  claim identical(self, Dance { ..old self, plank: @plank })
  claim @plank == (old @plank + if direction is :up { -1 } else { 1 }).clamp(0, 5)

  match direction {
    :up => if @plank > 0 { @plank -= 1 }
    :down => if @plank < plank_count - 1 { @plank += 1 }
  }
}

// Brings a foot down on the plank that the dancer is on.
pub fn Dance.strike(edit self, foot: Foot) {
  // **Same step, same hop,** whatever the time is, and whether or not a beat is claimed.
  claim identical(@door, old @door) and @plank == old @plank
  claim if not (old self).is_over() {
    every plank in 0..plank_count {
      @mugs.by_plank[plank]
        == (old @mugs).by_plank[plank].after_hop(@door.hop(Step { foot, plank: @plank }, plank))
    }
  }

  // One strike is one press, with this foot and at this time, so no two beats change.
  claim @now == old @now
  claim if not (old self).is_over() { @card == pressed_once(old @card, foot, @now) }
  claim @card.entries.size == old @card.entries.size
  claim every i in 0..@card.entries.size {
    every j in 0..i {
      @card.entries[i] == (old @card).entries[i] or @card.entries[j] == (old @card).entries[j]
    }
  }

  // A beat that has been claimed keeps its grade.
  claim every i, entry in (old @card).entries {
    if entry.grade is not none { @card.entries[i] == entry }
  }

  // A strike that's in time for a free beat of its foot is never a stray.
  claim every entry in (old @card).entries {
    if entry.grade is none
        and entry.beat.foot == foot
        and @now - 150ms <= entry.beat.at <= @now + 150ms {
      @card.strays == old @card.strays
    }
  }

  // Such a strike always adds to the score, and no other strike does.
  claim (@card.timing_score > old @card.timing_score)
    == (not (old self).is_over() and any entry in (old @card).entries {
      entry.grade is none
        and entry.beat.foot == foot
        and entry.beat.at - 150ms <= @now <= entry.beat.at + 150ms
    })

  // The result is final once the tune has ended.
  claim if (old self).is_over() { identical(self, old self) }

  if @is_over() { return }
  step = Step { foot, plank: @plank }
  verdict = @card.press(foot, @now, @now)
  @last_strike = Strike { step, at: @now, verdict, mugs_before: @mugs }
  @mugs.jolt(@door, step)
}

// A claim can't call a method that edits, so this makes one press on a copy.
fn pressed_once(take card: Scorecard, foot: Foot, now: Duration) -> Scorecard {
  _ = card.press(foot, now, now)
  card
}

// The latest strike, if it was less than `time` ago. Time stops at the end of the tune, so there's
// none after that, or its splash would hang in the air.
pub fn Dance.strike_within(self, time: Duration) -> Strike? {
  strike = try @last_strike
  if @now - strike.at < time and not @is_over() { strike } else { none }
}

pub fn Dance.score(self) -> Int {
  claim result == @card.timing_score * @mugs.by_plank.count(mug => mug is not :spilled(_))

  @card.timing_score * @mugs.standing_count()
}

// For the same timing, fewer mugs never score more.
pub proof fn a_spill_never_helps(careful: Dance, clumsy: Dance) {
  require careful.card.timing_score == clumsy.card.timing_score
  require careful.mugs.standing_count() >= clumsy.mugs.standing_count()

  claim careful.score() >= clumsy.score()
}
