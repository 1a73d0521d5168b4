// One tune, danced on one door. There are no ports here, so the caller says how much time passes.
//
// A press of the heel's or the toe's key is either a step, which is judged and jolts the door, or a
// tap, which only helps the player to find the pace after a pause.
import ./door { Door, Foot, Plank, Step, plank_count }
import ./mugs { Mugs }
import ./scorecard { Entry, Scorecard, Verdict, window }
import ./tune { Beat, Tune }

const starting_plank = 2
const run_up_length = 2s

pub type Direction = up | down

// A step that has been taken, kept so that the screen can show it for a moment.
pub data JudgedStep { step: Step, at: Duration, verdict: Verdict }

// A tap, kept for the same reason.
data Tap { foot: Foot, at: Duration }

pub type Dance {
  pub readonly door: Door,
  pub readonly tune: Tune,
  pub readonly card: Scorecard,
  pub readonly mugs: Mugs,
  pub readonly plank: Plank = starting_plank,
  // The furthest point that the tune has reached. It waits there during a run-up.
  pub readonly furthest: Duration = 0s,
  // How far the lane is behind that point, which is 0s except in a run-up.
  pub readonly run_up_left: Duration = 0s,
  // The beats that had been claimed or missed when the latest run-up began.
  pub readonly faint_beats: List<Beat> = [],
  // These two are timed by the lane.
  pub readonly last_step: JudgedStep? = none,
  last_tap: Tap? = none,
}
  // **The lane is never more than two seconds back,** however many run-ups there have been.
  claim @furthest - 2s <= @lane_time() <= @furthest and 0s <= @run_up_left <= 2s

  // Nor is it ever before the start of the tune.
  claim @run_up_left <= @furthest

  // The beats on the card are the tune's own.
  claim @card.entries.size == @tune.beats.size
    and every i, beat in @tune.beats { @card.entries[i].beat == beat }

  // A faint beat is never free.
  claim every beat in @faint_beats {
    any entry in @card.entries { entry.beat == beat and not @has_free(entry) }
  }

  // **Nothing is undone,** by these methods or by any that's added later.
  claim every method { undoes_nothing(old self, self) }

// A beat is free until it's claimed, or the tune has been more than 150 ms past it. The claims use
// this and the code uses `Entry.is_free`, so that each checks the other.
spec fn Dance.has_free(self, entry: Entry) -> Bool {
  entry.grade is none and @furthest <= entry.beat.at + 150ms
}

// The door and the tune are the same, claimed beats have kept their grades, missed beats haven't
// been claimed, and fallen mugs are down.
spec fn undoes_nothing(earlier: Dance, later: Dance) -> Bool {
  later.door == earlier.door
    and later.tune == earlier.tune
    and every i, entry in earlier.card.entries {
      if not earlier.has_free(entry) { later.card.entries.get(i) == entry }
    }
    and every plank, mug in earlier.mugs.by_plank {
      if mug is :spilled(_) { later.mugs.by_plank[plank] == mug }
    }
}

pub fn Dance.new(door: Door, tune: Tune) -> Dance {
  // A dance begins with all six mugs aboard and nothing scored.
  claim result.door == door
    and result.tune == tune
    and result.furthest == 0s
    and result.run_up_left == 0s
    and result.faint_beats.is_empty()
  claim result.mugs.by_plank.all(mug => mug is :standing(_))
  claim result.card.timing_score == 0 and result.card.strays == 0
  claim result.card.entries.all(entry => entry.grade is none)

  Dance { door, tune, card: Scorecard.new(tune.beats), mugs: Mugs.new() }
}

// The last beat stays claimable for its whole window, even if the tune stops sooner.
pub fn Dance.is_over(self) -> Bool { @furthest > @tune.length + window }

pub fn Dance.is_in_run_up(self) -> Bool { @run_up_left > 0s }

// The point in the tune that's at the mark.
pub fn Dance.lane_time(self) -> Duration {
  claim result == @furthest - @run_up_left

  @furthest - @run_up_left
}

// Takes the lane back from the furthest point, even if it's partway through another run-up.
pub fn Dance.start_run_up(edit self) {
  // Nothing is taken back but the lane, which stops at the start of the tune.
  claim identical(self, Dance {
    ..old self,
    run_up_left: @run_up_left,
    faint_beats: @faint_beats,
    last_step: none,
    last_tap: none,
  })

  claim @lane_time() == max(@furthest - 2s, 0s)

  // Every beat that has been claimed or missed becomes faint.
  claim every entry in @card.entries {
    if not @has_free(entry) { @faint_beats.has(entry.beat) }
  }

  @run_up_left = min(@furthest, run_up_length)
  @faint_beats =
    @card.entries.filter(entry => not entry.is_free(@furthest)).map(entry => entry.beat)

  // The lane is going back to before these, so they would show for the whole run-up.
  (@last_step, @last_tap) = (none, none)
}

// The time goes to any run-up first, and the rest to the tune.
pub fn Dance.advance(edit self, time: Duration) {
  // Going back would set a missed beat free.
  require time >= 0s

  // Time alone moves no mug and claims no beat.
  claim identical(self, Dance { ..old self, furthest: @furthest, run_up_left: @run_up_left })
  claim if old @run_up_left == 0s { @furthest == old @furthest + time and @run_up_left == 0s }

  // The lane keeps its usual speed, and the tune moves only once the lane has caught up with it.
  claim @lane_time() == (old self).lane_time() + time
    and @furthest == max(old @furthest, @lane_time())

  caught_up = min(time, @run_up_left)
  @run_up_left -= caught_up
  @furthest += time - caught_up
}

// Moves the dancer over by one plank, unless that would be off the door.
pub fn Dance.shift(edit self, direction: Direction) {
  // A shift moves no mug and claims no beat.
  claim identical(self, Dance { ..old self, plank: @plank })
  claim @plank == (old @plank + if direction is :up { -1 } else { 1 }).clamp(0, 5)

  match direction {
    :up => if @plank > 0 { @plank -= 1 }
    :down => if @plank < plank_count - 1 { @plank += 1 }
  }
}

spec fn Dance.distance_to(self, beat: Beat) -> Duration {
  if @lane_time() < beat.at { beat.at - @lane_time() } else { @lane_time() - beat.at }
}

// Whether a free beat of this foot is at most `reach` from the mark.
spec fn Dance.has_free_beat_within(self, foot: Foot, reach: Duration) -> Bool {
  any entry in @card.entries {
    @has_free(entry) and entry.beat.foot == foot and @distance_to(entry.beat) <= reach
  }
}

spec fn Dance.has_claimable_beat(self, foot: Foot) -> Bool { @has_free_beat_within(foot, 150ms) }

// Whether a faint beat of this foot is within 150 ms of the mark, and nearer than any free one.
spec fn Dance.is_at_faint_beat(self, foot: Foot) -> Bool {
  any faint in @faint_beats {
    faint.foot == foot and @distance_to(faint) <= 150ms and every entry in @card.entries {
      if @has_free(entry) and entry.beat.foot == foot {
        @distance_to(faint) < @distance_to(entry.beat)
      }
    }
  }
}

spec fn Dance.calls_for_tap(self, foot: Foot) -> Bool {
  @is_at_faint_beat(foot) or (@run_up_left > 0s and not @has_claimable_beat(foot))
}

// A press is meant for the nearest beat of its foot that's in reach, or for the free one on a tie.
// It's a tap if that beat is faint, or if there's none and a run-up is playing.
fn Dance.is_tap(self, foot: Foot) -> Bool {
  claim result == @calls_for_tap(foot)

  to_free = @card.distance_to_claimable(foot, @lane_time(), @furthest)
  if to_free is none and @is_in_run_up() { return true }
  @faint_beats.any(beat => {
    to_faint = beat.distance_from(@lane_time())
    beat.foot == foot and to_faint <= window and to_faint < (to_free else forever)
  })
}

// Brings a foot down on the plank that the dancer is on, unless the press is only a tap.
pub fn Dance.press(edit self, foot: Foot) {
  spec before = old self
  spec is_tap = before.calls_for_tap(foot)
  spec is_step = not (is_tap or before.is_over())

  // No press moves the lane or the dancer, or makes a beat faint.
  claim identical(self, Dance {
    ..before,
    card: @card,
    mugs: @mugs,
    last_step: @last_step,
    last_tap: @last_tap,
  })

  // The result is final once the tune has ended.
  claim if before.is_over() { identical(self, before) }

  // **A tap is free.** It earns nothing, costs nothing, isn't a stray and jolts no mug.
  claim if is_tap { identical(self, Dance { ..before, last_tap: @last_tap }) }

  // A step is judged once, with this foot and at this time.
  claim if is_step { @card == judged(before.card, foot, @lane_time(), @furthest) }

  // **Same step, same hop,** whatever the time is, and whether or not a beat is claimed.
  claim if is_step {
    every plank in 0..plank_count {
      @mugs.by_plank[plank]
        == before.mugs.by_plank[plank].after_hop(@door.hop(Step { foot, plank: @plank }, plank))
    }
  }

  // The rest say what the player can count on. **One press never claims two beats.**
  claim every i in 0..@card.entries.size {
    every j in 0..i {
      @card.entries[i] == before.card.entries[i] or @card.entries[j] == before.card.entries[j]
    }
  }

  // With a claimable beat, a press is never a stray. Only a step that has one adds to the score.
  claim if before.has_claimable_beat(foot) { @card.strays == before.card.strays }
  claim (@card.timing_score > before.card.timing_score)
    == (is_step and before.has_claimable_beat(foot))

  // **Tapping along does no harm,** whatever other beats are near and whenever the run-up ends.
  claim every faint in before.faint_beats {
    if faint.foot == foot and before.distance_to(faint) < 100ms {
      @card == before.card and @mugs == before.mugs
    }
  }

  // **Nor does a faint beat get in the way** of a press that's within 100 ms of a free one.
  claim if before.has_free_beat_within(foot, 100ms) and not before.is_over() {
    @card.timing_score >= before.card.timing_score + 60
  }

  if @is_over() { return }
  at = @lane_time()
  if @is_tap(foot) {
    @last_tap = Tap { foot, at }
    return
  }

  step = Step { foot, plank: @plank }
  verdict = @card.judge(foot, at, @furthest)
  @last_step = JudgedStep { step, at, verdict }
  @mugs.jolt(@door, step)
}

// A claim can't call a method that edits, so this judges one step on a copy.
fn judged(take card: Scorecard, foot: Foot, lane_time: Duration, furthest: Duration) -> Scorecard {
  _ = card.judge(foot, lane_time, furthest)
  card
}

// The latest step, if it was less than `time` ago. Time stops at the end of the tune, so there's
// none after that, or its splash would hang in the air.
pub fn Dance.step_within(self, time: Duration) -> JudgedStep? {
  latest = try @last_step
  if @lane_time() - latest.at < time and not @is_over() { latest } else { none }
}

// The foot of the latest tap, if that was less than `time` ago.
pub fn Dance.tap_within(self, time: Duration) -> Foot? {
  tap = try @last_tap
  if @lane_time() - tap.at < time { tap.foot } else { none }
}

pub fn Dance.score(self) -> Int {
  claim result == @card.timing_score * @mugs.by_plank.count(mug => mug is not :spilled(_))

  @card.timing_score * @mugs.standing_count()
}

// For the same timing, fewer mugs never score more.
pub proof fn a_spill_never_helps(careful: Dance, clumsy: Dance) {
  require careful.card.timing_score == clumsy.card.timing_score
  require careful.mugs.standing_count() >= clumsy.mugs.standing_count()

  claim careful.score() >= clumsy.score()
}
