// Judges the dancer's timing: which beat a step claims, and what that earns.
//
// `lane_time` is the point in the tune that's at the mark, and `furthest` is as far as the tune has
// ever got. They differ only in a run-up.
import ./door { Foot }
import ./tune { Beat }

// A step can claim a beat that's at most this far away, early or late.
pub const window = 150ms

pub const stray_cost = 20

pub table Grade | points: Int {
  perfect       | 100
  good          | 60
  ragged        | 30
}

fn grade_for(error: Duration) -> Grade {
  if error <= 50ms { :perfect } else if error <= 100ms { :good } else { :ragged }
}

// A beat, and the grade that it got if it has been claimed.
pub data Entry { beat: Beat, grade: Grade? = none }

// Whether a step with this foot could claim the beat.
fn Entry.is_claimable(self, foot: Foot, lane_time: Duration, furthest: Duration) -> Bool {
  claim result
    == (@grade is none
      and @beat.foot == foot
      and @beat.at - 150ms <= lane_time <= @beat.at + 150ms
      and furthest <= @beat.at + 150ms)

  @is_free(furthest) and @beat.foot == foot and @beat.distance_from(lane_time) <= window
}

pub fn Entry.is_free(self, furthest: Duration) -> Bool {
  @grade is none and not @is_missed(furthest)
}

pub fn Entry.is_missed(self, furthest: Duration) -> Bool {
  @grade is none and furthest > @beat.at + window
}

// What a step came to. A stray is one that claimed no beat.
pub type Verdict = claimed(index: Size, grade: Grade) | stray

pub type Scorecard {
  pub readonly entries: List<Entry>,
  pub readonly strays: Size = 0,
  pub readonly timing_score: Int = 0,
}
  // **No free points.** The score is what the claimed beats earned, less the cost of any strays.
  claim 0 <= @timing_score <= earned(@entries)
  claim @timing_score >= earned(@entries) - stray_cost * @strays

spec fn earned(entries: [Entry]) -> Int {
  entries.sum(entry => if entry.grade is some(grade) { grade.points } else { 0 })
}

// The rewards that README.md promises, kept apart from the code that gives them.
spec fn reward_for(error: Duration) -> (Grade, Int) {
  if error > 100ms { (:ragged, 30) } else if error > 50ms { (:good, 60) } else { (:perfect, 100) }
}

pub fn Scorecard.new(beats: [Beat]) -> Scorecard {
  claim result.timing_score == 0 and result.entries.all(entry => entry.grade is none)
  claim result.strays == 0 and result.entries.size == beats.size
  claim every i, beat in beats { result.entries[i].beat == beat }

  Scorecard { entries: beats.map(beat => Entry { beat }) }
}

// Has a step claim the nearest claimable beat, or counts it as a stray if there's none.
pub fn Scorecard.judge(edit self, foot: Foot, lane_time: Duration, furthest: Duration) -> Verdict {
  // **One beat for each step.** The beat that the verdict names is the only one that changes.
  claim @entries.size == old @entries.size
  claim every i in 0..@entries.size {
    if result is :claimed(index, grade) and i == index {
      @entries[i] == Entry { beat: (old @entries)[i].beat, grade }
    } else {
      @entries[i] == (old @entries)[i]
    }
  }

  // **One step for each beat.** A beat that has been claimed is never touched again.
  claim every i in 0..@entries.size {
    if (old @entries)[i].grade is not none { @entries[i] == (old @entries)[i] }
  }

  // **No second try.** Nor is a beat that the tune has left behind.
  claim every i, entry in old @entries {
    if furthest > entry.beat.at + 150ms { @entries[i] == entry }
  }

  // A step claims a beat exactly when one is claimable.
  claim match result {
    :claimed(index, _) =>
      index < @entries.size and (old @entries)[index].is_claimable(foot, lane_time, furthest)
    :stray => every entry in old @entries { not entry.is_claimable(foot, lane_time, furthest) }
  }

  // It's the nearest of those, and the first on the card if two are equally near.
  claim if result is :claimed(index, _) {
    every i, rival in old @entries {
      if i != index and rival.is_claimable(foot, lane_time, furthest) {
        (@entries[index].beat.distance_from(lane_time), index)
          < (rival.beat.distance_from(lane_time), i)
      }
    }
  }

  // The grade and its points follow from how near the step was.
  claim if result is :claimed(index, grade) {
    (grade, @timing_score - old @timing_score)
      == reward_for(@entries[index].beat.distance_from(lane_time))
  }

  // A stray costs 20, and leaves no debt.
  claim if result is :stray { @timing_score == max(old @timing_score - 20, 0) }
  claim @strays == old @strays + if result is :stray { 1 } else { 0 }

  index = @nearest_claimable(foot, lane_time, furthest) else {
    @strays += 1
    @timing_score = max(@timing_score - stray_cost, 0)
    return :stray
  }

  grade = grade_for(@entries[index].beat.distance_from(lane_time))
  @entries[index].grade = grade
  @timing_score += grade.points
  :claimed(index, grade)
}

// How far away the beat is that a step would claim.
pub fn Scorecard.distance_to_claimable(
  self,
  foot: Foot,
  lane_time: Duration,
  furthest: Duration,
) -> Duration? {
  index = try @nearest_claimable(foot, lane_time, furthest)
  @entries[index].beat.distance_from(lane_time)
}

// Of two beats that are equally near, this picks the first, whose window closes sooner.
fn Scorecard.nearest_claimable(self, foot: Foot, lane_time: Duration, furthest: Duration) -> Size? {
  index = try @entries.find_min_by(entry => {
    (not entry.is_claimable(foot, lane_time, furthest), entry.beat.distance_from(lane_time))
  })

  if @entries[index].is_claimable(foot, lane_time, furthest) { index } else { none }
}
