fn card_of(beats: [(Duration, Foot)]) -> Scorecard {
  Scorecard.new(beats.map(((at, foot)) => Beat { at, foot }))
}

// A step outside a run-up.
fn Scorecard.step_at(edit self, foot: Foot, at: Duration) -> Verdict { @judge(foot, at, at) }

// The score for one step that's this many milliseconds late for a lone beat.
fn score_when_late_by(ms: Int) -> Int {
  var card = card_of([(1s, :heel)])
  _ = card.step_at(:heel, 1s + Duration.from_ms(ms))
  card.timing_score
}

test score_when_late_by {
  -151 => 0
  -150 => 30
  -101 => 30
  -100 => 60
  -50  => 100
  0    => 100
  50   => 100
  51   => 60
  100  => 60
  101  => 30
  150  => 30
  151  => 0
}

test "a second step can't claim the same beat, or improve its grade" {
  var card = card_of([(1s, :heel)])
  expect card.step_at(:heel, 880ms) == :claimed(0, :ragged)
  expect card.step_at(:heel, 1s) == :stray
  expect card.entries[0].grade == :ragged and card.timing_score == 10
}

test "a step between two beats claims only the nearer, or the first if they tie" {
  var card = card_of([(1s, :toe), (1200ms, :toe)]), tied = card_of([(1s, :toe), (1200ms, :toe)])
  expect card.step_at(:toe, 1101ms) == :claimed(1, :good) and card.entries[0].grade is none
  expect tied.step_at(:toe, 1100ms) == :claimed(0, :good)
  expect tied.step_at(:toe, 1100ms) == :claimed(1, :good)
}

test "the wrong foot claims nothing, and leaves the beat free" {
  var card = card_of([(1s, :heel)])
  expect card.step_at(:toe, 1s) == :stray
  expect card.step_at(:heel, 1s) == :claimed(0, :perfect)
}

test "strays don't take the score below zero, even with no beats" {
  var card = card_of([])
  expect card.step_at(:toe, 0s) == :stray and card.timing_score == 0
}

test "a beat is missed once it's too late to claim" {
  entry = Entry { beat: Beat { at: 1s, foot: :toe } }
  expect not entry.is_missed(1150ms) and entry.is_missed(1151ms)
}

test "a beat that has been missed can't be claimed by going back to it" {
  (furthest, verdict) = each((1150ms, Verdict.claimed(0, :perfect)), (1150ms + 1us, Verdict.stray))
  var card = card_of([(1s, :heel)])
  expect card.judge(:heel, 1s, furthest) == verdict
}

test "a missed beat doesn't keep a step from a free one that's further away" {
  var card = card_of([(1s, :toe), (1200ms, :toe)])
  expect card.judge(:toe, 1060ms, furthest: 1180ms) == :claimed(1, :ragged)
}

// These times are close enough together for windows to overlap, and come in any order.
type Centiseconds = Int where 0 <= it <= 60

test "steps agree with a plain model" (
  beats: List<(Centiseconds, Foot)>,
  steps: List<(Centiseconds, Foot)>,
) {
  var card = card_of(beats.map(((time, foot)) => (10ms * time, foot)))
  var claimed = Set<Int>(), score = 0
  for (at, foot) in steps {
    var best: (Int, Int)? = none
    for index, (time, wanted) in beats {
      gap = (time - at).abs()
      if wanted != foot or claimed.has(index) or gap > 15 { continue }
      if gap < (best?.0 else 99) { best = (gap, index) }
    }

    _ = card.step_at(foot, 10ms * at)
    if best is some((gap, index)) {
      claimed.add(index)
      score += if gap <= 5 { 100 } else if gap <= 10 { 60 } else { 30 }
    } else {
      score = max(score - 20, 0)
    }

    expect card.timing_score == score
    for index, entry in card.entries { expect (entry.grade is not none) == claimed.has(index) }
  }
}
