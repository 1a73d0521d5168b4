// Robot dancers check that the doors are fair.
import ./dance { Dance }
import ./door { Foot, plank_count }
import ./mugs { Mugs, door_length }
import ./test_helpers/dances { dance_on, move_to }
import ./tune { Beat }

// This grows steeply as any mug nears either end.
fn danger(mugs: Mugs) -> Int {
  mugs.by_plank.sum(mug => match mug {
    :standing(inset) => max(400 - min(inset, door_length - inset), 0).pow(3)
    :spilled(_) => 1_000_000_000
  })
}

fn within_reach(plank: Plank) -> List<Plank> {
  [plank - 1, plank, plank + 1].filter_map(near => Plank.of(near))
}

// The least danger that can be left after these beats, if the first lands on `plank`.
fn best_outlook(door: Door, mugs: Mugs, plank: Plank, beats: [Beat]) -> Int {
  var after = mugs
  after.jolt(door, Step { foot: beats[0].foot, plank })
  if beats.size == 1 { return danger(after) }
  outlooks = within_reach(plank).map(next => best_outlook(door, after, next, beats[1..]))
  outlooks.min() else panic("a plank is within reach of itself")
}

fn hit(edit dance: Dance, beat: Beat) {
  dance.advance(beat.at - dance.furthest)
  dance.press(beat.foot)
}

test "each named door can be danced cleanly, shifting at most one plank between beats" {
  var dance = dance_on(each(1..=6))
  beats = dance.tune.beats
  for index, beat in beats {
    upcoming = beats[index..].first_items(4)
    plank = within_reach(dance.plank)
      .min_by(near => { best_outlook(dance.door, dance.mugs, near, upcoming) })

    move_to(edit dance, plank else panic("a plank is within reach of itself"))
    hit(edit dance, beat)
  }

  expect dance.score() == 100 * beats.size * 6
}

// Hits every beat, on each of these planks in turn and then round again.
fn danced_on(number: Int, planks: [Plank]) -> Dance {
  var dance = dance_on(number)
  for index, beat in copy dance.tune.beats {
    move_to(edit dance, planks[index % planks.size])
    hit(edit dance, beat)
  }

  dance
}

const sweep: List<Plank> = [2, 3, 4, 5, 4, 3, 2, 1, 0, 1]

test "on the first two doors, a plain sweep leaves at least five mugs, and beats standing still" {
  number = each(1, 2)
  swept = danced_on(number, sweep)
  expect swept.mugs.standing_count() >= 5
  expect swept.score() > danced_on(number, [each(0..plank_count)]).score()
}

test "on every named door, standing still costs at least two mugs, and a third of the score" {
  dance = danced_on(each(1..=6), [each(0..plank_count)])
  expect dance.mugs.standing_count() <= 4 and dance.score() <= 100 * dance.tune.beats.size * 4
}

test "mashing both keys earns less than a tenth of the timing score" {
  var dance = dance_on(each(1..=6))
  period = each(60ms, 130ms)
  while not dance.is_over() {
    for foot in Foot.all { dance.press(foot) }
    dance.advance(period)
  }

  expect dance.card.timing_score < 10 * dance.tune.beats.size
}

// What a player who isn't listening does over and over.
type Drumming = both_feet | alternating | heel_only | toe_only

table feet_for(drumming: Drumming, is_even_turn: Bool) -> List<Foot> {
  :both_feet   | _     => [:heel, :toe]
  :alternating | true  => [:heel]
  :alternating | false => [:toe]
  :heel_only   | _     => [:heel]
  :toe_only    | _     => [:toe]
}

// What drumming on one plank scores, from the first beat on, as a percentage of a perfect dance.
fn percent_for(number: Int, plank: Plank, drumming: Drumming, period: Duration) -> Int {
  var dance = dance_on(number), is_even_turn = true
  move_to(edit dance, plank)
  dance.advance(dance.tune.beats[0].at)
  while not dance.is_over() {
    for foot in feet_for(drumming, is_even_turn) { dance.press(foot) }
    dance.advance(period)
    is_even_turn = not is_even_turn
  }

  dance.score() / (dance.tune.beats.size * 6)
}

test "drumming every 130 to 300 ms on any one plank scores less than a third of a perfect dance" {
  period = each(130ms, 200ms, 230ms, 260ms, 280ms, 300ms)
  expect percent_for(each(1..=6), each(0..plank_count), each(Drumming.all), period) < 33
}

// In the first tunes most beats fall on every second slot, so that pace makes few strays. That
// counts as dancing, so these are only measurements, and not limits. README.md quotes the first.
test "drumming on every second slot scores up to 51% on the first door, and less on the others" {
  (number, period, best) = each(
    (1, 600ms, 51),
    (2, 560ms, 44),
    (3, 520ms, 30),
    (4, 460ms, 14),
    (5, 460ms, 24),
    (6, 400ms, 26),
  )

  percents = Drumming.all.flat_map(drumming => {
    List.filled_by(plank_count, plank => percent_for(number, plank, drumming, period))
  })

  expect percents.max() == best
}

test "every mug can be rocked back, and no two planks are braced twice" {
  braces = bracings[each(0..bracings.size)].braces
  for a in 0..plank_count {
    expect braces.any(brace => brace.kind is :rocker and (brace.upper == a or brace.lower == a))
    for b in 0..a { expect braces.count(brace => brace.joins(a, b)) <= 1 }
  }
}

test "after the sixth door, the tunes come round again" {
  seventh = Level { number: 6 }.next()
  expect seventh.name() == "The Great Barn Door" and seventh.tune().title == "Gleaner's Walk"
  expect seventh.door().looseness == 10
}

// A door's name, its tune and its looseness.
fn billing(number: DoorNumber) -> (Text, Text, Int) {
  level = Level { number }
  (level.name(), level.tune().title, level.door().looseness)
}

test billing {
  1    => ("The Dairy Door", "Gleaner's Walk", 4)
  2    => ("The Stable Door", "Cider Press Waltz", 5)
  3    => ("The Granary Door", "Mice in the Barley", 6)
  4    => ("The Hayloft Door", "The Last Sheaf Jig", 7)
  5    => ("The Cowshed Door", "Thresher's Hornpipe", 8)
  6    => ("The Great Barn Door", "Hinges Off Reel", 9)
  8    => ("The Great Barn Door", "Cider Press Waltz", 11)
  12   => ("The Great Barn Door", "Hinges Off Reel", 15)
  13   => ("The Great Barn Door", "Gleaner's Walk", 16)
  1000 => ("The Great Barn Door", "The Last Sheaf Jig", 1003)
}

test "each named door has its own braces, and later doors have the sixth's" {
  number = each(1..=14)
  expect Level { number }.door().braces == bracings[if number < 6 { number - 1 } else { 5 }].braces
}
