import ./mugs { Mugs }
import ./test_helpers/dances { app_on }

// Lets the game run up to this reading of the clock, with a frame every half second.
fn App.run_until(edit self, clock: Duration) {
  while @attempt.clock < clock { @tick(min(@attempt.clock + 500ms, clock)) }
}

fn App.run_and_apply(edit self, command: Command, clock: Duration) {
  @run_until(clock)
  @apply(command, clock)
}

// Whether everything but the book is as if the game had just started on this door.
fn App.is_afresh_on(self, door: Int) -> Bool {
  self == App { ..app_on(door), bookkeeping: @bookkeeping } and not @bookkeeping.has_file_failed
}

// The first tune has been played through, with its first beat hit and nothing else.
fn finished_app() -> App {
  var app = App.new()
  app.apply(:start_or_pause, 10s)
  app.run_and_apply(:press(:heel), 13s)
  app.run_until(1m)
  app
}

test "before the start, the dancer can walk about, but the tune and the mugs wait" {
  var app = App.new()
  app.apply(:shift(:down), 1s)
  app.apply(:press(:heel), 3s)
  expect app.attempt.dance.plank == 3
    and app.attempt.dance.furthest == 0s
    and app.attempt.dance.mugs == Mugs.new()
}

test "beats are timed from the start, and the tune ends by itself" {
  app = finished_app()
  expect app.attempt.phase is :finished and app.attempt.dance.score() == 600
}

test "the next door comes with fresh mugs and a clean card" {
  var app = finished_app()
  app.apply(:bring_door, 2m)
  expect app.level.number == 2
    and app.attempt.phase is :ready
    and app.attempt.dance.door.looseness == 5
  expect app.attempt.dance.mugs == Mugs.new() and app.attempt.dance.score() == 0
}

test "the same door can be tried again" {
  var app = finished_app()
  app.apply(:retry, 2m)
  app.apply(:start_or_pause, 3m)
  app.run_and_apply(:press(:heel), 3m + 3s)
  expect app.level.number == 1 and app.attempt.dance.score() == 600
}

test "a door can't be skipped" {
  var app = App.new()
  app.apply(:bring_door, 0s)
  app.apply(:start_or_pause, 1s)
  app.run_and_apply(:bring_door, 2s)
  expect app.level.number == 1
}

test "a key that comes after the end, but before the next frame, does nothing" {
  var app = App.new()
  app.apply(:start_or_pause, 0s)
  app.run_until(app.attempt.dance.tune.length + 150ms)
  app.apply(:press(:heel), app.attempt.dance.tune.length + 151ms)
  expect app.attempt.phase is :finished and app.attempt.dance.mugs == Mugs.new()
}

test "a pause stops the tune, the dancer and the mugs" {
  var app = App.new()
  app.apply(:start_or_pause, 0s)
  app.run_and_apply(:start_or_pause, 2s)
  before = app.attempt.dance
  app.apply(:press(:heel), 3s)
  app.apply(:shift(:up), 4s)
  app.tick(1h)
  expect app.attempt.dance == before
  app.apply(:start_or_pause, 1h)
  app.run_until(1h + 2s)
  expect app.attempt.dance.lane_time() == 2s and app.attempt.dance.plank == before.plank
  expect app.attempt.dance.card == before.card and app.attempt.dance.mugs == before.mugs
  app.run_and_apply(:press(:heel), 1h + 3s)
  expect app.attempt.dance.score() == 600
}

test "a paused dance can be started again" {
  var app = App.new()
  for command in [Command.start_or_pause, :press(:heel), :start_or_pause, :retry] {
    app.apply(command, 1s)
  }

  expect app.attempt.phase is :ready and app.attempt.dance.mugs == Mugs.new()
}

// Starts the tune on this door, and stamps on every plank until no mug is left.
fn app_with_no_mugs(number: Int) -> App {
  var app = app_on(number)
  app.apply(:start_or_pause, 0s)
  for _ in 0..2 { app.apply(:shift(:up), 0s) }
  while app.attempt.dance.mugs.standing_count() > 0 {
    for _ in 0..60 { app.apply(:press(:heel), 0s) }
    app.apply(:shift(:down), 0s)
  }

  app
}

test "each door leads to a looser one, well past the sixth" {
  var app = App.new()
  for number in 1..=14 {
    looseness = app.attempt.dance.door.looseness
    app.apply(:start_or_pause, 1m * number)
    app.run_and_apply(:bring_door, 1m * (number + 1))
    expect app.level.number == number + 1 and app.attempt.dance.door.looseness > looseness
  }
}

test "with every mug down, the tune plays to its end, and then there's a looser door" {
  number = each(1, 2, 6, 7)
  var app = app_with_no_mugs(number)
  first = app.attempt.dance.tune.beats[0]
  app.run_and_apply(:press(first.foot), first.at)
  expect app.attempt.dance.card.timing_score == 100 and app.attempt.dance.score() == 0

  app.run_until(app.attempt.dance.tune.length + 150ms)
  expect app.attempt.phase is :dancing
  app.tick(app.attempt.dance.tune.length + 151ms)
  expect app.attempt.phase is :finished

  app.apply(:bring_door, 1m)
  expect app.is_afresh_on(number + 1)
}

test "a retry keeps the door that's out, from a pause or after the tune" {
  level = Level { number: each(2, 6, 7) }
  var app = app_with_no_mugs(level.number)
  app.run_and_apply(:start_or_pause, each(1s, 1m))
  app.apply(:retry, 2m)
  expect app.is_afresh_on(level.number)
}

test "a dance that's under way can't be started again, or left for the next door from a pause" {
  var app = app_with_no_mugs(2)
  app.run_and_apply(:retry, 1s)
  expect app.attempt.phase is :dancing and app.attempt.dance.furthest == 1s
  app.run_and_apply(:start_or_pause, 2s)
  app.apply(:bring_door, 1m)
  expect app.attempt.phase is :paused and app.level.number == 2
}

test "a dance counts when its tune ends, even if a command comes before the next frame" {
  var app = App.new()
  app.apply(:start_or_pause, 0s)
  app.run_and_apply(:press(:heel), 3s)
  end = app.attempt.dance.tune.length + 150ms
  app.run_until(end)
  expect app.bookkeeping.book == Book {}
  app.apply(each(Command.bring_door, :retry, :start_or_pause, :press(:toe)), end + 1us)
  expect app.bookkeeping.book.bests == [600]
}

test "a dance that's started again leaves no trace" {
  var app = App.new()
  app.apply(:start_or_pause, 0s)
  app.run_and_apply(:press(:heel), 3s)
  app.run_and_apply(:start_or_pause, app.attempt.dance.tune.length + 150ms)
  app.apply(:retry, 1m)
  expect app == App.new()
}

test "a new best has to beat what the save found, too" {
  (found, is_new_best) = each((300, true), (600, false), (900, false))
  var app = finished_app()
  app.note_save(Book { bests: [found, 0] })
  expect app.is_new_best() == is_new_best and app.bookkeeping.book.bests == [max(found, 600), 0]
}
