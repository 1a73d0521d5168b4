import ./mugs { Mugs }

// The first tune has been played through, with its first beat hit and nothing else.
fn finished_app() -> App {
  var app = App.new()
  app.apply(:start_or_pause, 10s)
  app.apply(:strike(:heel), 13s)
  app.tick(1m)
  app
}

test "before the start, the dancer can walk about, but the tune and the mugs wait" {
  var app = App.new()
  app.apply(:shift(:down), 1s)
  app.apply(:strike(:heel), 3s)
  expect app.dance.plank == 3 and app.dance.now == 0s and app.dance.mugs == Mugs.new()
}

test "beats are timed from the start, and the tune ends by itself" {
  app = finished_app()
  expect app.phase is :finished and app.dance.score() == 600
}

test "the next door comes with fresh mugs and a clean card" {
  var app = finished_app()
  app.apply(:next_door, 2m)
  expect app.level.number == 2 and app.phase is :ready and app.dance.door.looseness == 5
  expect app.dance.mugs == Mugs.new() and app.dance.score() == 0
}

test "the same door can be tried again" {
  var app = finished_app()
  app.apply(:retry, 2m)
  app.apply(:start_or_pause, 3m)
  app.apply(:strike(:heel), 3m + 3s)
  expect app.level.number == 1 and app.dance.score() == 600
}

test "a door can't be skipped" {
  var app = App.new()
  app.apply(:next_door, 0s)
  app.apply(:start_or_pause, 1s)
  app.apply(:next_door, 2s)
  expect app.level.number == 1
}

test "a key that comes after the end, but before the next frame, does nothing" {
  var app = App.new()
  app.apply(:start_or_pause, 0s)
  app.apply(:strike(:heel), 1m)
  expect app.phase is :finished and app.dance.mugs == Mugs.new()
}

test "a pause stops the tune, the dancer and the mugs" {
  var app = App.new()
  app.apply(:start_or_pause, 0s)
  app.apply(:start_or_pause, 2s)
  before = app.dance
  app.apply(:strike(:heel), 3s)
  app.apply(:shift(:up), 4s)
  app.apply(:start_or_pause, 1h)
  expect app.dance == before
  app.apply(:strike(:heel), 1h + 1s)
  expect app.dance.score() == 600
}

test "a paused dance can be started again" {
  var app = App.new()
  for command in [Command.start_or_pause, :strike(:heel), :start_or_pause, :retry] {
    app.apply(command, 1s)
  }

  expect app.phase is :ready and app.dance.mugs == Mugs.new()
}
