// Plays the whole game by its keys, beside a plain model of README.md's rules. The model takes each
// door's braces and tune from level.stet, and shares no other code with the game.
import ./attempt { Phase }
import ./door { Foot }
import ./level { Level }
import ./test_helpers/screens { listed }
import ./test_helpers/session { Game, Keys, frame_gaps }

type Model {
  door: Int,
  // The door and the score of every dance that has been finished.
  results: List<(Int, Int)>,
  // The door that's selected, while the book is open.
  selected: Int? = none,
  phase: Phase = :ready,
  // Where the lane is, and the furthest that it has been.
  lane_time: Duration = 0s,
  furthest: Duration = 0s,
  plank: Int = 2,
  // How far each mug is from its own end, or none once it has fallen.
  insets: List<Int?> = [192, 192, 192, 192, 192, 192],
  claimed: Set<Int> = Set(),
  missed: Set<Int> = Set(),
  faint: Set<Int> = Set(),
  timing: Int = 0,
  // How much longer keys are dropped for, after a hold-up.
  deaf_for: Duration = 0s,
}

fn Model.new(door: Int) -> Model {
  Model { door, results: List.filled_by(door - 1, i => (i + 1, 0)) }
}

fn Model.best(self, door: Int) -> Int? {
  @results.filter(result => result.0 == door).map(result => result.1).max()
}

fn Model.is_open(self, door: Int) -> Bool { door == 1 or @best(door - 1) is not none }

fn Model.mugs(self) -> Int { @insets.count(inset => inset is not none) }

fn Model.level(self) -> Level { Level { number: @door } }

fn Model.wait(edit self, time: Duration) {
  @deaf_for -= time
  if @phase is not :dancing { return }
  @lane_time += time
  @furthest = max(@furthest, @lane_time)
  for index, beat in @level().tune().beats {
    if @lane_time > beat.at + 150ms and not @claimed.has(index) { @missed.add(index) }
  }

  if @lane_time > @level().tune().length + 150ms {
    @phase = :finished
    @results.push((@door, @timing * @mugs()))
  }
}

fn Model.stop_for(edit self, time: Duration) {
  if @phase is :dancing and time > 500ms {
    (@phase, @deaf_for) = (:paused, 250ms)
  } else {
    @wait(time)
  }
}

fn Model.press(edit self, key: Char) {
  if key == '\x1a' and @phase is :dancing { (@phase, @deaf_for) = (:paused, 250ms) }
  if @deaf_for > 0s { return }
  if @selected is some(door) {
    match key {
      'k' if door > 1 => @selected = door - 1
      'j' if @is_open(door + 1) => @selected = door + 1
      '\r' => self = Model { door, results: @results }
      'b' => @selected = none
      else => {}
    }

    return
  }

  match (@phase, key) {
    (:ready | :finished, 'b') => @selected = @door
    (:ready | :dancing, 'k') => @plank = max(@plank - 1, 0)
    (:ready | :dancing, 'j') => @plank = min(@plank + 1, 5)
    (:dancing, 'd') => @step(:heel, 8)
    (:dancing, 'f') => @step(:toe, 4)
    (:ready, ' ') => @phase = :dancing
    (:paused, ' ') => {
      (@phase, @lane_time) = (:dancing, max(@furthest - 2s, 0s))
      @faint = @claimed.union(@missed)
    }
    (:dancing, ' ') => @phase = :paused
    (:paused | :finished, 'r') => self = Model { door: @door, results: @results }
    (:finished, '\r') => self = Model { door: @door + 1, results: @results }
    else => {}
  }
}

fn Model.step(edit self, foot: Foot, force: Int) {
  var nearest: Int? = none, least_gap = 151
  for index, beat in @level().tune().beats {
    gap = (beat.at - @lane_time).ms().abs()
    is_free = not (@claimed.has(index) or @missed.has(index))
    if beat.foot == foot and is_free and gap < least_gap { (nearest, least_gap) = (index, gap) }
  }

  is_for_faint_beat = @faint.any(index => {
    beat = @level().tune().beats[index]
    beat.foot == foot and (beat.at - @lane_time).ms().abs() < least_gap
  })

  // It's only a tap.
  if is_for_faint_beat or (nearest is none and @lane_time < @furthest) { return }
  hop = force * (@door + 3)
  @walk(@plank, hop)
  for brace in @level().door().braces {
    passed_on = if brace.kind is :batten { hop / 2 } else { -hop / 2 }
    if brace.upper == @plank { @walk(brace.lower, passed_on) }
    if brace.lower == @plank { @walk(brace.upper, passed_on) }
  }

  if nearest is some(index) {
    @claimed.add(index)
    @timing += if least_gap <= 50 { 100 } else if least_gap <= 100 { 60 } else { 30 }
  } else {
    @timing = max(@timing - 20, 0)
  }
}

fn Model.walk(edit self, plank: Int, hop: Int) {
  inset = @insets[plank] else return
  @insets[plank] = if 0 <= inset - hop <= 1024 { inset - hop } else { none }
}

// Types the keys and lets time pass, in the game and in the model, and checks that they agree.
fn play_both(edit game: Game, edit model: Model, keys: Str, then_wait: Duration = 0s) {
  game.play(keys, then_wait)
  for key in keys.chars { model.press(key) }
  for gap in frame_gaps(then_wait) { model.wait(gap) }
  expect_agreement(edit game, model)
}

// Stops the game and the model while the keys are typed, and checks that they agree afterward.
fn stop_both(edit game: Game, edit model: Model, time: Duration, keys: Str = "") {
  game.stop_for(time, keys)
  model.stop_for(time)
  for key in keys.chars { model.press(key) }
  expect_agreement(edit game, model)
}

fn expect_agreement(edit game: Game, model: Model) {
  dance = game.app.attempt.dance
  insets =
    dance.mugs.by_plank.map(mug => if mug is :standing(inset) { some(Int(inset)) } else { none })
  expect (game.app.attempt.phase, dance.furthest, dance.plank)
    == (model.phase, model.furthest, model.plank)
  expect dance.lane_time() == model.lane_time
  expect insets == model.insets
  book = game.app.bookkeeping.book
  for number in 1..=book.bests.size + 2 {
    expect book.best(Level { number }) == model.best(number)
    expect (number <= book.furthest_open().number) == model.is_open(number)
  }

  expect_screen_of(model, game.screen())
}

fn expect_book_of(model: Model, selected: Int, screen: Str) {
  level = Level { number: selected }
  best = model.best(selected).map(score => score.with_commas()) else "-"
  total = List.filled_by(model.results.size, i => model.best(i + 1) else 0).sum()
  expect listed(screen).has("▶ {selected} {level.name()} {level.tune().title} {best}")
  expect listed(screen).last() == "Total {total.with_commas()}"
}

fn expect_screen_of(model: Model, screen: Str) {
  if model.selected is some(selected) { return expect_book_of(model, selected, screen) }
  mugs = model.mugs()
  tally = "timing {model.timing.with_commas()} × {mugs.with_noun("mug", "mugs")}"
  header = screen.lines()[0].trim()
  expect header.starts_with("Door {model.door}: ") and header.ends_with(tally)
  expect screen.count("███⊃") == mugs and screen.count("≈≈") == 6 - mugs
  expect screen.contains("Get ready")
    == (model.phase is :dancing and model.lane_time < model.furthest)
  match model.phase {
    :ready => {
      expect screen.contains(model.level().tune().title)
      best = model.best(model.door).map(score => "Best {score.with_commas()}")
      expect screen.lines()[6].trim() == (best else "")
    }
    :dancing => expect screen.contains("Space pause")
    :paused => expect screen.contains("Paused")
    :finished => {
      expect screen.lines()[3].trim() == "{tally} = {(model.timing * mugs).with_commas()}"
      scores = model.results.filter(result => result.0 == model.door).map(result => result.1)
      old_best = scores[..scores.size - 1].max() else 0
      verdict = if model.timing * mugs > old_best {
        "New best!"
      } else {
        "Best {old_best.with_commas()} "
      }

      expect screen.lines()[5].trim().starts_with(verdict)
      expect screen.contains("Door {model.door + 1} is looser") and screen.contains("Enter looser")
    }
  }
}

// A wait is at least a frame long, so that the screen has caught up by its end.
type WaitMs = Int where 20 <= it <= 700
type StopMs = Int where 20 <= it <= 1000
type Move = press(Keys) | wait(WaitMs) | sit_out | stop(StopMs, Keys?) | long_stop(Keys?)
type Moves = List<Move> where it.size <= 30
type StartingDoor = Int where 1 <= it <= 14

test "any keys, waits and stops, on any door, match the model" (door: StartingDoor, moves: Moves) {
  var game = Game(door: door), model = Model(door)
  play_both(edit game, edit model, " ", 2900ms)
  for move in moves {
    match move {
      :press(keys) => play_both(edit game, edit model, keys.text)
      :wait(ms) => play_both(edit game, edit model, "", Duration.from_ms(ms))
      :sit_out => play_both(edit game, edit model, "", 1m)
      :stop(ms, keys) => stop_both(edit game, edit model, Duration.from_ms(ms), keys?.text else "")
      :long_stop(keys) => stop_both(edit game, edit model, 1m, keys?.text else "")
    }
  }
}

test "in any phase, a stop on either side of each limit matches the model" {
  var game = Game(), model = Model(1)
  (keys, wait) = each(("", 0s), ("b", 0s), (" ", 3s), (" d ", 1s), (" ", 1m))
  play_both(edit game, edit model, keys, wait)

  // a run-up
  if keys == " " and each(false, true) { play_both(edit game, edit model, "  ", 1600ms) }
  stop_both(edit game, edit model, each(500ms, 500ms + 1us, 1m))
  play_both(edit game, edit model, "", each(0s, 250ms - 1us, 250ms))
  play_both(edit game, edit model, each(Keys.all).text, 100ms)
}

test "Space carries on after a Ctrl-Z that was typed during a stop" {
  var game = Game(), model = Model(1)
  play_both(edit game, edit model, " ", 2900ms)
  stop_both(edit game, edit model, 1m, "\x1a")
  play_both(edit game, edit model, "", 1s)
  play_both(edit game, edit model, " ", 2100ms)
  expect game.app.attempt.phase is :dancing and game.app.attempt.dance.furthest == 3s
}

// Presses are this far apart, so that they crowd round the end of a run-up.
type GapMs = Int where 20 <= it <= 160
type Flurry = List<(Foot, GapMs)> where it.size <= 5
type Flurries = List<Flurry> where it.size <= 3

test "presses around the ends of run-ups match the model" (door: StartingDoor, flurries: Flurries) {
  var game = Game(door: door), model = Model(door)
  play_both(edit game, edit model, " ", 3s)
  for flurry in flurries {
    play_both(edit game, edit model, "  ", 1800ms)
    for (foot, ms) in flurry {
      play_both(edit game, edit model, "", Duration.from_ms(ms))
      play_both(edit game, edit model, if foot is :heel { "d" } else { "f" })
    }
  }
}

// Door 6 has toes at 3.4 s and 3.6 s, which are as close as beats come. The first step claims one
// of them, early or late, or neither.
test "presses around a pause in a quick run match the model" {
  (step_at, pause_after) = (each(3200ms, 3300ms, 3450ms, 3510ms), each(20ms, 100ms, 360ms))
  var game = Game(door: 6), model = Model(6)
  play_both(edit game, edit model, " ", step_at)
  play_both(edit game, edit model, "f", pause_after)
  press_at = each(3250ms, 3500ms, 3550ms, 3750ms) + each(-1ms, 0ms, 1ms)
  play_both(edit game, edit model, "  ", 2s + press_at - step_at - pause_after)
  for key in ["f", "f", "f", "d"] { play_both(edit game, edit model, key) }
}

test "an evening of eight doors, each paused, started again and then played out" {
  var game = Game(), model = Model(1)
  for _ in 0..8 {
    play_both(edit game, edit model, " dd\r r")
    play_both(edit game, edit model, "j ", 3s)
    play_both(edit game, edit model, "dfrkf", 1m)
    play_both(edit game, edit model, "dj r ", 1m)
    play_both(edit game, edit model, "\r")
  }

  expect game.app.level.number == 9
}

test "with every mug down, the tune plays on, scores nothing and leads to a looser door" {
  var game = Game(door: 7), model = Model(7)
  play_both(edit game, edit model, " kk")
  for _ in 0..6 { play_both(edit game, edit model, "d".repeat(12) + "j") }
  play_both(edit game, edit model, "", 3s)
  play_both(edit game, edit model, "d", 1m)
  expect game.screen().contains("timing 100 × 0 mugs = 0")
  play_both(edit game, edit model, "\r")
  expect game.screen().contains("Door 8: The Great Barn Door")
}

test "going back through the book keeps every door open, and only better dances count" {
  var game = Game(door: 3), model = Model(3)
  for (way, step) in [("bkk\r", "d"), ("\r", "d"), ("bk\r", ""), ("bjjj\r", "d"), ("bj\r", "")] {
    play_both(edit game, edit model, way + " ", 3s)
    play_both(edit game, edit model, step, 1m)
    for key in ["b", "j", "b"] { play_both(edit game, edit model, key) }
  }

  expect game.app.bookkeeping.book.bests == [600, 600, 600, 0]
}
