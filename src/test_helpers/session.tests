// Plays the game by its keys in a `ui.Session`, which runs the view with no terminal or disk.
import extra/term_ui as ui
import extra/tui { Frame }
import ../app { App }
import ../view { show }
import ./dances { app_on }

// What a generated test can type.
pub table Keys | text: Str {
  space        | " "
  heel         | "d"
  toe          | "f"
  stamp        | "ddddddd"
  up           | "k"
  down         | "j"
  retry        | "r"
  enter        | "\r"
  book         | "b"
  ctrl_z       | "\x1a"
}

pub type Game { pub app: App, pub session: ui.Session }

pub fn Game.new(size: (Int, Int) = (80, 24), door: Int = 1) -> Game {
  Game { app: app_on(door), session: ui.Session.new(size) }
}

pub fn Game.frame(edit self) -> Frame {
  edit app = @app
  @session.render((edit provider) => with ui.View = edit provider { show(edit app) })
}

pub fn Game.screen(edit self) -> Text { @frame().text() }

pub fn Game.resize(edit self, size: (Int, Int)) { @session.resize(size) }

// A Session takes no more keys after Ctrl-Z. So `fg` is a new one, with the same size and clock.
fn Game.bring_back(edit self) {
  var elapsed = 0s
  edit app = @app
  frame = @session.render((edit provider) => with ui.View = edit provider {
    elapsed = ui.elapsed()
    show(edit app)
  })

  @session = ui.Session.new((frame.columns, frame.rows))
  @session.advance(elapsed)
}

// Cuts a wait into the gaps between frames. To keep the tests quick, those are nearly half a second
// long. None is shorter than a frame, unless the whole wait is.
pub fn frame_gaps(wait: Duration) -> List<Duration> {
  var gaps = List<Duration>(), left = wait
  while left > 440ms {
    gaps.push(400ms)
    left -= 400ms
  }

  gaps + [left]
}

// Types the keys, and then lets time pass with the game running.
pub fn Game.play(edit self, keys: Str, then_wait: Duration = 0s) {
  @session.send_keys(keys)
  if keys.contains("\x1a") { @bring_back() }
  _ = @screen()
  for gap in frame_gaps(then_wait) {
    @session.advance(gap)
    if @app.attempt.phase is :dancing { _ = @screen() }
  }

  _ = @screen()
}

// Lets time pass without running the game, and then brings it back with these keys waiting.
pub fn Game.stop_for(edit self, time: Duration, typed_meanwhile: Str = "") {
  @session.advance(time)
  @play(typed_meanwhile)
}

// Hits every beat of door 1: first the perfect ones, then the good ones, and the rest raggedly.
// After each beat it types the next of `shifts`, going round again when those run out.
pub fn danced(perfect: Int, good: Int, shifts: Str) -> Game {
  var game = Game()
  game.play(" ")
  for index, beat in copy game.app.attempt.dance.tune.beats {
    late_by = if index < perfect { 0ms } else if index < perfect + good { 80ms } else { 120ms }
    game.play("", beat.at + late_by - game.app.attempt.dance.furthest)
    game.play("{if beat.foot is :heel { "d" } else { "f" }}{Char(shifts[index % shifts.size])}")
  }

  game.play("", 1m)
  game
}

// These shifts take the dancer down the door, up it and back to the starting plank.
pub const sweep = "jjjkkkkkjj"
