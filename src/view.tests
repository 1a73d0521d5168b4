// What each key does, and what the screen then shows.
import ./door { Foot }
import ./test_helpers/session { Game, Keys }

test "D is the heel and F is the toe, with or without Caps Lock" {
  (heel, toe) = each(("d", "f"), ("D", "F"))
  var game = Game()
  game.play(" ", 3s)
  game.play(heel, 600ms)
  game.play(toe)
  expect game.screen().contains("timing 200 × 6 mugs")
}

test "one key is one step" {
  var game = Game()
  game.play(" ", 3s)
  game.play("d")
  expect game.app.attempt.dance.mugs.by_plank[2] == :standing(160)
    and game.app.attempt.dance.card.strays == 0
}

test "on every door, one key claims one beat and moves the mug underfoot by one hop" {
  door = each(1..=7)
  (key, foot, force) = each(("d", Foot.heel, 2), ("f", Foot.toe, 1))
  var game = Game(door: door)
  beat = game.app.attempt.dance.tune.beats.first_where(each => each.foot == foot)
    else panic("it has both")
  game.play(" ", beat.at)
  game.play(key)
  expect game.app.attempt.dance.mugs.by_plank[2] == :standing(192 - 4 * force * (door + 3))
  expect game.app.attempt.dance.card.timing_score == 100 and game.app.attempt.dance.card.strays == 0
}

test "a key is judged at its own time, between frames" {
  var game = Game()
  game.play(" ", 3045ms)
  game.session.advance(6ms)
  game.play("d")
  expect game.app.attempt.dance.card.entries[0].grade == :good
}

test "the arrows, K and J shift the dancer" {
  (keys, plank) = each(("\x1b[A", 1), ("k", 1), ("\x1b[B", 3), ("jJ", 4))
  var game = Game()
  game.play(keys)
  expect game.app.attempt.dance.plank == plank
}

test "K, J and R work with Caps Lock too" {
  var game = Game()
  game.play("KKJ")
  expect game.app.attempt.dance.plank == 1
  game.play(" D R")
  expect game.app == App.new()
}

// A game in which a step has been taken, unless it's yet to start.
fn game_in(phase: Phase) -> Game {
  var game = Game()
  if phase is not :ready { game.play(" d") }
  if phase is :paused { game.play(" ") }
  if phase is :finished { game.play("", 1m) }
  expect game.app.attempt.phase == phase
  game
}

test "Q quits at any point, even in a window that's too small" {
  var game = game_in(each(Phase.all))
  game.play(each("", "b"))
  game.resize(each((80, 24), (20, 5), (1, 1), (0, 0)))
  game.play(each("q", "Q"))
  expect game.session.has_quit()
}

test "no other key does anything, and nor does a paste or a key with Ctrl or Alt" {
  var game = game_in(each(Phase.all))
  game.play(each("", "b"))
  before = game.app
  for byte in u8('!')..=u8('~') {
    if not "bdfjkqr".has(byte.lower_ascii()) { game.play("{Char(byte)}") }
  }

  // Tab, Backspace, left, right, Ctrl-D, Alt-F, Alt-Q and a paste.
  game.play("\t\x7f\x1b[D\x1b[C\x04\x1bf\x1bq\x1b[200~d r\r\x1b[201~")
  expect game.app == before and not game.session.has_quit()
}

test "when the tune is over, Enter brings the next door" {
  var game = Game()
  game.play(" ", 1m)
  expect game.screen().contains("Enter looser door")
  game.play("\r")
  expect game.screen().contains("Door 2: The Stable Door")
}

test "beats scroll to the mark, and reach it when they're due" {
  var game = Game()
  game.play(" ", 2600ms)
  expect game.screen().lines()[4].contains("┃   ┃      [D]")
  game.play("", 400ms)
  expect game.screen().lines()[4].contains("┃[D]┃")
  game.play("", 600ms)
  expect game.screen().lines()[3].contains("┃(F)┃")
  game.play("f")
  expect game.screen().lines()[3].contains("┃   ┃")
}

test "each step gets a comment" {
  (time, comment) = each(
    (2880ms, "Ragged, early"),
    (3s, "Perfect!"),
    (3080ms, "Good, a touch late"),
    (3200ms, "Stray step, -20"),
  )

  var game = Game()
  game.play(" ", time)
  game.play("d")
  expect game.screen().lines()[6].trim() == comment
}

test "a beat that slips by is marked as missed" {
  var game = Game()
  game.play(" ", 3200ms)
  expect game.screen().lines()[4].contains("x  ┃") and game.screen().contains("Missed")
}

// The column at which the mug on this plank is drawn, if it's standing.
fn Game.mug_column(edit self, plank: Int) -> Int? {
  (before, after) = @screen().lines()[9 + 2 * plank].cut_text("███⊃")
  if after is none { none } else { before.char_count() }
}

test "a heel walks the mug underfoot toward its edge, and its neighbors away from theirs" {
  var game = Game()
  expect List.filled_by(6, plank => game.mug_column(plank)) == [18, 58, 18, 58, 18, 58]
  game.play(" d")
  expect List.filled_by(6, plank => game.mug_column(plank)) == [18, 57, 16, 57, 18, 58]
}

test "a spilled mug leaves a puddle at the end where it fell" {
  var game = Game()
  game.play(" ddddddd")
  expect game.mug_column(2) is none and game.screen().lines()[13].starts_with(" ~≈≈")
  expect game.screen().contains("× 5 mugs")
}

test "the dancer is drawn on the plank that the next step will strike" {
  var game = Game()
  game.play("kk")
  expect game.screen().lines()[8].contains("<O>")
}

test "the dancer stays in sight on a plank whose mug has been drawn back to the middle" {
  var game = Game()
  game.play("k " + "d".repeat(21) + "k", 1s)
  expect game.screen().lines()[8].contains("<O>")
}

test "arrows show where the next step would send each mug that it jolts" {
  var game = Game()
  lines = game.screen().lines().map(line => line.replace("▁", ""))
  expect lines[11].contains("◀███⊃") and lines[13].contains("◀◀███⊃")
  expect not lines[9].contains("◀") and not lines[9].contains("▶")
  game.play("j")
  expect game.screen().lines()[15].contains("███⊃▁▶▶")
}

test "a mug gets a warning when one more heel would spill it" {
  var game = Game()
  game.play(" ddddd")
  expect not game.screen().lines()[12].contains("!")
  game.play("d")
  expect game.screen().lines()[12].contains("!")
}

test "door 22 is the first on which one heel spills the mug underfoot, and its welcome warns of it" {
  (door, spills, tally) =
    each((21, false, "timing 100 × 6 mugs"), (22, true, "timing 100 × 5 mugs"))
  var game = Game(door: door)
  expect game.screen().lines()[12].contains("!") == spills
  game.play(" ", 3s)
  game.play("d")
  expect game.screen().contains(tally) and game.screen().lines()[12].contains("!") == not spills
}

test "the game opens with the tune's name and how to play" {
  var game = Game()
  expect game.screen().contains("Gleaner's Walk") and game.screen().contains("D for a heel")
}

test "the bunting shows how much of the tune has gone" {
  var game = Game()
  game.play(" ", game.app.attempt.dance.tune.length / 2)
  expect game.screen().lines()[1].count("▽") == 13 and game.screen().lines()[1].count("▼") == 13
}

test "the result shows the timing score, multiplied by the mugs, and offers a looser door" {
  var game = Game()
  game.play(" ddddddd", 3s)
  game.play("d", 680ms)
  game.play("f", 1m)
  screen = game.screen()
  expect screen.contains("timing 160 × 5 mugs = 800")
  expect screen.contains("1 perfect, 1 good, 0 ragged, 65 missed, 7 stray")
  expect screen.contains("Door 2 is looser")
}

test "Space pauses, with the beats left in sight" {
  var game = Game()
  game.play(" ", 3s)
  game.play(" ", 1m)
  expect game.screen().contains("Paused") and game.screen().contains("┃[D]┃")
}

test "a large window has the game in its middle" {
  var game = Game((100, 30))
  expect game.screen().lines()[3].starts_with(" ".repeat(11) + "Door 1")
}

test "a window that's too small pauses the dance, and says so" {
  var game = Game()
  game.play(" ", 1s)
  game.resize(each((79, 24), (80, 23)))
  game.play("", 20ms)
  game.play("", 1m)
  expect game.screen().contains("needs 80 columns")
  game.resize((80, 24))
  expect game.screen().contains("Paused") and game.app.attempt.dance.furthest == 1020ms
}

test "Space can't start a dance in a window that's too small" {
  var game = Game((79, 24))
  game.play(" ", 20ms)
  game.play("", 1m)
  expect game.app.attempt.phase is :ready and game.app.attempt.dance.furthest == 0s
}

test "a step between the window's shrinking and the next frame doesn't count" {
  var game = Game()
  game.play(" ", 3s)
  before = game.app.attempt.dance
  game.resize((80, 23))
  game.play("d")
  expect game.app.attempt.dance == before
}

test "holding Space in a window that's too small doesn't play the tune" {
  var game = Game()
  game.play(" ", 1s)
  game.play(" ")
  game.resize((79, 24))
  for _ in 0..100 { game.play(" ", 30ms) }
  expect game.app.attempt.dance.furthest == 1s
}

test "Ctrl-Z in a dance is a hold-up, even if the window has just become too small" {
  var game = game_in(:dancing)
  before = game.app.attempt.dance
  game.resize((79, 24))
  game.play("\x1a")
  game.resize((80, 24))
  game.play(each("", " ", "r", "d", "j"), 1s)
  expect game.app.attempt.phase is :paused and game.app.attempt.dance == before
}

test "a result isn't thrown away while the window is too small to show it" {
  var game = game_in(:finished)
  game.resize((79, 24))
  game.play(each("\r", "r"))
  game.resize((80, 24))
  expect game.screen().contains("67 missed, 1 stray")
}

type Action = press(Keys) | wait(u8) | sit_out | resize(u8, u8)

// Each generated action has a few keys before it, so that most of what a test does is typing.
type Burst = List<Keys> where it.size <= 5
type Turns = List<(Burst, Action)> where it.size <= 30

fn actions_in(turns: Turns) -> List<Action> {
  turns.flat_map(((burst, action)) => burst.map(keys => Action.press(keys)) + [action])
}

fn Game.act(edit self, action: Action) {
  match action {
    :press(keys) => @play(keys.text)
    :wait(frames) => @play("", frame_period * frames)
    :sit_out => @play("", 1m)
    :resize(columns, rows) => @resize((Int(columns), Int(rows)))
  }

  _ = @screen()
}

test "any keys, waits and window sizes can be drawn, and only steps move mugs" (turns: Turns) {
  var game = Game()
  game.play(" ")
  for action in actions_in(turns) {
    before = game.app.attempt.dance
    game.act(action)
    if action is not :press(:heel | :toe | :stamp | :retry | :enter) {
      expect game.app.attempt.dance.mugs == before.mugs
        and game.app.attempt.dance.card == before.card
    }
  }
}

test "a game that can't be seen is just as it was left" (phase: Phase, turns: Turns) {
  var game = game_in(phase)
  game.resize((79, 24))
  game.play("", frame_period)  // A dance pauses at the next frame.
  left = game.app
  for action in actions_in(turns) {
    if action is :resize(columns, rows) and columns >= 80 and rows >= 24 { continue }
    game.act(action)
    expect game.app.attempt.phase == left.attempt.phase and game.app.level == left.level
    expect game.app.attempt.dance == left.attempt.dance and game.app.selection is none
  }

  // The keys work again as soon as there's room.
  game.resize((80, 24))
  game.play("r ")
  expect game.app.attempt.phase is :dancing
}

test "a step at the last moment doesn't leave a splash on the result" {
  var game = Game()
  game.play(" ", game.app.attempt.dance.tune.length + 140ms)
  game.play("d")
  expect game.screen().contains("°o°")
  game.play("", 20ms)
  expect game.app.attempt.phase is :finished and not game.screen().contains("°o°")
}

test "Q, Ctrl-C or Ctrl-Z counts a tune that has ended since the last frame, and no other" {
  (wait, best) = each<(Duration, Int?)>((0s, none), (1us, 600))
  var game = Game()
  game.play(" ", 3s)
  game.play("d", game.app.attempt.dance.tune.length - 3s + 150ms)
  game.session.advance(wait)
  game.session.send_keys(each("q", "Q", "\x03", "\x1a"))
  _ = game.screen()
  expect game.app.bookkeeping.book.best(game.app.level) == best
}

test "B opens the book from the welcome or the result, and goes back to it just as it was" {
  var game = game_in(each(Phase.ready, :finished))
  game.play("j")
  before = game.screen()
  expect before.contains("B harvest book")
  game.play("b")
  expect game.screen().contains("The Harvest Book")
  game.play("jjk dfr\x1a", 1m)
  game.play("B")
  expect game.screen() == before
}

test "B does nothing in a dance or a pause" {
  var game = game_in(each(Phase.dancing, :paused))
  before = game.app
  game.play(each("b", "B"))
  expect game.app == before and not game.screen().contains("book")
}

test "Enter in the book brings out the selected door afresh, even if it's the one that's out" {
  var game = Game(door: 3)
  game.play(each("j", " dd"), 1m)
  (keys, door) = each(("", 3), ("k", 2), ("kkk", 1))
  game.play("b{keys}\r")
  var fresh = Game(door: door)
  expect game.app.attempt.dance == fresh.app.attempt.dance and game.app.attempt.phase is :ready
  expect game.screen().lines()[0] == fresh.screen().lines()[0]
}
