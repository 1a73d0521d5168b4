// What the screen shows, and what each key does.
import extra/term_ui as ui
import extra/tui { Color, Frame, Key, Style }
import ./app { App }
import ./attempt { Phase }
import ./book_view
import ./command { Command }
import ./door_view
import ./lane_view
import ./lettering { put_centered }
import ./notice_view
import ./score_phrases { tally }

const frame_period = 20ms
const stage_columns = 80
const stage_rows = 24
const flag_count = 26
const banner = Style { bold: true, reverse: true }

// This runs again after every key or timer, so the state changes only inside a handler.
pub fn show(edit app: App) {
  // Only a command can bring out a door.
  claim never uses App.new
  claim never uses App.bring_out except [App.apply]

  // Only a key or a frame gives a command or moves the tune along.
  claim never uses App.apply except [handle_keys, handle_frames]
  claim never uses App.tick except [App.apply, App.suspend, handle_keys, handle_frames]
  claim never uses App.suspend except [handle_keys]

  ui.with_size((columns, rows) => {
    has_room = columns >= stage_columns and rows >= stage_rows
    handle_keys(edit app, has_room)
    handle_frames(edit app, has_room)
    if has_room {
      ui.canvas((edit frame) => draw_centered(edit frame, app))
    } else {
      ui.text(
        "The dance needs {stage_columns} columns and {stage_rows} rows. Enlarge the window, or press Q to quit."
      )
    }
  })
}

// Only Q, Ctrl-C and Ctrl-Z work while there's no room to show the game.
fn handle_keys(edit app: App, has_room: Bool) {
  ui.intercept_keys(event => {
    // **One key, one command,** and it's the one that the key stands for.
    claim App.apply.calls.size
      == if has_room and event is :key(key, :plain) and command_for(key) is not none {
        1
      } else {
        0
      }

    claim before App.apply(_, command, clock) {
      event is :key(key, :plain) and command_for(key) == command and last ui.elapsed returned clock
    }

    // Ctrl-Z always tells the game that it's being suspended, and no other key does.
    claim App.suspend.calls.size == if event is :key(:char('z'), :ctrl) { 1 } else { 0 }
    claim before App.suspend(_, clock) { last ui.elapsed returned clock }

    // A key that moves the tune along passes on the clock's reading unchanged, as a frame does.
    claim before App.tick(_, clock) { last ui.elapsed returned clock }

    match event {
      // A tune that has ended since the last frame still counts if the player quits.
      :key(:char('q' | 'Q'), :plain) => {
        app.tick(ui.elapsed())
        ui.quit()
      }
      :key(:char('c'), :ctrl) => app.tick(ui.elapsed())
      :key(:char('z'), :ctrl) => app.suspend(ui.elapsed())
      :key(key, :plain) if has_room and command_for(key) is some(command) =>
        app.apply(command, ui.elapsed())
      else => {}
    }

    // Ctrl-C and Ctrl-Z are passed on, since the library does the stopping and the suspending.
    event is :key(_, :plain)
  })
}

fn handle_frames(edit app: App, has_room: Bool) {
  // A frame can pause a dance that can't be seen, but it never starts one or takes a step.
  claim before App.apply(current, command, _) {
    command is :start_or_pause and current.attempt.phase is :dancing and not has_room
  }

  // **The tune keeps to the clock,** since a frame passes on its reading unchanged.
  claim before App.tick(_, clock) { last ui.elapsed returned clock }
  claim before App.apply(_, _, clock) { last ui.elapsed returned clock }

  if app.attempt.phase is :dancing and ui.every("frame", frame_period) {
    // A dance that can't be seen is paused.
    if has_room { app.tick(ui.elapsed()) } else { app.apply(:start_or_pause, ui.elapsed()) }
  }
}

// Capitals count too, so that Caps Lock doesn't spoil a dance.
table command_for(key: Key) -> Command? {
  :char('d' | 'D')          => :press(:heel)
  :char('f' | 'F')          => :press(:toe)
  :up or :char('k' | 'K')   => :shift(:up)
  :down or :char('j' | 'J') => :shift(:down)
  :char(' ')                => :start_or_pause
  :char('r' | 'R')          => :retry
  :char('b' | 'B')          => :open_or_close_book
  :enter                    => :bring_door
  else                      => none
}

table key_help(phase: Phase) -> Str {
  :ready    => "Space start   ↑↓ or K J shift plank   B harvest book   Q quit"
  :dancing  => "D heel   F toe   ↑↓ or K J shift plank   Space pause   Q quit"
  :paused   => "Space carry on   R start this door again   Q quit"
  :finished => "Enter looser door   R this door again   B harvest book   Q quit"
}

const book_help = "↑↓ or K J choose   Enter bring out this door   B back   Q quit"

fn draw_centered(edit frame: Frame, app: App) {
  var stage = Frame.new((stage_columns, stage_rows))
  draw_stage(edit stage, app)
  (spare_columns, spare_rows) = (frame.columns - stage_columns, frame.rows - stage_rows)
  frame.put_frame(spare_columns / 2, spare_rows / 2, stage)
}

fn draw_stage(edit frame: Frame, app: App) {
  if app.selection is some(selected) {
    frame.put(1, 0, "The Harvest Book", Style { bold: true })
    draw_bunting(edit frame, faded: 0)
    book_view.draw(edit frame, app.bookkeeping.book, selected)
  } else {
    draw_barn(edit frame, app)
  }

  // This hangs from the bunting.
  if app.bookkeeping.has_file_failed and app.attempt.phase is :ready | :finished {
    alarm = Style { color: :red, bold: true, reverse: true }
    put_centered(edit frame, 1, " Scores aren't being saved ", alarm)
  }

  help = if app.selection is none { key_help(app.attempt.phase) } else { book_help }
  frame.put(1, stage_rows - 1, help, Style { dim: true })
}

fn draw_barn(edit frame: Frame, app: App) {
  dance = app.attempt.dance
  draw_header(edit frame, app)

  // The flags lose their color from left to right as the tune goes by.
  draw_bunting(edit frame, faded: dance.furthest.micros() * flag_count / dance.tune.length.micros())
  match app.attempt.phase {
    :ready => notice_view.draw_welcome(edit frame, app)
    :dancing => {
      lane_view.draw(edit frame, dance)
      if dance.is_in_run_up() { put_centered(edit frame, 2, " Get ready ", banner) }
    }
    :paused => {
      lane_view.draw(edit frame, dance)
      put_centered(edit frame, 2, " Paused ", banner)
    }
    :finished => notice_view.draw_result(edit frame, app)
  }

  door_view.draw(edit frame, dance)
}

fn draw_header(edit frame: Frame, app: App) {
  frame.put(1, 0, "Door {app.level.number}: {app.level.name()}", Style { bold: true })
  score = tally(app.attempt.dance)
  frame.put(stage_columns - 1 - score.char_count(), 0, score, Style { bold: true })
}

fn draw_bunting(edit frame: Frame, faded: Int) {
  colors = [Color.red, :yellow, :green, :cyan]
  for flag in 0..flag_count {
    is_past = flag < faded
    style = if is_past { Style { dim: true } } else { Style { color: colors[flag % colors.size] } }
    frame.put(1 + 3 * flag, 1, "¯ ¯", Style { dim: true })
    frame.put(2 + 3 * flag, 1, if is_past { "▽" } else { "▼" }, style)
  }
}
