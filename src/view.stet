// What the screen shows, and what each key does.
import extra/term_ui as ui
import extra/tui { Frame, Key, Style }
import ./app { App, Command, Phase }
import ./door_view
import ./lane_view

const frame_period = 20ms

// This runs again after every key or timer, so the state changes only inside a handler.
pub fn show(edit app: App) {
  ui.intercept_keys(event => {
    :key(key, :plain) = event else return false
    if key is :char('q' | 'Q') { ui.quit() }
    if command_for(key) is some(command) { app.apply(command, ui.elapsed()) }
    true
  })

  if app.phase is :dancing and ui.every("frame", frame_period) { app.tick(ui.elapsed()) }
  ui.canvas((edit frame) => draw_stage(edit frame, app))
}

// Capitals count too, so that Caps Lock doesn't spoil a dance.
table command_for(key: Key) -> Command? {
  :char('d' | 'D')          => :strike(:heel)
  :char('f' | 'F')          => :strike(:toe)
  :up or :char('k' | 'K')   => :shift(:up)
  :down or :char('j' | 'J') => :shift(:down)
  :char(' ')                => :start
  :char('r' | 'R')          => :retry
  :enter                    => :next_door
  else                      => none
}

table key_help(phase: Phase) -> Str {
  :ready    => "Space start   ↑↓ or K J shift plank   Q quit"
  :dancing  => "D heel   F toe   ↑↓ or K J shift plank   Q quit"
  :finished => "Enter looser door   R this door again   Q quit"
}

const stage_columns = 80
const stage_rows = 24

fn draw_stage(edit frame: Frame, app: App) {
  draw_header(edit frame, app)
  lane_view.draw(edit frame, app.dance)
  door_view.draw(edit frame, app.dance)
  frame.put(1, stage_rows - 1, key_help(app.phase), Style { dim: true })
}

fn draw_header(edit frame: Frame, app: App) {
  frame.put(1, 0, "Door {app.level.number}: {app.level.name()}", Style { bold: true })
  mugs = app.dance.mugs.standing_count().with_noun("mug", "mugs")
  tally = "timing {app.dance.card.timing_score.with_commas()} × {mugs}"
  frame.put(stage_columns - 1 - tally.char_count(), 0, tally, Style { bold: true })
}
