// dancing-on-the-door
//
// Runs the game on the terminal until the player quits.
import cli
import io
import screen_io { ScreenIo }
import sockets
import terminal
import unix { SignalKind }
import extra/term_ui as ui
import ./app { App }
import ./book { Book }
import ./book_file
import ./gaps { BlockingScreen, SleeplessClock }
import ./view

// Clog out a rhythm on a barn door, and keep the mugs aboard.
data Options is cli.Cli {}

// How long the program has to finish after a signal such as SIGTERM, not counting a save.
const time_to_stop = 5s

// These wait until a save is over. Closing the terminal sends the first.
const stop_signals: List<SignalKind> = [:hup, :term, :int]

// The book is read once, at the start, and nothing but a save writes anything.
claim never uses files except [book_file.load, book_file.save]
claim never uses book_file.load except [open_game]
claim never uses book_file.save except [save_if_due]
claim never uses App.note_save except [save_if_due]
claim never uses App.new except [open_game]

// No save is left open to a signal.
claim never uses save_if_due except [save_with_signals_held]

// Only the view gives a command or moves the tune along.
claim never uses App.apply except [view.show]
claim never uses App.tick except [view.show]

fn open_game() -> App {
  // The game starts from the saved book, or else from an empty one with a warning.
  claim if result.bookkeeping.has_file_failed {
    result.bookkeeping.book == Book {}
  } else {
    book_file.load returned result.bookkeeping.book
  }

  book = book_file.load() catch _ {
    var app = App.new()
    app.note_file_failure()
    return app
  }

  App.new(book)
}

fn save_if_due(edit app: App) {
  // **The whole book is saved when a tune has ended,** and never during a dance.
  claim book_file.save.calls.size
    == if old app.bookkeeping.is_save_due and old app.attempt.phase is not :dancing { 1 } else { 0 }
  claim before book_file.save(book) { book == old app.bookkeeping.book }

  // The warning goes only after a save that worked, and the game takes in only what that found.
  claim before App.note_save(_, found) { last book_file.save returned found }
  claim if book_file.save called {
    app.bookkeeping.has_file_failed == not book_file.save returned _
  }

  if not app.bookkeeping.is_save_due or app.attempt.phase is :dancing { return }
  found = book_file.save(app.bookkeeping.book) catch _ { return app.note_file_failure() }
  app.note_save(found)
}

// Returns the first of `stop_signals` that came during the save. `as_cleanup` wouldn't be enough,
// since `time_to_stop` or a second SIGINT would still cut a slow save short.
fn save_with_signals_held(edit app: App) -> SignalKind? {
  // This hides them from `full_screen`. It leaves out any that the game was started to ignore.
  :held(level, caught) = Signals.catch(stop_signals, mutes: true, ms: 0) else {
    save_if_due(edit app)
    return none
  }

  first = sockets.receive_signals(caught, signals => {
    save_if_due(edit app)
    signals.next(wait: 0s)
  })

  _ = Signals.release(level, failed: false)
  first
}

// Takes over the terminal, runs the view until it ends, and then puts the terminal back.
fn run_on_screen(edit app: App) -> ui.Ending {
  (ending, received) = terminal.full_screen(time_to_stop, screen => with ScreenIo = screen.io() {
    with ScreenIo = BlockingScreen {}, Clock = SleeplessClock.new() {
      // Only main's own task can hold signals, and `ui.run` would start another for the view.
      ui.run_without_undo(
        ui.Options { uses_mouse: false },
        (edit provider) => with ui.View = edit provider {
          view.show(edit app)

          // This is part of the event in which the tune ended. So it comes before the next key can
          // start a dance, and before the library quits or suspends.
          if app.bookkeeping.is_save_due and save_with_signals_held(edit app) is some(signal) {
            Signals.exit_with_signal(signal)
            ui.quit()
          }
        },
      )
    }
  })

  // If a signal stopped the program, it exits by that signal once main has returned.
  if received is some(signal) { Signals.exit_with_signal(signal) }
  ending
}

fn main() -> u8 {
  _ = cli.read<Options>("dancing-on-the-door") catch e { return cli.report(e) }
  var app = open_game()
  ending = run_on_screen(edit app) catch e {
    return io.report(1, "dancing-on-the-door: can't use the terminal: {e}")
  }

  match ending {
    :quit => 0
    :interrupted => 130  // as a shell reports Ctrl-C
  }
}
