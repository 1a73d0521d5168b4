// dancing-on-the-door
//
// Runs the game on the terminal until the player quits.
import cli
import io
import screen_io { ScreenIo }
import sockets
import terminal
import unix { SignalKind }
import extra/term_ui as ui
import ./app { App }
import ./book { Book }
import ./book_file
import ./gaps { BlockingScreen, SleeplessClock }
import ./view

// Clog out a rhythm on a barn door, and keep the mugs aboard.
data Options is cli.Cli {}

// How long the program has to finish after a signal such as SIGTERM, not counting a save.
const time_to_stop = 5s

// These wait until a save is over. Closing the terminal sends the first.
const stop_signals: List<SignalKind> = [:hup, :term, :int]

// The book is read once, at the start, and nothing but a save writes anything.
claim never uses files except [book_file.load, book_file.save]
claim never uses book_file.load except [open_game]
claim never uses book_file.save except [save_book]
claim never uses App.note_save except [save_book]
claim never uses App.new except [open_game]

// A save is made only when it's due, and is never left open to a signal.
claim never uses save_book except [save_with_signals_held]
claim never uses save_with_signals_held except [save_if_due]

// Only the view gives a command or moves the tune along.
claim never uses App.apply except [view.show]
claim never uses App.tick except [view.show]

fn open_game() -> App {
  // The game starts from the saved book, or else from an empty one with a warning.
  claim if result.bookkeeping.has_file_failed {
    result.bookkeeping.book == Book {}
  } else {
    book_file.load returned result.bookkeeping.book
  }

  book = book_file.load() catch _ {
    var app = App.new()
    app.note_file_failure()
    return app
  }

  App.new(book)
}

fn save_book(edit app: App) {
  // It's the whole book that's saved, and just once.
  claim book_file.save.calls.size == 1
  claim before book_file.save(book) { book == old app.bookkeeping.book }

  // The warning goes only after a save that worked, and the game takes in only what that found.
  claim before App.note_save(_, found) { last book_file.save returned found }
  claim app.bookkeeping.has_file_failed == not book_file.save returned _

  found = book_file.save(app.bookkeeping.book) catch _ { return app.note_file_failure() }
  app.note_save(found)
}

// Returns the first of `stop_signals` that came during the save. `as_cleanup` wouldn't be enough,
// since `time_to_stop` or a second SIGINT would still cut a slow save short.
fn save_with_signals_held(edit app: App) -> SignalKind? {
  claim save_book.calls.size == 1

  // Muting the signals hides them from `full_screen`, and starts no timer, so the grace period in
  // `ms` is unused. `held_signals` leaves out any that the game was started to ignore.
  :held(hold, held_signals) = Signals.catch(stop_signals, mutes: true, ms: 0) else {
    // That fails only outside main's own task, or if the system has no thread or descriptor to
    // spare. A save that a signal could cut short is still better than none.
    save_book(edit app)
    return none
  }

  // A muted signal is dropped, so this queue is what tells whether one came.
  first = sockets.receive_signals(held_signals, queue => {
    save_book(edit app)
    queue.next(wait: 0s)
  })

  // `failed: true` would turn a later exit code other than 0 into a muted signal. The caller ends
  // the game by the signal itself, so there's no need.
  _ = Signals.release(hold, failed: false)
  first
}

// If a signal came during the save, this then ends the game by it.
fn save_if_due(edit app: App) {
  // **The book is saved when a tune has ended,** and never during a dance.
  claim save_with_signals_held.calls.size
    == if old app.bookkeeping.is_save_due and old app.attempt.phase is not :dancing { 1 } else { 0 }

  if not app.bookkeeping.is_save_due or app.attempt.phase is :dancing { return }
  if save_with_signals_held(edit app) is some(signal) {
    Signals.exit_with_signal(signal)
    ui.quit()
  }
}

// Runs the view for each key and frame, until the player quits or a signal stops it.
//
// Only main's own task can hold signals, and `ui.run` would start another for the view. The price
// of `run_without_undo` is that a panic in the view ends the game, where `ui.run` would undo the
// event and carry on.
fn run_view(edit app: App) -> ui.Ending {
  options = ui.Options { uses_mouse: false }
  ui.run_without_undo(options, (edit provider) => with ui.View = edit provider {
    view.show(edit app)

    // This is part of the event in which the tune ended. So it comes before the next key can start
    // a dance, and before the library quits or suspends.
    save_if_due(edit app)
  })
}

// Gives the view a screen and a clock on which every hold-up leaves a gap.
fn run_with_gaps(edit app: App) -> ui.Ending {
  with ScreenIo = BlockingScreen {}, Clock = SleeplessClock.new() { run_view(edit app) }
}

// Takes over the terminal for the game, and then puts it back.
fn run_on_screen(edit app: App) -> ui.Ending {
  (ending, received) = terminal.full_screen(time_to_stop, screen => {
    with ScreenIo = screen.io() { run_with_gaps(edit app) }
  })

  // If a signal stopped the game outside a save, the program exits by it once main has returned.
  if received is some(signal) { Signals.exit_with_signal(signal) }
  ending
}

fn main() -> u8 {
  _ = cli.read<Options>("dancing-on-the-door") catch e { return cli.report(e) }
  var app = open_game()
  ending = run_on_screen(edit app) catch e {
    return io.report(1, "dancing-on-the-door: can't use the terminal: {e}")
  }

  match ending {
    :quit => 0
    :interrupted => 130  // as a shell reports Ctrl-C
  }
}
