// forsale FOLDER
//
// Loads a syndicate's records, and shows them on the terminal until the user quits.
import cli
import file_changes
import io
import screen_io { ScreenIo }
import system
import tasks
import terminal
import time
import zone
import extra/term_ui as ui
import ./app { App }
import ./background { KeyFilter, Slot, Tray }
import ./load
import ./orders { Order }
import ./recording
import ./view
import ./wording

// Shows which comics and columns a newspaper can still buy.
data Options {
  folder: cli.File,   // has features.csv, circulation.csv and contracts.csv
  start: time.Date?,  // the first day of the sale, as YYYY-MM-DD (default: today)
}

Options is cli.Cli { folder as "FOLDER", start as "--start DATE" }

// The only write is a recording's, and it keeps every byte that the file had.
claim never uses files except [files.read, file_changes.Snapshot.replace_if_unchanged]

claim before file_changes.Snapshot.replace_if_unchanged(seen, _, saved) {
  seen.bytes is some(judged) and saved.starts_with(judged)
}

// How long the program has to finish after a signal such as SIGTERM.
const time_to_stop = 5s

fn reload(edit app: App, folder: Path) {
  claim (app.reload_mistake is none) == (load.read_folder returned _)

  app.reload(load.read_folder(folder)) catch e { app.fail_reload("{e}") }
}

fn record(edit app: App, folder: Path, order: Order) {
  claim (app.reload_mistake is none) == (recording.record returned _)
  claim app.keeps_sale_of(old app)

  report = recording.record(folder, order) catch e {
    app.fail_reload("{e}")
    app.finish_recording(if tasks.is_canceled() { wording.stopped } else { wording.not_loaded })
    return
  }

  app.reload(report.syndicate)
  app.finish_recording(wording.outcome(order, report.outcome))
  if report.outcome is :refused(:reference_taken(_)) { app.offer_again(order) }
}

fn show(edit app: App, folder: Path) {
  if Tray.take_finished() is some(finished) { app = finished }
  view.show(edit app)
  if app.order is none {
    if ui.is_pressed(:char('r'), help: "reload") { reload(edit app, folder) }
  } else if ui.after("record", 1ms) {
    // By now, the screen says that it's recording.
    Tray.put(app)
  }
}

// Runs the view, with its recordings beside it. If the view ends during one, that's canceled.
fn run_view(edit app: App, folder: Path) -> ui.Ending {
  with Tray = Slot.new(), ScreenIo = KeyFilter {} {
    options = ui.Options { redraw_on: background.changed }
    ending = tasks.cancel_when(
      () => ui.run(edit app, options, (edit draft, edit provider) => with ui.View = edit provider {
        show(edit draft, folder)
      }),
      () => background.serve((edit job, order) => record(edit job, folder, order)),
    )

    if app.order is none { return ending }

    // An order that still has no receipt after this was never begun.
    app = Tray.take_finished() else app
    app.finish_recording(wording.stopped)
    :interrupted
  }
}

// Takes over the terminal, runs the view until it ends, and then puts the terminal back.
fn run_on_screen(edit app: App, folder: Path) -> ui.Ending {
  (ending, received) = terminal.full_screen(time_to_stop, screen => with ScreenIo = screen.io() {
    run_view(edit app, folder)
  })

  // If a signal stopped the program, it exits by that signal once main has returned.
  if received is some(signal) { Signals.exit_with_signal(signal) }
  ending
}

fn today() -> time.Date { zone.local(system.time_zone()).to_local(Clock.now()).date }

fn open(options: Options) -> App {
  start = options.start else today()
  App.new(load.read_folder(options.folder.path()), start.day_number())
}

fn main() -> u8 {
  options = cli.read<Options>("forsale") catch e { return cli.report(e) }
  var app = open(options) catch e {
    return io.report(1, "forsale: {system.unquoted_line("{e}")}")
  }

  ending = run_on_screen(edit app, options.folder.path()) catch e {
    return io.report(1, "forsale: can't use the terminal: {e}")
  }

  if ending is :quit { return 0 }

  // The screen may have closed before the outcome could be read.
  if app.receipt is some(receipt) {
    Console.print("Your last entry was {receipt.reference}. {receipt.message}")
  }

  130  // as a shell reports Ctrl-C
}
