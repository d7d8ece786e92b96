// forsale FOLDER
//
// Loads a syndicate's records, and shows them on the terminal until the user quits. The sales and
// renewals that the user confirms are recorded in contracts.csv, by background.stet.
import cli
import file_changes
import io
import screen_io { ScreenIo }
import system
import tasks
import terminal
import time
import zone
import extra/term_ui as ui
import ./app { App }
import ./background
import ./load
import ./view

// Shows which comics and columns a newspaper can still buy.
data Options {
  folder: cli.File,   // has features.csv, circulation.csv and contracts.csv
  start: time.Date?,  // the first day of the sale, as YYYY-MM-DD (default: today)
}

Options is cli.Cli { folder as "FOLDER", start as "--start DATE" }

// The only write is a recording's, and it keeps every byte that the file had.
claim never uses files except [files.read, file_changes.Snapshot.replace_if_unchanged]

claim before file_changes.Snapshot.replace_if_unchanged(seen, _, saved) {
  seen.bytes is some(judged) and saved.starts_with(judged)
}

// How long the program has to finish after a signal such as SIGTERM.
const time_to_stop = 5s

// Takes over the terminal, runs the view until it ends, and then puts the terminal back.
fn run_on_screen(edit app: App, folder: Path) -> ui.Ending {
  (ending, received) = terminal.full_screen(time_to_stop, screen => with ScreenIo = screen.io() {
    background.run_beside_view(edit app, folder)
  })

  // If a signal stopped the program, it exits by that signal once main has returned.
  if received is some(signal) { Signals.exit_with_signal(signal) }
  ending
}

fn today() -> time.Date { zone.local(system.time_zone()).to_local(Clock.now()).date }

fn open(options: Options) -> App {
  start = options.start else today()
  App.new(load.read_folder(options.folder.path()), start.day_number())
}

fn main() -> u8 {
  options = cli.read<Options>("forsale") catch e { return cli.report(e) }
  var app = open(options) catch e {
    return io.report(1, "forsale: {system.unquoted_line("{e}")}")
  }

  ending = run_on_screen(edit app, options.folder.path()) catch e {
    return io.report(1, "forsale: can't use the terminal: {e}")
  }

  if ending is :quit { return 0 }

  // The screen may have closed before the outcome could be read.
  if app.recording is :finished(receipt) {
    Console.print("Your last entry was {receipt.reference}. {receipt.message}")
  }

  130  // as a shell reports Ctrl-C
}
