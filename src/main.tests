// These tests run the real main on a fake terminal. Time is simulated, so waiting takes no time.
import sockets { FakeSignals }
import system { FakeEnv, FakeLog, FakeStdin, FakeStdout }
import tasks
import unix { FakeTerminal }
import extra/tui
import ./samples
import ./terminals { ctrl_c }

with Env = FakeEnv { vars: Map(), arguments: ["records"] },
  Fs, Disk, FileInfo, FileControl = samples.disk_with_records(),
  Log = FakeLog.new(),
  Signals = FakeSignals.new(),
  Stdin = FakeStdin { input: [], stays_open: true },
  Stdout, Console = FakeStdout.new(),
  Terminal = FakeTerminal.new()

test "q quits, and the terminal is put back" {
  // If the q were lost, the program would rightly keep running.
  run_as_written()
  Stdin.after(2s, "q")
  expect main() == 0 and Terminal.mode is :normal
  expect Stdout.out.contains("Alder Falls Courier")
}

test "Ctrl-C isn't a success" {
  run_as_written()
  Stdin.after(1s, ctrl_c)
  expect main() == 130
}

test "the terminal is put back after SIGTERM" {
  run_as_written()  // If the signal were lost, the program would rightly keep running.
  Signals.after(1s, :term)
  _ = main()
  expect Terminal.mode is :normal and Signals.exit_signal == :term
}

test "it says so if there's no terminal" {
  Terminal.attached = false
  expect main() == 1 and Log.lines.any(line => line.contains("can't use the terminal"))
}

test "a mistake in a file stops it before the screen opens" {
  io.save("records/circulation.csv", "paper,county,weekday,sunday\nStar,,1,2")
  expect main() == 1 and Stdout.out.is_empty()
  expect Log.lines == ["forsale: circulation.csv, line 2: county is blank"]
}

// Starts the program after changing some text in the sample's circulation, and returns its refusal.
fn refusal_after_changing(before: Str, after: [u8]) -> Text {
  (head, some(tail)) = samples.text("circulation.csv").cut_text(before) else panic("it isn't there")
  io.save("records/circulation.csv", concat([head, after, tail]))
  Stdin.after(1s, "q")
  expect main() == 1 and Stdout.out.is_empty()
  Log.lines.join("\n")
}

test "a county that's spelled in two ways stops it, with both spellings and their lines" {
  expect refusal_after_changing("Courier,Alder,", "Courier,Alder County,")
    .starts_with(`forsale: circulation.csv, line 6: "Alder County" on line 2 and "Alder" on line 6`)
}

test "a paper that's spelled in two ways stops it, with both spellings and their lines" {
  other = each("The Alder Falls Courier", "Alder Falls Courier.")
  expect refusal_after_changing("Alder Falls Courier", other)
    .contains("line 3: \"{other}\" on line 2 and \"Alder Falls Courier\" on line 3")
}

test "a row of totals stops it, with its line" {
  county = each("Total", "GRAND TOTAL", "Subtotal:")
  io.append_lines("records/circulation.csv", "Harbor City Star,{county},120000,160000\n")
  Stdin.after(1s, "q")
  expect main() == 1 and Stdout.out.is_empty()
  expect Log.lines == [
    "forsale: circulation.csv, line 17: \"{county}\" looks like a row of totals. Remove the row",
  ]
}

const not_utf8 = "this line isn't UTF-8. Save the file as UTF-8"

test "a file that was saved as Windows-1252 stops it, with the line and what to do" {
  expect refusal_after_changing("Ledger,Granite", concat(["Ledger,Do", [0xf1], "a Ana"]))
    == "forsale: circulation.csv, line 7: {not_utf8}"
}

test "the first line that isn't UTF-8 is the one that's named, in any file" {
  name = each("features.csv", "circulation.csv", "contracts.csv")
  line_break = each("\n", "\r\n")
  lines_above = each("", "\u{feff}a{line_break}", "ñ,\"é{line_break}\"{line_break}{line_break}")
  bad: List<u8> = each([0xf1, 'a'], [0xff, 0xfe], [0xe2, 0x80])
  below: List<u8> = each([], ['\n', 0xf1])
  io.save("records/{name}", concat([lines_above, each("", "Doña,"), bad, below]))
  expect main() == 1
  expect Log.lines == ["forsale: {name}, line {lines_above.lines().size + 1}: {not_utf8}"]
}

test "a missing file is named" {
  io.remove("records/circulation.csv")
  expect main() == 1
  expect Log.lines == ["forsale: \"records/circulation.csv\": no such file or folder"]
}

test "contracts that are missing, emptied or not UTF-8 are never taken for no contracts" {
  match each(0..3) {
    0 => io.remove("records/contracts.csv")
    1 => io.save("records/contracts.csv", "")
    else => io.save("records/contracts.csv", concat([samples.contracts_header, ['\n', 0xe9]]))
  }

  expect main() == 1 and Stdout.out.is_empty()
  expect Log.lines.size == 1 and Log.lines[0].contains("contracts.csv")
}

test "a start that isn't a date is refused, and isn't taken for today" {
  Env.arguments = ["records", "--start", "2027-02-30"]
  expect main() == 2 and Stdout.out.is_empty()
}

test "the sale starts on the local date, unless --start gives one" {
  run_as_written()
  (rule, offset) = each(("AAA+12", -12h), ("BBB-12", 12h))
  Env.vars["TZ"] = rule
  Stdin.after(1ms, "\r")
  Stdin.after(1s, "q")
  local_date = time.date(Clock.now() + offset)
  expect main() == 0 and Stdout.out.contains("from {local_date}")

  Env.arguments = ["records", "--start", "2031-05-06"]
  Stdin.after(1s, "\r")
  Stdin.after(2s, "q")
  expect main() == 0 and Stdout.out.contains("from 2031-05-06")
}

// Opens the first customer's first feature, adds a row to the contracts and presses r. Returns the
// screen that follows.
fn screen_after_adding(row: Str) -> Text {
  run_as_written()
  Env.arguments = ["records", "--start", "2027-02-01"]
  Stdin.after(1s, "\r\r")
  Stdin.after(3s, "r")
  Stdin.after(5s, "q")
  (exit_code, output) = tasks.all(
    () => main(),
    () => {
      _ = tasks.sleep(2s)
      io.append_lines("records/contracts.csv", "{row}\n")
      _ = tasks.sleep(2s)
      copy Stdout.out
    },
  )
  expect exit_code == 0

  var screen = tui.Pane.new(80, 24, 0)
  _ = screen.push(output)
  screen.frame(0).text()
}

test "r picks up a contract that was just signed" {
  screen = screen_after_adding("C-200,Ask Aunt Odile,Birchwood Bugle,weekday,2028-01-01,,weekday,5")
  expect screen.contains("Blocked: 1 contract") and screen.contains("contract C-200")
}

test "r keeps the earlier records if the new ones have a mistake, and says so" {
  screen = screen_after_adding("C-200,Ask Aunt Odile,Bugle,weekday,2028-01-01,,weekday,5")
  expect screen.contains("Not reloaded") and screen.contains("Bugle isn't in circulation.csv")
  expect screen.contains("Available: this sale")
}
