// Runs the real main on a simulated machine. Call these inside `scenarios.run`.
import sim
import tasks
import extra/tui
import server/scenarios { HostProcess }
import ./load { Files }
import ./samples

// The keys that select the Courier's Dewey & Decimal and ask to renew it, and that renewal's row.
pub const to_dewey = "\r/dewey\r"
pub const renew_dewey = "{to_dewey}c"

pub const dewey_row =
  "C-110,Dewey & Decimal,Alder Falls Courier,both,2029-01-01,2029-12-30,both,20\n"

pub fn copy_sample() {
  for (name, bytes) in samples.files { scenarios.write_file("records/{name}", bytes) }
}

pub fn start_on_sample() -> HostProcess {
  copy_sample()
  start()
}

pub fn start() -> HostProcess {
  program = scenarios.start_command("records --start 2027-02-01", has_terminal: true)
  expect press(program, "").contains("Pick a customer")
  program
}

pub const wide: (Columns, Rows) = (100, 24)

// Pass `wide` to each `press` that follows.
pub fn start_wide_on_sample() -> HostProcess {
  program = start_on_sample()
  program.resize(wide.0, wide.1)
  program
}

// Types the keys, and returns the screen that follows.
pub fn press(program: HostProcess, keys: Str, size: (Columns, Rows) = (80, 24)) -> Text {
  program.type_text(keys)
  _ = tasks.sleep(1s)
  screen_of(program, size)
}

pub fn screen_of(program: HostProcess, size: (Columns, Rows) = (80, 24)) -> Text {
  var screen = tui.Pane.new(size.0, size.1, 0)
  _ = screen.push(program.terminal_output())
  screen.frame(0).text()
}

pub type Columns = Int where 20 <= it <= 120
pub type Rows = Int where 1 <= it <= 40

// Saves one of the sample's files with a row added.
pub fn add_row(name: Str, row: [u8]) {
  scenarios.write_file("records/{name}", concat([samples.text(name), row]))
}

// Saves one of the sample's files with some of its text replaced.
pub fn change(name: Str, before: Str, after: Str) {
  scenarios.write_file("records/{name}", samples.text(name).replace(before, after))
}

fn file(name: Str) -> Text {
  scenarios.read_file("records/{name}") else panic("it's gone")
}

pub fn contracts() -> Text { file("contracts.csv") }

pub fn added() -> Text {
  samples.rows_added(Files {
    features: file("features.csv"),
    circulation: file("circulation.csv"),
    contracts: contracts(),
  })
}

// Types the keys into a new run of the program.
pub fn run_with(keys: Str) -> HostProcess {
  program = scenarios.start_command("records --start 2027-02-01", has_terminal: true)
  _ = press(program, keys)
  program
}

// A step is one of a save's file operations. By the first of these, it has locked its colleagues
// out.
pub const locked_step = 12
const step_after_last = 24

pub fn each_step() -> Int { each(1..=step_after_last) }

// Presses Enter in the program's prompt, and pauses its save before this step to call `interrupt`.
// Returns none if the save was over by then.
pub fn pause_save<T: Owned>(
  program: HostProcess,
  step: Int,
  interrupt: concurrent fn() -> T,
) -> T? {
  (_, done) =
    sim.pause_at_file_operation(step, 2m, () => confirm_and_wait(program), _ => interrupt())
  if step <= locked_step { expect done is not none }
  if step == step_after_last { expect done is none }  // So no step was left out.
  done
}

// The pause ends as soon as this returns.
fn confirm_and_wait(program: HostProcess) {
  program.type_text("\r")
  _ = tasks.sleep(1m)
}

// The file has just the rows that were confirmed, and only a clash keeps one out.
pub fn expect_turns_taken(sales: [(HostProcess, Str)], clash: Str?) {
  _ = tasks.sleep(1m)
  var confirmed = List<Text>()
  for (program, row) in sales {
    screen = press(program, "")
    if screen.contains("Recorded C-11") {
      confirmed.push(row)
    } else {
      expect clash is some(message) and screen.contains(message)
    }
  }

  expect confirmed.size == if clash is none { 2 } else { 1 }
  expect added().lines().map(line => "{line}").sorted() == confirmed.sorted()
}
