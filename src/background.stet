// The life of a recording, which runs beside the screen so that the screen is still drawn and
// Ctrl-C still works.
//
// 1. Enter in the prompt makes `App.recording` `:under_way`. From then on, only Ctrl-C counts.
// 2. Once the screen says so, `hand_over` leaves a copy of the App in the Tray.
// 3. `serve` records that copy's order, which makes it `:finished`, and puts it back.
// 4. `take_back` swaps it for the screen's App, which no key has changed in the meantime.
// 5. The screen shows its receipt, until a key makes it `:idle` again.
//
// If the program is stopped before step 4, `run_beside_view` cancels the recording and finishes it.
import screen_io { ScreenIo }
import tasks
import extra/term_ui as ui
import ./app { App }
import ./orders { Order }
import ./recording
import ./screens/shortcuts
import ./view
import ./wording

// Runs the view until it ends, and makes the recordings that are confirmed in it. None is left
// under way.
pub fn run_beside_view(edit app: App, folder: Path) -> ui.Ending {
  with Tray = Slot {}, ScreenIo = KeyFilter {} {
    options = ui.Options { redraw_on: tray_changed }
    ending = tasks.cancel_when(
      () => ui.run(edit app, options, (edit draft, edit provider) => with ui.View = edit provider {
        take_back(edit draft)
        hold_keys(draft)
        view.show(edit draft, folder)
        hand_over(draft)
      }),
      () => serve(folder),
    )

    if app.recording is not :under_way(_) { return ending }

    // `serve` finishes a recording even if it's canceled, so one that isn't back was never begun.
    match Tray.take_finished() {
      some(finished) => app = finished
      none => app.finish_recording(wording.stopped)
    }

    // `q` does nothing during a recording, so an ending of `:quit` was Ctrl-C, in `hold_keys`.
    :interrupted
  }
}

// The timer can't fire until a frame has been drawn, which says that it's recording.
fn hand_over(app: App) {
  if app.recording is :under_way(order) and ui.after("record", 1ms) {
    Tray.put(:unrecorded(app, order))
  }
}

fn take_back(edit app: App) {
  if Tray.take_finished() is some(finished) { app = finished }
}

// Keys can't be read while a recording computes, and an Escape takes 50 ms to tell from the start
// of another key. An outcome waits this long, so that they're all dropped before it's shown.
const time_to_drop_keys = 100ms

// Records each order that's left in the tray, until it's canceled.
fn serve(folder: Path) {
  while tray_changed.wait_for_item(() => Tray.unrecorded()) is :ok((found, order)) {
    var app = copy found
    record(edit app, folder, order)
    _ = tasks.sleep(time_to_drop_keys)
    Tray.put(:finished(app))
  }
}

fn record(edit app: App, folder: Path, order: Order) {
  claim (app.reload_mistake is none) == (recording.record returned _)
  claim app.keeps_sale_of(old app)

  report = recording.record(folder, order) catch e {
    app.fail_reload("{e}")
    app.finish_recording(if tasks.is_canceled() { wording.stopped } else { wording.not_loaded })
    return
  }

  app.reload(report.syndicate)
  app.finish_recording(wording.outcome(order, report.outcome))
  if report.outcome is :refused(:reference_taken(_)) { app.offer_again(order) }
}

// Carries an App from the screen to `serve`, and back.
shared port Tray = Slot { put, unrecorded, take_finished, is_empty }

type Slot { contents: Contents = :empty }
type Contents = empty | unrecorded(App, Order) | finished(App)

const tray_changed = tasks.Notify.new()

fn Slot.put(edit self, take contents: Contents) {
  @contents = contents
  tray_changed.wake_all()
}

// They stay in the tray while they're recorded, so that KeyFilter goes on dropping keys.
fn Slot.unrecorded(self) -> (App, Order)? {
  :unrecorded(app, order) = @contents else return none
  (app, order)
}

fn Slot.take_finished(edit self) -> App? {
  :finished(app) = @contents else return none
  taken = copy app
  @contents = :empty
  taken
}

fn Slot.is_empty(self) -> Bool { @contents is :empty }

// Takes the keys that get past KeyFilter: Ctrl-C, and those that were read before `hand_over`.
fn hold_keys(app: App) {
  ui.intercept_keys(event => {
    if app.recording is not :under_way(_) { return false }

    // `ui.run` wouldn't stop for a Ctrl-C that comes just after an Escape, so this does.
    if shortcuts.is_ctrl_c(event) { ui.quit() }
    true
  })
}

const ctrl_c = "\x03"
const end_of_paste = "\x1b[201~"

// Wraps the terminal, and drops all input but Ctrl-C while the tray is in use. The view can't do
// that alone, since it hears of a key some time after it's pressed.
data KeyFilter {}

KeyFilter is ScreenIo {
  fn read(self, max_bytes: Size) -> ScreenIo.read {
    input = ScreenIo.read(max_bytes)
    :bytes(typed) = input else return input
    if Tray.is_empty() { return input }

    // If a paste had begun and its end were dropped, it would swallow every later key.
    :bytes(concat([end_of_paste, if typed.contains(ctrl_c) { ctrl_c } else { "" }]))
  }

  forward size, palette, is_full_screen, hold, release, draw, write, wait_for_resize, suspend
}
