// Records an order beside the running screen, and keeps the keys from the screen meanwhile.
import screen_io { ScreenIo }
import tasks
import ./app { App }
import ./orders { Order }

// Woken when the tray's contents change.
pub const changed = tasks.Notify.new()

// The screen puts an App that has an order in here, and later takes it back with a receipt.
pub shared port Tray = Slot { put, unrecorded, take_finished, is_empty }

pub type Slot { app: App? = none }

pub fn Slot.new() -> Slot { Slot {} }

pub fn Slot.put(edit self, take app: App) {
  @app = app
  changed.wake_all()
}

pub fn Slot.unrecorded(self) -> App? {
  if @app?.order is none { none } else { @app }
}

pub fn Slot.take_finished(edit self) -> App? {
  if @app?.order is none { @app.take() } else { none }
}

pub fn Slot.is_empty(self) -> Bool { @app is none }

// Keys can't be read while a recording computes, and an Escape takes 50 ms to tell from the start
// of another key. An outcome waits this long, so that they're all dropped before it's shown.
const time_to_drop_keys = 100ms

// Calls `record` on each App that's put in the tray, until it's canceled.
pub fn serve(record: fn(edit App, Order)) {
  while changed.wait_for_item(() => Tray.unrecorded()) is :ok(found) {
    var app = copy found
    if found.order is some(order) { record(edit app, order) }
    _ = tasks.sleep(time_to_drop_keys)
    Tray.put(app)
  }
}

const ctrl_c = "\x03"
const end_of_paste = "\x1b[201~"

// Wraps the terminal, and drops all input but Ctrl-C while the tray is in use. The view can't do
// that alone, since it hears of a key some time after it's pressed.
pub data KeyFilter {}

pub KeyFilter is ScreenIo {
  fn read(self, max_bytes: Size) -> ScreenIo.read {
    input = ScreenIo.read(max_bytes)
    :bytes(typed) = input else return input
    if Tray.is_empty() { return input }

    // If a paste had begun and its end were dropped, it would swallow every later key.
    :bytes(concat([end_of_paste, if typed.contains(ctrl_c) { ctrl_c } else { "" }]))
  }

  forward size, palette, is_full_screen, hold, release, draw, write, wait_for_resize, suspend
}
