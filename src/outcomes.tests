// These tests press keys during and after a recording by the real main, on a simulated machine.
import io
import sim
import tasks
import server/scenarios { HostProcess }
import ./main
import ./scenes {
  add_row, added, copy_sample, dewey_row, each_step, locked_step, pause_save, press, renew_dewey,
  run_with, screen_of, start_on_sample, start_wide_on_sample, to_dewey, wide,
}
import ./terminals { ctrl_c, ctrl_u, down, escape }

const renew_capitol = "/bugle\r\r/capitol\rc"
const sell_gardener = "\r/patient\rwC-115"
const gardener_row = "C-115,The Patient Gardener,Alder Falls Courier,both,2027-02-01,,none,\n"

test "a reference that's retyped after Enter doesn't record a second year" with scenarios {
  scenarios.run(main.main, autostart: false, () => {
    screen = press(start_on_sample(), "{renew_dewey}\r{ctrl_u}c-2\r")
    expect added() == dewey_row
    expect screen.contains("Recorded C-110 through 2029-12-30") and screen.contains("Catalog")
  })
}

test "Escape takes a confirmation along to the list of customers" with scenarios {
  scenarios.run(main.main, autostart: false, () => {
    program = start_on_sample()
    _ = press(program, "{renew_dewey}\r")
    screen = press(program, escape)
    expect screen.contains("Pick a customer")
    expect screen.contains("Recorded C-110 through 2029-12-30")
  })
}

test "a second Enter doesn't wipe out a refusal" with scenarios {
  scenarios.run(main.main, autostart: false, () => {
    program = start_on_sample()
    (first, second) = each(("\r\r", ""), ("\r", "\r"))
    _ = press(program, "{renew_capitol}{first}")
    screen = press(program, second)
    expect screen.contains("Not recorded") and screen.contains("C-109") and added() == ""
  })
}

const colleague_row = "C-116,Under the Hood,Harbor City Star,both,2027-02-01,,none,\n"

// Confirms the Courier's sale while a colleague's save is paused, and calls `meanwhile` if that
// holds it up. Then lets the colleague finish. The test is run for each step of the save.
fn held_up(meanwhile: concurrent fn(HostProcess)) -> HostProcess? {
  copy_sample()
  colleague = run_with("/star\r\r/hood\rwC-116")
  step = each_step()
  during = pause_save(colleague, step, () => {
    program = run_with("{sell_gardener}\r")
    is_held_up = not added().contains("C-115")
    if is_held_up { meanwhile(program) }
    (program, is_held_up)
  })

  if step == locked_step { expect during is some((_, true)) }  // So some step does hold it up.
  (program, true) = try during else return none
  program
}

test "keys do nothing while a colleague holds a recording up" with scenarios {
  set_time_limit(120s)
  scenarios.run(main.main, autostart: false, () => {
    program = held_up(
      waiting => for keys in ["", escape, "e", "q"] {
        screen = press(waiting, keys)
        expect screen.contains("Recording") and not screen.contains("cancel")
      }
    ) else return

    screen = press(program, "")
    expect added() == colleague_row + gardener_row and program.exit_code() is none
    expect screen.contains("Catalog") and screen.contains("Recorded C-115")
    expect screen.contains("Editions  weekday and Sunday")
  })
}

// What the program printed once it had put the terminal back.
fn last_words(program: HostProcess) -> Text {
  (_, some(printed)) = program.terminal_output().cut_text("\x1b[?1049l") else return ""
  printed
}

test "an outcome is printed at Ctrl-C while it's on the screen, and never at q" with scenarios {
  scenarios.run(main.main, autostart: false, () => {
    outcome = "Recorded C-115: The Patient Gardener for Alder Falls Courier."
    program = start_wide_on_sample()
    expect press(program, "{sell_gardener}\r", wide).contains(outcome)

    (keys, exit_code, printed) = each(
      ("{ctrl_c}", 130, "Your last entry was C-115. {outcome}\r\n"),
      ("{down}{ctrl_c}", 130, ""),
      ("q", 0, ""),
    )
    program.type_text(keys)
    expect program.wait_for_exit(1s) == exit_code and last_words(program) == printed
  })
}

test "Ctrl-C doesn't wait for the colleague, and says that nothing was recorded" with scenarios {
  set_time_limit(120s)
  scenarios.run(main.main, autostart: false, () => {
    program = held_up(waiting => {
      waiting.type_text(ctrl_c)
      expect waiting.wait_for_exit(1s) == 130
    }) else return

    expect last_words(program).contains("C-115") and last_words(program).contains("Not recorded")
    expect added() == colleague_row
  })
}

// Each way for a recording to end, with the keys that come before its Enter.
table Attempt     | keys: Str               | outcome: Str {
  sale            | sell_gardener           | "Recorded C-115"
  renewal         | renew_dewey             | "Recorded C-110"
  renewal_on_page | "{to_dewey}\rc"         | "Recorded C-110"
  refusal         | "/bugle\r\r/capitol\rc" | "Not recorded: the renewal's promise"
  taken_reference | "\r/patient\rwC-101"    | "Not recorded: Harbor City Star already has"
  bad_file        | sell_gardener           | "Not recorded, since the files don't load"
}

// Starts the program on a fresh sample, and leaves it waiting for the attempt's Enter.
fn prepare(attempt: Attempt) -> HostProcess {
  copy_sample()
  program = run_with(attempt.keys)
  if attempt is :bad_file { add_row("contracts.csv", "oops") }
  program
}

// Each of these does something on one screen or another. The last three are a click on a feature,
// a paste and Ctrl-Z.
const stray_keys: [Str] = [
  "\r",
  escape,
  ctrl_u,
  "c",
  "w",
  "e",
  "q",
  "r",
  "x",
  "/",
  "2",
  down,
  "\x1b[<0;20;10M\x1b[<0;20;10m",
  "\x1b[200~C-7\x1b[201~",
  "\x1a",
]

type Milliseconds = Int where 0 <= it <= 120
data Stroke { after: Milliseconds, key: u8 }

test "whatever is pressed before an outcome is shown, and whenever, all ends as if it hadn't been" (
  attempt: Attempt,
  strokes: [Stroke; 8],
) with scenarios {
  set_time_limit(120s)
  scenarios.run(main.main, autostart: false, () => {
    // Otherwise a frame that's on its way would look as if it weren't drawn.
    sim.set_max_delay(0ms)
    expected = (press(prepare(attempt), "\r"), added())
    expect expected.0.contains(attempt.outcome)

    program = prepare(attempt)
    program.type_text("\r")
    for stroke in strokes {
      if stroke.after > 0 {
        _ = tasks.sleep(Duration.from_ms(stroke.after))
        screen = screen_of(program)
        if screen.contains(attempt.outcome) { break }
        expect screen.contains("Recording") and not screen.contains("cancel")
      }

      program.type_text(stray_keys[stroke.key % stray_keys.size])
    }

    expect (press(program, ""), added()) == expected and program.exit_code() is none
  })
}

test "any outcome stays through any Enters and Escapes, and goes at another key" (
  attempt: Attempt,
  are_enters: [Bool; 6],
) with scenarios {
  set_time_limit(120s)
  scenarios.run(main.main, autostart: false, () => {
    program = prepare(attempt)
    _ = press(program, "\r")
    rows = added()
    for is_enter in are_enters {
      expect press(program, if is_enter { "\r" } else { escape }).contains(attempt.outcome)
    }

    expect not press(program, "z").contains(attempt.outcome) and added() == rows
  })
}

fn expect_last_words_agree_with_file(program: HostProcess) {
  expect program.wait_for_exit(1s) == 130
  printed = last_words(program)
  expect printed.contains("C-115")
  expect added() == if printed.contains("Recorded C-115") { gardener_row } else { "" }
  expect printed.contains("Not recorded") == (added() == "")
  expect scenarios.main_host().run_function(() => io.list_names("records") catch _ { [] }).size == 3
}

test "whenever Ctrl-C follows Enter, what's printed agrees with the file" with scenarios {
  set_time_limit(120s)
  scenarios.run(main.main, autostart: false, () => {
    program = prepare(:sale)
    program.type_text("\r")
    delay = each(0ms, 1ms, 2ms, 50ms, 99ms, 100ms, 101ms, 102ms, 103ms, 1s)
    if delay > 0ms { _ = tasks.sleep(delay) }

    // Sent with Escape it's Alt-Ctrl-C, which only quits during a recording.
    if not screen_of(program).contains("Recorded") and each(false, true) {
      program.type_text(escape)
    }

    program.type_text(ctrl_c)
    expect_last_words_agree_with_file(program)
  })
}

test "at whichever step of a save Ctrl-C comes, what's printed agrees with the file"
    with scenarios {
  set_time_limit(120s)
  scenarios.run(main.main, autostart: false, () => {
    program = prepare(:sale)
    pressed = pause_save(program, each_step(), () => {
      program.type_text(ctrl_c)
      _ = tasks.sleep(1s)
    })

    if pressed is not none { expect_last_words_agree_with_file(program) }
  })
}

test "SIGTERM during a recording is answered as Ctrl-C is" with scenarios {
  set_time_limit(120s)
  scenarios.run(main.main, autostart: false, () => {
    program = held_up(waiting => {
      waiting.signal(:term)
      expect waiting.wait_for_exit(1s) is not none
    }) else return

    expect last_words(program).contains("C-115. Not recorded") and added() == colleague_row
  })
}

test "a window that's resized during a recording still says that it's recording" with scenarios {
  set_time_limit(120s)
  scenarios.run(main.main, autostart: false, () => {
    _ = held_up(waiting => {
      waiting.resize(30, 5)
      expect press(waiting, "", (30, 5)).contains("Recording")
    })
  })
}

test "a key or a paste that arrives in two parts during a recording spoils no later key"
    with scenarios {
  scenarios.run(main.main, autostart: false, () => {
    (first, second) = each(("\x1b[200~C-", "2\x1b[201~"), ("\x1b[", "B"), (escape, "[B"))
    program = prepare(:renewal)
    program.type_text("\r{first}")
    _ = tasks.sleep(20ms)
    expect press(program, second).contains("Recorded C-110")
    program.type_text("q")
    expect program.wait_for_exit(1s) == 0
  })
}
