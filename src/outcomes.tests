// These tests press keys during and after a recording by the real main, on a simulated machine.
import sim
import server/scenarios { HostProcess }
import ./main
import ./scenes { added, confirm_and_wait, copy_sample, press, run_with, start_on_sample }

const escape = "\x1b"
const clear = "\x15"  // Ctrl-U
const ctrl_c = "\x03"

const renew_dewey = "\r/dewey\rc"
const dewey_row = "C-110,Dewey & Decimal,Alder Falls Courier,both,2029-01-01,2029-12-30,both,20\n"
const renew_capitol = "/bugle\r\r/capitol\rc"
const sell_gardener = "\r/patient\rwC-115"
const gardener_row = "C-115,The Patient Gardener,Alder Falls Courier,both,2027-02-01,,none,\n"

test "a reference that's retyped after Enter doesn't record a second year" with scenarios {
  scenarios.run(main.main, autostart: false, () => {
    screen = press(start_on_sample(), "{renew_dewey}\r{clear}c-2\r")
    expect added() == dewey_row
    expect screen.contains("Recorded C-110 through 2029-12-30") and screen.contains("Catalog")
  })
}

test "Escape takes a confirmation along to the list of customers" with scenarios {
  scenarios.run(main.main, autostart: false, () => {
    program = start_on_sample()
    _ = press(program, "{renew_dewey}\r")
    screen = press(program, escape)
    expect screen.contains("Pick a customer")
    expect screen.contains("Recorded C-110 through 2029-12-30")
  })
}

test "a second Enter doesn't wipe out a refusal" with scenarios {
  scenarios.run(main.main, autostart: false, () => {
    program = start_on_sample()
    (first, second) = each(("\r\r", ""), ("\r", "\r"))
    _ = press(program, "{renew_capitol}{first}")
    screen = press(program, second)
    expect screen.contains("Not recorded") and screen.contains("C-109") and added() == ""
  })
}

const colleague_row = "C-116,Under the Hood,Harbor City Star,both,2027-02-01,,none,\n"

// Confirms the Courier's sale while a colleague's save is paused, and calls `meanwhile` if that
// holds it up. Then lets the colleague finish. The test is run for each step of the save.
fn held_up(meanwhile: concurrent fn(HostProcess)) -> HostProcess? {
  copy_sample()
  colleague = run_with("/star\r\r/hood\rwC-116")
  operation = each(1..=24)
  (_, during) = sim.pause_at_file_operation(
    operation,
    2m,
    () => confirm_and_wait(colleague),
    _ => {
      program = run_with("{sell_gardener}\r")
      is_held_up = not added().contains("C-115")
      if is_held_up { meanwhile(program) }
      (program, is_held_up)
    },
  )

  if operation == 12 { expect during is some((_, true)) }  // So some step does hold it up.
  (program, true) = try during else return none
  program
}

test "keys do nothing while a colleague holds a recording up" with scenarios {
  set_time_limit(120s)
  scenarios.run(main.main, autostart: false, () => {
    program = held_up(
      waiting => for keys in ["", escape, "e", "q"] {
        screen = press(waiting, keys)
        expect screen.contains("Recording") and not screen.contains("cancel")
      }
    ) else return

    screen = press(program, "")
    expect added() == colleague_row + gardener_row and program.exit_code() is none
    expect screen.contains("Catalog") and screen.contains("Recorded C-115")
    expect screen.contains("Editions  weekday and Sunday")
  })
}

// What the program printed once it had put the terminal back.
fn last_words(program: HostProcess) -> Text {
  (_, some(printed)) = program.terminal_output().cut_text("\x1b[?1049l") else return ""
  printed
}

test "Ctrl-C doesn't wait for the colleague, and says that nothing was recorded" with scenarios {
  set_time_limit(120s)
  scenarios.run(main.main, autostart: false, () => {
    program = held_up(waiting => {
      waiting.type_text(ctrl_c)
      expect waiting.wait_for_exit(1s) == 130
    }) else return

    expect last_words(program).contains("C-115") and last_words(program).contains("Not recorded")
    expect added() == colleague_row
  })
}
