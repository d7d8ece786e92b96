// These tests change the files while the real main is running, on a simulated machine.
import server/scenarios
import ./main
import ./scenes {
  Columns, Rows, add_row, change, copy_sample, press, start_on_sample, start_wide_on_sample, wide,
}
import ./terminals { down, escape, squeezed }

const warning = "Not reloaded, so these are still the earlier records."

test "r judges the catalog by a holder's new figures, to the copy" with scenarios {
  scenarios.run(main.main, autostart: false, () => {
    program = start_wide_on_sample()
    _ = press(program, "\r", wide)

    // The Courier shares 20,500 weekday copies, which is just under 15% of 136,667.
    for (copies, why) in [(112_666, "Harbor City Star"), (112_667, "Harbor City Star (Sunday)")] {
      change("circulation.csv", "Star,Harbor,96000", "Star,Harbor,{copies}")
      expect squeezed(press(program, "r", wide)).contains("Blocked Barnacle Bay comic {why}\n")
    }
  })
}

test "a failed reload's warning and mistake stay until the files are corrected" with scenarios {
  scenarios.run(main.main, autostart: false, () => {
    program = start_on_sample()
    _ = press(program, "\r")
    add_row("contracts.csv", "C-115,The Patient Gardener,Harbor City Star,both,2027-02-30,,both,10")
    for (keys, shown) in [
      ("r", "Available 5"),
      (down, "Available 5"),
      ("/quux\r", "No name here has"),
      ("/patient\r\r", "╭ The Patient Gardener"),
      (escape, "Available 5"),
      (escape, "Pick a customer"),
      ("{down}\r", "Selling to Birchwood Bugle"),
    ] {
      screen = press(program, keys)
      expect screen.contains(shown) and screen.contains(warning)
      expect screen.contains("contracts.csv, line 16: starts should be a date")
    }

    add_row("contracts.csv", "C-115,The Patient Gardener,Harbor City Star,both,2027-02-28,,both,10")
    reloaded = press(program, "r")
    expect not reloaded.contains(warning) and not reloaded.contains("line 16")
    _ = press(program, escape)
    page = press(program, "/courier\r\r/patient\r\r")
    expect page.contains("Blocked: 1 contract") and page.contains("contract C-115")
  })
}

// Each of these leaves no question open, so that r can follow it.
const presses: [Str] = ["\r", escape, down, "\t", "b", "e", "t", "]", "/the\r", "/quux\r", "n"]

type Step = keys(u8) | question(is_refused: Bool) | reload(Files)
type Files = good | bad_date | long_cell | missing | two_spellings | totals | not_utf8

// Changes the files, and returns the start of the mistake that they now have.
fn prepare(files: Files) -> Str? {
  copy_sample()
  match files {
    :good => none
    :bad_date => {
      add_row("contracts.csv", "C-115,Marmalade,Granite Ledger,both,soon,,none,")
      "contracts.csv, line 16: starts"
    }
    :long_cell => {
      add_row("contracts.csv", "\nC-115,Marmalade,Granite Ledger,{"all ".repeat(900)},,,none,")
      "contracts.csv, line 17: editions"
    }
    :missing => {
      scenarios.remove_file("records/contracts.csv")
      "\"records/contracts.csv\": no such"
    }
    :two_spellings => {
      add_row("circulation.csv", "Granite Ledger,Alder County,1,1")
      "circulation.csv, line 17: \"Alder\" on line 2"
    }
    :totals => {
      add_row("circulation.csv", "Granite Ledger,Total,1,1")
      "circulation.csv, line 17: \"Total\" looks like"
    }
    :not_utf8 => {
      add_row("features.csv", concat(["Se", [0xf1], "or,comic"]))
      "features.csv, line 14: this line isn't UTF-8"
    }
  }
}

test "every screen says whether the last reload failed, whatever the keys and the terminal" (
  steps: [Step; 12],
  columns: Columns,
  rows: Rows,
) with scenarios {
  set_time_limit(120s)
  scenarios.run(main.main, autostart: false, () => {
    program = start_on_sample()
    size = (columns, rows)
    program.resize(columns, rows)
    var mistake: Str? = none
    for step in steps {
      screen = match step {
        :keys(choice) => press(program, presses[choice % presses.size], size)
        :question(is_refused) => {
          asked = press(program, if is_refused { "f\r" } else { "/" }, size)
          _ = press(program, escape, size)
          asked
        }
        :reload(files) => {
          mistake = prepare(files)
          press(program, "r", size)
        }
      }

      expect screen.contains("Not reloaded") == (mistake is not none)
      expect screen.count(".csv") <= if mistake is none { 0 } else { 1 }
      if columns >= 80 and rows >= 24 and mistake is some(start) {
        expect screen.contains(warning) and screen.contains(start)
        expect screen.contains("Pick a customer") or screen.contains("Runs ")
      }
    }
  })
}
