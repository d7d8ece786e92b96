// These tests renew contracts with the real main, on a simulated machine.
import sim
import tasks
import server/scenarios { HostProcess }
import ./main
import ./samples
import ./scenes {
  add_row, added, change, contracts, copy_sample, dewey_row, expect_turns_taken, press, renew_dewey,
  run_with, start, start_on_sample, start_wide_on_sample, to_dewey, wide,
}
import ./terminals { backspace, ctrl_u, escape, unwrapped }

fn start_with(rows: Str) -> HostProcess {
  copy_sample()
  add_row("contracts.csv", rows)
  start()
}

test "a renewal is shown and recorded, and can be renewed in turn from its page" with scenarios {
  scenarios.run(main.main, autostart: false, () => {
    program = start_on_sample()
    asked = press(program, renew_dewey)
    for shown in [
      "╭ Record this renewal ",
      "│ Feature   Dewey & Decimal ",
      "│ Customer  Alder Falls Courier ",
      "│ Editions  weekday and Sunday                   │",
      "│ Runs      2029-01-01 to 2029-12-30 (52 weeks)  │",
      "│ Promise   exclusive, with a limit of 20%,      │",
      "│           for weekday and Sunday editions      │",
      "C-110 ",
    ] {
      expect asked.contains(shown)
    }

    expect added() == ""
    expect press(program, "\r")
      .contains("Recorded C-110 through 2029-12-30: Dewey & Decimal for Alder Falls Courier.")
    expect added() == dewey_row

    page = press(program, "\r")
    expect page.count("Alder Falls Courier, contract C-110") == 2
    expect page.contains("This sale could start on 2029-12-31.")
    expect press(program, "c\r").contains("3 contracts in the way")
    expect added().lines()[1..]
      == ["C-110,Dewey & Decimal,Alder Falls Courier,both,2029-12-31,2030-12-29,both,20"]
  })
}

test "a renewal under a new reference keeps the feature from a rival" with scenarios {
  scenarios.run(main.main, autostart: false, () => {
    program = start_on_sample()
    expect unwrapped(press(program, "\r")).contains("Soon free Gravel Road")
    _ = press(program, escape)
    _ = press(program, "/bugle\r\r/gravel\rc{backspace}{backspace}15\r")
    expect added() == "C-115,Gravel Road,Birchwood Bugle,weekday,2027-03-01,2028-02-27,weekday,25\n"

    _ = press(program, escape)
    page = press(program, "/courier\r\r/gravel\r\r")
    expect page.contains("Blocked: 2 contracts in the way. This sale could start on 2028-02-28.")
    expect page.contains("contract C-104") and page.contains("contract C-115")
  })
}

test "the sale on the screen plays no part in a renewal, and stays as it was" with scenarios {
  scenarios.run(main.main, autostart: false, () => {
    screen = unwrapped(press(start_on_sample(), "/tide\r\rx50\rl2027-06-30\r/second\rc\r"))
    expect added()
      == "C-112,Second Helpings,Tidewater Times,sunday,2027-04-15,2028-04-12,sunday,10\n"
    expect screen.contains("Editions weekday and Sunday e editions")
    expect screen.contains("Runs 2027-02-01 to 2027-06-30 (150 days)")
    expect screen.contains("Promise exclusive, with a limit of 50%")
  })
}

const gardener = "C-115,The Patient Gardener,Granite Ledger"

test "e chooses between a weekday row and a Sunday row" with scenarios {
  scenarios.run(main.main, autostart: false, () => {
    rows = """
      {gardener},weekday,2026-07-01,2027-06-30,none,
      {gardener},sunday,2026-07-01,2027-06-30,sunday,12.5

      """
    program = start_with(rows)
    _ = press(program, "/ledger\r\r/patient\rc\r")
    sunday = "{gardener},sunday,2027-07-01,2028-06-28,sunday,12.5\n"
    expect added() == rows + sunday
    expect press(program, "ec").contains("│ Promise   none                                 │")
    _ = press(program, "\r")
    expect added() == "{rows}{sunday}{gardener},weekday,2027-07-01,2028-06-28,none,\n"
  })
}

test "a promise for Sundays alone is shown and renewed as one row" with scenarios {
  scenarios.run(main.main, autostart: false, () => {
    row = "{gardener},both,2026-07-01,2027-06-30,sunday,10\n"
    program = start_with(row)
    asked = press(program, "/ledger\r\r/patient\rc")
    expect asked.contains("│ Editions  weekday and Sunday                   │")
    expect asked.contains("a limit of 10%,") and asked.contains("for Sunday editions only")
    _ = press(program, "\r")
    expect added() == "{row}{gardener},both,2027-07-01,2028-06-28,sunday,10\n"
  })
}

test "a sale and a renewal on like terms are each shown in their own words" with scenarios {
  scenarios.run(main.main, autostart: false, () => {
    program = start_wide_on_sample()
    sale = press(program, "/tide\r\reex10\rl2028-01-30\r/patient\rw", wide)
    expect sale.contains("Record this sale") and not sale.contains("editions only")
    expect sale.contains("│ Runs      2027-02-01 to 2028-01-30 (364 days)  │")
    expect sale.contains("│ Promise   exclusive, with a limit of 10%       │")
    _ = press(program, "C-115\r", wide)
    expect added()
      == "C-115,The Patient Gardener,Tidewater Times,sunday,2027-02-01,2028-01-30,sunday,10\n"

    renewal = press(program, "/second\rc", wide)
    expect renewal.contains("Record this renewal") and renewal.contains("for Sunday editions only")
    expect renewal.contains("2027-04-15 to 2028-04-12 (52 weeks)")
  })
}

test "c says why there's nothing to renew" with scenarios {
  scenarios.run(main.main, autostart: false, () => {
    row = "{gardener},both,2026-07-01,9999-01-02,none,\n"
    (keys, why) = each(
      ("\r/barnacle", "Alder Falls Courier has no contract for Barnacle Bay."),
      (
        "/tide\r\re/second",
        "Tidewater Times has no contract for Second Helpings in weekday editions.",
      ),
      ("/star\r\r/marm", "contract C-103 has no end."),
      ("/star\r\r/hood", "contract C-114 ended on 2025-12-31, before the sale's first day."),
      (
        "/ledger\r\r/patient",
        "52 more weeks of contract C-115 would pass the end of the calendar.",
      ),
    )
    screen = unwrapped(press(start_with(row), "{keys}\r{each("", "\r")}c"))
    expect screen.contains("Nothing to renew: {why}") and not screen.contains("Record this")
    expect added() == row
  })
}

test "a row that ends on the sale's first day can be renewed" with scenarios {
  scenarios.run(main.main, autostart: false, () => {
    _ = press(start_on_sample(), "/star\r\rf2025-12-31\r/hood\rc\r")
    expect added()
      == "C-114,Under the Hood,Harbor City Star,weekday,2026-01-01,2026-12-30,weekday,5\n"
  })
}

test "Escape cancels a renewal, and a refused reference can be corrected" with scenarios {
  scenarios.run(main.main, autostart: false, () => {
    program = start_on_sample()
    before = press(program, "{to_dewey}{each("", "\r")}")
    expect press(program, "c{escape}") == before

    _ = press(program, "c")
    for (typed, refusal) in [
      ("", "The reference can't be blank."),
      ("c-101", "Harbor City Star already has the reference c-101."),
    ] {
      screen = press(program, "{ctrl_u}{typed}\r")
      expect screen.contains(refusal) and screen.contains("2029-01-01 to 2029-12-30")
      expect added() == ""
    }

    expect press(program, "{ctrl_u}C-115\r").contains("Recorded C-115 through 2029-12-30")
    expect added() == dewey_row.replace("C-110", "C-115")
  })
}

test "a renewal whose reference was taken is shown again just as it was confirmed" with scenarios {
  scenarios.run(main.main, autostart: false, () => {
    program = start_on_sample()
    _ = press(program, "{renew_dewey}{ctrl_u}C-101")
    change("features.csv", "Dewey & Decimal", "DEWEY & DECIMAL")
    asked = press(program, "\r")
    expect asked.contains("already has the reference C-101.")
    expect asked.contains("Feature   Dewey & Decimal") and asked.contains("C-101 ")
  })
}

test "the help line has every key on a terminal of 80 columns" with scenarios {
  scenarios.run(main.main, autostart: false, () => {
    program = start_on_sample()
    expect not press(program, "c").contains("renew")
    screen = press(program, "{to_dewey}{each("", "\r")}")
    for help in ["w record", "c renew", "back", "q quit", "r reload"] {
      expect screen.contains(help)
    }
  })
}

test "a renewal that would break a rule is refused at Enter, with the reason" with scenarios {
  scenarios.run(main.main, autostart: false, () => {
    (keys, row, why) = each(
      (
        "/bugle\r\r/capitol\r",
        "",
        "the renewal's promise would be broken by Harbor City Star's contract C-109 (2027-04-01 to",
      ),
      (
        to_dewey,
        "C-115,Dewey & Decimal,Birchwood Bugle,weekday,2029-12-30,,weekday,25",
        "the renewal would break Birchwood Bugle's contract C-115 (from 2029-12-30, with no end).",
      ),
      (
        "\re/dewey\r",
        "C-115,Dewey & Decimal,Alder Falls Courier,sunday,2029-06-01,2029-06-30,none,",
        "the customer has already bought it, under contract C-115 (2029-06-01 to 2029-06-30).",
      ),
      (
        "/bugle\r\r/patient\r",
        "C-115,The Patient Gardener,Birchwood Bugle,both,2026-07-01,2027-06-30,none,",
        "the files don't have that customer's copies in every edition of the renewal.",
      ),
      (
        to_dewey,
        "C-110,Night Shift,Granite Ledger,both,2020-01-01,2020-12-31,none,",
        "Granite Ledger already has the reference C-110.",
      ),
    )
    program = start_with(row)
    expect press(program, "{keys}c").contains("Record this renewal")
    expect unwrapped(press(program, "\r")).contains("Not recorded: {why}") and added() == row
  })
}

test "a renewal is judged on the files as they are at Enter" with scenarios {
  scenarios.run(main.main, autostart: false, () => {
    program = start_on_sample()
    _ = press(program, renew_dewey)
    (before, after, shown) = each(
      ("2028-12-31", "2028-11-30", "the row that was being renewed has been changed or removed."),
      ("2028-12-31", "2028-12-32", "Not reloaded"),
      (
        "C-111",
        "C-115,Dewey & Decimal,Harbor City Star,both,2029-06-01,,none,\nC-111",
        "broken by",
      ),
    )
    edited = samples.text("contracts.csv").replace(before, after)
    scenarios.write_file("records/contracts.csv", edited)
    screen = unwrapped(press(program, "\r"))
    expect screen.contains("Not recorded") and screen.contains(shown) and contracts() == edited
  })
}

test "a corrected reference doesn't record a renewal whose old row has changed since"
    with scenarios {
  scenarios.run(main.main, autostart: false, () => {
    program = start_on_sample()
    expect press(program, "{renew_dewey}{ctrl_u}C-101\r").contains("already has the reference")
    edited = samples.text("contracts.csv").replace("2028-12-31,both,20", "2028-12-31,both,10")
    scenarios.write_file("records/contracts.csv", edited)
    expect press(program, "{ctrl_u}C-115\r").contains("has been changed") and contracts() == edited
  })
}

test "w records the sale on the screen after a renewal, whatever became of that" with scenarios {
  scenarios.run(main.main, autostart: false, () => {
    program = start_on_sample()
    _ = press(program, renew_dewey)
    (first, second) = each((escape, ""), ("{ctrl_u}C-101\r", escape), ("\r", ""))
    for keys in [first, second] { _ = press(program, keys) }
    expect press(program, "f2031-01-01\rw").contains("Record this sale")
    _ = press(program, "C-115\r")
    expect added().ends_with("C-115,Dewey & Decimal,Alder Falls Courier,both,2031-01-01,,none,\n")
  })
}

test "a renewal takes turns with a colleague's that's confirmed at the same moment" with scenarios {
  set_time_limit(120s)
  scenarios.run(main.main, autostart: false, () => {
    copy_sample()
    renewal = dewey_row.trim()
    (keys, row, clash) = each(
      (renew_dewey, renewal, some("has already bought it")),
      (
        "/star\r\rf2029-06-01\r/dewey\rwC-116",
        "C-116,Dewey & Decimal,Harbor City Star,both,2029-06-01,,none,",
        some("Not recorded: "),
      ),
      (
        "/tide\r\r/second\rc",
        "C-112,Second Helpings,Tidewater Times,sunday,2027-04-15,2028-04-12,sunday,10",
        none,
      ),
    )
    orders: [(HostProcess, Str)] = [(run_with(renew_dewey), renewal), (run_with(keys), row)]
    sim.set_max_delay(200ms)  // Longer pauses could rightly add up to a busy file.
    simulate(only: [], () => {
      for (program, _) in orders { program.type_text("\r") }
      _ = tasks.sleep(1m)
    })

    expect_turns_taken(orders, clash)
  })
}
