// These tests record sales with the real main, on a simulated machine.
import file_details
import sim
import system
import tasks
import server/scenarios
import ./main
import ./samples
import ./scenes {
  add_row, added, change, contracts, copy_sample, each_step, expect_turns_taken, pause_save, press,
  run_with, start, start_on_sample, start_wide_on_sample, wide,
}
import ./terminals { backspace, escape, squeezed }

test "a sale is shown, recorded and then honored, even after a restart" with scenarios {
  scenarios.run(main.main, autostart: false, () => {
    var program = start_on_sample()
    asked = press(program, "\rtttx12.5\r/patient\r{each("", "\r")}w")
    for shown in [
      "Feature   The Patient Gardener",
      "Customer  Alder Falls Courier",
      "│ Editions  weekday and Sunday                   │",
      "│ Runs      2027-02-01 to 2028-01-30 (52 weeks)  │",
      "│ Promise   exclusive, with a limit of 12.5%     │",
      "The contract's reference",
    ] {
      expect asked.contains(shown)
    }

    expect added() == ""
    confirmed = press(program, "C-115\r")
    expect confirmed.contains("Recorded C-115: The Patient Gardener for Alder Falls Courier.")
    expect confirmed.lower_ascii().contains("already bought")
    expect added()
      == "C-115,The Patient Gardener,Alder Falls Courier,both,2027-02-01,2028-01-30,both,12.5\n"

    if each(false, true) {
      program.type_text("q")
      expect program.wait_for_exit(1s) == 0
      program = start()
    }

    for (paper, shown) in [
      ("courier", "The customer has already bought it"),
      ("bugle", "Alder Falls Courier, contract C-115"),
      ("tidewater", "Available: this sale"),
    ] {
      for _ in 0..2 { _ = press(program, escape) }
      expect press(program, "/{paper}\r\r/patient\r\r").contains(shown)
    }
  })
}

test "a sale is judged again on the files as they are" with scenarios {
  scenarios.run(main.main, autostart: false, () => {
    program = start_on_sample()
    _ = press(program, "\r/hood\r")
    signed = "C-115,Under the Hood,Harbor City Star,both,2027-06-01,,both,10"
    add_row("contracts.csv", signed)
    refused = press(program, "wC-116\r")
    expect refused.contains("Not recorded: Under the Hood is no longer available")
    expect squeezed(refused).contains("\nBlocked Under the Hood") and added() == signed
    expect press(program, "\r").contains("Harbor City Star, contract C-115")

    _ = press(program, escape)
    wrong = signed.replace("06-01", "06-31")
    add_row("contracts.csv", wrong)
    failed = press(program, "/patient\rwC-116\r")
    expect failed.contains("Not reloaded") and failed.contains("contracts.csv, line 16: starts")
    expect failed.contains("Not recorded") and added() == wrong
    expect press(program, "a").contains("Not reloaded")

    copy_sample()
    recorded = press(program, "/patient\rwC-116\r")
    expect recorded.contains("Recorded C-116") and not recorded.contains("Not reloaded")
  })
}

test "one more shared copy at Enter refuses a sale, and its open page says why" with scenarios {
  scenarios.run(main.main, autostart: false, () => {
    program = start_wide_on_sample()
    expect press(program, "/bugle\r\r/barnacle\r\r", wide).contains("could promise is 70%.")
    _ = press(program, "x70\rwC-115", wide)
    change("circulation.csv", "Star,Birch,6000", "Star,Birch,6001")
    page = press(program, "\r", wide)
    expect page.contains("Not recorded: Barnacle Bay is no longer available for this sale.")
    expect page.contains("contract C-101") and page.contains("could promise is 70.01%.")
    expect contracts() == samples.text("contracts.csv")
  })
}

test "nothing is written for a sale that the files no longer allow" with scenarios {
  scenarios.run(main.main, autostart: false, () => {
    program = start_on_sample()
    _ = press(program, "\r/patient\rwC-115")
    (name, before, after, message) = each(
      ("features.csv", "The Patient", "A Patient", "no longer have The Patient Gardener"),
      ("circulation.csv", "Courier,", "Post,", "Not reloaded"),
    )
    change(name, before, after)
    screen = press(program, "\r")
    expect screen.contains("Not recorded") and screen.contains(message)
    expect contracts() == samples.text("contracts.csv")

    copy_sample()
    _ = press(program, escape)
    _ = press(program, "/ledger\r\r/odile\rwC-115")
    figures = samples.text("circulation.csv").replace(",36000", ",0").replace("7000,9000", "7000,0")
    signed = samples.text("contracts.csv")
      .replace("Ledger,both,2025-06-01,,both", "Ledger,both,2025-06-01,,weekday")
    scenarios.write_file("records/circulation.csv", figures)
    scenarios.write_file("records/contracts.csv", signed)
    gone = press(program, "\r")
    expect gone.contains("Not recorded: the files no longer have that customer's copies")
    expect gone.contains("Pick a customer") and contracts() == signed
  })
}

test "a row is added to a spreadsheet's export in that file's own form" with scenarios {
  scenarios.run(main.main, autostart: false, () => {
    rows = samples.text("contracts.csv").lines().map(line => {
      cells = line.split(',').list()
      note = if cells[0] == "contract" { "notes" } else { "ok" }
      "{cells[2]},{note},{cells[0]},{cells[1]},{cells[3..].join(",")}"
    })

    export = "\u{feff}{rows.join("\r\n")}"
    copy_sample()
    scenarios.write_file("records/contracts.csv", export)
    _ = press(start(), "\r/hood\rwK \"7\", east\r")
    expect contracts()
      == export
        + "\r\n"
        + `Alder Falls Courier,,"K ""7"", east",Under the Hood,both,2027-02-01,,none,`
        + "\r\n"
    expect press(start(), "\r/hood\r\r").contains(`contract K "7", east`)
  })
}

test "a sale that's refused or canceled changes nothing" with scenarios {
  scenarios.run(main.main, autostart: false, () => {
    (keys, shown, is_still_asking) = each(
      ("/barnacle\rw", "Barnacle Bay isn't available", false),
      ("/gravel\r\rw", "Gravel Road isn't available", false),
      ("/hood\rwC-115{escape}", "Available 5", false),
      ("/hood\rw\r", "The reference can't be blank.", true),
      ("/hood\rw \u{a0}\u{200b}\r", "The reference can't be blank.", true),
      ("/hood\rwc-101\r", "Harbor City Star already has the reference c-101.", true),
    )
    screen = press(start_on_sample(), "\r{keys}")
    expect screen.contains(shown) and added() == ""
    expect screen.contains("Record this sale") == is_still_asking
  })
}

test "a reference that a colleague has just used can be corrected, even to the customer's own"
    with scenarios {
  scenarios.run(main.main, autostart: false, () => {
    program = start_on_sample()
    signed = "C-11,Night Shift,Granite Ledger,both,2027-06-01,,none,\n"
    add_row("contracts.csv", signed)
    expect press(program, "\r/hood\rwC-11\r").contains("Granite Ledger already has the reference")
    expect press(program, "0\r").contains("Recorded C-110")
    expect added() == "{signed}C-110,Under the Hood,Alder Falls Courier,both,2027-02-01,,none,\n"
  })
}

test "a sale whose reference was taken is shown again as the files now spell it" with scenarios {
  scenarios.run(main.main, autostart: false, () => {
    program = start_wide_on_sample()
    _ = press(program, "\r/patient\rwC-101", wide)
    change("features.csv", "The Patient Gardener", "THE PATIENT GARDENER")
    asked = press(program, "\r", wide)
    expect asked.contains("Not recorded: Harbor City Star already has the reference C-101.")
    expect asked.contains("Feature   THE PATIENT GARDENER") and asked.contains("C-101 ")
    expect press(program, "{backspace}{backspace}15\r", wide)
      .contains("Recorded C-115: THE PATIENT GARDENER")
    expect contracts()
      == samples.text("contracts.csv")
        + "C-115,THE PATIENT GARDENER,Alder Falls Courier,both,2027-02-01,,none,\n"
  })
}

test "both editions are sold with a promise for Sundays alone, as two rows" with scenarios {
  scenarios.run(main.main, autostart: false, () => {
    program = start_on_sample()
    for keys in ["\r/hood\rewC-115\r", "ex10\rwC-115\r"] { _ = press(program, keys) }
    expect added().lines() == [
      "C-115,Under the Hood,Alder Falls Courier,weekday,2027-02-01,,none,",
      "C-115,Under the Hood,Alder Falls Courier,sunday,2027-02-01,,sunday,10",
    ]
  })
}

test "if contracts.csv can't be written, the screen says why, and all else works" with scenarios {
  scenarios.run(main.main, autostart: false, () => {
    copy_sample()
    (path, mode) = each(("records", 0o555), ("records/contracts.csv", 0o444))
    scenarios.main_host()
      .run_function(() => file_details.chmod(system.any_path(path), mode) catch e { panic("{e}") })
    program = start()
    screen = press(program, "\r/hood\rwC-115\r")
    expect screen.contains("Not recorded, since the row can't be written")
      and screen.contains("denied")
    expect squeezed(screen).contains("\nAvailable Under the Hood") and added() == ""
    expect press(program, "r").contains("The files were read again.")
  })
}

const courier_sale = "\rx10\r/patient\rwC-115"
const courier_row = "C-115,The Patient Gardener,Alder Falls Courier,both,2027-02-01,,both,10"

// What a colleague sells, its row, and what the loser is told if the two can't both be recorded.
const other_sales: [(Str, Str, Str?)] = [
  (
    "/star\r\r/patient\rwC-116",
    "C-116,The Patient Gardener,Harbor City Star,both,2027-02-01,,none,",
    "is no longer available",
  ),
  ("/star\r\r/hood\rwC-116", "C-116,Under the Hood,Harbor City Star,both,2027-02-01,,none,", none),
  (
    "/star\r\r/hood\rwC-115",
    "C-115,Under the Hood,Harbor City Star,both,2027-02-01,,none,",
    "already has the reference",
  ),
  (courier_sale, courier_row, "is no longer available"),
]

test "two sales take turns, at whichever step of one the other is recorded" with scenarios {
  set_time_limit(120s)
  scenarios.run(main.main, autostart: false, () => {
    copy_sample()
    (keys, row, clash) = other_sales[each(0..other_sales.size)]
    first = run_with(courier_sale)

    // The colleague starts during the pause, since a program that's already open is paused too.
    (was_in, second) =
      pause_save(first, each_step(), () => (added() != "", run_with("{keys}\r"))) else return

    // If the first row was already in, the feature is blocked from the start, and Enter opens it.
    told = if was_in and clash == "is no longer available" {
      "Courier, contract C-115"
    } else {
      clash
    }

    expect_turns_taken([(first, courier_row), (second, row)], told)
  })
}

test "two sales that are confirmed at the same moment take turns, in any order of their steps"
    with scenarios {
  set_time_limit(120s)
  scenarios.run(main.main, autostart: false, () => {
    copy_sample()
    (keys, row, clash) = other_sales[each(0..other_sales.size)]
    sales = [(run_with(courier_sale), courier_row), (run_with(keys), row)]
    sim.set_max_delay(200ms)  // Longer pauses could rightly add up to a busy file.
    simulate(only: [], () => {
      for (program, _) in sales { program.type_text("\r") }
      _ = tasks.sleep(1m)
    })

    expect_turns_taken(sales, clash)
  })
}

test "a colleague's program that's stopped while it records holds this one up only so long"
    with scenarios {
  set_time_limit(120s)
  scenarios.run(main.main, autostart: false, () => {
    copy_sample()
    screen = pause_save(run_with(courier_sale), each_step(), () => {
      program = run_with("/star\r\r/hood\rwC-116\r")
      _ = tasks.sleep(31s)
      press(program, "")
    }) else return

    expect screen.contains("Recorded C-116") == added().contains("C-116")
    expect screen.contains("Recorded C-116")
      or (screen.contains("Not recorded") and screen.contains("busy"))
  })
}

test "a kill at any step leaves the whole row or none, and the next sale can be recorded"
    with scenarios {
  set_time_limit(120s)
  scenarios.run(main.main, autostart: false, () => {
    copy_sample()
    first = run_with(courier_sale)
    _ = pause_save(first, each_step(), () => first.signal(:kill))
    left = added()
    expect left == "" or left == "{courier_row}\n"
    (keys, row, _) = other_sales[1]
    _ = run_with("{keys}\r")
    expect added() == "{left}{row}\n"
  })
}
