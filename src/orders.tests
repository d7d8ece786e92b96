import ./contracts { Promise, Sale }
import ./overlap { Percent }
import ./papers { Editions }
import ./periods { Day, Term }
import ./samples { order_of, sale_to_courier }

fn approve_in(files: Files, order: Order) -> Approval { order.approve(files.records()) }

fn row_for(order: Order) -> Text {
  files = samples.texts()
  approve_in(files, order).enter(files, files.records()).contracts[files.contracts.size..]
}

test "a row has the sale's terms, as a person would type them" {
  order = order_of("Under the Hood")
  expect row_for(order) == "C-115,Under the Hood,Alder Falls Courier,both,2027-02-01,,none,\n"

  limit = each("0", "0.01", "12.5", "100")
  sale = Sale {
    ..sale_to_courier(),
    editions: :sunday,
    term: :days(7),
    limit: load.parse_limit(limit),
  }

  expect row_for(order_of("Under the Hood", sale: sale))
    == "C-115,Under the Hood,Alder Falls Courier,sunday,2027-02-01,2027-02-07,sunday,{limit}\n"
}

test "another paper's reference is refused, however it's typed, even if its contract has ended" {
  reference = each(samples.retyped(each("c-101", "C-114")))
  expect row_for(order_of("The Patient Gardener", reference)) fails Refusal.reference_taken(
    "Harbor City Star"
  )
}

test "the customer's own reference can be used again, unless another paper has it too" {
  order = order_of("Under the Hood", "C-110")
  expect row_for(order).starts_with("C-110,")

  var files = samples.texts()
  files.contracts.add("C-110,Night Shift,Granite Ledger,both,2020-01-01,,none,")
  expect approve_in(files, order) fails Refusal.reference_taken("Granite Ledger")
}

test "an order is judged by the figures on record now, and not those that it was made with" {
  var files = samples.texts()
  order = order_of("Dollars and Sense", sale: Sale { ..sale_to_courier(), limit: 8.17 })
  _ = approve_in(files, order)
  files.circulation = files.circulation.replace("Courier,Alder,18000", "Courier,Alder,17000")
  expect approve_in(files, order) fails Refusal.broken_by(Contract { id: "C-111", .. })
}

test "a promise is judged in its own editions, whichever ones the holder carries" {
  (carried, promised, rival) = (each(Editions.all), each(Editions.all), each(Editions.all))
  var files = samples.texts(), order = order_of("Under the Hood")
  files.contracts.add("C-116,Under the Hood,Harbor City Star,{rival.name},2030-01-01,,none,")
  order.contract.editions = carried
  order.contract.promise = Promise { editions: promised, limit: 10 }
  if (promised, rival) is (:weekday, :sunday) | (:sunday, :weekday) {
    expect approve_in(files, order).contract == order.contract
  } else {
    expect approve_in(files, order) fails Refusal.broken_by(Contract { id: "C-116", .. })
  }
}

test "an order is refused if its feature, its customer or one of its editions is gone" {
  order = order_of("Strip")
  (feature, figures, refusal) = each(
    ("Other", "Alder Falls Courier,Alder,1,1", Refusal.no_feature),
    ("Strip", "Star,Alder,1,1", Refusal.no_copies),
    ("Strip", "Alder Falls Courier,Alder,1,0", Refusal.no_copies),
  )
  _ = approve_in(files_with(feature, figures), order) catch e {
    expect e is Refusal(reason) and reason == refusal
    return
  }

  panic("it was approved")
}

const dewey = "C-110,Dewey & Decimal,Alder Falls Courier,both,2026-01-01,2028-12-31,both,20"

// Makes the Courier's renewal from the sample, and judges it once the old row has become `row`.
fn renew_over(row: Str) -> Approval {
  var files = samples.texts()
  feature = files.records().features[3]
  contract = renewals.renew(feature.contracts, sale_to_courier())
  files.contracts = files.contracts.replace(dewey, row)
  approve_in(files, Order { kind: :renewal, feature: feature.name, contract })
}

test "a renewal is refused once the files have no row that it continues" {
  (before, after) = each(
    (dewey, ""),
    ("2028-12-31", each("2028-12-30", "2029-01-01", "")),
    ("Dewey & Decimal", "Under the Hood"),
    ("Alder Falls Courier", "Granite Ledger"),
    ("Courier,both", "Courier,sunday"),
    ("both,20\n", each("sunday,20\n", "both,20.01\n", "none,\n")),
  )
  expect renew_over("{dewey}\n".replace(before, after)) fails Refusal.old_row_changed
}

test "a renewal still continues a row whose reference, start or spelling was corrected" {
  (before, after) = each(("C-110", "C-9"), ("2026-01", "2026-02"), ("Alder Falls", "ALDER  FALLS"))
  expect renew_over(dewey.replace(before, after)) == renew_over(dewey)
}

fn files_with(feature: Str, figures: Str) -> Files {
  Files {
    features: "feature,kind\n{feature},comic",
    circulation: "paper,county,weekday,sunday\n{figures}",
    contracts: "limit,exclusive,ends,starts,editions,paper,feature,contract",
  }
}

test "any reference and terms read back, whatever the names have in them" (
  typed: Text,
  editions: Editions,
  start: Day,
  term: Term,
  limit: Percent?,
) {
  reference = names.tidy(typed)
  if reference.is_empty() or start > term.latest_start() { return }

  files = files_with(`"=Say ""Hi"", Piñon"`, `"Star, The",Lake,1,1`)
  before = files.records()
  sale = Sale { customer: before.papers[0], editions, start, term, limit }
  order = order_of(`=SAY "HI", PIÑON`, reference, sale)
  contracts = order.approve(before).enter(files, before).contracts
  expect Files { ..files, contracts }.records().features[0].contracts == [
    Contract {
      id: reference,
      holder: sale.customer,
      editions,
      period: sale.period(),
      promise: limit.map(percent => Promise { editions, limit: percent }),
    },
  ]
}

test "the check of a new row tells records apart just as == does" {
  sample = samples.texts()
  (before, after) = each(
    ("C-109", each("C-109", "C-190")),
    ("Under the Hood", "Under the Hoop"),
    ("Hood,column", "Hood,comic"),
    ("Marmalade,comic\n", "Marmalade,comic\nZoo,comic\n"),
    ("C-114,Under the Hood", "C-114,The Patient Gardener"),
    ("Hood,Harbor City Star", "Hood,Granite Ledger"),
    ("Star,weekday,2021", "Star,both,2021"),
    ("2021-01-01", "2021-01-02"),
    ("2025-12-31", "2025-12-30"),
    ("weekday,5\n", each("both,5\n", "weekday,5.01\n", "none,\n")),
    ("Star,Tidewater,4000", "Star,Tidewater,4001"),
  )
  changed = load.parse(
    sample.features.replace(before, after),
    sample.circulation.replace(before, after),
    sample.contracts.replace(before, after),
  )
  (one, other) = (sample.records().features, changed.features)
  expect (one == other) == (before == after)
  expect are_equal_records(one, other) == (one == other)
    and are_equal_records(other, one) == (one == other)
}
