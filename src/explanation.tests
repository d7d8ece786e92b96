import ./catalog { Catalog }
import ./contracts { Promise }
import ./samples { paper, sale_to_bugle, star_exclusive, strip }

fn page(signed: [Contract], sale: Sale) -> List<Line> {
  judged = Catalog.new([strip(signed)], sale)
  explain(judged.listings[0], sale, judged.sharing)
}

test "every contract in the way is named, earliest first" {
  lines = page(List.filled_by(40, n => star_exclusive(40 - n, 99)), sale_to_bugle())
  expect lines[0]
    == :verdict(:blocked, "Blocked: 40 contracts in the way. This sale could start on 1970-04-11.")
  expect lines.filter(line => line is :heading(_))
    == List.filled_by(40, n => Line.heading("Star, contract S-{n + 1}"))
}

test "every county of an overlap is listed, and they add up to the shared copies" {
  names = List.filled_by(40, n => "County {n + 1}")
  holder = paper("Star", List.filled_by(40, n => (names[n][..], 100, 0)))
  customer = paper("Bugle", List.filled_by(40, n => (names[n][..], n + 1, 0)))
  lines = page([Contract { ..star_exclusive(0, 9), holder }], Sale { ..sale_to_bugle(), customer })
  expect lines[4] == :sentence("Shares 820 of its 4,000 weekday copies: 20.5% (limit 20%).")
  expect lines[6..] == List.filled_by(40, n => Line.county("County {40 - n}", 100, 40 - n, 40 - n))
}

test "two rows of one contract are each shown, with their own edition and limit" {
  signed = [Promise { editions: :weekday, limit: 40 }, Promise { editions: :sunday, limit: 0 }].map(
    promise => Contract { ..star_exclusive(0, 9), promise }
  )
  expect page(signed, sale_to_bugle())[1..] == [
    :blank,
    :heading("Star, contract S-0"),
    :sentence("Runs 1970-01-01 to 1970-01-10."),
    :sentence("Shares 500 of its 1,000 weekday copies: 50% (limit 40%)."),
    :county_header,
    :county("Lake", 1_000, 500, 500),
    :blank,
    :heading("Star, contract S-0"),
    :sentence("Runs 1970-01-01 to 1970-01-10."),
    :sentence("Shares 600 of its 2,000 Sunday copies: 30% (limit 0%)."),
    :county_header,
    :county("Lake", 2_000, 600, 600),
  ]
}

test "a contract is shown once, with its own promise and the sale's" {
  signed = Contract { ..star_exclusive(0, 9), promise: Promise { editions: :sunday, limit: 20 } }
  broken = "Breaks your promise to the customer (your limit 12.5%):\nit shares"
  expect page([signed], Sale { ..sale_to_bugle(), limit: 12.5 })[1..] == [
    :blank,
    :heading("Star, contract S-0"),
    :sentence("Runs 1970-01-01 to 1970-01-10."),
    :broken_promise("{broken} 500 of the customer's 500 weekday copies: 100%."),
    :county_header,
    :county("Lake", 1_000, 500, 500),
    :sentence("Shares 600 of its 2,000 Sunday copies: 30% (limit 20%)."),
    :broken_promise("{broken} 600 of the customer's 600 Sunday copies: 100%."),
    :county_header,
    :county("Lake", 2_000, 600, 600),
  ]
}
