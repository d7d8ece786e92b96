import ./samples { paper, sale_to_bugle, star_exclusive }

fn editions_in_way(sale: Sale, contract: Contract) -> Editions? {
  sale.contested_editions(contract, Shared.new(contract.holder, sale.customer))
}

fn contested(sold: Editions, promise: Promise?) -> Editions? {
  sale = Sale { ..sale_to_bugle(), editions: sold }
  editions_in_way(sale, Contract { ..star_exclusive(0, 9), promise })
}

test "a promise only covers its own editions, though the holder carries both" {
  expect contested(:weekday, Promise { editions: :sunday, limit: 0 }) is none
  expect contested(:sunday, Promise { editions: :weekday, limit: 0 }) is none
  expect contested(:both, Promise { editions: :sunday, limit: 0 }) == :sunday
  expect contested(:weekday, Promise { editions: :both, limit: 0 }) == :weekday
}

test "each edition is judged by its own copies" {
  expect contested(:both, Promise { editions: :both, limit: 29.99 }) == :both
  expect contested(:both, Promise { editions: :both, limit: 30 }) == :weekday
  expect contested(:both, Promise { editions: :both, limit: 50 }) is none
}

test "a contract that isn't exclusive stops nobody else" { expect contested(:both, none) is none }

test "a paper in other counties is no rival" {
  sale = Sale { ..sale_to_bugle(), customer: paper("Post", [("Pine", 9_000, 9_000)]) }
  expect editions_in_way(sale, star_exclusive(0, 9)) is none
}

test "a paper can add an edition despite its own promise, but can't buy one twice" {
  own = Contract { ..star_exclusive(0, 9), editions: :weekday }
  sale = Sale { ..sale_to_bugle(), customer: own.holder }
  shared = Shared.new(own.holder, sale.customer)
  expect sale.conflict(own, shared, :weekday) == :already_carried
  expect sale.conflict(own, shared, :sunday) is none
}

// The Star shares 50% of this Bugle's weekday copies, and 25% of its Sunday ones.
fn contested_by_carrier(carried: Editions, sold: Editions, limit: Percent) -> Editions? {
  customer = paper("Bugle", [("Lake", 500, 600), ("Pine", 500, 1_800)])
  sale = Sale { ..sale_to_bugle(), customer, editions: sold, limit }
  editions_in_way(sale, Contract { ..star_exclusive(0, 9), editions: carried, promise: none })
}

test "the sale's promise is judged by the customer's copies, one edition at a time" {
  expect contested_by_carrier(:both, :both, 24.99) == :both
  expect contested_by_carrier(:both, :both, 25) == :weekday
  expect contested_by_carrier(:both, :both, 50) is none
}

test "the sale's promise is only broken in an edition that both papers would carry" {
  expect contested_by_carrier(:sunday, :weekday, 0) is none
  expect contested_by_carrier(:weekday, :sunday, 0) is none
  expect contested_by_carrier(:sunday, :both, 0) == :sunday
}

test "a customer's own contract never breaks the promise to it" {
  own = star_exclusive(0, 9)
  sale = Sale { ..sale_to_bugle(), customer: own.holder, limit: 0 }
  shared = Shared.new(own.holder, sale.customer)
  expect sale.broken_limit(own, shared, each(Edition.all)) is none
}
