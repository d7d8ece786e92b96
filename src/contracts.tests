import ./samples { paper, sale_to_bugle, star_exclusive }

fn contested(sold: Editions, promise: Promise?) -> Editions? {
  sale = Sale { ..sale_to_bugle(), editions: sold }
  sale.contested_editions(Contract { ..star_exclusive(0, 9), promise })
}

test "a promise only covers its own editions, though the holder carries both" {
  expect contested(:weekday, Promise { editions: :sunday, limit: 0 }) is none
  expect contested(:sunday, Promise { editions: :weekday, limit: 0 }) is none
  expect contested(:both, Promise { editions: :sunday, limit: 0 }) == :sunday
  expect contested(:weekday, Promise { editions: :both, limit: 0 }) == :weekday
}

test "each edition is judged by its own copies" {
  expect contested(:both, Promise { editions: :both, limit: 29.99 }) == :both
  expect contested(:both, Promise { editions: :both, limit: 30 }) == :weekday
  expect contested(:both, Promise { editions: :both, limit: 50 }) is none
}

test "a contract that isn't exclusive stops nobody else" { expect contested(:both, none) is none }

test "a paper in other counties is no rival" {
  sale = Sale { ..sale_to_bugle(), customer: paper("Post", [("Pine", 9_000, 9_000)]) }
  expect sale.contested_editions(star_exclusive(0, 9)) is none
}

test "a paper can add an edition despite its own promise, but can't buy one twice" {
  own = Contract { ..star_exclusive(0, 9), editions: :weekday }
  sale = Sale { ..sale_to_bugle(), customer: own.holder }
  expect sale.conflict(own, :weekday) == :already_carried
  expect sale.conflict(own, :sunday) is none
}
