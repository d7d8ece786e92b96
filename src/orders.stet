// A sale that the salesperson has confirmed, and the row of contracts.csv that records it.
import ./catalog
import ./contracts { Contract, Promise, Sale }
import ./load { Files, Syndicate }
import ./names
import ./papers { Edition }
import ./periods { day_text }
import ./sheet

// The feature and the customer are looked up again by name, since the files may have changed.
pub data Order { reference: Text, feature: Text, sale: Sale }

pub type Refusal =
  | no_feature
  | no_copies  // The customer is gone, or has no copies in one of the sale's editions.
  | not_available
  | reference_taken(holder: Text)

// A new contract for the feature at `place` in the syndicate's list.
pub data Approval { place: Size, contract: Contract }

// Whether `buyer` carries the feature on a day and in an edition that `contract` rules out.
spec fn is_broken(contract: Contract, buyer: Contract) -> Bool {
  contract.period.overlaps(buyer.period) and any edition: Edition {
    buyer.editions.has(edition) and contract.forbids(buyer.holder, edition)
  }
}

// Judges the order on these records, and fails with a Refusal if it can't be recorded in them.
pub fn Order.approve(self, syndicate: Syndicate) -> Approval {
  // The new contract is the sale that was confirmed, with the customer's figures on record.
  claim if succeeds {
    result.place < syndicate.features.size
      and names.are_same(syndicate.features[result.place].name, @feature)
      and names.are_same(result.contract.holder.name, @sale.customer.name)
      and (any paper in syndicate.papers { identical(paper, result.contract.holder) })
      and result.contract.id == @reference
      and result.contract.editions == @sale.editions
      and result.contract.period == @sale.period()
      and result.contract.promise?.limit == @sale.limit
      and (result.contract.promise is none or result.contract.promise?.editions == @sale.editions)
  }

  // It breaks none of the feature's contracts, and none of them breaks it.
  claim if succeeds {
    every signed in syndicate.features[result.place].contracts {
      not is_broken(signed, result.contract) and not is_broken(result.contract, signed)
    }
  }

  // No other paper has its reference.
  claim if succeeds {
    other_holder(syndicate, @reference, result.contract.holder.name) is none
  }

  place = syndicate.features.find_where(feature => names.are_same(feature.name, @feature))
    else fail Refusal.no_feature
  customer = syndicate.papers.first_where(paper => names.are_same(paper.name, @sale.customer.name))
    else fail Refusal.no_copies
  if not customer.prints(@sale.editions) { fail Refusal.no_copies }

  sale = Sale { ..@sale, customer }
  if catalog.judge(syndicate.features[place], sale).status is not :available {
    fail Refusal.not_available
  }

  if other_holder(syndicate, @reference, customer.name) is some(holder) {
    fail Refusal.reference_taken(holder)
  }

  contract = Contract {
    id: @reference,
    holder: customer,
    editions: sale.editions,
    period: sale.period(),
    promise: sale.limit.map(limit => Promise { editions: sale.editions, limit }),
  }

  Approval { place, contract }
}

// Returns a paper other than the customer that has a contract with this reference.
fn other_holder(syndicate: Syndicate, reference: Str, customer: Str) -> Text? {
  claim (result is none) == every feature in syndicate.features {
    every contract in feature.contracts {
      contract.holder.name == customer or names.key(contract.id) != names.key(reference)
    }
  }

  key = names.key(reference)
  for feature in syndicate.features {
    for contract in feature.contracts {
      if contract.holder.name != customer and names.key(contract.id) == key {
        return contract.holder.name
      }
    }
  }

  none
}

// The new text of contracts.csv, and the records that the files then hold.
pub data Entry { contracts: Text, syndicate: Syndicate }

// Adds the contract's row to `files`, whose records are `before`.
pub fn Approval.enter(self, files: Files, before: Syndicate) -> Entry {
  claim result.contracts.bytes.starts_with(files.contracts.bytes)

  text = sheet.with_row(files.contracts, cells(before.features[@place].name, @contract))

  // A row that was written wrongly would mislead everyone who shares the folder, so read it back.
  var expected = copy before
  expected.features[@place].edit_value(feature => feature.contracts.push(@contract))
  after = load.parse(files.features, files.circulation, text) catch e {
    panic("the new row can't be read: {e}")
  }

  if after != expected { panic("the new row reads back as another sale") }
  Entry { contracts: text, syndicate: after }
}

fn cells(feature: Str, contract: Contract) -> Map<Text, Text> {
  Map.of_pairs([
    ("contract", contract.id),
    ("feature", feature),
    ("paper", contract.holder.name),
    ("editions", contract.editions.name),
    ("starts", day_text(contract.period.first)),
    ("ends", if contract.period.is_endless() { "" } else { day_text(contract.period.last) }),
    ("exclusive", contract.promise?.editions.name else "none"),
    (
      "limit",
      contract.promise.map(promise => promise.limit.text().without_trailing_zeros()) else "",
    ),
  ])
}
