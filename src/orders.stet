// A sale or a renewal that the salesperson has confirmed, and the row of contracts.csv that records
// it.
import ./catalog { Feature, Sharing }
import ./contracts { Contract, Sale }
import ./load { Files, Syndicate }
import ./names
import ./papers { Edition }
import ./periods { Term, day_text }
import ./renewals
import ./sheet

// A sale keeps its term, since its dates don't say whether it was given in weeks or by a last day.
pub type Kind = sale(Term) | renewal

// The feature and the holder are looked up again by name, since the files may have changed.
pub data Order { kind: Kind, feature: Text, contract: Contract }

pub fn Order.for_sale(feature: Str, sale: Sale, reference: Str) -> Order {
  Order { kind: :sale(sale.term), feature, contract: sale.contract(reference) }
}

pub fn Order.term(self) -> Term {
  match @kind {
    :sale(term) => term
    :renewal => :days(renewals.length)
  }
}

pub type Refusal =
  | no_feature
  | no_copies  // The customer is gone, or has no copies in one of the order's editions.
  | old_row_changed
  | breaks(Contract)
  | broken_by(Contract)
  | reference_taken(holder: Text)

// A new contract for the feature at `place` in the syndicate's list.
pub data Approval { place: Size, contract: Contract }

// Whether `buyer` carries the feature on a day and in an edition that `contract` rules out.
spec fn is_broken(contract: Contract, buyer: Contract) -> Bool {
  contract.period.overlaps(buyer.period) and any edition: Edition {
    buyer.editions.has(edition) and contract.forbids(buyer.holder, edition)
  }
}

// Judges the order on these records, and fails with a Refusal if it can't be recorded in them.
pub fn Order.approve(self, syndicate: Syndicate) -> Approval {
  // The new contract is the one that was confirmed, with the customer's figures on record.
  claim if succeeds {
    result.place < syndicate.features.size
      and names.are_same(syndicate.features[result.place].name, @feature)
      and names.are_same(result.contract.holder.name, @contract.holder.name)
      and (any paper in syndicate.papers { identical(paper, result.contract.holder) })
      and identical(result.contract, Contract { ..@contract, holder: result.contract.holder })
  }

  // It breaks none of the feature's contracts, and none of them breaks it.
  claim if succeeds {
    every signed in syndicate.features[result.place].contracts {
      not is_broken(signed, result.contract) and not is_broken(result.contract, signed)
    }
  }

  // A renewal follows a row in these records, with no day between them and on the same terms.
  claim if succeeds and @kind is :renewal {
    any row in syndicate.features[result.place].contracts {
      row.holder.name == result.contract.holder.name
        and row.editions == result.contract.editions
        and row.promise == result.contract.promise
        and row.period.last + 1 == result.contract.period.first
    }
  }

  // No other paper has its reference.
  claim if succeeds {
    other_holder(syndicate, @contract.id, result.contract.holder.name) is none
  }

  place = syndicate.features.find_where(feature => names.are_same(feature.name, @feature))
    else fail Refusal.no_feature
  holder = syndicate.papers.first_where(paper => names.are_same(paper.name, @contract.holder.name))
    else fail Refusal.no_copies
  if not holder.prints(@contract.editions) { fail Refusal.no_copies }

  contract = Contract { ..@contract, holder }
  rows = syndicate.features[place].contracts
  if @kind is :renewal and not rows.any(row => renewals.continues(contract, row)) {
    fail Refusal.old_row_changed
  }

  sharing = Sharing.new(syndicate.features, holder)
  for signed in rows {
    shared = sharing.with_holder(signed)
    if signed.is_broken_by(contract, shared) { fail Refusal.breaks(signed) }
    if contract.is_broken_by(signed, shared) { fail Refusal.broken_by(signed) }
  }

  if other_holder(syndicate, contract.id, holder.name) is some(other) {
    fail Refusal.reference_taken(other)
  }

  Approval { place, contract }
}

// Returns a paper other than the customer that has a contract with this reference.
fn other_holder(syndicate: Syndicate, reference: Str, customer: Str) -> Text? {
  claim (result is none) == every feature in syndicate.features {
    every contract in feature.contracts {
      contract.holder.name == customer or names.key(contract.id) != names.key(reference)
    }
  }

  key = names.key(reference)
  for feature in syndicate.features {
    for contract in feature.contracts {
      if contract.holder.name != customer and names.key(contract.id) == key {
        return contract.holder.name
      }
    }
  }

  none
}

// The new text of contracts.csv, and the records that the files then hold.
pub data Entry { contracts: Text, syndicate: Syndicate }

// Adds the contract's row to `files`, whose records are `before`.
pub fn Approval.enter(self, files: Files, before: Syndicate) -> Entry {
  claim result.contracts.bytes.starts_with(files.contracts.bytes)

  text = sheet.with_row(files.contracts, cells(before.features[@place].name, @contract))

  // A row that was written wrongly would mislead everyone who shares the folder, so read it back.
  var expected = copy before.features
  expected[@place].edit_value(feature => feature.contracts.push(@contract))
  after = load.parse(files.features, files.circulation, text) catch e {
    panic("the new row can't be read: {e}")
  }

  if after.papers != before.papers or not are_equal_records(after.features, expected) {
    panic("the new row reads back as another sale")
  }

  Entry { contracts: text, syndicate: after }
}

// This is `==`, except that it compares a holder's counties once, and not for each contract. That's
// enough, since records have one paper for each name.
fn are_equal_records(features: [Frozen<Feature>], others: [Frozen<Feature>]) -> Bool {
  if features.size != others.size { return false }

  var compared = Set<Text>()
  for place, feature in features {
    Feature { name, kind, contracts: rows } = others[place].value
    if (feature.name, feature.kind, feature.contracts.size) != (name, kind, rows.size) {
      return false
    }

    for at, contract in feature.contracts {
      Contract { id, holder, editions, period, promise } = rows[at]
      if contract.id != id or contract.holder.name != holder.name { return false }
      if (contract.editions, contract.period, contract.promise) != (editions, period, promise) {
        return false
      }

      if not compared.has(holder.name) {
        if contract.holder != holder { return false }
        compared.add(holder.name)
      }
    }
  }

  true
}

fn cells(feature: Str, contract: Contract) -> Map<Text, Text> {
  Map.of_pairs([
    ("contract", contract.id),
    ("feature", feature),
    ("paper", contract.holder.name),
    ("editions", contract.editions.name),
    ("starts", day_text(contract.period.first)),
    ("ends", if contract.period.is_endless() { "" } else { day_text(contract.period.last) }),
    ("exclusive", contract.promise?.editions.name else "none"),
    (
      "limit",
      contract.promise.map(promise => promise.limit.text().without_trailing_zeros()) else "",
    ),
  ])
}
