// The page that says why a feature stands as it does: the contracts, editions and counties in the
// way.
import ./catalog { Listing, Sharing, Status }
import ./contracts { Contract, Sale }
import ./overlap { Percent, Shared }
import ./papers { Circulation, Copies, Edition }
import ./periods { day_text }
import ./wording

pub type Line =
  | verdict(Status, Text)
  | lowest_limit(Percent)
  | heading(Text)
  | sentence(Text)
  | broken_promise(Text)  // The contract would break the sale's own promise.
  | county_header
  | county(name: Text, holder: Copies, customer: Copies, shared: Copies)
  | blank

// Whether each county where both papers sell has a line with the figures on record, and the lines
// add up to the copies that the papers share.
spec fn lists_counties(lines: [Line], holder: Circulation, customer: Circulation) -> Bool {
  listed_copies = lines.sum(line => if line is :county(_, _, _, shared) { shared } else { 0 })
  listed_copies == overlap.copies_in_common(holder, customer)
    and every name, held in holder.by_county {
      if held > 0 and customer.by_county.get(name) is some(sold) and sold > 0 {
        lines.has(:county(name, held, sold, min(held, sold)))
      }
    }
}

pub fn explain(listing: Listing, sale: Sale, sharing: Sharing) -> List<Line> {
  proved require sharing.covers(listing.feature.contracts, sale.customer)
  proved require sharing.covers(listing.obstacles, sale.customer)
  claim result[0] is :verdict(status, _) and status == listing.status
  claim result.count(line => line is :heading(_)) == listing.obstacles.size

  spec lowest = catalog.lowest_limit(listing.feature, sale, sharing)
  claim if lowest is some(limit) { result[1] == :lowest_limit(limit) }

  // After those, the page is every contract's section, whole and in order of their starts.
  claim result[(if lowest is none { 1 } else { 2 })..]
    == by_start(listing.obstacles).flat_map(contract => section(contract, sale, sharing))

  var lines: List<Line> = [:verdict(listing.status, verdict(listing, sale))]
  if catalog.lowest_limit(listing.feature, sale, sharing) is some(limit) {
    lines.push(:lowest_limit(limit))
  }

  sections = by_start(listing.obstacles).flat_map(contract => section(contract, sale, sharing))
  prove lines.size == if lowest is none { 1 } else { 2 }
  prove sections
    == by_start(listing.obstacles).flat_map(contract => section(contract, sale, sharing))
  lines.append(sections)
  lines
}

fn by_start(obstacles: [Contract]) -> List<Contract> {
  claim is_permutation(result, obstacles)

  obstacles.sorted_by(contract => contract.period.first)
}

fn verdict(listing: Listing, sale: Sale) -> Text {
  if listing.status is :available { return "Available: this sale would honor every contract." }

  state = "{listing.status.title}: {listing.obstacles.size.with_noun("contract")} in the way."
  match listing.free_from {
    some(day) => "{state} This sale could start on {day_text(day)}."
    none if sale.term is :until(last) => "{state} No start lets the sale run to {day_text(last)}."
    none => "{state} Waiting won't free it."
  }
}

fn section(contract: Contract, sale: Sale, sharing: Sharing) -> List<Line> {
  proved require sharing.covers([contract], sale.customer)
  claim result[1] == :heading(title(contract))
  claim result.count(line => line is :heading(_)) == 1
  claim result[3..]
    == reason(contract, sale, sharing.with_holder(contract), :weekday)
      + reason(contract, sale, sharing.with_holder(contract), :sunday)

  timing = if contract.period.first > sale.start { " It starts during this sale." } else { "" }
  var lines: List<Line> = [
    :blank,
    :heading(title(contract)),
    :sentence("Runs {wording.dates(contract.period)}.{timing}"),
  ]
  shared = sharing.with_holder(contract)
  for edition in Edition.all { lines.append(reason(contract, sale, shared, edition)) }
  lines
}

fn title(contract: Contract) -> Text { "{contract.holder.name}, contract {contract.id}" }

// Says why the contract is in the way in this edition, or nothing if it isn't.
fn reason(contract: Contract, sale: Sale, shared: Shared, edition: Edition) -> List<Line> {
  proved require shared.is_between(contract.holder, sale.customer)
  spec is_forbidden = sale.editions.has(edition) and contract.forbids(sale.customer, edition)
  spec is_intruded_on = sale.editions.has(edition) and contract.intrudes_on(sale, edition)
  claim result.is_empty() == not (is_forbidden or is_intruded_on)
  claim result.count(line => line is :heading(_)) == 0
  claim result.any(line => line is :sentence(_)) == is_forbidden
  claim result.any(line => line is :broken_promise(_)) == is_intruded_on
  claim if (is_forbidden or is_intruded_on) and contract.holder.name != sale.customer.name {
    lists_counties(result, contract.holder.circulation(edition), sale.customer.circulation(edition))
  }

  holder = contract.holder.circulation(edition)
  customer = sale.customer.circulation(edition)
  var lines = List<Line>()
  match sale.conflict(contract, shared, edition) {
    some(:already_carried) =>
      return [:sentence("The customer has already bought it for its {edition.title} edition.")]
    some(:rival(limit)) => {
      share = share_text(shared, edition, holder, "its")
      lines.push(:sentence("Shares {share} (limit {wording.percent(limit)})."))
    }
    none => {}
  }

  if sale.broken_limit(contract, shared, edition) is some(limit) {
    broken = "Breaks your promise to the customer (your limit {wording.percent(limit)}):"
    share = share_text(shared, edition, customer, "the customer's")
    lines.push(:broken_promise("{broken}\nit shares {share}."))
  }

  if lines.is_empty() { lines } else { lines + county_table(holder, customer) }
}

// Gives the shared copies as a share of those of the paper that has the promise.
fn share_text(shared: Shared, edition: Edition, promised: Circulation, whose: Str) -> Text {
  copies = shared.copies(edition)
  share = wording.percent(overlap.shown_percent(copies, promised.total))
  "{copies.with_commas()} of {whose} {promised.total.with_commas()} {edition.title} copies: {share}"
}

fn county_table(holder: Circulation, customer: Circulation) -> List<Line> {
  claim lists_counties(result, holder, customer)
  claim every line in result { line is :county_header | :county(_, _, _, _) }

  var lines: List<Line> = [:county_header]
  for county in overlap.shared_counties(holder, customer) {
    lines.push(:county(county.name, county.holder_copies, county.other_copies, county.shared()))
  }

  lines
}
