// The page that says why a feature stands as it does: the contracts, editions and counties in the
// way.
import ./catalog { Listing, Status }
import ./contracts { Contract, Sale }
import ./overlap { Percent }
import ./papers { Circulation, Copies, Edition }
import ./periods { day_text }
import ./wording

pub type Line =
  | verdict(Status, Text)
  | heading(Text)
  | sentence(Text)
  | county_header
  | county(name: Text, holder: Copies, customer: Copies, shared: Copies)
  | blank

pub fn explain(listing: Listing, sale: Sale) -> List<Line> {
  var lines: List<Line> = [:verdict(listing.status, verdict(listing))]
  for contract in listing.obstacles.sorted_by(contract => contract.period.first) {
    lines.push(:blank)
    lines.append(obstacle(contract, sale))
  }

  lines
}

fn verdict(listing: Listing) -> Text {
  if listing.status is :available { return "Available: this sale would honor every contract." }

  state = "{listing.status.title}: {listing.obstacles.size.with_noun("contract")} in the way."
  match listing.free_from {
    some(day) => "{state} This sale could start on {day_text(day)}."
    none => "{state} Waiting won't free it."
  }
}

fn obstacle(contract: Contract, sale: Sale) -> List<Line> {
  timing = if contract.period.first > sale.start { " It starts during this sale." } else { "" }
  var lines: List<Line> = [
    :heading("{contract.holder.name}, contract {contract.id}"),
    :sentence("Runs {wording.dates(contract.period)}.{timing}"),
  ]
  for edition in Edition.all {
    conflict = sale.conflict(contract, edition) else continue
    match conflict {
      :already_carried =>
        lines.push(:sentence("The customer has already bought it for its {edition.title} edition."))
      :rival(limit) => {
        holder = contract.holder.circulation(edition)
        lines.append(rivalry(edition, holder, sale.customer.circulation(edition), limit))
      }
    }
  }

  lines
}

fn rivalry(
  edition: Edition,
  holder: Circulation,
  customer: Circulation,
  limit: Percent,
) -> List<Line> {
  shared = overlap.shared_copies(holder, customer)
  copies = "{shared.with_commas()} of its {holder.total.with_commas()} {edition.title} copies"
  share = percent_text(overlap.shown_percent(shared, holder.total))
  var lines: List<Line> = [
    :sentence("Shares {copies}: {share} (limit {percent_text(limit)})."),
    :county_header,
  ]
  for county in overlap.shared_counties(holder, customer) {
    lines.push(:county(county.name, county.holder_copies, county.other_copies, county.shared()))
  }

  lines
}

fn percent_text(percent: Percent) -> Text { "{percent.text().without_trailing_zeros()}%" }
