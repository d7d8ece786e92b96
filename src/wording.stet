// The phrases that describe a sale, what's in its way, and what became of recording it.
import ./catalog { Listing }
import ./contracts { Contract, Sale }
import ./names
import ./orders { Order, Refusal }
import ./overlap { Percent }
import ./periods { Period, day_text }
import ./recording { Outcome }
import ./renewals { NothingToRenew }

pub fn percent(share: Percent) -> Text { "{share.text().without_trailing_zeros()}%" }

pub fn dates(period: Period) -> Text {
  if period.is_endless() { return "from {day_text(period.first)}, with no end" }
  "{day_text(period.first)} to {day_text(period.last)}"
}

pub fn sale_dates(sale: Sale) -> Text {
  length = match sale.term {
    :endless => return dates(sale.period())
    :days(count) => if count % 7 == 0 {
      (count / 7).with_noun("week")
    } else {
      count.with_noun("day")
    }
    :until(last) => (last - sale.start + 1).with_noun("day")
  }

  "{dates(sale.period())} ({length})"
}

pub fn promise(sale: Sale) -> Text {
  limit = sale.limit else return "none"
  exclusive(limit)
}

fn exclusive(limit: Percent) -> Text { "exclusive, with a limit of {percent(limit)}" }

pub fn renewal_dates(renewal: Contract) -> Text {
  "{dates(renewal.period)} ({renewals.length / 7} weeks)"
}

pub fn renewal_promise(renewal: Contract) -> Text {
  promised = renewal.promise else return "none"
  only = if promised.editions is :both { "" } else { " only" }
  "{exclusive(promised.limit)},\nfor {promised.editions.title} editions{only}"
}

pub fn nothing_to_renew(feature: Str, sale: Sale, reason: NothingToRenew) -> Text {
  why: Text = match reason {
    :no_contract => "{sale.customer.name} has no contract for {feature}"
    :only_other_editions =>
      "{sale.customer.name} has no contract for {feature} in {sale.editions.title} editions"
    :no_end(id) => "contract {id} has no end"
    :ended(id, last) => "contract {id} ended on {day_text(last)}, before the sale's first day"
    :past_the_calendar(id) =>
      "{renewals.length / 7} more weeks of contract {id} would pass the end of the calendar"
  }

  "Nothing to renew: {why}."
}

// A few words for a listing's row in the catalog.
pub fn summary(listing: Listing, sale: Sale) -> Text {
  // The salesperson never takes the customer's own feature for a prospect.
  claim if listing.obstacles.any(contract => contract.holder.name == sale.customer.name) {
    result.starts_with("Already bought")
  }

  is_promise = listing.is_kept_by_promise
  is_bought = listing.obstacles.any(contract => contract.holder.name == sale.customer.name)
  if listing.status is :soon and listing.free_from is some(day) {
    if is_bought { return "Already bought. Free from {day_text(day)}" }
    return "Free from {day_text(day)}{if is_promise { " (your promise)" } else { "" }}"
  }

  first = listing.obstacles.min_by(contract => contract.period.first) else return ""
  who: Text = if is_bought {
    "Already bought"
  } else if is_promise {
    "Only your promise: {first.holder.name}"
  } else {
    first.holder.name
  }

  if listing.obstacles.size > 1 { return "{who} and {listing.obstacles.size - 1} more" }

  var words = who
  if listing.contested is some(editions) and editions != sale.editions {
    words.add(" ({editions.title})")
  }

  if first.period.first > sale.start { words.add(", upcoming") }
  words
}

pub const stopped = "Not recorded, since the program was stopped first."
pub const not_loaded = "Not recorded, since the files don't load."

pub fn outcome(order: Order, what: Outcome) -> Text {
  var sold = copy order.contract.id
  if order.is_renewal { sold.add(" through {day_text(order.contract.period.last)}") }
  match what {
    :recorded => "Recorded {sold}: {order.feature} for {order.contract.holder.name}."
    :refused(reason) => "Not recorded: {refusal(order, reason)}."
    :not_written(error) if error.reason is :canceled => stopped
    :not_written(error) => "Not recorded, since the row can't be written: {error.unquoted()}."
    :not_synced(error) => "Recorded {sold}, but the disk may not keep it: {error.unquoted()}."
    :unknown(error) => "{sold} may or may not be recorded, so press r to see: {error.unquoted()}."
  }
}

fn refusal(order: Order, reason: Refusal) -> Text {
  customer = order.contract.holder.name
  match reason {
    :no_feature => "the files no longer have {order.feature}"
    :no_copies if order.is_renewal =>
      "the files don't have that customer's copies in every edition of the renewal"
    :no_copies => "the files no longer have that customer's copies for this sale"
    :old_row_changed => "the row that was being renewed has been changed or removed"
    :breaks(signed) if order.is_renewal and names.are_same(signed.holder.name, customer) =>
      "the customer has already bought it, under {cite(signed)}"
    :breaks(signed) if order.is_renewal =>
      "the renewal would break {signed.holder.name}'s {cite(signed)}"
    :broken_by(signed) if order.is_renewal =>
      "the renewal's promise would be broken by {signed.holder.name}'s {cite(signed)}"
    :breaks(_) | :broken_by(_) => "{order.feature} is no longer available for this sale"
    :reference_taken(holder) => "{holder} already has the reference {order.contract.id}"
  }
}

fn cite(contract: Contract) -> Text { "contract {contract.id} ({dates(contract.period)})" }
