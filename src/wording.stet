// The phrases that describe a sale, what's in its way, and what became of recording it.
import ./catalog { Listing }
import ./contracts { Contract, Sale }
import ./names
import ./orders { Order, Refusal }
import ./overlap { Percent }
import ./periods { Period, Term, day_text }
import ./recording { Outcome }
import ./renewals { NothingToRenew }

pub fn percent(share: Percent) -> Text { "{share.text().without_trailing_zeros()}%" }

pub fn dates(period: Period) -> Text {
  if period.is_endless() { return "from {day_text(period.first)}, with no end" }
  "{day_text(period.first)} to {day_text(period.last)}"
}

fn dates_and_length(period: Period, term: Term) -> Text {
  length = match term {
    :endless => return dates(period)
    :days(count) if count % 7 == 0 => (count / 7).with_noun("week")
    :days(count) => count.with_noun("day")
    :until(last) => (last - period.first + 1).with_noun("day")
  }

  "{dates(period)} ({length})"
}

fn exclusive(limit: Percent) -> Text { "exclusive, with a limit of {percent(limit)}" }

pub fn sale_dates(sale: Sale) -> Text { dates_and_length(sale.period(), sale.term) }

pub fn sale_promise(sale: Sale) -> Text {
  limit = sale.limit else return "none"
  exclusive(limit)
}

pub fn order_dates(order: Order) -> Text { dates_and_length(order.contract.period, order.term()) }

pub fn order_promise(order: Order) -> Text {
  promise = order.contract.promise else return "none"

  // A sale's promise always covers just the sale's editions, while a renewal's may not.
  if order.kind is :sale(_) { return exclusive(promise.limit) }
  only = if promise.editions is :both { "" } else { " only" }
  "{exclusive(promise.limit)},\nfor {promise.editions.title} editions{only}"
}

pub fn nothing_to_renew(feature: Str, sale: Sale, reason: NothingToRenew) -> Text {
  why: Text = match reason {
    :no_contract => "{sale.customer.name} has no contract for {feature}"
    :only_other_editions =>
      "{sale.customer.name} has no contract for {feature} in {sale.editions.title} editions"
    :no_end(id) => "contract {id} has no end"
    :ended(id, last) => "contract {id} ended on {day_text(last)}, before the sale's first day"
    :past_the_calendar(id) =>
      "{renewals.length / 7} more weeks of contract {id} would pass the end of the calendar"
  }

  "Nothing to renew: {why}."
}

// A few words for a listing's row in the catalog.
pub fn summary(listing: Listing, sale: Sale) -> Text {
  // The salesperson never takes the customer's own feature for a prospect.
  claim if listing.obstacles.any(contract => contract.holder.name == sale.customer.name) {
    result.starts_with("Already bought")
  }

  first = listing.obstacles.min_by(contract => contract.period.first) else return ""
  soon_day = if listing.status is :soon { listing.free_from } else { none }
  match (cause(listing, sale), soon_day) {
    (:own_contract, some(day)) => "Already bought. Free from {day_text(day)}"
    (:own_contract, none) => "Already bought{extent(listing, sale)}"
    (:your_promise, some(day)) => "Free from {day_text(day)} (your promise)"
    (:your_promise, none) => "Only your promise: {first.holder.name}{extent(listing, sale)}"
    (:rival, some(day)) => "Free from {day_text(day)}"
    (:rival, none) => "{first.holder.name}{extent(listing, sale)}"
  }
}

// What chiefly keeps a feature from being available.
type Cause = own_contract | your_promise | rival

fn cause(listing: Listing, sale: Sale) -> Cause {
  if listing.obstacles.any(contract => contract.holder.name == sale.customer.name) {
    :own_contract
  } else if listing.is_kept_by_promise {
    :your_promise
  } else {
    :rival
  }
}

// How many more contracts are in the way, or else which part of the sale the only one blocks.
fn extent(listing: Listing, sale: Sale) -> Text {
  [only] = listing.obstacles else return " and {listing.obstacles.size - 1} more"

  var words = ""
  if listing.contested is some(editions) and editions != sale.editions {
    words.add(" ({editions.title})")
  }

  if only.period.first > sale.start { words.add(", upcoming") }
  words
}

pub const stopped = "Not recorded, since the program was stopped first."
pub const not_loaded = "Not recorded, since the files don't load."

pub fn outcome(order: Order, what: Outcome) -> Text {
  var sold = copy order.contract.id
  if order.kind is :renewal { sold.add(" through {day_text(order.contract.period.last)}") }
  match what {
    :recorded => "Recorded {sold}: {order.feature} for {order.contract.holder.name}."
    :refused(reason) => match order.kind {
      :sale(_) => "Not recorded: {sale_refusal(order, reason)}."
      :renewal => "Not recorded: {renewal_refusal(order, reason)}."
    }
    :not_written(error) if error.reason is :canceled => stopped
    :not_written(error) => "Not recorded, since the row can't be written: {error.unquoted()}."
    :not_synced(error) => "Recorded {sold}, but the disk may not keep it: {error.unquoted()}."
    :unknown(error) => "{sold} may or may not be recorded, so press r to see: {error.unquoted()}."
  }
}

fn sale_refusal(order: Order, reason: Refusal) -> Text {
  match reason {
    :no_feature => feature_gone(order)
    :no_copies => "the files no longer have that customer's copies for this sale"
    :old_row_changed => panic("only a renewal has an old row")
    :breaks(_) | :broken_by(_) => "{order.feature} is no longer available for this sale"
    :reference_taken(holder) => reference_taken(order, holder)
  }
}

fn renewal_refusal(order: Order, reason: Refusal) -> Text {
  match reason {
    :no_feature => feature_gone(order)
    :no_copies => "the files don't have that customer's copies in every edition of the renewal"
    :old_row_changed => "the row that was being renewed has been changed or removed"
    :breaks(signed) if names.are_same(signed.holder.name, order.contract.holder.name) =>
      "the customer has already bought it, under {cite(signed)}"
    :breaks(signed) => "the renewal would break {signed.holder.name}'s {cite(signed)}"
    :broken_by(signed) =>
      "the renewal's promise would be broken by {signed.holder.name}'s {cite(signed)}"
    :reference_taken(holder) => reference_taken(order, holder)
  }
}

fn feature_gone(order: Order) -> Text { "the files no longer have {order.feature}" }

fn reference_taken(order: Order, holder: Str) -> Text {
  "{holder} already has the reference {order.contract.id}"
}

fn cite(contract: Contract) -> Text { "contract {contract.id} ({dates(contract.period)})" }
