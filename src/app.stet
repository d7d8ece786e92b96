// What the salesperson has chosen so far. This module knows nothing about drawing or keys.
import ./catalog { Catalog, Status }
import ./contracts { Sale }
import ./explanation { Line }
import ./load { Syndicate }
import ./periods { Day, Term }

// A customer's catalog, and the salesperson's place in it.
pub data Visit {
  catalog: Frozen<Catalog>,
  row: Size = 0,
  opened: Frozen<List<Line>>? = none,  // The explanation of that row, while it's open.
}

pub fn Visit.open(edit self) {
  listing = @catalog.listings.get(@row) else return
  @opened = Frozen.of(explanation.explain(listing, @catalog.sale))
}

pub fn Visit.go_to(edit self, status: Status) {
  if @catalog.listings.find_where(listing => listing.status == status) is some(row) { @row = row }
}

// The state is copied for each key, so its large parts are Frozen.
pub data App {
  syndicate: Frozen<Syndicate>,
  // The dates that the next customer's sale begins with.
  start: Day,
  term: Term = :endless,
  paper_row: Size = 0,
  visit: Visit? = none,
  notice: Text = "",
}

pub fn App.new(take syndicate: Syndicate, start: Day) -> App {
  App { syndicate: Frozen.of(syndicate), start }
}

pub fn App.pick_customer(edit self) {
  customer = @syndicate.papers.get(@paper_row) else return
  editions = customer.editions() else {
    @notice = "{customer.name} has no copies on record, so its overlap can't be judged."
    return
  }

  sale = Sale { customer, editions, start: @start, term: @term }
  @visit = Visit { catalog: Frozen.of(Catalog.new(@syndicate.features, sale)) }
}

pub fn App.go_back(edit self) {
  edit visit = @visit else return
  if visit.opened is none { @visit = none } else { visit.opened = none }
}
