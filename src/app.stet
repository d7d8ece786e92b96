// What the salesperson has chosen so far. This module knows nothing about drawing or keys.
import ./catalog { Catalog, Listing, Status }
import ./contracts { Contract, Sale }
import ./explanation { Line }
import ./load { Syndicate }
import ./names
import ./orders { Order }
import ./overlap { Percent }
import ./papers { Editions }
import ./periods { Day, DayCount, Term }
import ./renewals
import ./wording

// 13, 26, 52, 104 and 156 weeks.
const usual_terms: [DayCount] = [91, 182, 364, 728, 1_092]

// A customer's catalog, and the salesperson's place in it.
pub type Visit {
  pub readonly catalog: Frozen<Catalog>,
  pub readonly row: Size = 0,
  pub readonly opened: Frozen<List<Line>>? = none,
}
  // An open page explains the selected feature, for the sale as it now stands.
  claim if @opened is some(lines) {
    @row < @catalog.listings.size
      and lines.value
        == explanation.explain(@catalog.listings[@row], @catalog.sale, @catalog.sharing)
  }

pub fn Visit.selected(self) -> read Listing? { @catalog.listings.get(@row) }

fn Visit.open(edit self) {
  listing = @selected() else return
  @opened = Frozen.of(explanation.explain(listing, @catalog.sale, @catalog.sharing))
}

fn Visit.select(edit self, row: Size) {
  @opened = none
  @row = row
}

pub type Question = first_day | last_day | limit | name_part | reference(Order)

// A question that's waiting for a typed answer.
pub data Prompt { question: Question, typed: Text = "" }

// Asks for the order's reference, with the one that it has already typed.
fn Prompt.for_order(order: Order) -> Prompt {
  Prompt { question: :reference(order), typed: order.contract.id }
}

// How far the latest recording has got. background.stet follows one from start to end.
pub type Recording = idle | under_way(Order) | finished(Receipt)

// What became of the recording that had this reference.
pub data Receipt { reference: Text, message: Text }

type Refusal { message: Text }

// The state is copied for each key, so its large parts are Frozen.
pub type App {
  pub readonly syndicate: Frozen<Syndicate>,
  // Why the last reload failed, if it did. The records are then older than the files.
  pub readonly reload_mistake: Text? = none,
  // The dates and the promise that the next customer's sale begins with.
  pub readonly start: Day,
  pub readonly term: Term = :endless,
  pub readonly limit: Percent? = none,
  pub paper_row: Size = 0,
  pub readonly visit: Visit? = none,
  pub prompt: Prompt? = none,
  pub readonly recording: Recording = :idle,
  pub last_search: Text = "",
  pub notice: Text = "",
}
  claim @start <= @term.latest_start()

  // The catalog is never left over from earlier records, other dates or another promise.
  claim if @visit is some(visit) {
    identical(visit.catalog.value, Catalog.new(@syndicate.features, visit.catalog.sale))
      and visit.catalog.sale.start == @start
      and visit.catalog.sale.term == @term
      and visit.catalog.sale.limit == @limit
  }
  claim if @visit is some(visit) { can_be_judged(visit.catalog.sale, @syndicate) }

  // Only another reload takes a failed one's mistake away.
  claim every pub method except [reload, fail_reload] { @reload_mistake == old @reload_mistake }

  // The term, and so a typed last day, changes only when the salesperson gives another.
  claim every pub method except [next_term, submit] { @term == old @term }

  // So does the promise.
  claim every pub method except [submit] { @limit == old @limit }

// Whether the customer's figures are those on record, and it has copies in each edition of the
// sale.
spec fn can_be_judged(sale: Sale, syndicate: Syndicate) -> Bool {
  sale.customer.prints(sale.editions)
    and any paper in syndicate.papers { identical(paper, sale.customer) }
}

// Whether the sale has the editions, dates and promise that it had before, unless it's over.
pub spec fn App.keeps_sale_of(self, before: App) -> Bool {
  @start == before.start
    and @term == before.term
    and @limit == before.limit
    and (@visit is none or @visit?.catalog.sale.editions == before.visit?.catalog.sale.editions)
}

pub fn App.new(take syndicate: Syndicate, start: Day) -> App {
  App { syndicate: Frozen.of(syndicate), start }
}

pub fn App.pick_customer(edit self) {
  customer = @syndicate.papers.get(@paper_row) else return
  editions = customer.editions() else {
    @notice = "{customer.name} has no copies on record, so its overlap can't be judged."
    return
  }

  sale = Sale { customer, editions, start: @start, term: @term, limit: @limit }
  @visit = Visit { catalog: Frozen.of(Catalog.new(@syndicate.features, sale)) }
}

pub fn App.select_feature(edit self, row: Size) {
  if edit @visit is some(visit) { visit.select(row) }
}

pub fn App.open_feature(edit self) {
  if edit @visit is some(visit) { visit.open() }
}

pub fn App.go_to(edit self, status: Status) {
  if @visit?.catalog.listings.find_where(listing => listing.status == status) is some(row) {
    @select_feature(row)
  }
}

pub fn App.go_back(edit self) {
  edit visit = @visit else return
  if visit.opened is none { @visit = none } else { visit.opened = none }
}

// Judges the catalog again for another sale, and stays on the same feature.
fn Visit.revise(edit self, syndicate: Syndicate, sale: Sale) {
  revised = Catalog.new(syndicate.features, sale)
  same_feature = if @selected() is some(selected) {
    revised.listings.find_where(
      listing => names.are_same(listing.feature.name, selected.feature.name)
    )
  } else {
    none
  }

  was_open = @opened is not none

  self = Visit { catalog: Frozen.of(revised) }
  if same_feature is some(row) {
    @row = row
    if was_open { @open() }
  }
}

fn App.change_sale(edit self, editions: Editions, start: Day, term: Term) {
  proved require if @visit is some(visit) { visit.catalog.sale.customer.prints(editions) }
  proved require start <= term.latest_start()

  edit visit = @visit else return
  visit.revise(@syndicate, Sale { ..visit.catalog.sale, editions, start, term })
  @start = start
  @term = term
}

fn App.set_dates(edit self, start: Day, term: Term) {
  if start > term.latest_start() {
    fail Refusal { message: "The sale can't end before it starts." }
  }

  if @visit is some(visit) { @change_sale(visit.catalog.sale.editions, start, term) }
}

pub fn App.next_editions(edit self) {
  visit = @visit else return
  customer = visit.catalog.sale.customer

  // An edition with no copies overlaps nobody, so everything would look available in it.
  if customer.editions() is some(only) and only is not :both {
    @notice = "{customer.name} only has {only.title} copies on record."
    return
  }

  editions: Editions = match visit.catalog.sale.editions {
    :both => :weekday
    :weekday => :sunday
    :sunday => :both
  }

  @change_sale(editions, @start, @term)
}

pub fn App.next_term(edit self) {
  if @visit is some(visit) {
    @change_sale(visit.catalog.sale.editions, @start, term_after(@term, @start))
  }
}

fn term_after(term: Term, start: Day) -> Term {
  count = match term {
    :endless => return :days(usual_terms[0])
    :days(days) => days
    :until(last) => last - start + 1
  }

  if usual_terms.first_where(usual => usual > count) is some(longer) {
    :days(longer)
  } else {
    :endless
  }
}

pub fn App.move_start(edit self, days: Int) {
  start = Day.of(@start + days) else {
    @notice = "The calendar goes no further."
    return
  }

  @set_dates(start, @term) catch refusal { @notice = refusal.message }
}

pub fn App.ask(edit self, question: Question) { @prompt = Prompt { question } }

// The prompt for selling the selected feature on the terms that are on the screen.
fn App.sale_prompt(self, reference: Str) -> Prompt? {
  visit = try @visit
  listing = try visit.selected()
  Prompt.for_order(Order.for_sale(listing.feature.name, visit.catalog.sale, reference))
}

pub fn App.offer_sale(edit self) {
  listing = @visit?.selected() else return
  if listing.status is :available {
    @prompt = @sale_prompt("")
  } else {
    @notice = "{listing.feature.name} isn't available for this sale."
  }
}

pub fn App.offer_renewal(edit self) {
  claim identical(@visit, old @visit) and @keeps_sale_of(old self)

  visit = @visit else return
  feature = visit.selected()?.feature else return
  contract = renewals.renew(feature.contracts, visit.catalog.sale) catch reason {
    @notice = wording.nothing_to_renew(feature.name, visit.catalog.sale, reason)
    return
  }

  @prompt = Prompt.for_order(Order { kind: :renewal, feature: feature.name, contract })
}

// Asks for another reference for an order whose own was taken. A sale is the one on the screen, so
// its names are spelled as in the files that were just read. A renewal stays as it was confirmed.
pub fn App.offer_again(edit self, order: Order) {
  @prompt = match order.kind {
    :sale(_) => @sale_prompt(order.contract.id)
    :renewal => Prompt.for_order(order)
  }
}

// An answer that's refused stays in the prompt, to be corrected.
pub fn App.submit(edit self) {
  claim @term == old @term or (old self).prompt?.question == :last_day
  claim @limit == old @limit or (old self).prompt?.question == :limit
  claim if (old self).prompt?.question is some(:reference(_)) {
    identical(@visit, old @visit) and @keeps_sale_of(old self)
  }

  prompt = @prompt else return
  answer = copy prompt.typed.trim()
  match prompt.question {
    :name_part => @find(answer)
    :first_day => @set_dates(typed_day(answer), @term)
    :last_day =>
      @set_end(if answer.is_empty() { periods.end_of_calendar } else { typed_day(answer) })
    :limit => @set_limit(typed_limit(answer))
    :reference(order) => @confirm(order, names.tidy(answer))
  } catch refusal {
    @notice = refusal.message
    return
  }

  @prompt = none
}

fn typed_day(answer: Str) -> Day {
  periods.parse_day(answer) else fail Refusal { message: "Type a date such as 2027-03-31." }
}

fn App.set_end(edit self, last: Day) {
  // The day is the sale's last, whichever start is chosen later.
  claim if succeeds and @visit is not none {
    every start: Day {
      if start <= last { @term.starting(start).last == last }
    }
  }

  @set_dates(@start, if last == periods.end_of_calendar { :endless } else { :until(last) })
}

fn typed_limit(answer: Str) -> Percent? {
  cell = names.tidy(answer)
  if cell.is_empty() { return none }
  limit = load.parse_limit(cell) else fail Refusal { message: "Type {load.limit_form}." }
  limit
}

fn App.set_limit(edit self, limit: Percent?) {
  edit visit = @visit else return
  visit.revise(@syndicate, Sale { ..visit.catalog.sale, limit })
  @limit = limit
}

fn App.confirm(edit self, order: Order, reference: Str) {
  if reference.is_empty() { fail Refusal { message: "The reference can't be blank." } }
  @recording = :under_way(Order { ..order, contract: Contract { ..order.contract, id: reference } })
}

pub fn App.finish_recording(edit self, message: Str) {
  :under_way(order) = @recording else return
  @recording = :finished(Receipt { reference: order.contract.id, message })

  // A recording reloads the records, and the notice of that would distract from the outcome.
  @notice.clear()
}

pub fn App.dismiss_receipt(edit self) {
  if @recording is :finished(_) { @recording = :idle }
}

fn App.find(edit self, wanted: Str) {
  @last_search = wanted
  if not wanted.is_empty() { @find_next() }
}

// Moves to the next paper or feature whose name has what was last searched for.
pub fn App.find_next(edit self) {
  found = if @visit is some(visit) {
    next_match(visit.catalog.listings.map(listing => listing.feature.name), @last_search, visit.row)
  } else {
    next_match(@syndicate.papers.map(paper => paper.name), @last_search, @paper_row)
  }

  row = found else {
    @notice = "No name here has \"{@last_search}\" in it."
    return
  }

  if @visit is none { @paper_row = row } else { @select_feature(row) }
}

fn next_match(listed: [Text], wanted: Str, row: Size) -> Size? {
  key = names.key(wanted)
  for step in 1..=listed.size {
    next = (row + step) % listed.size
    if names.key(listed[next]).contains(key) { return next }
  }

  none
}

// Takes up newly loaded records, and keeps the salesperson's place if it's still there.
pub fn App.reload(edit self, take syndicate: Syndicate) {
  claim identical(@syndicate.value, old syndicate)
  claim @reload_mistake is none
  claim @keeps_sale_of(old self)

  same_paper = if @syndicate.papers.get(@paper_row) is some(selected) {
    syndicate.papers.find_where(paper => names.are_same(paper.name, selected.name))
  } else {
    none
  }

  @syndicate = Frozen.of(syndicate)
  @reload_mistake = none
  @paper_row = same_paper else 0
  @notice = "The files were read again."

  edit visit = @visit else return
  if same_paper is some(row) and @syndicate.papers[row].prints(visit.catalog.sale.editions) {
    visit.revise(@syndicate, Sale { ..visit.catalog.sale, customer: @syndicate.papers[row] })
  } else {
    @visit = none
    @notice = "The files no longer have that customer's copies for this sale."
  }
}

// The earlier records stay in use.
pub fn App.fail_reload(edit self, mistake: Str) { @reload_mistake = mistake }
