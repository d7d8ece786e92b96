// Contracts, and the rules for whether one is in the way of a sale.
import ./overlap { Percent, Shared }
import ./papers { Edition, Editions, Paper }
import ./periods { Day, Period, Term }

// In these editions, the feature won't go to a paper that shares more than `limit` of the holder's
// copies.
pub data Promise { editions: Editions, limit: Percent }

// The holder carries the feature in `editions`. A contract with no promise isn't exclusive.
pub data Contract {
  id: Text,
  holder: Frozen<Paper>,
  editions: Editions,
  period: Period,
  promise: Promise?,
}

// A sale that's being considered. With a `limit`, it has a promise in all of its editions.
pub data Sale {
  customer: Frozen<Paper>,
  editions: Editions,
  start: Day,
  term: Term,
  limit: Percent? = none,
} where start <= term.latest_start()

pub fn Sale.period(self) -> Period {
  claim every day: Day {
    result.has(day)
      == (day >= @start and match @term {
        :endless => true
        :days(count) => day - @start < count
        :until(last) => day <= last
      })
  }

  @term.starting(@start)
}

// The contract that the sale would become.
pub fn Sale.contract(self, id: Str) -> Contract {
  claim result.id == id
    and identical(result.holder, @customer)
    and result.editions == @editions
    and result.period == @period()
    and result.promise?.limit == @limit
    and (result.promise is none or result.promise?.editions == @editions)

  Contract {
    id,
    holder: @customer,
    editions: @editions,
    period: @period(),
    promise: @limit.map(limit => Promise { editions: @editions, limit }),
  }
}

pub type Conflict =
  | already_carried  // The contract is the customer's own.
  | rival(limit: Percent)

// Whether the contract, while it runs, rules out selling this edition to the customer.
pub spec fn Contract.forbids(self, customer: Paper, edition: Edition) -> Bool {
  if @holder.name == customer.name { return @editions.has(edition) }
  promise = @promise else return false
  match edition {
    :weekday => promise.editions is not :sunday
      and overlap.shares_more_than(@holder.weekday, customer.weekday, promise.limit)
    :sunday => promise.editions is not :weekday
      and overlap.shares_more_than(@holder.sunday, customer.sunday, promise.limit)
  }
}

pub spec fn Sale.breaks(self, contract: Contract) -> Bool {
  contract.period.overlaps(@period()) and any edition: Edition {
    @editions.has(edition) and contract.forbids(@customer, edition)
  }
}

// Whether the contract, while it runs, breaks the sale's promise in this edition.
pub spec fn Contract.intrudes_on(self, sale: Sale, edition: Edition) -> Bool {
  limit = sale.limit else return false
  @holder.name != sale.customer.name and @editions.has(edition) and match edition {
    :weekday => overlap.shares_more_than(sale.customer.weekday, @holder.weekday, limit)
    :sunday => overlap.shares_more_than(sale.customer.sunday, @holder.sunday, limit)
  }
}

// Whether the contract is in the way: the sale would break it, or it would break the sale's
// promise.
pub spec fn Sale.clashes_with(self, contract: Contract) -> Bool {
  @breaks(contract)
    or (contract.period.overlaps(@period()) and any edition: Edition {
      @editions.has(edition) and contract.intrudes_on(self, edition)
    })
}

// Returns why the contract rules out the sale in this edition, whatever their dates.
pub fn Sale.conflict(self, contract: Contract, shared: Shared, edition: Edition) -> Conflict? {
  proved require shared.is_between(contract.holder, @customer)
  claim (result is not none) == (@editions.has(edition) and contract.forbids(@customer, edition))
  claim if result is some(conflict) {
    match conflict {
      :already_carried => contract.holder.name == @customer.name
      :rival(limit) => contract.holder.name != @customer.name and contract.promise?.limit == limit
    }
  }

  if not @editions.has(edition) { return none }
  if contract.holder.name == @customer.name {
    return if contract.editions.has(edition) { :already_carried } else { none }
  }

  promise = try contract.promise
  if not promise.editions.has(edition) { return none }

  total = contract.holder.circulation(edition).total
  is_rival = overlap.exceeds(shared.copies(edition), total, promise.limit)
  if is_rival { :rival(promise.limit) } else { none }
}

// Whether `buyer` carries the feature on a day and in an edition that this contract rules out.
pub fn Contract.is_broken_by(self, buyer: Contract, shared: Shared) -> Bool {
  proved require shared.is_between(@holder, buyer.holder)
  claim result
    == (@period.overlaps(buyer.period) and any edition: Edition {
      buyer.editions.has(edition) and @forbids(buyer.holder, edition)
    })

  sale = Sale {
    customer: buyer.holder,
    editions: buyer.editions,
    start: buyer.period.first,
    term: :until(buyer.period.last),
  }

  @period.overlaps(buyer.period)
    and (sale.conflict(self, shared, :weekday) is not none
      or sale.conflict(self, shared, :sunday) is not none)
}

// Returns the sale's limit if the contract would pass it in this edition, whatever their dates.
pub fn Sale.broken_limit(self, contract: Contract, shared: Shared, edition: Edition) -> Percent? {
  proved require shared.is_between(contract.holder, @customer)
  claim (result is not none) == (@editions.has(edition) and contract.intrudes_on(self, edition))
  claim result is none or result == @limit

  limit = try @limit
  if not @meets(contract, edition) { return none }

  total = @customer.circulation(edition).total
  if overlap.exceeds(shared.copies(edition), total, limit) { limit } else { none }
}

// Returns the lowest limit that the contract wouldn't pass in this edition, whatever their dates.
pub fn Sale.lowest_limit(self, contract: Contract, shared: Shared, edition: Edition) -> Percent {
  proved require shared.is_between(contract.holder, @customer)
  claim every limit: Percent {
    (limit < result)
      == (@editions.has(edition) and contract.intrudes_on(Sale { ..self, limit }, edition))
  }

  copies = shared.copies(edition)
  if copies == 0 or not @meets(contract, edition) { return 0 }
  overlap.shown_percent(copies, @customer.circulation(edition).total)
}

// Whether the contract has another paper carry the feature in this edition, as the customer would.
fn Sale.meets(self, contract: Contract, edition: Edition) -> Bool {
  @editions.has(edition)
    and contract.editions.has(edition)
    and contract.holder.name != @customer.name
}

fn Sale.is_contested(self, contract: Contract, shared: Shared, edition: Edition) -> Bool {
  proved require shared.is_between(contract.holder, @customer)

  @conflict(contract, shared, edition) is not none
    or @broken_limit(contract, shared, edition) is not none
}

// Returns the editions in which the two can't both run, whatever their dates.
pub fn Sale.contested_editions(self, contract: Contract, shared: Shared) -> Editions? {
  proved require shared.is_between(contract.holder, @customer)
  claim every edition: Edition {
    (result is some(contested) and contested.has(edition))
      == (@editions.has(edition)
        and (contract.forbids(@customer, edition) or contract.intrudes_on(self, edition)))
  }

  match (@is_contested(contract, shared, :weekday), @is_contested(contract, shared, :sunday)) {
    (true, true) => :both
    (true, false) => :weekday
    (false, true) => :sunday
    (false, false) => none
  }
}

// The catalog and a recording agree on which contracts are in a sale's way.
pub proof fn sale_is_judged_as_its_contract(sale: Sale, id: Str, signed: Contract, shared: Shared) {
  require shared.is_between(signed.holder, sale.customer)

  claim sale.clashes_with(signed)
    == (signed.is_broken_by(sale.contract(id), shared)
      or sale.contract(id).is_broken_by(signed, shared))
}
