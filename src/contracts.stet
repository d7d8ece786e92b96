// Contracts, and the rule for whether a sale would break one.
import ./overlap { Percent }
import ./papers { Edition, Editions, Paper }
import ./periods { Day, Period, Term }

// In these editions, the feature won't go to a paper that shares more than `limit` of the holder's
// copies.
pub data Promise { editions: Editions, limit: Percent }

// The holder carries the feature in `editions`. A contract with no promise isn't exclusive.
pub data Contract {
  id: Text,
  holder: Frozen<Paper>,
  editions: Editions,
  period: Period,
  promise: Promise?,
}

// A sale that's being considered.
pub data Sale { customer: Frozen<Paper>, editions: Editions, start: Day, term: Term }
  where start <= term.latest_start()

pub fn Sale.period(self) -> Period {
  claim every day: Day {
    result.has(day)
      == (day >= @start and match @term {
        :endless => true
        :days(count) => day - @start < count
        :until(last) => day <= last
      })
  }

  @term.starting(@start)
}

pub type Conflict =
  | already_carried  // The contract is the customer's own.
  | rival(limit: Percent)

// Whether the contract, while it runs, rules out selling this edition to the customer.
pub spec fn Contract.forbids(self, customer: Paper, edition: Edition) -> Bool {
  if @holder.name == customer.name { return @editions.has(edition) }
  promise = @promise else return false
  match edition {
    :weekday => promise.editions is not :sunday
      and overlap.shares_more_than(@holder.weekday, customer.weekday, promise.limit)
    :sunday => promise.editions is not :weekday
      and overlap.shares_more_than(@holder.sunday, customer.sunday, promise.limit)
  }
}

pub spec fn Sale.breaks(self, contract: Contract) -> Bool {
  contract.period.overlaps(@period()) and any edition: Edition {
    @editions.has(edition) and contract.forbids(@customer, edition)
  }
}

// Returns why the sale and the contract can't both run in this edition, whatever their dates.
pub fn Sale.conflict(self, contract: Contract, edition: Edition) -> Conflict? {
  claim (result is not none) == (@editions.has(edition) and contract.forbids(@customer, edition))
  claim if result is some(conflict) {
    match conflict {
      :already_carried => contract.holder.name == @customer.name
      :rival(limit) => contract.holder.name != @customer.name and contract.promise?.limit == limit
    }
  }

  if not @editions.has(edition) { return none }
  if contract.holder.name == @customer.name {
    return if contract.editions.has(edition) { :already_carried } else { none }
  }

  promise = try contract.promise
  is_rival = promise.editions.has(edition)
    and overlap.exceeds(
      contract.holder.circulation(edition),
      @customer.circulation(edition),
      promise.limit,
    )
  if is_rival { :rival(promise.limit) } else { none }
}

// Returns the editions in which the two can't both run, whatever their dates.
pub fn Sale.contested_editions(self, contract: Contract) -> Editions? {
  claim every edition: Edition {
    (result is some(contested) and contested.has(edition))
      == (@editions.has(edition) and contract.forbids(@customer, edition))
  }

  match (@conflict(contract, :weekday), @conflict(contract, :sunday)) {
    (some(_), some(_)) => :both
    (some(_), none) => :weekday
    (none, some(_)) => :sunday
    (none, none) => none
  }
}
