// Divides the features into those that are available, soon to be free, and blocked.
import ./contracts { Contract, Sale }
import ./overlap { Percent, Shared }
import ./papers { Edition, Editions, Paper }
import ./periods { Day }

// A feature is soon to be free if putting the sale off by this many days or fewer would clear it.
pub const soon_days = 90

pub type Kind = comic | column
pub data Feature { name: Text, kind: Kind, contracts: List<Contract> }

pub spec fn Feature.allows(self, sale: Sale) -> Bool {
  every contract in @contracts { not sale.clashes_with(contract) }
}

// Whether two contracts that name the same holder always have the same figures for it.
pub spec fn has_one_paper_per_name(features: [Frozen<Feature>]) -> Bool {
  every feature in features {
    every other in features {
      every a in feature.contracts {
        every b in other.contracts {
          a.holder.name != b.holder.name or identical(a.holder, b.holder)
        }
      }
    }
  }
}

// The copies that one customer shares with each holder. A paper may have thousands of contracts and
// thousands of counties, so its counties are added up once, here.
pub type Sharing { by_holder: Map<Text, Shared> }

// Whether this has the true copies that the customer shares with each of these contracts' holders.
pub spec fn Sharing.covers(self, signed: [Contract], customer: Paper) -> Bool {
  every contract in signed {
    @by_holder.get(contract.holder.name) is some(shared)
      and shared.is_between(contract.holder, customer)
  }
}

pub fn Sharing.new(features: [Frozen<Feature>], customer: Paper) -> Sharing {
  proved require has_one_paper_per_name(features)
  claim every feature in features { result.covers(feature.contracts, customer) }

  var by_holder = Map<Text, Shared>()
  for done, feature in features {
    invariant every earlier in features[..done] {
      every contract in earlier.contracts { by_holder.has(contract.holder.name) }
    }

    invariant every other in features {
      every contract in other.contracts {
        if by_holder.get(contract.holder.name) is some(shared) {
          shared.is_between(contract.holder, customer)
        }
      }
    }

    for contract in feature.contracts {
      holder = contract.holder
      if not by_holder.has(holder.name) { by_holder[holder.name] = Shared.new(holder, customer) }
    }
  }

  Sharing { by_holder }
}

pub fn Sharing.with_holder(self, contract: Contract) -> Shared {
  proved require @by_holder.has(contract.holder.name)

  @by_holder.get(contract.holder.name) else panic("every caller proves that it's there")
}

pub table Status | title: Str {
  available      | "Available"
  soon           | "Soon free"
  blocked        | "Blocked"
}

// How a feature stands for one sale.
pub data Listing {
  feature: Frozen<Feature>,
  status: Status,
  free_from: Day?,            // The first day on which the sale could start, if there is one.
  obstacles: List<Contract>,  // The contracts in the way.
  is_kept_by_promise: Bool,   // Only the sale's promise keeps it from being available.
  contested: Editions?,       // If just one contract is in the way, the editions in which it is.
}

pub fn judge(feature: Frozen<Feature>, sale: Sale, sharing: Sharing) -> Listing {
  proved require sharing.covers(feature.contracts, sale.customer)
  claim identical(result.feature, feature)
  claim (result.status is :available) == feature.allows(sale)
  claim (result.status is :soon) == (result.free_from is some(day) and 1 <= day - sale.start <= 90)
  claim identical(
    result.obstacles,
    feature.contracts.filter(contract => sale.clashes_with(contract)),
  )
  claim result.is_kept_by_promise
    == (not feature.allows(sale) and feature.allows(Sale { ..sale, limit: none }))
  claim if result.free_from is some(day) {
    sale.start <= day <= sale.term.latest_start() and feature.allows(Sale { ..sale, start: day })
  }

  claim every day: Day {
    if sale.start <= day <= sale.term.latest_start()
        and feature.allows(Sale { ..sale, start: day }) {
      result.free_from is some(first) and first <= day
    }
  }

  contenders = contesting(feature, sale, sharing)
  taken = contenders.map(contract => contract.period)
  free_from = periods.first_clear_start(taken, sale.term, sale.start)
  prove every day: Day {
    if day <= sale.term.latest_start() and feature.allows(Sale { ..sale, start: day }) {
      (every contract in contenders { not contract.period.overlaps(sale.term.starting(day)) })
        and periods.is_clear(taken, sale.term, day)
    }
  }

  status: Status = match free_from {
    some(day) if day == sale.start => :available
    some(day) if day - sale.start <= soon_days => :soon
    else => :blocked
  }

  // Without this step, the claim on the obstacles takes a long search.
  proof filter_twice(
    feature.contracts,
    contract => contests(contract, sale),
    contract => contract.period.overlaps(sale.period()),
    contract => sale.clashes_with(contract),
  )
  obstacles = contenders.filter(contract => contract.period.overlaps(sale.period()))
  is_kept_by_promise =
    status is not :available and are_only_in_way_of_promise(obstacles, sale, sharing)
  contested: Editions? = match obstacles {
    [only] => sale.contested_editions(only, sharing.with_holder(only))
    else => none
  }

  Listing { feature, status, free_from, obstacles, is_kept_by_promise, contested }
}

// Whether the two can't both run, whatever their dates.
spec fn contests(contract: Contract, sale: Sale) -> Bool {
  any edition: Edition {
    sale.editions.has(edition)
      and (contract.forbids(sale.customer, edition) or contract.intrudes_on(sale, edition))
  }
}

fn contesting(feature: Feature, sale: Sale, sharing: Sharing) -> List<Contract> {
  proved require sharing.covers(feature.contracts, sale.customer)
  claim identical(result, feature.contracts.filter(contract => contests(contract, sale)))

  feature.contracts.filter(
    contract => sale.contested_editions(contract, sharing.with_holder(contract)) is not none
  )
}

fn are_only_in_way_of_promise(obstacles: [Contract], sale: Sale, sharing: Sharing) -> Bool {
  proved require sharing.covers(obstacles, sale.customer)
  claim result
    == every contract in obstacles { not contests(contract, Sale { ..sale, limit: none }) }

  unpromised = Sale { ..sale, limit: none }
  obstacles.all(
    contract => unpromised.contested_editions(contract, sharing.with_holder(contract)) is none
  )
}

proof fn filter_twice<T: Exact>(
  items: [T],
  first: fn(T) -> Bool,
  second: fn(T) -> Bool,
  both: fn(T) -> Bool,
) {
  require every item in items { both(item) == (first(item) and second(item)) }
  claim identical(items.filter(first).filter(second), items.filter(both))
}

// Returns the lowest limit with which the feature is available, whatever limit the sale has now.
pub fn lowest_limit(feature: Frozen<Feature>, sale: Sale, sharing: Sharing) -> Percent? {
  proved require sharing.covers(feature.contracts, sale.customer)
  claim (result is not none) == feature.allows(Sale { ..sale, limit: none })
  claim if result is some(lowest) {
    every limit: Percent { feature.allows(Sale { ..sale, limit }) == (limit >= lowest) }
  }

  if judge(feature, Sale { ..sale, limit: none }, sharing).status is not :available { return none }

  var lowest: Percent = 0
  for contract in feature.contracts {
    invariant every limit: Percent {
      if feature.allows(Sale { ..sale, limit }) { limit >= lowest }
    }

    if contract.period.overlaps(sale.period()) {
      shared = sharing.with_holder(contract)
      lowest = max(lowest, sale.lowest_limit(contract, shared, :weekday))
      lowest = max(lowest, sale.lowest_limit(contract, shared, :sunday))
    }
  }

  lowest
}

// The features as they stand for one sale.
pub type Catalog {
  pub readonly sale: Sale,
  pub readonly sharing: Sharing,
  pub readonly listings: List<Listing>,
}
  // No listing is left over from a sale with other terms.
  claim every listing in @listings {
    (listing.status is :available) == listing.feature.allows(@sale)
  }

  // Any listing's page can be built from the copies that it was judged by.
  claim every listing in @listings {
    @sharing.covers(listing.feature.contracts, @sale.customer)
      and @sharing.covers(listing.obstacles, @sale.customer)
  }

// Lists the available features, then those that are soon free by date, and then the blocked ones.
pub fn Catalog.new(features: [Frozen<Feature>], sale: Sale) -> Catalog {
  proved require has_one_paper_per_name(features)
  claim identical(result.sale, sale)
  claim result.listings.size == features.size
  claim is_permutation(
    result.listings,
    features.map(feature => judge(feature, sale, result.sharing)),
  )

  sharing = Sharing.new(features, sale.customer)
  var listings = features.map(feature => judge(feature, sale, sharing))
  listings.sort_by(listing => listing.rank())
  Catalog { sale, sharing, listings }
}

fn Listing.rank(self) -> (Int, Day) {
  (Int(@status), if @status is :soon and @free_from is some(day) { day } else { 0 })
}

// A paper never finds, on any day of its promise, that a rival was offered its feature.
pub proof fn no_rival_runs_it(
  feature: Frozen<Feature>,
  sale: Sale,
  sharing: Sharing,
  day: Day,
  edition: Edition,
) {
  require sharing.covers(feature.contracts, sale.customer)
  claim every contract in feature.contracts {
    if judge(feature, sale, sharing).status is :available
        and contract.holder.name != sale.customer.name
        and contract.period.has(day)
        and sale.period().has(day)
        and contract.promise is some(promise)
        and promise.editions.has(edition)
        and sale.editions.has(edition) {
      not overlap.shares_more_than(
        contract.holder.circulation(edition),
        sale.customer.circulation(edition),
        promise.limit,
      )
    }
  }
}

// A customer never finds, on any day of its promise, that a rival already had the feature.
pub proof fn no_rival_has_it(
  feature: Frozen<Feature>,
  sale: Sale,
  sharing: Sharing,
  day: Day,
  edition: Edition,
) {
  require sharing.covers(feature.contracts, sale.customer)
  claim every contract in feature.contracts {
    if judge(feature, sale, sharing).status is :available
        and contract.holder.name != sale.customer.name
        and contract.period.has(day)
        and sale.period().has(day)
        and sale.limit is some(limit)
        and contract.editions.has(edition)
        and sale.editions.has(edition) {
      not overlap.shares_more_than(
        sale.customer.circulation(edition),
        contract.holder.circulation(edition),
        limit,
      )
    }
  }
}

// Another paper's Sunday promise neither blocks nor delays a weekday sale, wherever it's listed.
pub proof fn sunday_promise_is_harmless(
  before: Frozen<Feature>,
  after: Frozen<Feature>,
  added: Contract,
  at: Size,
  sale: Sale,
  sharing_before: Sharing,
  sharing_after: Sharing,
) {
  require sharing_before.covers(before.contracts, sale.customer)
  require sharing_after.covers(after.contracts, sale.customer)
  require at <= before.contracts.size
  require identical(after.contracts, before.contracts[..at] + [added] + before.contracts[at..])
  require added.holder.name != sale.customer.name
  require added.promise is some(promise) and promise.editions is :sunday
  require sale.editions is :weekday
  require sale.limit is none or added.editions is :sunday

  claim judge(after, sale, sharing_after).free_from == judge(before, sale, sharing_before).free_from
  claim judge(after, sale, sharing_after).status == judge(before, sale, sharing_before).status
}

// If that paper carries the feature on weekdays too, it may be in the way of the sale's promise,
// but no more than it would be without its own.
pub proof fn sunday_promise_adds_nothing(contract: Contract, sale: Sale) {
  require contract.holder.name != sale.customer.name
  require contract.promise is some(promise) and promise.editions is :sunday
  require sale.editions is :weekday

  claim sale.clashes_with(contract) == sale.clashes_with(Contract { ..contract, promise: none })
}

// A salesperson who moves the start to the day that a feature comes free finds it available, and
// doesn't on any day before that.
pub proof fn free_day_is_first_available(
  feature: Frozen<Feature>,
  sale: Sale,
  sharing: Sharing,
  start: Day,
) {
  require sharing.covers(feature.contracts, sale.customer)
  claim if judge(feature, sale, sharing).free_from is some(free) and sale.start <= start <= free {
    (judge(feature, Sale { ..sale, start }, sharing).status is :available) == (start == free)
  }
}

// A salesperson is never refused a feature with no contract to show for it.
pub proof fn refusal_has_a_reason(feature: Frozen<Feature>, sale: Sale, sharing: Sharing) {
  require sharing.covers(feature.contracts, sale.customer)
  claim (judge(feature, sale, sharing).status is :available)
    == judge(feature, sale, sharing).obstacles.is_empty()
}
