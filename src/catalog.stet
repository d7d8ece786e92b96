// Divides the features into those that are available, soon to be free, and blocked.
import ./contracts { Contract, Sale }
import ./periods { Day }

// A feature is soon to be free if putting the sale off by this many days or fewer would clear it.
pub const soon_days = 90

pub type Kind = comic | column
pub data Feature { name: Text, kind: Kind, contracts: List<Contract> }

pub spec fn Feature.allows(self, sale: Sale) -> Bool {
  every contract in @contracts { not sale.breaks(contract) }
}

pub table Status | title: Str {
  available      | "Available"
  soon           | "Soon free"
  blocked        | "Blocked"
}

// How a feature stands for one sale.
pub data Listing {
  feature: Frozen<Feature>,
  status: Status,
  free_from: Day?,            // The first day on which the sale could start, if there is one.
  obstacles: List<Contract>,  // The contracts that the sale would break.
}

pub fn judge(feature: Frozen<Feature>, sale: Sale) -> Listing {
  claim identical(result.feature, feature)
  claim (result.status is :available) == feature.allows(sale)
  claim (result.status is :soon) == (result.free_from is some(day) and 1 <= day - sale.start <= 90)
  claim identical(result.obstacles, feature.contracts.filter(contract => sale.breaks(contract)))
  claim if result.free_from is some(day) {
    day >= sale.start and feature.allows(Sale { ..sale, start: day })
  }

  claim every day: Day {
    if day >= sale.start and feature.allows(Sale { ..sale, start: day }) {
      result.free_from is some(first) and first <= day
    }
  }

  contested = feature.contracts.filter(contract => sale.contested_editions(contract) is not none)
  taken = contested.map(contract => contract.period)
  free_from = periods.first_clear_start(taken, sale.term, sale.start)
  status: Status = match free_from {
    some(day) if day == sale.start => :available
    some(day) if day - sale.start <= soon_days => :soon
    else => :blocked
  }

  obstacles = contested.filter(contract => contract.period.overlaps(sale.period()))
  Listing { feature, status, free_from, obstacles }
}
