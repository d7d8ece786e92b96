// Newspapers, and the copies that they sell in each county.

pub type Copies = Int where it >= 0

pub table Edition | title: Str {
  weekday         | "weekday"
  sunday          | "Sunday"
}

// The editions that a sale, a contract or a promise covers.
pub table Editions | title: Str {
  both             | "weekday and Sunday"
  weekday          | "weekday"
  sunday           | "Sunday"
}

pub fn Editions.has(self, edition: Edition) -> Bool {
  claim result == not ((self, edition) is (:weekday, :sunday) | (:sunday, :weekday))

  match self {
    :both => true
    :weekday => edition is :weekday
    :sunday => edition is :sunday
  }
}

pub type CountyError = listed_twice | too_many_copies

// The copies that one edition of a paper sells.
pub type Circulation { pub readonly by_county: Map<Text, Copies>, pub readonly total: Copies }
  claim @total == @by_county.values().sum()

pub fn Circulation.new() -> Circulation { Circulation { by_county: Map(), total: 0 } }

pub fn Circulation.add(edit self, county: Str, copies: Copies) {
  claim if succeeds { @by_county.size == (old self).by_county.size + 1 }
  claim if succeeds { @by_county.get(county) == copies }
  claim every other: Text {
    other == county or @by_county.get(other) == (old self).by_county.get(other)
  }

  if @by_county.has(county) { fail CountyError.listed_twice }
  total = @total.checked_add(copies) else fail CountyError.too_many_copies
  @by_county[county] = copies
  @total = total
}

pub fn Circulation.copies_in(self, county: Str) -> Copies { @by_county.get(county) else 0 }

// A paper is identified by its name.
pub data Paper { name: Text, weekday: Circulation, sunday: Circulation }

pub fn Paper.new(name: Str) -> Paper {
  Paper { name, weekday: Circulation.new(), sunday: Circulation.new() }
}

pub fn Paper.circulation(self, edition: Edition) -> read Circulation {
  claim identical(result, if edition is :sunday { @sunday } else { @weekday })

  match edition {
    :weekday => @weekday
    :sunday => @sunday
  }
}

// Returns the editions in which the paper sells any copies.
pub fn Paper.editions(self) -> Editions? {
  claim every edition: Edition {
    (result is some(printed) and printed.has(edition)) == (@circulation(edition).total > 0)
  }

  match (@weekday.total > 0, @sunday.total > 0) {
    (true, true) => :both
    (true, false) => :weekday
    (false, true) => :sunday
    (false, false) => none
  }
}

pub fn Paper.prints(self, editions: Editions) -> Bool {
  claim result == every edition: Edition {
    if editions.has(edition) { @circulation(edition).total > 0 }
  }

  @editions() == :both or @editions() == editions
}
