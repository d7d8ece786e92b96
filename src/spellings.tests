// These tests load two names that are alike.
import ./overlap { Shared }
import ./samples { circulation_header, circulation_mistake, papers_in }

test "names that read differently are never taken for one" {
  other = each("St. Mary's Post-Pinon", "St. Marys Post-Piñon", "St. Mary's PostPiñon")
  expect circulation_mistake("{circulation_header}\n{samples.tricky_name},A,1,1\n{other},A,1,1")
    .contains("\"{other}\" on line 3 may be the same paper")
}

fn two_counties(first: Str, second: Str) -> Text {
  "{circulation_header}\nBugle,\"{first}\",5,0\nStar,\"{second}\",10,0"
}

test "two counties that may be one are refused" {
  (first, second) = each(
    ("St. Louis", "St Louis"),
    ("Doña Ana", "Dona Ana"),
    ("De Kalb", "DeKalb"),
    ("Lake County, IL", "Lake, IL"),
  )
  expect circulation_mistake(two_counties(first, second))
    == "circulation.csv, line 3: \"{first}\" on line 2 and \"{second}\" on line 3 may be the same "
      + "county. Spell them alike, or add the state or the city to tell them apart"
}

test "counties that are plainly two, or plainly one, still load" {
  (first, second, shared) = each(
    ("Baltimore City", "Baltimore County", 0),
    ("Lake, IL", "Lake, IN", 0),
    ("ALDER", "Alder", 5),
  )
  found = papers_in(two_counties(first, second))
  expect Shared.new(found[1], found[0]).weekday == shared
}

test "a word that may be left out still counts inside a longer word, or in the other column" {
  (first, second, is_refused) = each(
    ("Star,LakeCounty", "Bugle,Lake County", true),
    ("TheStar,Lake", "The Star,Pine", true),
    ("Star,Parishville", "Star,Ville", false),
    ("Thebes Star,Lake", "Bes Star,Lake", false),
    ("Lake County Star,Lake", "Lake Star,Lake", false),
    ("Star,The Dalles", "Star,Dalles", false),
    ("St. Louis,Lake", "Star,St Louis", false),
  )
  mistake = circulation_mistake("{circulation_header}\n{first},1,1\n{second},1,1")
  expect if is_refused { mistake.contains("may be the same") } else { mistake == "no mistake" }
}

// The test below types a name of three words in two ways. Each word is one of these.
const name_words: [[Str; 3]] = [
  ["Dona", "Doña", "DON\u{303}A"],
  ["Marys", "Mary's", "Mary´s"],
  ["Lodz", "Łódź", "L.O.D.Z."],
]

const joints: [Str] = [" ", "", "-", ", ", " / ", "\u{a0}", " & "]

type OneOfThree = Int where 0 <= it <= 2
data TypedWord { form: OneOfThree, joint: u8, follows_extra: Bool }
data TypedName { words: [TypedWord; 3], ends_in_extra: Bool, extra: OneOfThree }

fn TypedName.text(self, words: [OneOfThree; 3], extras: [Str; 3]) -> Text {
  var name = ""
  for at, word in @words {
    if word.follows_extra { name.add(" {extras[@extra]} ") }
    name.add("{name_words[words[at]][word.form]}{joints[word.joint % joints.size]}")
  }

  if @ends_in_extra { name.add(" ({extras[@extra]})") }
  names.tidy(name)
}

test "one name never loads as two, however it's spelled, and different words always do" (
  words: [OneOfThree; 3],
  other_words: [OneOfThree; 3]?,
  typed: [TypedName; 2],
  is_paper: Bool,
) {
  extras: [Str; 3] = if is_paper { ["The", "THE", "the,"] } else { ["County", "PARISH", "county,"] }
  first = typed[0].text(words, extras)
  second = typed[1].text(other_words else words, extras)
  rows = [first, first, second].map(name => "\"{name}\"")
  var text: Text = "{circulation_header}\n"
  for at, name in rows {
    text.add(if is_paper { "{name},{at},1,1\n" } else { "{at},{name},1,1\n" })
  }

  is_same_words = (other_words else words) == words
  if is_same_words and names.key(first) != names.key(second) {
    expect circulation_mistake(text)
      .starts_with("circulation.csv, line 4: \"{first}\" on line 2 and \"{second}\" on line 4 ")
  } else {
    found = papers_in(text)
    counties = Set.of(found.flat_map(paper => paper.weekday.by_county.keys()))
    expect (if is_paper { found.size } else { counties.size }) == if is_same_words { 1 } else { 2 }
  }
}
