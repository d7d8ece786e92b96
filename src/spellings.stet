// Refuses two names that are so alike that the files can't tell whether they're one or two.
import ./names
import ./sheet { Sheet }

// The columns of circulation.csv that hold names, and the words that people leave out of those.
pub table Column | optional_words: [Str] {
  paper          | ["the"]
  county         | ["county", "parish"]
}

data FirstUse { spelling: Text, line: Int }

// The names that one column has had so far, by their rough keys.
pub type Spellings { column: Column, seen: Map<Text, FirstUse> }

pub fn Spellings.new(column: Column) -> Spellings { Spellings { column, seen: Map() } }

// Call this only for a name whose `names.key` is new to the column.
pub fn Spellings.add(edit self, name: Str, row: Sheet) {
  keys = names.rough_keys(name, @column.optional_words)
  for key in keys {
    earlier = @seen.get(key) else continue
    fail row.mistake(
      "\"{earlier.spelling}\" on line {earlier.line} and \"{name}\" on line {row.line()} may be the "
        + "same {@column.name}. Spell them alike, or add the state or the city to tell them apart"
    )
  }

  for key in keys { @seen[key] = FirstUse { spelling: name, line: row.line() } }
}
