// Reads the syndicate's records from a folder of CSV files.
import io
import unicode
import ./papers { Copies, Paper }
import ./sheet { Sheet }

// Papers by the `unicode.name_key` of their names.
type PaperIndex = Map<Text, Frozen<Paper>>

// The papers are sorted by name.
pub data Syndicate { papers: List<Frozen<Paper>> }

pub fn read_folder(folder: Path) -> Syndicate { parse(io.read_text("{folder}/circulation.csv")) }

pub fn parse(circulation_csv: Str) -> Syndicate {
  Syndicate { papers: in_key_order(read_circulation(circulation_csv)) }
}

fn in_key_order<T: Copy + Owned>(index: Map<Text, T>) -> List<T> {
  index.entry_list().sorted_by(entry => entry.key[..]).map(entry => entry.value)
}

fn read_circulation(text: Str) -> PaperIndex {
  var row = Sheet.open("circulation.csv", text, ["paper", "county", "weekday", "sunday"])
  var index = PaperIndex(), county_spellings = Map<Text, Text>()
  while row.next() {
    name = row.required("paper")
    spelling = row.required("county")
    weekday = read_copies(row, "weekday")
    sunday = read_copies(row, "sunday")

    // Every paper gets a county's first spelling, so that "LAKE" overlaps "Lake".
    county = county_spellings.get_or_insert(unicode.name_key(spelling), spelling)
    edit entry = index.get_or_insert_by(unicode.name_key(name), () => Frozen.of(Paper.new(name)))
    entry.edit_value(paper => {
      paper.weekday.add(county, weekday)
      paper.sunday.add(county, sunday)
    }) catch e {
      fail row.mistake(match e {
        :listed_twice => "{name} already has a row for {county}"
        :too_many_copies => "{name} has too many copies to add up"
      })
    }
  }

  index
}

// Commas have to separate thousands, so that "1,5" isn't taken for 15.
fn read_copies(row: Sheet, column: Str) -> Copies {
  cell = row.cell(column)
  if cell.replace(",", "").to_int() is some(copies) and copies >= 0 {
    if not cell.has(',') or cell == copies.with_commas() { return copies }
  }

  fail row.wrong_cell(column, "a whole number of copies")
}
