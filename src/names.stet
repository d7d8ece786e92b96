// When two names are the same. If one county counted as two, an overlap would be hidden.
import text_search
import unicode

// Returns the text as it's shown: with nothing invisible, single spaces between its words and none
// around them.
pub fn tidy(text: Str) -> Text {
  if text.bytes.all(byte => byte is ' '..='~') { return single_spaced(text) }
  single_spaced(unicode.split_where(text, char => is_invisible(char)).join(""))
}

fn single_spaced(text: Str) -> Text { unicode.words(text).join(" ") }

// Pasted text can bring these, and a spreadsheet doesn't show them. U+FFFC is left by a picture.
fn is_invisible(char: Char) -> Bool {
  unicode.is_default_ignorable(char)
    or (unicode.category(char) is :control and not char.is_space())
    or char == '\u{fffc}'
}

// Two names are the same if their keys are.
pub fn key(name: Str) -> Text {
  folded = unicode.name_key(tidy(name))
  if folded.is_ascii() { return folded }

  var plain = ""
  for char in folded.chars { plain.push_char(as_typed(char)) }
  plain
}

pub fn are_same(a: Str, b: Str) -> Bool { key(a) == key(b) }

// Autocorrect and typesetting put these in for a keyboard's apostrophe and hyphen.
fn as_typed(char: Char) -> Char {
  match char {
    '‘' | '’' | 'ʻ' | 'ʼ' => '\''
    '\u{2010}'..='\u{2014}' => '-'
    else => char
  }
}

// Returns the words of the name's key, without the spaces and punctuation between them.
pub fn words(name: Str) -> List<Text> {
  folded = key(name)
  unicode
    .split_where(folded, char => char.is_space() or unicode.is_punctuation_or_symbol(char))
    .filter(word => not word.is_empty())
    .map(word => "{word}")
}

// Two names may be the same if they share a rough key. These leave out punctuation, spaces and
// accents. One keeps `optional_words` too, so that "The Star" matches "TheStar" as well as "Star".
pub fn rough_keys(name: Str, optional_words: [Str]) -> [Text; 2] {
  plain = words(name).map(word => text_search.fold(word))
  [plain.join(""), plain.filter(word => not optional_words.has(word)).join("")]
}
