fn with_x_and_y(text: Str) -> Text { with_row(text, Map.of_pairs([("a", "x"), ("b", "y")])) }

test "a new row follows the file's columns, however they're typed, and leaves the others blank" {
  expect with_x_and_y("\u{feff} B ,note,,A\n") == "\u{feff} B ,note,,A\ny,,,x\n"
}

test "a new row is a line of its own, and ends as the first line does" {
  (text, added) = each(
    ("a,b", "\nx,y\n"),
    ("a,b\n1,2\n", "x,y\n"),
    ("a,b\n1,2\n\n,\n", "x,y\n"),
    ("a,b\r\n1,2\r\n", "x,y\r\n"),
    ("a,b\r\n1,", "\r\nx,y\r\n"),
    ("a,b\r\n1,\"2\n3\"", "\r\nx,y\r\n"),
    ("a,b,\"my \"\"own\"\"\nnotes\"\r\n", "x,y,\r\n"),
  )
  expect with_x_and_y(text) == text + added
}
