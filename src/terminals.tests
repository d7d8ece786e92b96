// The keys that tests type, and the forms in which they read a screen.

pub const escape = "\x1b"
pub const down = "\x1b[B"
pub const page_down = "\x1b[6~"
pub const end_key = "\x1b[F"
pub const backspace = "\x7f"
pub const ctrl_c = "\x03"
pub const ctrl_u = "\x15"  // This clears a prompt.

// Drops the sides of the panels, the scroll bar, and the spaces that line things up.
pub fn squeezed(screen: Str) -> Text {
  screen.replace("│", " ").replace("┃", " ").lines().map(line => single_spaced(line)).join("\n")
}

// Drops the line breaks too, for a sentence that may have wrapped.
pub fn unwrapped(screen: Str) -> Text { single_spaced(squeezed(screen)) }

fn single_spaced(text: Str) -> Text { text.words().list().join(" ") }
