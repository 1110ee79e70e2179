// Offices' names: which are allowed, when two are the same, and how several are listed.
import unicode

// Drops the spaces around a name. It returns none if what's left isn't fit.
pub fn read(text: Str) -> Text? {
  name = unicode.trim(text)
  if is_fit(name) { name } else { none }
}

// Names are printed as they are, so one mustn't show nothing, or disturb a terminal or an SVG file.
pub fn is_fit(name: Str) -> Bool {
  is_unsafe = name.char_list().any(c => c.is_unsafe_to_print() or c is '\u{fffe}' | '\u{ffff}')

  // A key is slow to work out, and most names have a plain letter.
  is_visible = name.bytes.any(byte => byte.is_letter()) or not key(name).is_empty()
  is_visible and not is_unsafe
}

pub const unfit_message = "the name is blank or has a control character"

// Two names are the same if their keys are. Case counts, but invisible characters don't, and nor
// does the way that a space or an accent was typed.
pub fn key(name: Str) -> Text {
  var visible = ""
  for c in name.chars {
    if not unicode.is_default_ignorable(c) { visible.push_char(c) }
  }

  unicode.nfc(unicode.words(visible).join(" "))
}

// Words about a name, which is kept apart so that the map can shorten it.
pub data Phrase { before: Text = "", name: Text = "", after: Text = "" }

pub Phrase is Shown {
  fn text(self) -> Text { "{@before}{@name}{@after}" }
}

pub fn list(names: [Text]) -> Text { names.map(quoted_if_needed).join("; ") }

// As in CSV, so that a list can be read in only one way.
fn quoted_if_needed(name: Str) -> Text {
  if name.has(';') or name.has('"') { "\"{name.replace("\"", "\"\"")}\"" } else { name }
}
