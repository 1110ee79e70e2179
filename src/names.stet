// Offices' names: which are allowed, when two are the same, and how several are listed.
import unicode

// Drops the spaces around a name. Names are printed as they are, so it returns none for one that
// shows nothing, or that could disturb a terminal or an SVG file.
pub fn read(text: Str) -> Text? {
  name = unicode.trim(text)
  is_unsafe = name.char_list().any(c => c.is_unsafe_to_print() or c is '\u{fffe}' | '\u{ffff}')
  if is_unsafe or key(name).is_empty() { none } else { name }
}

// Two names are the same if their keys are. Case counts, but invisible characters don't, and nor
// does the way that a space or an accent was typed.
pub fn key(name: Str) -> Text {
  var visible = ""
  for c in name.chars {
    if not unicode.is_default_ignorable(c) { visible.push_char(c) }
  }

  unicode.nfc(unicode.words(visible).join(" "))
}

pub fn list(names: [Text]) -> Text { names.map(quoted_if_needed).join("; ") }

// As in CSV, so that a list can be read in only one way.
fn quoted_if_needed(name: Str) -> Text {
  if name.has(';') or name.has('"') { "\"{name.replace("\"", "\"\"")}\"" } else { name }
}
