// Offices' names: which are allowed, and when two are the same.
import unicode

// Drops the spaces around a name. Names are printed as they are, so it returns none for one that
// shows nothing, or that could disturb a terminal or an SVG file.
pub fn read(text: Str) -> Text? {
  name = unicode.trim(text)
  is_unsafe = name.char_list().any(c => c.is_unsafe_to_print() or c is '\u{fffe}' | '\u{ffff}')
  if is_unsafe or key(name).is_empty() { none } else { name }
}

// Two names are the same if their keys are. Case counts, but invisible characters don't, and nor
// does the way that a space or an accent was typed.
pub fn key(name: Str) -> Text {
  var visible = ""
  for c in name.chars {
    if not unicode.is_default_ignorable(c) { visible.push_char(c) }
  }

  unicode.nfc(unicode.words(visible).join(" "))
}
