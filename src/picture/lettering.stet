// How wide the map's text is, and how it's made to fit. Sizes are in pixels.
import unicode
import ../names { Phrase }

const narrow = ascii_set("abcdefghijklnopqrstuvxyz0123456789 .,:-()/_'")

// The viewer chooses the font, so this is a generous estimate. README.md gives its limit.
pub fn width(text: Str, font_size: Size) -> Int {
  quarters =
    text.char_list().sum(c => if u8.of(Int(c)) is some(b) and narrow.has(b) { 3 } else { 5 })
  (quarters * font_size).ceil_div(4)
}

expect [width("", 14), width("a1 (", 14), width("Wm", 14), width("é…", 22)] == [0, 42, 35, 55]

// If the phrase is wider than the room, the end of its name is replaced by "…". The words around
// the name are always kept.
pub fn fit(phrase: Phrase, font_size: Size, room: Int) -> Text {
  if width(phrase.text(), font_size) <= room { return phrase.text() }

  var kept = ""
  for letter in unicode.graphemes(phrase.name) {
    if width(Phrase { ..phrase, name: "{kept}{letter}…" }.text(), font_size) > room { break }
    kept.add(letter)
  }

  Phrase { ..phrase, name: "{kept}…" }.text()
}

test "a name is shortened only as far as it must be, and keeps a letter with its accent" {
  phrase = Phrase { before: "(", name: "abe\u{301}cd", after: ")" }
  expect fit(phrase, 4, room: 26) == "(abe\u{301}cd)"
  expect fit(phrase, 4, room: 25) == "(abe\u{301}…)"
  expect fit(phrase, 4, room: 24) == "(ab…)"
}
