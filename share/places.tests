// The claims about a use take `place_key`'s word for which places are the same, so only these tests
// would notice a slip in it.

fn is_same(place: Str, other: Str) -> Bool { place_key(place) == place_key(other) }

test "every letter is the same in either case, and however its accents are stored" {
  set_time_limit(2m)
  for code in 0..0x20000 {
    c = Char.of(code) else continue
    letter: Text = "{c}"
    for other in [unicode.upper(letter), unicode.lower(letter), unicode.nfd(letter)] {
      if other != letter { expect is_same("a{letter}b", "A{other}B") }
    }
  }
}

fn chars_with(property: Str) -> List<Char> {
  var found = List<Char>()
  for range in (unicode.property_ranges(property) else panic("no such property")).chunks(2) {
    for code in range[0]..=range[1] { found.push(Char.of(code) else never) }
  }

  found
}

test "every space is a space, and nothing invisible counts" {
  set_time_limit(2m)
  spaces = chars_with("White_Space") + ['\u{2800}']
  for c in spaces { expect is_same("{c}Home{c}{c}page {c}", "Home page") }
  for c in chars_with("Default_Ignorable_Code_Point") + chars_with("Cc") {
    if not spaces.has(c) {
      expect is_same("{c} Cafe{c}\u{301} {c} me{c}nu{c}", "Café menu")
    }
  }
}

// Each row has ways to type one piece of a place, and no two rows have the same piece.
const pieces: [[Str]] = [
  ["e", "E"],
  ["é", "É", "e\u{301}", "E\u{ad}\u{301}"],
  ["ệ", "Ệ", "e\u{323}\u{302}", "E\u{302}\u{323}"],
  ["ss", "SS", "ß", "ẞ"],
  ["i", "I", "ı", "İ"],
  ["σ", "ς", "Σ"],
  ["각", "\u{1100}\u{1161}\u{11a8}"],
  ["a b", "A  B", "a\u{205f}b", "a\t\u{200b} b"],
  ["ab"],
  ["a-b"],
  ["2"],
  ["²"],
]

fn spell(rows: [u8], ways: [u8]) -> Text {
  var place = ""
  for i, row in rows {
    (piece, way) = (pieces[row % pieces.size], Int(ways.get(i) else 0))
    place += piece[way % piece.size] + ["", "", "\u{200e}", "\u{feff}"][way / 64]
  }

  place
}

test "two places are the same just if they're made of the same pieces" (
  start: List<u8>,
  end: List<u8>,
  ways: List<u8>,
  other_ways: List<u8>,
  one: u8,
  other: u8,
) {
  place = spell(start + [one] + end, ways)
  expect is_same(place, spell(start + [one] + end, other_ways))
  expect is_same(place, spell(start + [other] + end, other_ways))
    == (one % pieces.size == other % pieces.size)
}
