import ./cells { Style, from_ascii }
import ./helpers { drawn }

test "text wraps at spaces, with a hanging indent" {
  expect drawn(wrap(from_ascii("Blue glass  scarab brooch"), 0, 2, 10))
    == ["Blue glass", "  scarab", "  brooch"]
}

test "a word is split only if no row can hold it" {
  expect drawn(wrap(from_ascii("A Pachycephalosaurus"), 0, 0, 10))
    == ["A", "Pachycepha", "losaurus"]
}

test "bold text stays bold across a break" {
  bold = Style { is_bold: true }
  rows = wrap(from_ascii("A ") + from_ascii("rare print", bold), 0, 0, 8)
  expect rows.map(row => row.text)
    == [from_ascii("A ") + from_ascii("rare", bold), from_ascii("print", bold)]
}

test "double-width text stays wide only while it fits" {
  wide = from_ascii("MUSEUM").map(cell => Cell { ..cell, stretch: 2 })
  expect wrap(wide, 0, 0, 12) == [Row { text: wide }]
  expect wrap(wide, 0, 0, 11) == [Row { text: from_ascii("MUSEUM") }]
}

test "an accent stays with its letter" {
  accent = Cell { glyph: :char('\u{301}'), width: 0 }
  expect drawn(wrap(from_ascii("cafe") + [accent] + from_ascii("s"), 0, 0, 4))
    == ["cafe\u{301}", "s"]
}
