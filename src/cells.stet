// Styled text, held as one cell for each character, so that a style moves with its character.
import unicode

pub type Scale = Int where 1 <= it <= 8
pub type GlyphWidth = Int where 0 <= it <= 2

pub data Style {
  is_bold: Bool = false,
  is_inverse: Bool = false,
  underline: u8 = 0,  // its thickness in dots
  height: Scale = 1,
  code_page: u8? = none,      // none until the register chooses one
  character_set: u8? = none,  // the same, for the national variants of ASCII
}

// ASCII and the characters of a code page are bytes. Other UTF-8 characters are Chars.
pub type Glyph = byte(u8) | char(Char)

pub data Cell {
  glyph: Glyph,
  style: Style = Style {},
  width: GlyphWidth = 1,
  stretch: Scale = 1,  // 2 for double-width text
} where is_measured(glyph, width)

// Whether the printer would show this as a character of that width, and not take it for a command.
fn is_measured(glyph: Glyph, width: GlyphWidth) -> Bool {
  match glyph {
    :byte(byte) => byte >= ' ' and width == 1
    :char(char) => char >= ' ' and width == unicode.char_width(char)
  }
}

pub const space = Cell { glyph: :byte(' ') }

pub fn Cell.is_space(self) -> Bool { @glyph == :byte(' ') }

pub fn Cell.columns(self) -> Int { @width * @stretch }

pub fn columns(cells: [Cell]) -> Int { cells.sum(cell => cell.columns()) }

pub fn from_ascii(text: [u8], style: Style = Style {}) -> List<Cell> {
  require text.all(byte => byte >= ' ')

  text.map(byte => Cell { glyph: :byte(byte), style })
}

// What a reader sees: each character but the spaces, in order, with its style.
pub spec fn ink(cells: [Cell]) -> [(Glyph, Style)] {
  cells.flat_map(cell => if cell.glyph == :byte(' ') { [] } else { [(cell.glyph, cell.style)] })
}

pub spec fn has_digit_at(text: [Cell], at: Int) -> Bool {
  0 <= at < text.size and match text[at].glyph {
    :byte(byte) => byte is '0'..='9'
    :char(char) => unicode.digit_value(char) is not none
  }
}

// A line that starts in lower case is likely to carry on the one above. The policy goes by this.
pub fn starts_in_lower_case(text: [Cell]) -> Bool {
  starts_in_ascii_lower_case(text)
    or (text.first()?.glyph is some(:char(char)) and unicode.is_lower(char))
}

// Wrapped names and the layout go by this, so to them "éclair" doesn't carry a line on.
pub fn starts_in_ascii_lower_case(text: [Cell]) -> Bool {
  text.first()?.glyph is some(:byte('a'..='z'))
}

// Returns the same text at its normal width.
pub fn condensed(cells: [Cell]) -> List<Cell> {
  claim ink(result) == ink(cells)
  claim every cell in result { cell.stretch == 1 }

  cells.map(cell => Cell { ..cell, stretch: 1 })
}

pub fn trimmed(cells: [Cell]) -> [Cell] {
  claim ink(result) == ink(cells)

  first = cells.find_where(cell => not cell.is_space()) else return cells[..0]
  var end = cells.size
  while end > first and cells[end - 1].is_space() { end -= 1 }
  cells[first..end]
}

// Shortens each run of spaces to at most `longest`.
pub fn tightened(cells: [Cell], longest: Int) -> List<Cell> {
  claim ink(result) == ink(cells)

  var kept = List<Cell>(), run = 0
  for cell in cells {
    run = if cell.is_space() { run + 1 } else { 0 }
    if not cell.is_space() or run <= longest { kept.push(cell) }
  }

  kept
}

expect tightened(from_ascii("a b    c"), 2) == from_ascii("a b  c")
expect trimmed(from_ascii("  a b ")) == from_ascii("a b")
expect trimmed(from_ascii("  ")).is_empty()
