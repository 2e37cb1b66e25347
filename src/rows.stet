// The rows of the new paper, and how text is wrapped onto them.
import ./cells { Cell, Glyph, Style, columns, ink }

pub type PaperWidth = Int where 8 <= it <= 1000

// From left to right, a row has `indent` spaces, its text, `gap` spaces and its amount.
pub data Row { indent: Int = 0, text: List<Cell> = [], gap: Int = 0, amount: List<Cell> = [] }

pub fn Row.width(self) -> Int { @indent + columns(@text) + @gap + columns(@amount) }

pub spec fn fits(row: Row, width: Int) -> Bool {
  row.indent >= 0
    and row.gap >= 0
    and row.indent
        + row.text.sum(cell => cell.width * cell.stretch)
        + row.gap
        + row.amount.sum(cell => cell.width * cell.stretch)
      <= width
}

pub spec fn text_ink(rows: [Row]) -> [(Glyph, Style)] { rows.flat_map(row => ink(row.text)) }

// Returns how many cells from the start of `text` fit in `room` columns.
fn fitting_count(text: [Cell], room: Int) -> Int {
  var used = 0
  for at, cell in text {
    if cell.columns() > room - used { return at }
    used += cell.columns()
  }

  text.size
}

// Returns how many cells go on the next row. A word is only split if it fills a row by itself.
fn row_size(text: [Cell], room: Int) -> Int {
  require room >= 0
  claim 0 <= result <= text.size and columns(text[..result]) <= room

  count = fitting_count(text, room)
  if count == text.size { return count }
  for end in reverse 1..count + 1 {
    if text[end].is_space() and not text[end - 1].is_space() { return end }
  }

  count
}

// Wraps text between an indent and the column `right`. Rows after the first are indented by
// `hanging`. Double-width text that doesn't fit on one row goes back to its normal width.
pub fn wrap(text: [Cell], indent: Int, hanging: Int, right: Int) -> List<Row> {
  // The widest character takes two columns.
  require 0 <= indent <= hanging, 2 <= right, hanging <= right - 2
  claim every row in result { fits(row, right) and row.amount.is_empty() }
  claim text_ink(result) == ink(text)

  if columns(text) <= right - indent { return [Row { indent, text }] }
  narrow = cells.condensed(text)
  var rows = List<Row>(), at = 0
  while at < narrow.size {
    invariant 0 <= at <= narrow.size and text_ink(rows) == ink(narrow[..at])
    invariant every row in rows { fits(row, right) and row.amount.is_empty() }

    if narrow[at].is_space() {
      at += 1
      continue
    }

    left = if rows.is_empty() { indent } else { hanging }
    end = at + row_size(narrow[at..], right - left)
    rows.push(Row { indent: left, text: narrow[at..end] })
    at = end
  }

  rows
}
