// Lays a receipt's lines out on the new paper.
import ./cells { Cell, columns }
import ./receipt { Line }
import ./rows { PaperWidth, Row, wrap }

const indent_step = 2

// Every amount's digits end in the same column, which leaves room for the longest sign or tax flag.
pub data Page { width: PaperWidth, suffix_columns: Size }

pub fn page_for(lines: [Line], width: PaperWidth) -> Page {
  suffixes = lines.map(line => columns(line.amount.last_items(line.suffix_size)))
  Page { width, suffix_columns: suffixes.max() else 0 }
}

pub fn has_room_for_amount(line: Line, width: PaperWidth) -> Bool {
  columns(cells.condensed(line.amount)) <= width
}

pub fn lay_out(line: Line, page: Page) -> List<Row> {
  indent = if line.is_indented { indent_step } else { 0 }
  if not line.amount.is_empty() { return priced(line, indent, page) }
  text = if line.kind == :rule { shortened_rule(line.text, page.width) } else { line.text }
  if line.is_flush_right and flush_right(text, page.width) is some(row) { return [row] }
  if line.kind is :heading | :rule { return centered(text, page.width) }
  wrap(text, indent, if line.section == :sale { indent_step } else { indent }, page.width)
}

fn priced(line: Line, indent: Int, page: Page) -> List<Row> {
  hanging = indent + indent_step
  if not has_room_for_amount(line, page.width) {
    return wrap(line.text + [cells.space] + line.amount, indent, hanging, page.width)
  }

  needed = indent + columns(line.text) + 1 + columns(line.amount)
  stays_wide = needed <= amount_end(line.amount, line.suffix_size, page)
  text = if stays_wide { line.text } else { cells.condensed(line.text) }
  amount = if stays_wide { line.amount } else { cells.condensed(line.amount) }

  // The description keeps clear of the amounts, unless that would mean splitting a word.
  end = amount_end(amount, line.suffix_size, page)
  clear = end - columns(amount) - 1
  keeps_clear = clear - hanging >= max(widest_word(text), 2)
  wrapped = wrap(text, indent, hanging, if keeps_clear { clear } else { page.width })
  with_amount(wrapped, amount, end)
}

// Returns the column where an amount ends, with its suffix.
fn amount_end(amount: [Cell], suffix_size: Size, page: Page) -> Int {
  aligned = page.width - page.suffix_columns + columns(amount.last_items(suffix_size))
  min(max(aligned, columns(amount)), page.width)
}

fn widest_word(text: [Cell]) -> Int {
  text.split_where(cell => cell.is_space()).map(word => columns(word)).max() else 0
}

// Puts the amount on the first row that has room for it, or else on a row of its own.
fn with_amount(take rows: List<Row>, amount: [Cell], end: Int) -> List<Row> {
  start = end - columns(amount)
  if rows.find_where(row => row.width() < start) is some(at) {
    edit row = rows[at]
    row.gap = start - row.width()
    row.amount = amount
  } else {
    rows.push(Row { gap: start, amount })
  }

  rows
}

fn centered(text: [Cell], width: PaperWidth) -> List<Row> {
  wrap(text, 0, 0, width).map(row => Row { ..row, indent: (width - row.width()) / 2 })
}

// Sets the last field of a line, as in "Cashier: Ann     Till 2", against the right margin.
// Returns none if the line doesn't fit on one row.
fn flush_right(text: [Cell], width: PaperWidth) -> Row? {
  gap = width - columns(text)
  if gap < 0 { return none }
  var at = text.size
  while at > 0 and not (at >= 2 and text[at - 1].is_space() and text[at - 2].is_space()) { at -= 1 }
  Row { text: text[..at] + List.filled(gap, cells.space) + text[at..] }
}

// Takes dashes, or whatever the rule is made of, off both ends until it fits.
fn shortened_rule(rule: [Cell], width: PaperWidth) -> [Cell] {
  dash = rule.first() else return rule
  var start = 0, end = rule.size, excess = columns(rule) - width
  while excess > 0 and end - start > 2 {
    at = if start < rule.size - end { start } else { end - 1 }
    if rule[at].glyph != dash.glyph and not rule[at].is_space() { break }
    excess -= rule[at].columns()
    if at == start { start += 1 } else { end -= 1 }
  }

  cells.trimmed(rule[start..end])
}
