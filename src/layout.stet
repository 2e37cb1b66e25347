// Lays a receipt's lines out on the new paper.
import ./amounts
import ./cells { Cell, columns, ink }
import ./receipt { Line, line_ink }
import ./rows { PaperWidth, Row, fits, text_ink, wrap }
import ./spelling

const indent_step = 2

// Every amount's digits end in the same column, which leaves room for the longest sign or tax flag.
pub data Page { width: PaperWidth, suffix_columns: Size }

pub fn page_for(lines: [Line], width: PaperWidth) -> Page {
  longest = lines.map(line => columns(suffix(line))).max() else 0
  is_crowded = lines.any(line => {
    narrow_columns(line.amount) - narrow_columns(suffix(line)) + longest > width
  })

  // A double-width suffix gives way if it would push another amount's digits out of line.
  if not is_crowded { return Page { width, suffix_columns: longest } }
  Page { width, suffix_columns: lines.map(line => narrow_columns(suffix(line))).max() else 0 }
}

fn suffix(line: Line) -> [Cell] { line.amount.last_items(line.suffix_size) }

fn narrow_columns(text: [Cell]) -> Int { text.sum(cell => cell.width) }

spec fn is_of_sale(line: Line) -> Bool {
  line.section == :sale or line.kind is not :text | :heading or not line.amount.is_empty()
}

// Rejoins a sentence that the register broke to suit its own paper. Wrapping each piece by itself
// would leave stray words on rows of their own.
pub fn reflowed(lines: [Line], width: PaperWidth) -> List<Line> {
  // No text is lost or moved, and no item, discount or amount is joined to another line.
  claim result.flat_map(line => line_ink(line)) == lines.flat_map(line => line_ink(line))
  claim result.filter(line => is_of_sale(line)) == lines.filter(line => is_of_sale(line))

  var joined = List<Line>()
  for at, line in lines {
    invariant joined.flat_map(each => line_ink(each))
      == lines[..at].flat_map(each => line_ink(each))
    invariant joined.filter(each => is_of_sale(each))
      == lines[..at].filter(each => is_of_sale(each))
    invariant if at > 0 and not is_of_sale(lines[at - 1]) {
      joined.size > 0 and not is_of_sale(joined[joined.size - 1])
    }

    if at > 0 and runs_on(lines[at - 1], line, width) and edit joined.last() is some(sentence) {
      sentence.text += [cells.space] + line.text
    } else {
      joined.push(line)
    }
  }

  joined
}

fn runs_on(above: Line, line: Line, width: PaperWidth) -> Bool {
  is_prose(above)
    and is_prose(line)
    and above.kind == line.kind
    and line.commands.is_empty()
    and not line.starts_row
    and columns(above.text) > width
    and above.text.last()?.glyph is some(:byte('a'..='z' | ','))
    and line.starts_in_ascii_lower_case()
}

fn is_prose(line: Line) -> Bool {
  line.kind is :text | :heading
    and line.section != :sale
    and not line.is_flush_right
    and line.amount.is_empty()
}

pub fn has_room_for_amount(line: Line, width: PaperWidth) -> Bool {
  columns(cells.condensed(line.amount)) <= width
}

// Whether one row has the whole amount, and no other row has any of it.
spec fn shows_once(rows: [Row], amount: [Cell]) -> Bool {
  any at in 0..rows.size {
    ink(rows[at].amount) == ink(amount)
      and every other in 0..rows.size { other == at or rows[other].amount.is_empty() }
  }
}

// Only an amount that's wider than the paper is wrapped, as if it were text.
spec fn keeps_text_and_amount(rows: [Row], line: Line, width: Int) -> Bool {
  if line.amount.sum(cell => cell.width) <= width {
    text_ink(rows) == ink(line.text) and shows_once(rows, line.amount)
  } else {
    text_ink(rows) == ink(line.text) + ink(line.amount)
      and every row in rows { row.amount.is_empty() }
  }
}

// Whether these rows have the line, and nothing else.
pub spec fn shows(rows: [Row], line: Line, width: Int) -> Bool {
  if line.amount.is_empty() {
    (line.kind == :rule or text_ink(rows) == ink(line.text))
      and every row in rows { row.amount.is_empty() }
  } else {
    keeps_text_and_amount(rows, line, width)
  }
}

// As in "Tendered 100.00   Change 6.00".
fn has_earlier_amount(line: Line) -> Bool {
  text = spelling.of(line.text)

  // In "30 €   35 €", the first sign has been read with the last amount.
  has_lost_sign =
    text is [.., '0'..='9'] and not line.has_gap and spelling.of(line.amount).starts_with("$ ")
  has_lost_sign or amounts.has_definite_amount(text)
}

spec fn ends_with_amount(rows: [Row]) -> Bool {
  every at in 0..rows.size - 1 { rows[at].amount.is_empty() }
}

pub fn lay_out(line: Line, page: Page) -> List<Row> {
  claim every row in result { fits(row, page.width) }
  claim shows(result, line, page.width)

  // If an earlier amount is found in the text, nothing comes below the line's last.
  claim if has_earlier_amount(line) { ends_with_amount(result) }

  indent = if line.is_indented { indent_step } else { 0 }
  if not line.amount.is_empty() { return priced(line, indent, page) }
  text = if line.kind == :rule { shortened_rule(line.text, page.width) } else { line.text }
  if line.is_flush_right and flush_right(text, page.width) is some(row) { return [row] }
  if line.kind is :heading | :rule { return centered(text, page.width) }
  wrap(text, indent, if line.section == :sale { indent_step } else { indent }, page.width)
}

fn priced(line: Line, indent: Int, page: Page) -> List<Row> {
  require 0 <= indent <= indent_step
  claim every row in result { fits(row, page.width) }
  claim keeps_text_and_amount(result, line, page.width)
  claim if has_earlier_amount(line) { ends_with_amount(result) }

  hanging = indent + indent_step
  if not has_room_for_amount(line, page.width) {
    return wrap(line.text + [cells.space] + line.amount, indent, hanging, page.width)
  }

  needed = indent + columns(line.text) + 1 + columns(line.amount)
  stays_wide = needed <= amount_end(line.amount, line.suffix_size, page)
    and columns(suffix(line)) <= page.suffix_columns
  text = if stays_wide { line.text } else { cells.condensed(line.text) }
  amount = if stays_wide { line.amount } else { cells.condensed(line.amount) }

  // The description keeps clear of the amounts, unless that would mean splitting a word.
  end = amount_end(amount, line.suffix_size, page)
  clear = end - columns(amount) - 1
  keeps_clear = clear - hanging >= max(widest_word(text), 2)
  wrapped = wrap(text, indent, hanging, if keeps_clear { clear } else { page.width })
  highest = if wrapped.size > 1 and has_earlier_amount(line) { wrapped.size - 1 } else { 0 }
  with_amount(wrapped, highest, amount, end)
}

// Returns the column where an amount ends, with its suffix.
fn amount_end(amount: [Cell], suffix_size: Size, page: Page) -> Int {
  aligned = page.width - page.suffix_columns + columns(amount.last_items(suffix_size))
  min(max(aligned, columns(amount)), page.width)
}

fn widest_word(text: [Cell]) -> Int {
  text.split_where(cell => cell.is_space()).map(word => columns(word)).max() else 0
}

// Puts the amount on the first row from `highest` down that has room, or else on a row of its own.
fn with_amount(take rows: List<Row>, highest: Size, amount: [Cell], end: Int) -> List<Row> {
  start = end - columns(amount)
  if rows[highest..].find_where(row => row.width() < start) is some(at) {
    edit row = rows[highest + at]
    row.gap = start - row.width()
    row.amount = amount
  } else {
    rows.push(Row { gap: start, amount })
  }

  rows
}

fn centered(text: [Cell], width: PaperWidth) -> List<Row> {
  claim every row in result { fits(row, width) and row.amount.is_empty() }
  claim text_ink(result) == ink(text)

  wrap(text, 0, 0, width).map(row => Row { ..row, indent: (width - row.width()) / 2 })
}

// Sets the last field of a line, as in "Cashier: Ann     Till 2", against the right margin.
// Returns none if the line doesn't fit on one row.
fn flush_right(text: [Cell], width: PaperWidth) -> Row? {
  claim if result is some(row) {
    fits(row, width) and row.amount.is_empty() and ink(row.text) == ink(text)
  }

  gap = width - columns(text)
  if gap < 0 { return none }
  var at = text.size
  while at > 0 and not (at >= 2 and text[at - 1].is_space() and text[at - 2].is_space()) { at -= 1 }
  Row { text: text[..at] + List.filled(gap, cells.space) + text[at..] }
}

// Takes dashes, or whatever the rule is made of, off both ends until it fits.
fn shortened_rule(rule: [Cell], width: PaperWidth) -> [Cell] {
  dash = rule.first() else return rule
  var start = 0, end = rule.size, excess = columns(rule) - width
  while excess > 0 and end - start > 2 {
    at = if start < rule.size - end { start } else { end - 1 }
    if rule[at].glyph != dash.glyph and not rule[at].is_space() { break }
    excess -= rule[at].columns()
    if at == start { start += 1 } else { end -= 1 }
  }

  cells.trimmed(rule[start..end])
}
