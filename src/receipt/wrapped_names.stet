// Finds where a name starts, if it wraps onto the line with its amount.
part of receipt

// A name is taken to wrap onto no more lines than this. It keeps a long text quick to read.
pub const max_name_lines = 4

// An item's description may come on the lines before its amount. If the amount at `at` is such an
// item's, this returns where the description starts.
fn description_start(lines: [Line], at: Size) -> Int? {
  priced = lines[at]
  if priced.amount.is_empty() or priced.kind is not :item | :quantity { return none }
  if at == 0 or lines[at - 1].kind != :text { return none }

  is_first = lines[at - 1].section == :header
  may_follow_header = is_first and priced.kind == :item and not priced.starts_in_lower_case()
  if may_follow_header and is_of_header(lines[at - 1].text) { return none }

  // Only the first item needs to be told from the header, and it takes a break to do that.
  if not priced.is_indented {
    if not is_first or lines[at - 1].is_flush_right { return none }
    return start_after_break(lines, at - 1)
  }

  for start in reverse 0..at {
    if lines[start].kind != :text { break }
    if not lines[start].is_indented { return start_after_break(lines, start) else start }
  }

  if priced.kind == :quantity and is_first { at - 1 } else { none }
}

// Follows a name up from its line at `last`, and returns where it starts if that's below a break.
fn start_after_break(lines: [Line], last: Size) -> Int? {
  for start in reverse max(last + 1 - max_name_lines, 1)..last + 1 {
    above = lines[start - 1]
    if above.kind is :blank | :rule | :titles { return start }
    if above.kind != :text or above.is_flush_right or not lines[start].starts_in_lower_case() {
      break
    }
  }

  none
}

// Whether the line at `at` is plainly the rest of a name that starts above it.
fn carries_on_name(lines: [Placed], at: Size) -> Bool {
  line = lines[at]
  if line.is_flush_left and not starts_in_lower_case(line.text) { return false }
  start = lines[..at].find_last_where(above => {
    line.is_flush_left or above.is_flush_left or not above.may_be_in_name()
  }) else return false

  first = lines[start]
  may_start = first.is_flush_left and first.may_be_in_name() and first.may_start_name()
  if not may_start or labels.is_card_slip(first.spelled) { return false }

  // The first item's name has to be told from the header, as in description_start.
  if lines[..start].any(above => above.amount is not none) { return true }
  follows_break = lines.get(start - 1) is some(above)
    and (above.text.is_empty() or above.is_rule() or labels.is_column_titles(above.spelled))
  not is_of_header(first.text)
    and not labels.is_column_titles(first.spelled)
    and (follows_break or not line.is_flush_left or starts_in_lower_case(first.text))
}

fn is_of_header(text: [Cell]) -> Bool {
  references.date_in(text) is not none
    or references.number_in(text) is not none
    or labels.is_header_field(spelling.of(text))
}

// Returns the first line that may be part of the last one's name.
fn first_name_line(lines: [Placed]) -> Size {
  var start = lines.size - 1
  while start > 0 and lines.size - start < max_name_lines {
    above = lines[start - 1]
    if above.text.is_empty() or above.amount is not none { break }
    if above.is_rule() or above.is_void_banner() { break }

    // A quantity or a number may be the item's above, unless a banner has come between them.
    is_under_banner = start > 1 and lines[start - 2].is_void_banner()
    if not above.may_start_name() and not is_under_banner { break }
    start -= 1
  }

  start
}

// Puts a discount on one line, if its name is above its quantity and amount.
fn with_discounts_joined(take lines: List<Placed>, margins: Margins) -> List<Placed> {
  var joined = List<Placed>()
  for line in take lines {
    joined.push(line)
    if ends_with_counted_discount(joined, margins) { join_from(edit joined, joined.size - 2) }
  }

  joined
}

// As in "Friends of the Museum" above "3 @ 0.15   -0.45", which isn't a note on the item before.
fn ends_with_counted_discount(lines: [Placed], margins: Margins) -> Bool {
  [.., above, priced] = lines else return false
  priced.quantity is not none
    and priced.is_negative()
    and priced.known_kind != :void
    and first_name_line(lines) < lines.size - 1
    and not above.is_indented_from(margins.left)
}

fn Placed.may_start_name(self) -> Bool {
  @quantity is none and not @is_rule() and not spelling.words(@spelled).is_empty()
}

// Whether this may be one of the lines above an item's amount.
fn Placed.may_be_in_name(self) -> Bool {
  @amount is none
    and @quantity is none
    and @alignment == :left
    and not (@text.is_empty() or @is_rule() or @is_framed() or @is_void_banner())
}
