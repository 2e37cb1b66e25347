// Finds where a name starts, if it wraps onto the line with its amount.
part of receipt

// A name is taken to wrap onto no more lines than this. It keeps a long text quick to read.
pub const max_name_lines = 4

// Only the first item's name has to be told from the header. It mustn't read like a line of the
// header, and either something sets it off from that or the rest of it is indented. The two
// callers have different evidence for those, and each says what it takes.
fn is_first_name(reads_as_header: Bool, is_set_off: Bool, is_rest_indented: Bool) -> Bool {
  not reads_as_header and (is_set_off or is_rest_indented)
}

// An item's description may come on the lines before its amount. If the amount at `at` is such an
// item's, this returns where the description starts.
fn description_start(lines: [Line], at: Size) -> Int? {
  priced = lines[at]
  if priced.amount.is_empty() or priced.kind is not :item | :quantity { return none }
  if at == 0 or lines[at - 1].kind != :text { return none }
  if lines[at - 1].section == :header { return first_description_start(lines, at) }
  if priced.is_indented { start_above_indent(lines, at) } else { none }
}

// Here it's the line just above the amount that mustn't read like the header's, unless it plainly
// runs on. Only a break sets a name off.
fn first_description_start(lines: [Line], at: Size) -> Int? {
  above = lines[at - 1]
  priced = lines[at]
  runs_on = priced.kind == :quantity or priced.starts_in_ascii_lower_case()
  after_break = if above.is_flush_right { none } else { start_after_break(lines, at - 1) }
  is_name = is_first_name(
    reads_as_header: not runs_on and is_of_header(above.text),
    is_set_off: after_break is not none,
    is_rest_indented: priced.is_indented,
  )

  if not is_name { return none }
  if not priced.is_indented { return after_break }
  start_above_indent(lines, at) else if priced.kind == :quantity { at - 1 } else { none }
}

// Returns where a name starts, if the line at `at` is the indented rest of one.
fn start_above_indent(lines: [Line], at: Size) -> Int? {
  for start in reverse 0..at {
    if lines[start].kind != :text { break }
    if not lines[start].is_indented { return start_after_break(lines, start) else start }
  }

  none
}

// Follows a name up from its line at `last`, and returns where it starts if that's below a break.
fn start_after_break(lines: [Line], last: Size) -> Int? {
  for start in reverse max(last + 1 - max_name_lines, 1)..last + 1 {
    above = lines[start - 1]
    if above.kind is :blank | :rule | :titles { return start }
    if above.kind != :text
        or above.is_flush_right
        or not lines[start].starts_in_ascii_lower_case() {
      break
    }
  }

  none
}

// Whether the line at `at` is plainly the rest of a name that starts above it. This is for
// matching the shop's names, which comes before the lines have their kinds.
fn carries_on_name(lines: [Placed], at: Size) -> Bool {
  line = lines[at]
  if line.is_flush_left and not starts_in_ascii_lower_case(line.text) { return false }
  start = lines[..at].find_last_where(above => {
    line.is_flush_left or above.is_flush_left or not above.may_be_in_name()
  }) else return false

  first = lines[start]
  may_start = first.is_flush_left and first.may_be_in_name() and first.may_start_name()
  if not may_start or labels.is_card_slip(first.spelled) { return false }
  lines[..start].any(above => above.amount is not none) or carries_on_first_name(lines, start, at)
}

// Here it's the name's first line that mustn't read like the header's, whatever follows it. Lower
// case sets a name off, as well as a break.
fn carries_on_first_name(lines: [Placed], start: Size, at: Size) -> Bool {
  first = lines[start]
  follows_break = lines.get(start - 1) is some(above)
    and (above.text.is_empty() or above.is_rule() or labels.is_column_titles(above.spelled))
  is_first_name(
    reads_as_header: is_of_header(first.text) or labels.is_column_titles(first.spelled),
    is_set_off: follows_break or starts_in_ascii_lower_case(first.text),
    is_rest_indented: not lines[at].is_flush_left,
  )
}

fn is_of_header(text: [Cell]) -> Bool {
  references.date_in(text) is not none
    or references.number_in(text) is not none
    or labels.is_header_field(spelling.of(text))
}

// Returns the first line that may be part of the last one's name.
fn first_name_line(lines: [Placed]) -> Size {
  var start = lines.size - 1
  while start > 0 and lines.size - start < max_name_lines {
    above = lines[start - 1]
    if above.text.is_empty() or above.amount is not none { break }
    if above.is_rule() or above.is_void_banner() { break }

    // A quantity or a number may be the item's above, unless a banner has come between them.
    is_under_banner = start > 1 and lines[start - 2].is_void_banner()
    if not above.may_start_name() and not is_under_banner { break }
    start -= 1
  }

  start
}

// Puts a discount on one line, if its name is above its quantity and amount.
fn with_discounts_joined(take lines: List<Placed>, margins: Margins) -> List<Placed> {
  var joined = List<Placed>()
  for line in take lines {
    joined.push(line)
    if ends_with_counted_discount(joined, margins) { join_from(edit joined, joined.size - 2) }
  }

  joined
}

// As in "Friends of the Museum" above "3 @ 0.15   -0.45", which isn't a note on the item before.
fn ends_with_counted_discount(lines: [Placed], margins: Margins) -> Bool {
  [.., above, priced] = lines else return false
  priced.quantity is not none
    and priced.is_negative()
    and priced.known_kind != :void
    and first_name_line(lines) < lines.size - 1
    and not above.is_indented_from(margins.left)
}

fn Placed.may_start_name(self) -> Bool {
  @quantity is none and not @is_rule() and not spelling.words(@spelled).is_empty()
}

// Whether this may be one of the lines above an item's amount.
fn Placed.may_be_in_name(self) -> Bool {
  @amount is none
    and @quantity is none
    and @alignment == :left
    and not (@text.is_empty() or @is_rule() or @is_framed() or @is_void_banner())
}
