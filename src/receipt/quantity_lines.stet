// Works out which item each quantity belongs to, and puts it below that item.
part of receipt

// Whether these are the same lines, and all but the bare quantities are in the same order.
spec fn moves_only_quantities(before: [Placed], after: [Placed]) -> Bool {
  is_permutation(before, after)
    and before.filter(line => line.quantity is none or line.amount is not none)
      == after.filter(line => line.quantity is none or line.amount is not none)
}

// Some registers print a quantity above its item. Once it's indented, it would seem to belong to
// the item before, so it's moved down. The arithmetic tells which kind of register this is.
fn put_quantities_below_items(edit lines: [Placed]) {
  claim moves_only_quantities(old lines, lines)

  // Whole counts can show it by themselves, since weights and offers may still be printed below.
  var votes = 0, counts_votes = 0
  for at in 0..lines.size {
    if not lines[at].is_bare_quantity() { continue }
    vote = vote_to_move(lines, at)
    votes += vote
    if lines[at].quantity?.cost is some(:counted(_)) { counts_votes += vote }
  }

  if votes <= 0 and counts_votes <= 0 { return }
  for at in reverse 0..lines.size {
    item = item_below(lines, at) else continue
    follows_others = match lines[at].quantity?.cost {
      none => true
      some(:counted(_)) => false
      // An offer may have been taken twice, and a weight may have a tare.
      some(:offered(_) | :measured(_, _)) => counts_votes > 0 and not suits_item_above(lines, at)
    }

    if follows_others or multiplies_out(lines, at, item) { move_down(edit lines, at, item) }
  }
}

// Returns 1 if the quantity at `at` suits only the item below it, and -1 if only the one above.
fn vote_to_move(lines: [Placed], at: Size) -> Int {
  suits_below = item_below(lines, at) is some(item)
    and multiplies_out(lines, at, item)
    and not labels.is_summary(lines[item].label())
  (if suits_below { 1 } else { 0 }) - (if suits_item_above(lines, at) { 1 } else { 0 })
}

// Whether the line at `at` is a quantity that multiplies out to the amount at `item`.
fn multiplies_out(lines: [Placed], at: Size, item: Int) -> Bool {
  quantity = lines[at].quantity else return false
  other = lines.get(item) else return false
  lines[at].amount is none and not other.is_negative() and quantity.comes_to(other.cents())
}

// The same for the item above it, whose notes and discounts may come between them. So may its
// count, if this is an offer.
fn suits_item_above(lines: [Placed], at: Size) -> Bool {
  for above in reverse 0..at {
    if multiplies_out(lines, at, above) { return true }
    line = lines[above]
    may_pass = line.quantity is none or (lines[at].is_offer() and not line.is_offer())
    if line.is_item_or_total() or not may_pass { break }
  }

  false
}

// If the line at `at` is a bare quantity, this returns the next line with an amount. Only the start
// of that item's name may come between them.
fn item_below(lines: [Placed], at: Size) -> Size? {
  if not lines[at].is_bare_quantity() { return none }
  for below in at + 1..min(at + 1 + max_name_lines, lines.size) {
    if lines[below].amount is not none { return below }
    if not lines[below].may_start_name() { break }
  }

  none
}

fn move_down(edit lines: [Placed], from: Size, to: Size) {
  proved require from <= to < lines.size and lines[from].is_bare_quantity()
  claim moves_only_quantities(old lines, lines)

  for at in from..to {
    invariant moves_only_quantities(old lines, lines) and lines[at] == (old lines)[from]

    spec before = lines
    lines.swap(at, at + 1)
    prove before == before[..at] + [before[at], before[at + 1]] + before[at + 2..]
    prove lines == before[..at] + [before[at + 1], before[at]] + before[at + 2..]
    prove moves_only_quantities(before, lines)
  }
}

// Marks each line such as "4.50 x 2" that comes to the amount of the item above it. This follows
// put_quantities_below_items, since such a line is never the next item's.
fn with_doubtful_quantities(take lines: List<Placed>) -> List<Placed> {
  claim result.size == (old lines).size
    and every at, line in result { line.text == (old lines)[at].text }

  // Every other line keeps its amount.
  claim every at, line in old lines {
    result[at] == line or quantities.parse_doubtful(line.spelled) is not none
  }

  var uncounted: Size? = none  // the item above, until a quantity follows it
  for at in 0..lines.size {
    if uncounted is some(item) and lines[at].doubtful_quantity_of(lines[item]) is some(quantity) {
      lines[at].quantity = quantity
      lines[at].amount = none
    }

    if lines[at].quantity is not none {
      uncounted = none
    } else if lines[at].is_item_or_total() {
      uncounted = at
    }
  }

  lines
}

fn Placed.doubtful_quantity_of(self, item: Placed) -> Quantity? {
  quantity = try quantities.parse_doubtful(@spelled)
  if not quantity.comes_to(item.cents()) { return none }
  is_counted = quantities.find(item.printed_label()).1 is not none
  if is_counted or labels.is_summary(item.label()) { none } else { quantity }
}

fn Placed.is_bare_quantity(self) -> Bool { @quantity is not none and @amount is none }

fn Placed.is_offer(self) -> Bool { @quantity?.cost is some(:offered(_)) }
