// Finds a receipt's payments and what's printed under them, since a gift copy has to come out the
// same however the sale was paid for.
part of receipt

// Puts each payment whose name wraps on one line, and marks it.
fn with_payments_joined(take lines: List<Placed>) -> List<Placed> {
  var joined = List<Placed>()
  for line in take lines {
    joined.push(line)
    start = payment_start(joined) else continue
    join_from(edit joined, start)
    joined[start].known_kind = :payment
  }

  joined
}

// If the last line has the amount of a payment that's named above it, this returns where.
fn payment_start(lines: [Placed]) -> Size? {
  last = lines.size - 1
  if lines[last].amount is none or lines[last].known_kind is not none { return none }
  for start in reverse max(lines.size - max_name_lines, 0)..last {
    above = lines[start]
    below = lines[start + 1]
    if above.amount is not none or above.text.is_empty() or below.quantity is not none { break }
    if labels.splits_payment(above.label(), below.label()) { return start }
    if not labels.is_payment_detail(below.label()) { break }
    if labels.is_payment(above.label()) { return start }
  }

  none
}

// Marks each payment, and leaves out the quantity and the indented lines under it.
fn with_bare_payments(lines: [Placed], margins: Margins) -> List<Placed> {
  var walk = Walk.for_gift(lines, margins), kept = List<Placed>()
  for at, line in lines {
    match take walk.pass(lines, at) {
      :payment(marked) => kept.push(marked)
      :under_payment(edge) => {
        is_of_goods = walk.is_under_goods and line.may_follow_goods()
        if line.stands_apart(edge, margins) or line.known_kind == :void or is_of_goods {
          kept.push(line)
        }
      }
      :other => kept.push(line)
    }
  }

  kept
}

// A quantity, a discount or more of the shop's goods, none of which shows a payment's details.
fn Placed.may_follow_goods(self) -> Bool {
  @quantity is not none or @is_negative() or @has_discount_words() or @is_named_goods()
}

// Does the same for a payment's line that has no amount, such as a card's number. A line with an
// amount is never left out for being under one.
fn with_bare_slips(take lines: List<Placed>, margins: Margins) -> List<Placed> {
  var kept = List<Placed>(), slip_left: Int? = none
  for line in take lines {
    is_plain_text = line.amount is none and line.known_kind is none
    if is_plain_text and slip_left is some(left) and line.hangs_from(left) {
      if line.stands_apart(left, margins) { kept.push(line) }
    } else if is_plain_text and line.opens_slip(margins) {
      slip_left = line.left
      kept.push(Placed { ..line, known_kind: :payment })
    } else {
      slip_left = none
      kept.push(line)
    }
  }

  kept
}

// The lines with no amount under a payment may be a cardholder's name, so they're marked as the
// payment's. They only start the next item's name if its own line plainly carries one on.
fn with_details_marked(take lines: List<Line>) -> List<Line> {
  var run_start: Size? = none
  for at in 0..lines.size {
    if (not lines[at].amount.is_empty() or lines[at].is_named_goods())
        and run_start.take() is some(start)
        and lines[at].may_start_item() {
      for edit line in lines[start..at] {
        if line.section == :sale { line.kind = :payment }
      }
    }

    if run_start is none and lines[at].may_have_details() { run_start = at + 1 }
  }

  lines
}

fn Line.may_start_item(self) -> Bool {
  if @is_named_goods() { return true }
  @kind == :item and not @is_indented and not @starts_in_ascii_lower_case()
}

// A header's line such as "VISA accepted" pays for nothing.
fn Line.may_have_details(self) -> Bool {
  (@kind == :payment or @named?.may_be_payment == true or (@kind == :void and @names_payment()))
    and not (@section == :header and @amount.is_empty())
}

// An indented line with no number, such as "Voucher inside", may only be a note on an item.
fn Placed.opens_slip(self, margins: Margins) -> Bool {
  may_be_note = @hangs_from(margins.left)
    and not spelling.has_digit(@spelled)
    and not labels.hints_at_summary(@label())
  labels.is_card_slip(@label()) or (labels.is_payment(@label()) and not may_be_note)
}

// Returns the line at `at`, marked, if it's a payment or the void of one.
fn payment_at(lines: [Placed], at: Size, items_left: Int, is_past_items: Bool) -> Placed? {
  label = lines[at].label()
  is_known = lines[at].known_kind == :payment
    or (lines[at].is_priced(_ => labels.hints_at_payment(label))
      and (is_past_items or labels.is_summary(label)))
  if not (is_known or labels.is_payment(label)) or lines[at].is_final_total() { return none }

  var payment = Placed { ..lines[at], known_kind: lines[at].known_kind else :payment }
  if payment.amount is none and not (payment.left <= items_left and has_amount(lines, at)) {
    payment.join(try wrapped_amount(lines, at, items_left))
  }

  payment
}

// Among the items, a payment's amount needn't stand in the column of the others.
fn has_amount(lines: [Placed], at: Size) -> Bool {
  amounts.find(lines[at].spelled) is not none and lines[..at].any(line => line.amount is not none)
}

// Like an item, a payment may have its amount on an indented line below its name.
fn wrapped_amount(lines: [Placed], at: Size, items_left: Int) -> read Placed? {
  left = lines[at].left
  below = try lines[at + 1..].first_where(line => {
    line.amount is not none or not line.hangs_from(left)
  })

  is_other = below.known_kind == :void or labels.may_be_final_total(below.label())
  if below.hangs_from(left) and below.is_inset(items_left) and not is_other { below } else { none }
}

// A line such as the receipt's number isn't a payment's, though it's further right than one.
fn Placed.stands_apart(self, left: Int, margins: Margins) -> Bool {
  @amount is none and (@is_far_from(left) or @is_centered(margins, :footer))
}
