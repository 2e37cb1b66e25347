// Walks down a sale, to say where each line stands: under a payment, past the items or past the
// total. This comes before the lines have their kinds and sections.
part of receipt

// The two walks differ only in how they start, and where a function here tests the purpose.
// walk.tests has a sale for each difference.
type Purpose =
  | names  // to see where the shop's goods may stand
  | gift   // to leave what's under a payment off the gift copy

// What's known about the next line.
data Walk {
  purpose: Purpose,
  first_item: Size? = none,
  items_left: Int,  // the items' column, or the margin until there's a first item
  last_total: Size? = none,
  is_past_items: Bool = false,  // a subtotal or the total has come
  has_total: Bool = false,
  payment_left: Int? = none,     // the column of the payment that it may be under
  is_under_goods: Bool = false,  // that payment is omitted goods, such as a gift card
}

type Standing =
  | payment(Placed)           // or the void of one, marked and with its amount
  | under_payment(edge: Int)  // the column of the payment or of the items, if that's further left
  | other

// This walk can't look ahead, since the shop's names on the lines below aren't marked yet.
fn Walk.for_names(margins: Margins) -> Walk { Walk { purpose: :names, items_left: margins.left } }

// This one knows the first item and the last total from the start.
fn Walk.for_gift(lines: [Placed], margins: Margins) -> Walk {
  last_total = lines.find_last_where(line => line.is_final_total())
    else lines.find_last_where(line => line.may_be_final_total())
  var walk = Walk { purpose: :gift, items_left: margins.left, last_total }
  if lines.find_where(line => line.may_be_first_item()) is some(at) {
    walk.start_items(lines[at], at)
  }

  walk
}

// A quantity may be indented under its item's name, so it doesn't show the items' column.
fn Walk.start_items(edit self, item: Placed, at: Size) {
  @first_item = at
  if item.quantity is none { @items_left = item.left }
}

// Steps over the line at `at`, and returns where it stands.
fn Walk.pass(edit self, lines: [Placed], at: Size) -> Standing {
  line = lines[at]
  above = @payment_above(line)
  if above is some(left) and @purpose == :names { return :under_payment(@edge(left)) }
  payment = payment_at(lines, at, @items_left, @is_past_items)
  if above is some(left) and not @gift_spares(line, at, left, is_payment: payment is not none) {
    return :under_payment(@edge(left))
  }

  @note_payment(line, payment)
  @note_sum(line, at)
  if @first_item is none and line.may_be_first_item() { @start_items(line, at) }
  if take payment is some(marked) { :payment(marked) } else { :other }
}

// Whether the shop's goods may start on the next line.
fn Walk.allows_goods(self, line: Placed) -> Bool { not @has_total and @payment_above(line) is none }

// If the next line is placed as one under a payment would be, this returns the payment's column.
fn Walk.payment_above(self, line: Placed) -> Int? {
  left = try @payment_left
  is_under = line.hangs_from(left) or (@first_item is not none and line.is_inset(@items_left))
  if is_under { left } else { none }
}

fn Walk.edge(self, payment_left: Int) -> Int { min(payment_left, @items_left) }

// The gift copy drops what's under a payment, so it spares the payments and totals that are only
// set to the right.
fn Walk.gift_spares(self, line: Placed, at: Size, payment_left: Int, is_payment: Bool) -> Bool {
  (is_payment and not line.hangs_from(payment_left))
    or line.is_subtotal()
    or (@is_total(line, at) and (at == @last_total or line.is_far_from(@edge(payment_left))))
}

// An omitted gift card may have been spent, so a gift copy takes it for a payment. The shop's other
// goods may still stand under it.
fn Walk.note_payment(edit self, line: Placed, payment: Placed?) {
  @is_under_goods = @purpose == :gift and line.named?.may_be_payment == true
  @payment_left = if @is_under_goods { line.left } else { payment?.left }
}

fn Walk.note_sum(edit self, line: Placed, at: Size) {
  is_total = @is_total(line, at)
  if @first_item is some(first) and at > first {
    if is_total or line.is_subtotal() { @is_past_items = true }
    if is_total { @has_total = true }
    return
  }

  // Until an item has come, each walk heeds one kind of sum. No rule asks for this difference.
  match @purpose {
    :names => if line.is_subtotal() { @is_past_items = true }
    :gift => if is_total { @has_total = true }
  }
}

fn Walk.is_total(self, line: Placed, at: Size) -> Bool {
  not @has_total and (at == @last_total or line.is_final_total())
}
