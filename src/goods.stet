// Gathers a receipt's lines into the items, discounts, payments and voids that they describe.
import ./amounts
import ./cells { Cell }
import ./labels
import ./prices
import ./quantities
import ./receipt { Line, max_name_lines }
import ./shop
import ./spelling

// An amount without its sign. It's `other` if it's FREE, or too long for an Int.
pub type Value = cents(Int) | other(List<u8>)

fn Value.in_cents(self) -> Int? {
  if self is :cents(cents) { cents } else { none }
}

pub type Role =
  | item
  | discount
  | charge  // a tax, a fee or a subtotal
  | payment
  | void
  | payment_void

pub data Entry {
  role: Role = :item,
  description: List<List<Cell>> = [],  // with no prices
  name_size: Size = 0,                 // the lines after these are notes, such as "Gift wrapped"
  count: List<Cell>? = none,           // with any unit, as in "3 pcs"
  value: Value? = none,
  cost: Int? = none,  // a whole count times the unit price that's printed
  is_negative: Bool = false,
  speaks_of_discount: Bool = false,  // as in "VOID 10% off"
  follows_total: Bool = false,
  shop_kind: shop.Kind? = none,
}

pub fn Entry.is_omitted(self) -> Bool { @shop_kind is some(:omit | :gift_sale | :gift_item) }

pub fn Entry.cents(self) -> Int? { @value?.in_cents() }

// The lines come from recognize_for_gift.
pub fn entries_of(receipt: [Line]) -> List<Entry> {
  var entries = List<Entry>(), is_in_item = false
  for at, line in receipt {
    if line.section != :sale and line.kind is not :discount | :payment | :void { continue }
    match line.kind {
      :item => {
        if not (is_in_item and is_awaiting_amount(entries)) { entries.push(Entry {}) }
        is_in_item = true
        if edit entries.last() is some(item) { item.add(line) }
      }
      :quantity => if is_in_item and edit entries.last() is some(item) {
        below =
          receipt[at + 1..].first_where(next => next.kind != :void or not next.amount.is_empty())
        counts_next = below is some(next) and item.leaves_count_to(line, next)
        if not counts_next { item.add(line) }
      } else if item_past_discounts(entries, line) is some(item) {
        entries[item].add(line)
      }
      :text => {
        starts_next_item = line.is_named_goods() or starts_name(receipt[at..])
        if starts_next_item and not is_awaiting_amount(entries) {
          entries.push(Entry {})
          is_in_item = true
        }

        is_safe = line.is_named_goods()
          or not hints_at_price_summary_or_discount(line.text)
          or (starts_next_item and is_only_a_name(line.text, receipt[at + 1]))
        if is_in_item and is_safe and edit entries.last() is some(item) { item.add(line) }
      }
      :discount | :total | :payment | :void => {
        if not line.amount.is_empty() { entries.push(other_than_item(line)) }
        is_in_item = false
      }
      :tally | :doubtful_void => is_in_item = false
      :blank | :rule | :heading | :titles => {}
    }
  }

  entries
}

// A note or a line of the header is left off a gift copy for any of these. This errs toward yes.
pub fn hints_at_price_summary_or_discount(text: [Cell]) -> Bool {
  spelled = spelling.of(text)
  prices.may_be_in(text) or labels.hints_at_summary(spelled) or labels.is_discount(spelled)
}

// Whether the first of these lines starts the next item's name.
fn starts_name(lines: [Line]) -> Bool {
  if lines[0].is_indented { return false }
  for next in lines[1..].first_items(max_name_lines - 1) {
    if next.named is some(named) and named.kind.is_key() { break }  // Its name is always whole.
    if next.kind == :item { return true }
    if next.kind != :text or next.is_indented or not next.starts_in_ascii_lower_case() { break }
  }

  false
}

// The first line of a wrapped name may be "Total Eclipse" or "Climate Change". One that hints at
// any other payment is left off, in case it's "Card declined", unless it plainly runs on.
fn is_only_a_name(text: [Cell], next: Line) -> Bool {
  spelled = spelling.of(text)
  runs_on = next.starts_in_ascii_lower_case() and not spelling.has_digit(spelled)
  not prices.may_be_in(text)
    and not labels.is_summary(spelled)
    and not labels.is_discount(spelled)
    and (runs_on or not labels.hints_at_payment(spelled.replace("CHANGE", "")))
}

fn is_awaiting_amount(entries: [Entry]) -> Bool {
  entries.last() is some(entry) and entry.role == :item and entry.value is none
}

// Discounts may come between an item and its quantity. The arithmetic says whose that is.
fn item_past_discounts(entries: [Entry], quantity: Line) -> Size? {
  found = try quantities.parse_known(spelling.of(quantity.text))
  at = try entries.find_last_where(entry => entry.role != :discount)
  item = entries[at]
  may_count = quantity.amount.is_empty() and item.role == :item and item.count is none
  if may_count and found.comes_to(item.cents()) { at } else { none }
}

fn other_than_item(line: Line) -> Entry {
  role: Role = match line.kind {
    :discount => :discount
    :payment => :payment
    :void => if line.names_payment() { :payment_void } else { :void }
    else => :charge
  }

  var entry = Entry {
    role,
    is_negative: line.is_negative,
    speaks_of_discount: role == :void
      and line.named is none
      and labels.is_discount_void(spelling.without_marks(line.text), line.may_be_goods),
    follows_total: line.section == :footer,
  }

  entry.add(line)
  entry
}

fn value_of(line: Line) -> Value? {
  if line.amount.is_empty() { return none }
  spelled = spelling.of(line.amount[..line.amount.size - line.suffix_size])
  if amounts.cents(spelled) is some(cents) { return Value.cents(cents) }
  Value.other(spelled.filter(byte => byte.is_letter() or byte.is_digit()))
}

// A register that prints a quantity above its item prints one above a void or a discount too.
fn Entry.leaves_count_to(self, quantity: Line, next: Line) -> Bool {
  if next.kind is not :void | :discount or not quantity.amount.is_empty() { return false }
  found = quantities.parse(spelling.of(quantity.text)) else return false
  found.comes_to(value_of(next)?.in_cents())
    and (@count is not none or not found.comes_to(@cents()))
}

fn Entry.add(edit self, line: Line) {
  if value_of(line) is some(value) { @value = value }
  if line.named is some(named) { @shop_kind = named.kind }
  spelled = spelling.of(line.text)
  (end, quantity) = if line.kind == :quantity {
    (0, quantities.parse_known(spelled))
  } else {
    quantities.find(spelled)
  }

  if quantity is some(found) {
    @count = copy line.text[end + found.start..end + found.end]
    @cost = found.counted_cost()
  }

  description = prices.removed_from(line.text[..end])
  if not description.is_empty() { @description.push(description) }
  if line.kind is :item | :discount | :total or (line.kind == :text and line.is_named_goods()) {
    @name_size = @description.size
  }
}
