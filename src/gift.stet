// Makes a receipt's gift copies. Each is built up from the parts that are known to be safe, so a
// line that wasn't understood is left off.
import ./amounts
import ./cells { Cell, Style }
import ./goods { hints_at_price_summary_or_discount }
import ./labels
import ./prices { marks_price }
import ./receipt { Kind, Line, Section }
import ./references
import ./requests { Request }
import ./spelling
import ./voids { Item }

// A receipt's gift copies, and what went wrong with them. A refund or a card slip has none.
pub data Gifts {
  copies: List<GiftCopy> = [],
  lacks_total: Bool = false,  // so there's no telling where the items end and the payments begin
  has_unfit_void: Bool = false,
  has_stray_key: Bool = false,
}

pub type GiftCopy { pub readonly lines: List<Line> = [] }
  // It has no amount, and no barcode that could hold one.
  claim every line in @lines { line.amount.is_empty() and line.commands.is_empty() }
  claim every line in @lines { not shows_price(line.text) }

spec fn shows_price(text: [Cell]) -> Bool {
  any at in 0..text.size { marks_price(text, at) }
}

// Every line passes through here. Even a weight such as "0.35 kg" is left off, in case it's a
// price.
fn GiftCopy.add(edit self, kind: Kind, text: [Cell] = [], is_indented: Bool = false) {
  if amounts.has_price_mark(spelling.of(text)) { return }
  section: Section = if kind is :item | :quantity { :sale } else { :header }
  @lines.push(Line { kind, section, text, is_indented })
}

// The lines come from recognize_for_gift. If the shop has keys, a copy has to be asked for.
pub fn Gifts.of(receipt: [Line], has_keys: Bool = false) -> Gifts {
  sale = voids.apply(goods.entries_of(receipt))
  request = if has_keys { Request.of(sale.items) } else { Request { is_for_sale: true } }
  has_stray_key = request.has_stray_key
  has_whole = request.is_for_sale and sale.items.any(item => item.is_listed())
  listings = sale.items.map(item => listing(item))
  copies = copies_of(heading(receipt), listings, request.items, has_whole)
  if copies.is_empty() { return Gifts { has_stray_key } }
  if not receipt.any(line => line.section == :footer) {
    return Gifts { lacks_total: true, has_stray_key }
  }

  has_unfit_void = sale.has_unfit_void or receipt.any(line => line.kind == :doubtful_void)
  Gifts { copies, has_unfit_void, has_stray_key }
}

// `listings` has each item's lines, and those at the `chosen` positions get a copy of their own.
fn copies_of(
  top: GiftCopy,
  listings: [GiftCopy],
  chosen: [Size],
  has_whole: Bool,
) -> List<GiftCopy> {
  proved require every at in chosen { at < listings.size }

  // An item's copy has that item and no other, as the whole sale's copy has it.
  claim result.size == chosen.size + if has_whole { 1 } else { 0 }
  claim every place, at in chosen { result[place].lines == top.lines + listings[at].lines }
  claim if has_whole {
    result[chosen.size].lines == top.lines + listings.flat_map(part => part.lines)
  }

  var copies = chosen.map(at => top.followed_by(listings[at..at + 1]))
  if has_whole { copies.push(top.followed_by(listings)) }
  copies
}

fn GiftCopy.followed_by(self, parts: [GiftCopy]) -> GiftCopy {
  claim result.lines == @lines + parts.flat_map(part => part.lines)

  var lines = copy @lines
  for part in parts { lines.extend(part.lines) }
  GiftCopy { lines }
}

fn heading(receipt: [Line]) -> GiftCopy {
  var gift = GiftCopy {}
  for line in letterhead(receipt) { gift.add(line.kind, line.text) }
  if not gift.lines.is_empty() { gift.add(:blank) }
  gift.add(:heading, title(receipt))
  for text in date_and_number(receipt) { gift.add(:heading, text) }
  gift.add(:blank)
  gift
}

// An item's part of any copy.
fn listing(item: Item) -> GiftCopy {
  claim if item.is_voided or item.entry.shop_kind is some(:omit | :gift_sale | :gift_item) {
    result.lines.is_empty()
  }

  var gift = GiftCopy {}
  if not item.is_listed() { return gift }
  for at, text in item.entry.description { gift.add(:item, text, is_indented: at > 0) }
  if item.entry.count is some(count) {
    gift.add(:quantity, cells.from_ascii("Qty ") + count, is_indented: true)
  }

  gift
}

// A register that sends no bold text may not have a printer that understands it. Payments and
// their voids don't count, since the gift copy mustn't depend on them.
fn title(receipt: [Line]) -> List<Cell> {
  is_bold = receipt.any(
    line => line.kind is not :payment | :void and line.text.any(cell => cell.style.is_bold)
  )
  cells.from_ascii("GIFT RECEIPT", Style { is_bold })
}

// The shop's name and address: the first line and the centered ones, down to the first payment.
fn letterhead(receipt: [Line]) -> List<Line> {
  var kept = List<Line>(), is_first = true
  for line in receipt {
    spelled = spelling.of(line.text)
    if line.section != :header or not line.amount.is_empty() or labels.hints_at_payment(spelled) {
      break
    }

    if line.kind is :titles | :payment { break }
    if line.kind == :void { continue }
    if spelling.words(spelled).is_empty() and not spelling.has_digit(spelled) { continue }
    is_said_below = labels.mentions(spelled, ["RECEIPT INVOICE"])
      or references.date_in(line.text) is not none
      or references.number_in(line.text) is not none
    if (is_first or line.kind == :heading)
        and not is_said_below
        and not hints_at_price_summary_or_discount(line.text) {
      kept.push(line)
    }

    is_first = false
  }

  kept
}

fn date_and_number(receipt: [Line]) -> List<List<Cell>> {
  var date: List<Cell>? = none, number: List<Cell>? = none
  for line in receipt {
    if line.section == :sale or not line.amount.is_empty() { continue }
    if line.named is not none { continue }
    spelled = spelling.of(line.text)
    if labels.hints_at_summary(spelled) or labels.is_payment(spelled) { continue }
    if date is none { date = references.date_in(line.text) }
    if number is none { number = references.number_in(line.text) }
  }

  [date, number].filter_map(found => found).filter(text => not prices.may_be_in(text))
}
