// Works out what each line of a receipt is, from its words and where they stand. A receipt is read
// once for the buyer, by recognize, and again for its gift copy, by recognize_for_gift.
import unicode
import ./amounts { Amount }
import ./cards
import ./cells { Cell, Glyph, Style, columns, ink, starts_in_ascii_lower_case }
import ./escpos { Alignment }
import ./labels
import ./names { Name }
import ./quantities { Quantity }
import ./references
import ./shop { Shop }
import ./spelling
import ./stream { Command, SourceLine }

// Both readings use these parts.
part receipt/placed, receipt/margins, receipt/shop_lines, receipt/quantity_lines
part receipt/walk, receipt/classify, receipt/wrapped_names

// These are mostly for the gift copy's.
part receipt/void_lines, receipt/payments

pub type Kind =
  | blank
  | rule     // a row of dashes or the like, perhaps around a title
  | heading  // centered text
  | titles   // of the columns
  | text
  | item
  | quantity
  | discount
  | total  // or a subtotal, a tax or a payment
  // Only recognize_for_gift tells these from the kinds above.
  | tally  // a running balance or the like, among the items
  | payment
  | void
  | doubtful_void  // it may start a void, but wasn't read as one

// The sale runs from the first item up to the final total.
pub type Section = header | sale | footer

pub data Line {
  kind: Kind,
  section: Section = :header,
  text: List<Cell>,
  amount: List<Cell> = [],
  suffix_size: Size = 0,  // how many of the amount's cells come after its last digit
  has_gap: Bool = false,  // one sets the amount apart from the text
  is_negative: Bool = false,
  may_be_goods: Bool = false,  // it was flush left, and its amount isn't negative
  is_indented: Bool = false,   // on the new paper, as a quantity is even if it was flush left
  is_flush_right: Bool = false,
  starts_row: Bool = false,  // it never runs on from the line above
  commands: List<Command> = [],
  named: Named? = none,
  position: Size = 0,  // from recognize_for_gift, where the line starts among those from recognize
} where suffix_size <= amount.size

pub spec fn line_ink(line: Line) -> [(Glyph, Style)] { ink(line.text) + ink(line.amount) }

pub fn Line.starts_in_ascii_lower_case(self) -> Bool { starts_in_ascii_lower_case(@text) }

pub fn Line.is_named_goods(self) -> Bool { @named is some(named) and named.is_goods() }

pub fn Line.names_payment(self) -> Bool {
  if @named is some(named) { named.kind == :payment } else { labels.is_payment(spelling.of(@text)) }
}

pub fn recognize(source: [SourceLine], shop: Shop = Shop()) -> List<Line> {
  claim all_read_as(result, with_doubtful_quantities(arranged(source, shop).0))

  (placed, margins) = arranged(source, shop)
  classified(with_doubtful_quantities(placed), margins)
}

// This is `recognize`, but it tells payments and voids apart, and drops what's under a payment.
// That comes first, since a gift card's "Balance" would pass for the total and end the items.
pub fn recognize_for_gift(source: [SourceLine], shop: Shop = Shop()) -> List<Line> {
  (placed, margins) = arranged(source, shop)
  var numbered = with_doubtful_quantities(placed)
  for at in 0..numbered.size { numbered[at].position = at }
  joined = with_payments_joined(with_discounts_joined(with_voids_marked(numbered), margins))
  var bare = with_bare_slips(with_bare_payments(joined, margins), margins)
  for edit line in bare {
    if line.known_kind is none and line.is_tally() { line.known_kind = :tally }
  }

  with_details_marked(classified(bare, margins))
}

// Returns the lines with each amount beside its label, and each quantity below its item.
fn arranged(source: [SourceLine], shop: Shop) -> (List<Placed>, Margins) {
  claim moves_only_quantities(
    with_names_marked(with_amounts_joined(all_placed(source, shop)), shop, result.1),
    result.0,
  )

  found = all_placed(source, shop)
  margins = margins_of(found)
  var placed = with_names_marked(with_amounts_joined(found), shop, margins)
  put_quantities_below_items(edit placed)
  (placed, margins)
}
