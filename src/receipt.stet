// Works out what each line of a receipt is, from its words and where they stand.
import unicode
import ./amounts { Amount }
import ./cells { Cell, Glyph, Style, columns, ink }
import ./escpos { Alignment }
import ./labels
import ./names { Name }
import ./quantities { Quantity }
import ./references
import ./shop { Shop }
import ./spelling
import ./stream { Command, SourceLine }

part payments, shop_lines, void_lines

pub type Kind =
  | blank
  | rule     // a row of dashes or the like, perhaps around a title
  | heading  // centered text
  | titles   // of the columns
  | text
  | item
  | quantity
  | discount
  | total  // or a subtotal, a tax or a payment
  // Only recognize_for_gift tells these from the kinds above.
  | tally  // a running balance or the like, among the items
  | payment
  | void
  | doubtful_void  // it may start a void, but wasn't read as one

// The sale runs from the first item up to the final total.
pub type Section = header | sale | footer

pub data Line {
  kind: Kind,
  section: Section = :header,
  text: List<Cell>,
  amount: List<Cell> = [],
  suffix_size: Size = 0,  // how many of the amount's cells come after its last digit
  has_gap: Bool = false,  // one sets the amount apart from the text
  is_negative: Bool = false,
  may_be_goods: Bool = false,  // the register didn't indent it, and its amount isn't negative
  is_indented: Bool = false,
  is_flush_right: Bool = false,
  starts_row: Bool = false,  // it never runs on from the line above
  commands: List<Command> = [],
  named: Named? = none,
  position: Size = 0,  // from recognize_for_gift, where the line starts among those from recognize
} where suffix_size <= amount.size

pub spec fn line_ink(line: Line) -> [(Glyph, Style)] { ink(line.text) + ink(line.amount) }

// A line that starts in lower case is likely to carry on the one above.
fn starts_in_lower_case(text: [Cell]) -> Bool { text.first()?.glyph is some(:byte('a'..='z')) }

pub fn Line.starts_in_lower_case(self) -> Bool { starts_in_lower_case(@text) }

pub fn Line.is_named_goods(self) -> Bool { @named is some(named) and named.is_goods() }

pub fn Line.names_payment(self) -> Bool {
  if @named is some(named) { named.kind == :payment } else { labels.is_payment(spelling.of(@text)) }
}

// Registers center and align their text to within a few columns.
const slack = 3

// A line that's indented no more than this, among the items, carries on the item above it.
const deepest_indent = 6

// A name is taken to wrap onto no more lines than this. It keeps a long text quick to read.
pub const max_name_lines = 4

// A line as the old printer placed it.
type Placed {
  text: List<Cell>,
  spelled: List<u8>,
  left: Int,
  is_unindented: Bool = true,
  alignment: Alignment,
  amount: Amount?,
  quantity: Quantity?,
  commands: List<Command>,
  known_kind: Kind? = none,  // overrides what its words and position suggest
  named: Named? = none,
  position: Size = 0,
}
  claim if @amount is some(amount) {
    amount.digits_end <= @text.size
      and every at in amount.label_end..amount.start { is_leader(@text[at].glyph) }
  }

// A space, or one of the dots that lead up to an amount.
spec fn is_leader(glyph: Glyph) -> Bool {
  match glyph {
    :byte(byte) => byte is ' ' | '.'
    :char(char) => unicode.category(char) == :space_separator
  }
}

// In "2 @ 4.50   9.00" the amount is 9.00, and in "2 @ 4.50" there's none.
fn amount_and_quantity(spelled: [u8]) -> (Amount?, Quantity?) {
  amount = amounts.find(spelled)
  if amount is some(found) and quantities.parse(spelled[..found.label_end]) is some(quantity) {
    return (amount, quantity)
  }

  if amount is some(found)
      and quantities.parse_doubtful(spelled[..found.label_end]) is some(quantity)
      and quantity.comes_to(amounts.cents(spelled[found.start..found.digits_end])) {
    return (amount, quantity)
  }

  if quantities.parse(spelled) is some(quantity) { (none, quantity) } else { (amount, none) }
}

fn place(source: SourceLine) -> Placed {
  claim ink(result.text) == ink(source.cells)

  text = cells.trimmed(source.cells)
  spelled = spelling.of(text)
  (amount, quantity) = amount_and_quantity(spelled)
  start = source.cells.find_where(cell => not cell.is_space()) else 0
  Placed {
    text,
    spelled,
    left: columns(source.cells[..start]),
    alignment: source.alignment,
    amount,
    quantity,
    commands: source.commands,
  }
}

fn Placed.right(self) -> Int { @left + columns(@text) }

fn Placed.printed_label(self) -> [u8] { @spelled[..@amount?.label_end else @spelled.size] }

// The words that say what the line is. For a line that the shop has named, those aren't its own.
fn Placed.label(self) -> [u8] {
  named = @named else return @printed_label()
  says_void = named.void == :word and labels.has_void_word(@spelled)
  if says_void { named.kind.void_label.bytes } else { named.kind.label.bytes }
}

fn Placed.is_named_goods(self) -> Bool { @named is some(named) and named.is_goods() }

fn Placed.is_negative(self) -> Bool { @amount?.is_negative else false }

fn Placed.may_be_goods(self) -> Bool {
  @is_unindented and @amount is not none and not @is_negative()
}

fn Placed.unmarked_label(self) -> List<u8> {
  if @named is none { spelling.without_marks(@text[..@label().size]) } else { copy @label() }
}

fn Placed.has_discount_words(self) -> Bool {
  labels.is_discount(@label())
    and (not @may_be_goods() or labels.is_plainly_discount(@unmarked_label()))
}

fn Placed.is_item_or_total(self) -> Bool {
  @amount is not none and not @is_negative() and not @has_discount_words() and not @is_tally()
}

// A negative amount makes it a discount.
fn Placed.is_tally(self) -> Bool {
  @is_priced(label => labels.is_tally(label)) and not @is_negative()
}

fn Placed.cents(self) -> Int? {
  amount = try @amount
  amounts.cents(@spelled[amount.start..amount.digits_end])
}

fn Placed.is_bare_quantity(self) -> Bool { @quantity is not none and @amount is none }

fn Placed.is_offer(self) -> Bool { @quantity?.cost is some(:offered(_)) }

fn Placed.may_start_name(self) -> Bool {
  @quantity is none and not @is_rule() and not spelling.words(@spelled).is_empty()
}

// Returns the column where the amount's digits end, if a gap sets it apart from its label.
fn Placed.set_off_column(self) -> Int? {
  amount = try @amount
  if amount.start - amount.label_end < 2 { return none }
  @left + columns(@text[..amount.digits_end])
}

fn Placed.is_rule(self) -> Bool {
  marks = @text.filter(cell => not cell.is_space())
  if marks.size < 3 or @spelled[0].is_letter() or @spelled[0].is_digit() { return false }
  (marks.first_items(3) + marks.last_items(3)).all(mark => mark.glyph == marks[0].glyph)
}

// As in "*    MUSEUM SHOP    *".
fn Placed.is_framed(self) -> Bool {
  [edge, ' ', ..] = @spelled else return false
  edge is '*' | '|' | '#' | '?' and @spelled.ends_with([' ', edge])
}

// A column of counts is aligned to the right, so the spaces before one aren't an indent.
fn Placed.starts_with_count(self) -> Bool {
  (first, _) = @spelled.cut(' ')
  first.size <= 2 and first.to_u64() is not none
}

// A number such as the one in "Open until 17.30" is only part of the text. It's an amount if it
// stands where the others do, or its line is plainly about money.
fn Placed.has_stray_number(self, amount_column: Int) -> Bool {
  amount = @amount else return false
  is_about_money = amount.is_negative and amount.start > amount.label_end
    or labels.is_summary(@label())
    or @has_discount_words()
  @set_off_column() is none
    and amount.label_end > 0
    and @quantity is none
    and not is_about_money
    and @right() < amount_column - slack
}

// An amount on a line of its own belongs to the label above it.
fn Placed.is_continued_by(self, next: Placed) -> Bool {
  not @text.is_empty()
    and @amount is none
    and not @is_rule()
    and next.amount?.label_end == 0
    and next.commands.is_empty()
}

fn Placed.join(edit self, next: Placed) {
  claim ink(@text) == ink(old @text) + ink(next.text)

  @text += [cells.space, cells.space] + next.text
  @spelled = spelling.of(@text)
  @amount = amounts.find(@spelled)
}

// Where the register put the edges of its text.
data Margins { left: Int, right: Int }

// Amounts and rules reach the right margin. A slip with neither may have nothing but centered
// lines, so its leftmost line says nothing about the left margin.
fn margins_of(all: [Placed]) -> Margins {
  lines = all.filter(line => line.shows_margins())
  full = lines.filter(line => line.amount is not none or line.is_rule())
  if full.is_empty() { return Margins { left: 0, right: rightmost(lines) } }
  Margins { left: left_margin(all), right: rightmost(full) }
}

fn left_margin(lines: [Placed]) -> Int {
  lines.filter_map(line => if line.shows_margins() { line.left } else { none }).min() else 0
}

fn Placed.shows_margins(self) -> Bool { @alignment == :left and not @text.is_empty() }

fn rightmost(lines: [Placed]) -> Int { lines.map(line => line.right()).max() else 0 }

fn Placed.is_centered(self, margins: Margins, section: Section) -> Bool {
  if @alignment != :left { return @alignment == :center }
  indent = @left - margins.left
  rest = margins.right - @right()
  is_even = indent > 0 and (indent - rest).abs() <= slack
  if section == :sale { return is_even and indent > deepest_indent }
  is_even or (indent > deepest_indent and rest > slack)
}

// Whether the line, or its last field, was set against the right margin.
fn Placed.is_flush_right(self, margins: Margins) -> Bool {
  is_spaced_out = @left - margins.left > deepest_indent or @spelled.contains("   ")
  @alignment == :right or (is_spaced_out and margins.right - @right() <= slack)
}

// Returns the position of the total to pay. If no line plainly is one, it takes the first that
// might be, since a gift copy had better lose an item than show a payment.
fn find_final_total(lines: [Placed]) -> Int? {
  start = 1 + try find_priced(lines, label => not labels.is_summary(label))
  plain = find_priced(lines[start..], label => labels.is_final_total(label))
  start + try (plain else find_priced(lines[start..], label => labels.may_be_final_total(label)))
}

fn find_priced(lines: [Placed], has_label: fn([u8]) -> Bool) -> Int? {
  lines.find_where(line => line.is_priced(has_label))
}

// Whether the line at `at` is a quantity that multiplies out to the amount at `item`.
fn multiplies_out(lines: [Placed], at: Size, item: Int) -> Bool {
  quantity = lines[at].quantity else return false
  other = lines.get(item) else return false
  lines[at].amount is none and not other.is_negative() and quantity.comes_to(other.cents())
}

// The same for the item above it, whose notes and discounts may come between them. So may its
// count, if this is an offer.
fn suits_item_above(lines: [Placed], at: Size) -> Bool {
  for above in reverse 0..at {
    if multiplies_out(lines, at, above) { return true }
    line = lines[above]
    may_pass = line.quantity is none or (lines[at].is_offer() and not line.is_offer())
    if line.is_item_or_total() or not may_pass { break }
  }

  false
}

// Whether these are the same lines, and all but the bare quantities are in the same order.
spec fn moves_only_quantities(before: [Placed], after: [Placed]) -> Bool {
  is_permutation(before, after)
    and before.filter(line => line.quantity is none or line.amount is not none)
      == after.filter(line => line.quantity is none or line.amount is not none)
}

// Some registers print a quantity above its item. Once it's indented, it would seem to belong to
// the item before, so it's moved down. The arithmetic tells which kind of register this is.
fn put_quantities_below_items(edit lines: [Placed]) {
  claim moves_only_quantities(old lines, lines)

  // Whole counts can show it by themselves, since weights and offers may still be printed below.
  var votes = 0, counts_votes = 0
  for at in 0..lines.size {
    if not lines[at].is_bare_quantity() { continue }
    vote = vote_to_move(lines, at)
    votes += vote
    if lines[at].quantity?.cost is some(:counted(_)) { counts_votes += vote }
  }

  if votes <= 0 and counts_votes <= 0 { return }
  for at in reverse 0..lines.size {
    item = item_below(lines, at) else continue
    follows_others = match lines[at].quantity?.cost {
      none => true
      some(:counted(_)) => false
      // An offer may have been taken twice, and a weight may have a tare.
      some(:offered(_) | :measured(_, _)) => counts_votes > 0 and not suits_item_above(lines, at)
    }

    if follows_others or multiplies_out(lines, at, item) { move_down(edit lines, at, item) }
  }
}

// Returns 1 if the quantity at `at` suits only the item below it, and -1 if only the one above.
fn vote_to_move(lines: [Placed], at: Size) -> Int {
  suits_below = item_below(lines, at) is some(item)
    and multiplies_out(lines, at, item)
    and not labels.is_summary(lines[item].label())
  (if suits_below { 1 } else { 0 }) - (if suits_item_above(lines, at) { 1 } else { 0 })
}

fn move_down(edit lines: [Placed], from: Size, to: Size) {
  proved require from <= to < lines.size and lines[from].is_bare_quantity()
  claim moves_only_quantities(old lines, lines)

  for at in from..to {
    invariant moves_only_quantities(old lines, lines) and lines[at] == (old lines)[from]

    spec before = lines
    lines.swap(at, at + 1)
    prove before == before[..at] + [before[at], before[at + 1]] + before[at + 2..]
    prove lines == before[..at] + [before[at + 1], before[at]] + before[at + 2..]
    prove moves_only_quantities(before, lines)
  }
}

// If the line at `at` is a bare quantity, this returns the next line with an amount. Only the start
// of that item's name may come between them.
fn item_below(lines: [Placed], at: Size) -> Size? {
  if not lines[at].is_bare_quantity() { return none }
  for below in at + 1..min(at + 1 + max_name_lines, lines.size) {
    if lines[below].amount is not none { return below }
    if not lines[below].may_start_name() { break }
  }

  none
}

// Marks each line such as "4.50 x 2" that comes to the amount of the item above it. This follows
// put_quantities_below_items, since such a line is never the next item's.
fn with_doubtful_quantities(take lines: List<Placed>) -> List<Placed> {
  claim result.size == (old lines).size
    and every at, line in result { line.text == (old lines)[at].text }

  // Every other line keeps its amount.
  claim every at, line in old lines {
    result[at] == line or quantities.parse_doubtful(line.spelled) is not none
  }

  var uncounted: Size? = none  // the item above, until a quantity follows it
  for at in 0..lines.size {
    if uncounted is some(item) and lines[at].doubtful_quantity_of(lines[item]) is some(quantity) {
      lines[at].quantity = quantity
      lines[at].amount = none
    }

    if lines[at].quantity is not none {
      uncounted = none
    } else if lines[at].is_item_or_total() {
      uncounted = at
    }
  }

  lines
}

fn Placed.doubtful_quantity_of(self, item: Placed) -> Quantity? {
  quantity = try quantities.parse_doubtful(@spelled)
  if not quantity.comes_to(item.cents()) { return none }
  is_counted = quantities.find(item.printed_label()).1 is not none
  if is_counted or labels.is_summary(item.label()) { none } else { quantity }
}

// What the lines so far say about the next one.
data Context {
  section: Section = :header,
  is_in_item: Bool = false,  // no total has come since the last item
  has_subtotal: Bool = false,
}

fn Context.priced_kind(self, line: Placed, is_negative: Bool) -> Kind {
  label = line.label()
  if @section == :footer or labels.is_summary(label) { return :total }
  if is_negative or line.has_discount_words() { return :discount }
  if line.quantity is not none { return :quantity }
  if @has_subtotal and labels.hints_at_summary(label) { :total } else { :item }
}

fn Context.kind(self, line: Placed, margins: Margins) -> Kind {
  if line.text.is_empty() { return :blank }
  if line.amount is some(amount) { return @priced_kind(line, amount.is_negative) }
  if line.quantity is not none and @section != :footer { return :quantity }
  if line.is_named_goods() { return :text }
  if line.named?.kind == :total and @section != :footer { return :total }
  if line.is_rule() { return :rule }
  if line.is_framed() or line.is_centered(margins, @section) { return :heading }
  if @section == :header and labels.is_column_titles(line.spelled) { return :titles }
  if @is_in_item and labels.is_discount(line.label()) { :discount } else { :text }
}

// Whether a line has all that the register printed, but for what leads up to its amount.
spec fn reads_as(line: Line, placed: Placed) -> Bool {
  match placed.amount {
    some(amount) => ink(line.text) == ink(placed.text[..amount.label_end])
      and ink(line.amount) == ink(placed.text[amount.start..])
    none => ink(line.text) == ink(placed.text) and line.amount.is_empty()
  }
}

spec fn all_read_as(lines: [Line], placed: [Placed]) -> Bool {
  lines.size == placed.size and every at, line in lines { reads_as(line, placed[at]) }
}

fn Context.classify(edit self, line: Placed, margins: Margins) -> Line {
  claim reads_as(result, line)

  kind = @kind(line, margins)
  starts_goods = kind == :text and @section != :footer and line.is_named_goods()
  if kind == :item or starts_goods or (kind == :quantity and line.amount is not none) {
    @section = :sale
    @is_in_item = true
  } else if kind == :total {
    @is_in_item = false
    if @section == :sale and labels.is_subtotal(line.label()) { @has_subtotal = true }
  }

  is_indented = match kind {
    :discount => @is_in_item
    :quantity => true
    :item if line.starts_with_count() => false
    :item | :text => @section != :footer and line.left - margins.left >= 2
    :blank | :rule | :heading | :titles | :total | :tally | :payment | :void | :doubtful_void =>
      false
  }

  amount = line.amount
    else Amount { label_end: line.text.size, start: line.text.size, digits_end: line.text.size }
  Line {
    kind: line.known_kind else kind,
    section: @section,
    text: cells.tightened(line.text[..amount.label_end], 2),
    amount: cells.tightened(line.text[amount.start..], 1),
    suffix_size: cells.tightened(line.text[amount.digits_end..], 1).size,
    has_gap: line.set_off_column() is not none,
    is_negative: amount.is_negative,
    may_be_goods: line.may_be_goods(),
    is_indented,
    is_flush_right: line.amount is none and not line.is_framed() and line.is_flush_right(margins),
    commands: line.commands,
    named: line.named,
    position: line.position,
  }
}

// An item's description may come on the lines before its amount. If the amount at `at` is such an
// item's, this returns where the description starts.
fn description_start(lines: [Line], at: Size) -> Int? {
  priced = lines[at]
  if priced.amount.is_empty() or priced.kind is not :item | :quantity { return none }
  if at == 0 or lines[at - 1].kind != :text { return none }

  is_first = lines[at - 1].section == :header
  may_follow_header = is_first and priced.kind == :item and not priced.starts_in_lower_case()
  if may_follow_header and is_of_header(lines[at - 1].text) { return none }

  // Only the first item needs to be told from the header, and it takes a break to do that.
  if not priced.is_indented {
    if not is_first or lines[at - 1].is_flush_right { return none }
    return start_after_break(lines, at - 1)
  }

  for start in reverse 0..at {
    if lines[start].kind != :text { break }
    if not lines[start].is_indented { return start_after_break(lines, start) else start }
  }

  if priced.kind == :quantity and is_first { at - 1 } else { none }
}

fn is_of_header(text: [Cell]) -> Bool {
  references.date_in(text) is not none
    or references.number_in(text) is not none
    or labels.is_header_field(spelling.of(text))
}

// Follows a name up from its line at `last`, and returns where it starts if that's below a break.
fn start_after_break(lines: [Line], last: Size) -> Int? {
  for start in reverse max(last + 1 - max_name_lines, 1)..last + 1 {
    above = lines[start - 1]
    if above.kind is :blank | :rule | :titles { return start }
    if above.kind != :text or above.is_flush_right or not lines[start].starts_in_lower_case() {
      break
    }
  }

  none
}

pub fn recognize(source: [SourceLine], shop: Shop = Shop()) -> List<Line> {
  claim all_read_as(result, with_doubtful_quantities(arranged(source, shop).0))

  (placed, margins) = arranged(source, shop)
  classified(with_doubtful_quantities(placed), margins)
}

// Returns the lines with each amount beside its label, and each quantity below its item.
fn arranged(source: [SourceLine], shop: Shop) -> (List<Placed>, Margins) {
  claim moves_only_quantities(
    with_names_marked(with_amounts_joined(all_placed(source, shop)), shop, result.1),
    result.0,
  )

  found = all_placed(source, shop)
  margins = margins_of(found)
  var placed = with_names_marked(with_amounts_joined(found), shop, margins)
  put_quantities_below_items(edit placed)
  (placed, margins)
}

fn all_placed(source: [SourceLine], shop: Shop) -> List<Placed> {
  claim result.size == source.size
    and every at, line in result { ink(line.text) == ink(source[at].cells) }

  var found = source.map(line => place(line))
  amount_column = found.filter_map(line => line.set_off_column()).max() else 0
  margin = left_margin(found)
  for edit line in found {
    line.is_unindented = line.left - margin < 2 or line.starts_with_count()
    if line.has_stray_number(amount_column) and shop.kind_of(line.words()) != :total {
      line.amount = none
    }
  }

  found
}

fn with_amounts_joined(take lines: List<Placed>) -> List<Placed> {
  claim result.flat_map(line => ink(line.text)) == (old lines).flat_map(line => ink(line.text))

  // An item or a discount that has its own amount keeps its line to itself.
  claim every line in old lines {
    if line.amount is some(amount) and amount.label_end > 0 { result.has(line) }
  }

  var joined = List<Placed>()
  for at, line in take lines {
    invariant joined.flat_map(each => ink(each.text))
      == (old lines)[..at].flat_map(each => ink(each.text))

    if edit joined.last() is some(above) and above.is_continued_by(line) {
      above.join(line)
    } else {
      joined.push(line)
    }
  }

  joined
}

fn classified(placed: [Placed], margins: Margins) -> List<Line> {
  claim all_read_as(result, placed)

  final_total = find_final_total(placed)
  var context = Context {}, lines = List<Line>()
  for at, line in placed {
    if at == final_total { context.section = :footer }
    lines.push(context.classify(line, margins))
  }

  for at in 0..lines.size {
    start = description_start(lines, at) else continue
    lines[start].kind = :item
    for edit line in lines[start..at] { line.section = :sale }
  }

  lines
}
