// A line as the old printer placed it, and what it says by itself: its label, amount and quantity.
part of receipt

type Placed {
  text: List<Cell>,
  spelled: List<u8>,
  left: Int,
  is_flush_left: Bool = true,  // it isn't indented from the margin, or only to align its count
  alignment: Alignment,
  amount: Amount?,
  quantity: Quantity?,
  commands: List<Command>,
  known_kind: Kind? = none,  // overrides what its words and position suggest
  named: Named? = none,
  position: Size = 0,
}
  claim if @amount is some(amount) {
    amount.digits_end <= @text.size
      and every at in amount.label_end..amount.start { is_leader(@text[at].glyph) }
  }

// A space, or one of the dots that lead up to an amount.
spec fn is_leader(glyph: Glyph) -> Bool {
  match glyph {
    :byte(byte) => byte is ' ' | '.'
    :char(char) => unicode.category(char) == :space_separator
  }
}

fn all_placed(source: [SourceLine], shop: Shop) -> List<Placed> {
  claim result.size == source.size
    and every at, line in result { ink(line.text) == ink(source[at].cells) }

  var found = source.map(line => place(line))
  amount_column = found.filter_map(line => line.set_off_column()).max() else 0
  margin = left_margin(found)
  for edit line in found {
    line.is_flush_left = not line.is_indented_from(margin) or line.starts_with_count()
    if line.has_stray_number(amount_column) and shop.kind_of(line.words()) != :total {
      line.amount = none
    }
  }

  found
}

fn place(source: SourceLine) -> Placed {
  claim ink(result.text) == ink(source.cells)

  text = cells.trimmed(source.cells)
  spelled = spelling.of(text)
  (amount, quantity) = amount_and_quantity(spelled)
  start = source.cells.find_where(cell => not cell.is_space()) else 0
  Placed {
    text,
    spelled,
    left: columns(source.cells[..start]),
    alignment: source.alignment,
    amount,
    quantity,
    commands: source.commands,
  }
}

// In "2 @ 4.50   9.00" the amount is 9.00, and in "2 @ 4.50" there's none.
fn amount_and_quantity(spelled: [u8]) -> (Amount?, Quantity?) {
  amount = amounts.find(spelled)
  if amount is some(found) and quantities.parse(spelled[..found.label_end]) is some(quantity) {
    return (amount, quantity)
  }

  if amount is some(found)
      and quantities.parse_doubtful(spelled[..found.label_end]) is some(quantity)
      and quantity.comes_to(amounts.cents(spelled[found.start..found.digits_end])) {
    return (amount, quantity)
  }

  if quantities.parse(spelled) is some(quantity) { (none, quantity) } else { (amount, none) }
}

// A number such as the one in "Open until 17.30" is only part of the text. It's an amount if it
// stands where the others do, or its line is plainly about money.
fn Placed.has_stray_number(self, amount_column: Int) -> Bool {
  amount = @amount else return false
  is_plainly_amount = amount.is_negative and amount.start > amount.label_end
    or labels.is_summary(@label())
    or @has_discount_words()
  @set_off_column() is none
    and amount.label_end > 0
    and @quantity is none
    and not is_plainly_amount
    and @right() < amount_column - slack
}

fn with_amounts_joined(take lines: List<Placed>) -> List<Placed> {
  claim result.flat_map(line => ink(line.text)) == (old lines).flat_map(line => ink(line.text))

  // An item or a discount that has its own amount keeps its line to itself.
  claim every line in old lines {
    if line.amount is some(amount) and amount.label_end > 0 { result.has(line) }
  }

  var joined = List<Placed>()
  for at, line in take lines {
    invariant joined.flat_map(each => ink(each.text))
      == (old lines)[..at].flat_map(each => ink(each.text))

    if edit joined.last() is some(above) and above.is_continued_by(line) {
      above.join(line)
    } else {
      joined.push(line)
    }
  }

  joined
}

// An amount on a line of its own belongs to the label above it.
fn Placed.is_continued_by(self, next: Placed) -> Bool {
  not @text.is_empty()
    and @amount is none
    and not @is_rule()
    and next.amount?.label_end == 0
    and next.commands.is_empty()
}

fn Placed.join(edit self, next: Placed) {
  claim ink(@text) == ink(old @text) + ink(next.text)

  @text += [cells.space, cells.space] + next.text
  @spelled = spelling.of(@text)
  @amount = amounts.find(@spelled)
}

fn join_from(edit lines: List<Placed>, start: Size) {
  for line in lines.split_off(start + 1) { lines[start].join(line) }
}

fn Placed.printed_label(self) -> [u8] { @spelled[..@amount?.label_end else @spelled.size] }

// The words that say what the line is. For a line that the shop has named, those aren't its own.
fn Placed.label(self) -> [u8] {
  named = @named else return @printed_label()
  says_void = named.void == :word and labels.has_void_word(@spelled)
  if says_void { named.kind.void_label.bytes } else { named.kind.label.bytes }
}

fn Placed.unmarked_label(self) -> List<u8> {
  if @named is none { spelling.without_marks(@text[..@label().size]) } else { copy @label() }
}

fn Placed.cents(self) -> Int? {
  amount = try @amount
  amounts.cents(@spelled[amount.start..amount.digits_end])
}

fn Placed.is_negative(self) -> Bool { @amount?.is_negative else false }

fn Placed.is_named_goods(self) -> Bool { @named is some(named) and named.is_goods() }

fn Placed.may_be_goods(self) -> Bool {
  @is_flush_left and @amount is not none and not @is_negative()
}

fn Placed.has_discount_words(self) -> Bool {
  labels.is_discount(@label())
    and (not @may_be_goods() or labels.is_plainly_discount(@unmarked_label()))
}

fn Placed.is_priced(self, has_label: fn([u8]) -> Bool) -> Bool {
  @amount is not none and has_label(@label())
}

fn Placed.is_final_total(self) -> Bool { @is_priced(label => labels.is_final_total(label)) }

fn Placed.may_be_final_total(self) -> Bool { @is_priced(label => labels.may_be_final_total(label)) }

fn Placed.is_subtotal(self) -> Bool { @is_priced(label => labels.is_subtotal(label)) }

fn Placed.may_be_first_item(self) -> Bool { @is_priced(label => not labels.is_summary(label)) }

fn Placed.is_item_or_total(self) -> Bool {
  @amount is not none and not @is_negative() and not @has_discount_words() and not @is_tally()
}

// A negative amount makes it a discount.
fn Placed.is_tally(self) -> Bool {
  @is_priced(label => labels.is_tally(label)) and not @is_negative()
}

fn Placed.is_rule(self) -> Bool {
  marks = @text.filter(cell => not cell.is_space())
  if marks.size < 3 or @spelled[0].is_letter() or @spelled[0].is_digit() { return false }
  (marks.first_items(3) + marks.last_items(3)).all(mark => mark.glyph == marks[0].glyph)
}

// As in "*    MUSEUM SHOP    *".
fn Placed.is_framed(self) -> Bool {
  [edge, ' ', ..] = @spelled else return false
  edge is '*' | '|' | '#' | '?' and @spelled.ends_with([' ', edge])
}
