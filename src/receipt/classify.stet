// Gives each line its kind and its section, once the lines are joined and in order.
part of receipt

// Whether a line has all that the register printed, but for what leads up to its amount.
spec fn reads_as(line: Line, placed: Placed) -> Bool {
  match placed.amount {
    some(amount) => ink(line.text) == ink(placed.text[..amount.label_end])
      and ink(line.amount) == ink(placed.text[amount.start..])
    none => ink(line.text) == ink(placed.text) and line.amount.is_empty()
  }
}

spec fn all_read_as(lines: [Line], placed: [Placed]) -> Bool {
  lines.size == placed.size and every at, line in lines { reads_as(line, placed[at]) }
}

fn classified(placed: [Placed], margins: Margins) -> List<Line> {
  claim all_read_as(result, placed)

  final_total = find_final_total(placed)
  var context = Context {}, lines = List<Line>()
  for at, line in placed {
    if at == final_total { context.section = :footer }
    lines.push(context.classify(line, margins))
  }

  for at in 0..lines.size {
    start = description_start(lines, at) else continue
    lines[start].kind = :item
    for edit line in lines[start..at] { line.section = :sale }
  }

  lines
}

// Returns the position of the total to pay. If no line plainly is one, it takes the first that
// might be, since a gift copy had better lose an item than show a payment.
fn find_final_total(lines: [Placed]) -> Int? {
  start = 1 + try lines.find_where(line => line.may_be_first_item())
  plain = lines[start..].find_where(line => line.is_final_total())
  start + try (plain else lines[start..].find_where(line => line.may_be_final_total()))
}

// What the lines so far say about the next one.
data Context {
  section: Section = :header,
  is_in_item: Bool = false,  // no total has come since the last item
  has_subtotal: Bool = false,
}

fn Context.classify(edit self, line: Placed, margins: Margins) -> Line {
  claim reads_as(result, line)

  kind = @kind(line, margins)
  starts_goods = kind == :text and @section != :footer and line.is_named_goods()
  if kind == :item or starts_goods or (kind == :quantity and line.amount is not none) {
    @section = :sale
    @is_in_item = true
  } else if kind == :total {
    @is_in_item = false
    if @section == :sale and labels.is_subtotal(line.label()) { @has_subtotal = true }
  }

  is_indented = match kind {
    :discount => @is_in_item
    :quantity => true
    :item if line.starts_with_count() => false
    :item | :text => @section != :footer and line.is_indented_from(margins.left)
    :blank | :rule | :heading | :titles | :total | :tally | :payment | :void | :doubtful_void =>
      false
  }

  amount = line.amount
    else Amount { label_end: line.text.size, start: line.text.size, digits_end: line.text.size }
  Line {
    kind: line.known_kind else kind,
    section: @section,
    text: cells.tightened(line.text[..amount.label_end], 2),
    amount: cells.tightened(line.text[amount.start..], 1),
    suffix_size: cells.tightened(line.text[amount.digits_end..], 1).size,
    has_gap: line.set_off_column() is not none,
    is_negative: amount.is_negative,
    may_be_goods: line.may_be_goods(),
    is_indented,
    is_flush_right: line.amount is none and not line.is_framed() and line.is_flush_right(margins),
    commands: line.commands,
    named: line.named,
    position: line.position,
  }
}

fn Context.kind(self, line: Placed, margins: Margins) -> Kind {
  if line.text.is_empty() { return :blank }
  if line.amount is some(amount) { return @priced_kind(line, amount.is_negative) }
  if line.quantity is not none and @section != :footer { return :quantity }
  if line.is_named_goods() { return :text }
  if line.named?.kind == :total and @section != :footer { return :total }
  if line.is_rule() { return :rule }
  if line.is_framed() or line.is_centered(margins, @section) { return :heading }
  if @section == :header and labels.is_column_titles(line.spelled) { return :titles }
  if @is_in_item and labels.is_discount(line.label()) { :discount } else { :text }
}

fn Context.priced_kind(self, line: Placed, is_negative: Bool) -> Kind {
  label = line.label()
  if @section == :footer or labels.is_summary(label) { return :total }
  if is_negative or line.has_discount_words() { return :discount }
  if line.quantity is not none { return :quantity }
  if @has_subtotal and labels.hints_at_summary(label) { :total } else { :item }
}
