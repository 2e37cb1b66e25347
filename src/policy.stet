// Finds the exchange policy at the foot of a receipt, which each of its gift copies carries.
import unicode
import ./amounts
import ./cells { Cell, starts_in_lower_case }
import ./dates { is_dot_of_date }
import ./labels
import ./payment_details { gives_payment_detail }
import ./prices { marks_price }
import ./receipt { Line }
import ./spelling

const policy_words = "EXCHANGE EXCHANGES RETURN RETURNS REFUND REFUNDS"
const linking_words = "AND OR IF UNLESS UNTIL WITH WITHIN FOR OF"

// These are the buyer's own lines, so that they're laid out in the same way.
pub type Policy { pub readonly lines: List<Line> = [] }
  // It has no amount, and no barcode that could hold one.
  claim every line in @lines { line.amount.is_empty() and line.commands.is_empty() }
  claim every line in @lines { not shows_price(line.text) }

// Unlike the rest of a gift copy, a policy keeps the dots in a date such as 31.01.2027.
spec fn shows_price(text: [Cell]) -> Bool {
  any at in 0..text.size { marks_price(text, at) and not is_dot_of_date(text, at) }
}

// Whether a line has the same text and styles as the buyer's, and is set out in the same way.
spec fn repeats(line: Line, buyers: Line) -> Bool {
  line == Line { ..buyers, commands: line.commands, starts_row: line.starts_row }
}

// `buyers` comes from recognize, and `for_gift` from recognize_for_gift. Only the second knows
// where the total is, since the first may take a gift card's "Balance" for it.
pub fn Policy.of(buyers: [Line], for_gift: [Line]) -> Policy {
  // Each line is one of the buyer's, from below the total.
  claim every line in result.lines {
    for_gift.first_where(each => each.section == :footer) is some(total)
      and any at in total.position + 1..buyers.size { repeats(line, buyers[at]) }
  }

  var policy = Policy {}
  total = for_gift.first_where(line => line.section == :footer) else return policy
  roles = roles_of(buyers.size, for_gift)
  var start = total.position + 1, above = Above.other
  while start < buyers.size {
    invariant start > total.position and every line in policy.lines {
      any at in total.position + 1..buyers.size { repeats(line, buyers[at]) }
    }

    (first, role) = (buyers[start], roles[start])
    if first.kind is :blank | :rule { above = :other }
    if role is :payment | :slip { above = :payment }

    // A payment's lines are in no passage, or the policy would depend on how the sale was paid for.
    // But a line may also hang from a policy about store credit.
    if first.kind == :blank or role is :payment | :sum or (role == :hanging and above != :policy) {
      start += 1
      continue
    }

    end = passage_end(buyers, roles, start)
    passage = buyers[start..end]
    may_be_name = above == :payment and is_field(first)
    if passage.any(line => has_policy_word(line))
        and not may_be_name
        and not has_price_or_payment_detail(passage) {
      policy.add(passage)
      above = :policy
    }

    start = end
  }

  policy
}

// What one of the buyer's lines is to a gift copy.
type Role =
  | text
  | payment  // with an amount, or by the shop's word. A void counts too.
  | slip     // it has a payment's words, but may only be a sentence
  | hanging  // under one of those, so recognize_for_gift has left it out
  | sum      // a tax or the like

// The latest of these that has been printed, since a blank line or a rule.
type Above = payment | policy | other

fn roles_of(line_count: Size, for_gift: [Line]) -> List<Role> {
  var roles = List.filled(line_count, Role.hanging)
  for line in for_gift {
    if line.section == :footer { roles[line.position] = role_of(line) }
  }

  roles
}

fn role_of(line: Line) -> Role {
  if line.named is not none { return :payment }
  is_paid = line.kind is :payment | :void
  if not line.amount.is_empty() {
    // A sentence may end its line in a price too, but with no gap before it.
    if is_paid and (line.has_gap or is_field(line)) { return :payment }
    if labels.is_summary(spelling.of(line.text)) and is_field(line) { return :sum }
  }

  if is_paid { :slip } else { :text }
}

// As in "Paid by card" or "J SMITH", which don't read as the start of a sentence.
fn is_field(line: Line) -> Bool {
  later_words = line.text.split_where(cell => cell.is_space()).split_off(1)
  later_words.count(word => starts_in_lower_case(word)) < 3 and not has_policy_word(line)
}

// A barcode is left out, as it is from the rest of a gift copy. Lines that one came between stay
// apart, and so do passages.
fn Policy.add(edit self, passage: [Line]) {
  proved require every line in passage { line.amount.is_empty() and not shows_price(line.text) }
  claim @lines.size == (old @lines).size + passage.size and (old @lines).is_prefix_of(@lines)
  claim every at, line in passage { repeats(@lines[(old @lines).size + at], line) }

  for at, line in passage {
    @lines.push(Line { ..line, commands: [], starts_row: at == 0 or not line.commands.is_empty() })
  }
}

fn passage_end(lines: [Line], roles: [Role], start: Size) -> Size {
  proved require start < lines.size
  claim start < result <= lines.size

  var is_policy = false
  for end in start + 1..lines.size {
    (above, line) = (lines[end - 1], lines[end])
    is_policy = is_policy or has_policy_word(above)
    carries_on = starts_in_lower_case(line.text) or (is_policy and are_linked(above, line))
    if not carries_on or line.kind == :blank or roles[end] == :payment { return end }
  }

  lines.size
}

// As "Returns accepted within" and "30 days" are, or "RETURNS ACCEPTED" and "IF UNOPENED".
fn are_linked(above: Line, below: Line) -> Bool {
  ending = if above.amount.is_empty() { above.text } else { above.amount }
  if ending.last()?.glyph is some(:byte('.' | '!' | '?')) { return false }
  (words_in(ending).last_items(1) + words_in(below.text).first_items(1)).any(
    word => spelling.is_listed(word, linking_words)
  )
}

fn has_policy_word(line: Line) -> Bool {
  words_in(line.text).any(word => spelling.is_listed(word, policy_words))
}

// Returns the spelling of each word or number.
fn words_in(text: [Cell]) -> List<List<u8>> {
  text
    .split_where(cell => not is_in_word(cell))
    .filter(word => not word.is_empty())
    .map(word => spelling.of(word))
}

// Beside an English word, a code page's character is likelier to be a quotation mark than a letter.
fn is_in_word(cell: Cell) -> Bool {
  match cell.glyph {
    :byte(byte) => byte.is_letter() or byte.is_digit()
    :char(char) => unicode.is_letter(char) or unicode.is_digit(char)
  }
}

// A price or a card's number may run over the end of a line, so the passage is also read whole.
fn has_price_or_payment_detail(passage: [Line]) -> Bool {
  claim result or every line in passage { line.amount.is_empty() and not shows_price(line.text) }

  text = passage.map(line => line.text).join([cells.space])
  passage.any(line => not line.amount.is_empty() or has_price_mark_outside_dates(line.text))
    or prices.may_be_in_policy(text)
    or gives_payment_detail(passage.map(line => spelling.of(line.text)))
}

// The claim that a policy has no price rests on this.
fn has_price_mark_outside_dates(text: [Cell]) -> Bool {
  claim result or not shows_price(text)

  slashed = dates.with_slashes(text)
  is_found = amounts.has_price_mark(spelling.of(slashed))
  prove is_found or every at in 0..text.size { not marks_price(slashed, at) }
  is_found
}
