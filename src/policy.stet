// Finds the exchange policy at the foot of a receipt, which each of its gift copies carries.
import unicode
import ./cells { Cell }
import ./labels
import ./prices
import ./receipt { Line }
import ./spelling

const policy_words = "EXCHANGE EXCHANGES RETURN RETURNS REFUND REFUNDS"

// These are the buyer's own lines, so that they're laid out in the same way.
pub type Policy { pub readonly lines: List<Line> = [] }

// `buyers` comes from recognize, and `for_gift` from recognize_for_gift. Only the second knows
// where the total is, since the first may take a gift card's "Balance" for it.
pub fn Policy.of(buyers: [Line], for_gift: [Line]) -> Policy {
  var policy = Policy {}
  total = for_gift.first_where(line => line.section == :footer) else return policy
  var start = total.position + 1
  while start < buyers.size {
    end = passage_end(buyers, start)
    passage = buyers[start..end]
    if passage.any(line => has_policy_word(line)) and not shows_money(passage) {
      policy.add(passage)
    }

    start = end
  }

  policy
}

// A barcode is left out, as it is from the rest of a gift copy. Lines that one came between stay
// apart, and so do passages.
fn Policy.add(edit self, passage: [Line]) {
  for at, line in passage {
    @lines.push(Line { ..line, commands: [], starts_row: at == 0 or not line.commands.is_empty() })
  }
}

fn passage_end(lines: [Line], start: Size) -> Size {
  var end = start + 1
  if lines[start].kind == :blank { return end }
  while end < lines.size and starts_in_lower_case(lines[end]) { end += 1 }
  end
}

fn starts_in_lower_case(line: Line) -> Bool {
  line.starts_in_lower_case()
    or (line.text.first()?.glyph is some(:char(char)) and unicode.is_lower(char))
}

fn has_policy_word(line: Line) -> Bool {
  line.text
    .split_where(cell => not is_in_word(cell))
    .any(word => spelling.is_listed(spelling.of(word), policy_words))
}

// Beside an English word, a code page's character is likelier to be a quotation mark than a letter.
fn is_in_word(cell: Cell) -> Bool {
  match cell.glyph {
    :byte(byte) => byte.is_letter() or byte.is_digit()
    :char(char) => unicode.is_letter(char) or unicode.is_digit(char)
  }
}

// A price or a card's number may run over the end of a line, so the passage is read whole.
fn shows_money(passage: [Line]) -> Bool {
  text = passage.map(line => line.text).join([cells.space])
  spelled = spelling.of(text)
  passage.any(line => not line.amount.is_empty())
    or prices.are_in(text)
    or labels.hints_at_payment(spelled)
    or labels.is_payment(spelled)
}
