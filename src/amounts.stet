// Finds the amount at the end of a line. It's only located, and never rewritten.
import ./spelling { is_listed }

// Positions in a line such as `Mug.....-$2.00 T`, whose label is `Mug`.
pub data Amount {
  label_end: Size,
  start: Size,
  digits_end: Size,  // what follows is a sign, a currency, tax flags or a rate
  is_negative: Bool = false,
} where label_end <= start <= digits_end

// More than this can't be a currency, a sign and a flag.
const max_suffix_characters = 8

const currency_codes = "AUD CAD CHF CNY CZK DKK EUR GBP HKD INR JPY KR MXN NOK NZD PLN SEK SGD USD"
const digits = ascii_set("0123456789")
const units = "AM PM CM MM IN FT KG LB OZ ML EA"

pub fn is_currency(word: [u8]) -> Bool { word == "$".bytes or is_listed(word, currency_codes) }

// Whether there's a currency sign, or a decimal mark and two digits, anywhere in a spelling.
// "Vol.12" and "1,000" have neither. The claims that a gift copy has no price rest on this.
pub fn has_price_mark(text: [u8]) -> Bool {
  for at, byte in text {
    if byte == '$' { return true }
    if byte is '.' | ',' and text.skip(at + 1, digits) == at + 3 {
      if at == 0 or not text[at - 1].is_letter() { return true }
    }
  }

  false
}

// Whether there's an amount anywhere in a spelling. Unlike has_price_mark, this passes over a date
// such as 07.01.2027 and a rate such as 17.50%. It errs toward no, so it isn't for a gift copy.
pub fn has_definite_amount(text: [u8]) -> Bool {
  words = text.words().list()
  for at, word in words {
    if not spelling.has_digit(word) { continue }
    around = words[max(at - 1, 0)..min(at + 2, words.size)]
    if has_cents_in(word) or around.any(near => has_currency_in(near)) { return true }
  }

  text.contains("  FREE  ") or text.ends_with("  FREE")
}

fn has_cents_in(word: [u8]) -> Bool {
  any end in 1..=word.size {
    ends_number(word, end - 1)
      and word[end..] is not ['%', ..] | ['.' | ',', '0'..='9', ..]
      and has_cents(word[number_start(word, end)..end])
  }
}

// Reads an amount in hundredths, so that $2 compares equal to 2.00. It's never printed.
pub fn cents(amount: [u8]) -> Int? {
  number = try amount.filter(byte => byte.is_digit()).to_int()
  last = try amount.find_last_where(byte => byte.is_digit())
  number.checked_mul(match amount[..last + 1] {
    [.., '.' | ',', '0'..='9', _] => 1
    [.., '.' | ',', _] => 10
    else => 100
  })
}

// `line` is a spelling, with no spaces at either end.
pub fn find(line: [u8]) -> Amount? {
  // Only spaces and dots come between a label and its amount.
  claim if result is some(amount) {
    amount.digits_end <= line.size
      and every at in amount.label_end..amount.start { line[at] == '.' or line[at].is_space() }
  }

  end = flag_end(line)
  if line[..end].ends_with("  FREE") { return amount_at(line, end - 4, end) }
  var suffix_characters = 0
  for last in reverse 0..end {
    if ends_number(line, last) and is_suffix(line[last + 1..end]) {
      number = number_start(line, last + 1)
      start = prefix_start(line, number)
      has_currency = has_currency_in(line[start..number]) or has_currency_in(line[last + 1..end])
      if has_currency or has_cents(line[number..last + 1]) {
        return amount_at(line, start, last + 1)
      }
    }

    if line[last] != ' ' { suffix_characters += 1 }
    if suffix_characters > max_suffix_characters { break }
  }

  none
}

// One more letter, or a rate such as 5.5%, may follow a tax flag or stand in its place. This
// returns where the line ends without it.
fn flag_end(line: [u8]) -> Size {
  claim result <= line.size

  start = match line {
    [.., 'A'..='Z'] => line.size - 1
    [.., '0'..='9', '%'] => run_start(line, line.size - 1, "0123456789.,")
    [.., '0'..='9', ' ', '%'] => run_start(line, line.size - 2, "0123456789.,")
    else => return line.size
  }

  if line[..start].ends_with(" ") { run_start(line, start, " ") } else { line.size }
}

fn amount_at(line: [u8], start: Size, digits_end: Size) -> Amount {
  before = line[..start].trim_end()
  label = if before.ends_with("...") {
    before[..run_start(before, before.size, ". ")]
  } else {
    before
  }

  amount = line[start..]
  is_negative = amount.has('-') or amount.has('(') or spelling.words(amount).has("CR".bytes)
  Amount { label_end: label.size, start, digits_end, is_negative }
}

// Returns where the run of these bytes that ends at `end` begins.
fn run_start(line: [u8], end: Size, bytes: Str) -> Size {
  var start = end
  while start > 0 and bytes.bytes.has(line[start - 1]) { start -= 1 }
  start
}

fn digits_start(line: [u8], end: Size) -> Size { run_start(line, end, "0123456789") }

fn ends_number(line: [u8], at: Size) -> Bool {
  line[at].is_digit() and not (line.get(at + 1) is some(next) and next.is_digit())
}

fn has_currency_in(part: [u8]) -> Bool {
  part.has('$') or spelling.words(part).any(word => is_currency(word))
}

// A date such as 07.01.27 ends in the same way, but repeats its separator.
fn has_cents(number: [u8]) -> Bool {
  if number.size < 3 { return false }
  point = number[number.size - 3]
  point is '.' | ',' and number.count(byte => byte == point) == 1
}

fn is_suffix(suffix: [u8]) -> Bool {
  marks = suffix.split_where(byte => " -)$*#".bytes.has(byte))
  flags = marks.filter(mark => not (mark.is_empty() or is_currency(mark) or mark == "CR".bytes))
  match flags {
    [] => true
    [flag] => is_tax_flag(flag)
    else => false
  }
}

fn is_tax_flag(flag: [u8]) -> Bool {
  match flag {
    [only] => only.is_letter() or only.is_digit()
    [first, second] => {
      first.is_letter() and (second.is_letter() or second.is_digit()) and not is_listed(flag, units)
    }
    else => false
  }
}

// Returns where the number that ends at `end` begins, with all of its groups of digits.
fn number_start(line: [u8], end: Size) -> Size {
  var start = digits_start(line, end)
  while start >= 2 and line[start - 2].is_digit() and joins_digits(line, start - 1) {
    start = digits_start(line, start - 1)
  }

  // As in .99
  if line[..start].ends_with(".") and (start == 1 or line[start - 2] is ' ' | '$' | '-' | '(') {
    return start - 1
  }

  // As in 1 234,50
  has_comma = line[start..end].has(',')
  var group = start
  while line[..group].ends_with(" ") and starts_thousands(line, group) {
    above = digits_start(line, group - 1)
    if not (1 <= group - 1 - above <= 3) { break }
    group = above
    if may_start_number(line, group, has_comma) { start = group }
  }

  start
}

// A mark that isn't ASCII may part the thousands, as in 1’234.50.
fn joins_digits(line: [u8], at: Size) -> Bool {
  line[at] is '.' | ',' | '\'' or (line[at] == '?' and starts_thousands(line, at + 1))
}

fn starts_thousands(line: [u8], at: Size) -> Bool { line.skip(at, digits) == at + 3 }

// In "Set of 2 150.00" the 2 is the end of the label. It takes a gap, a sign or a decimal comma to
// make it the amount's thousands.
fn may_start_number(line: [u8], group: Size, has_comma: Bool) -> Bool {
  before = line[..prefix_start(line, group)]
  before.is_empty()
    or before.ends_with("  ")
    or before.ends_with("...")
    or (before.size < group and before.ends_with(" "))
    or (has_comma and not ends_inside_word(before))
}

// Whether a digit would carry this on, as it does "A" in "A4", or "75," in "75,00".
fn ends_inside_word(text: [u8]) -> Bool {
  match text {
    [.., '0'..='9', '.' | ','] | [.., '0'..='9'] => true
    [.., 'A'..='Z'] => not is_currency(text[last_word_start(text)..])
    else => false
  }
}

// Returns where the sign and the currency before a number begin.
fn prefix_start(line: [u8], number: Size) -> Size {
  var start = run_start(line, number, "$-(+")

  // As in US$5.00
  letters = run_start(line, start, "ACHKNRSUZ")
  if line[start] == '$' and start - letters <= 2 and line[..letters].ends_with(" ") {
    start = letters
  }

  // Each may stand apart, as in "- £ 2.00", but a dash after a label isn't a minus.
  nearer = last_word_start(line[..start])
  for word in [last_word_start(line[..nearer]), nearer] {
    prefix = line[word..start].filter(byte => byte != ' ')
    follows_gap = word == 0 or line[..word].ends_with("  ")
    if prefix == "$".bytes or (follows_gap and is_sign_or_currency(prefix)) { return word }
  }

  start
}

fn last_word_start(text: [u8]) -> Size {
  if text.trim_end().find_last(' ') is some(space) { space + 1 } else { 0 }
}

// As in "-", "EUR" or "($".
fn is_sign_or_currency(prefix: [u8]) -> Bool {
  match prefix {
    ['-' | '('] => true
    ['-' | '(', ..] => is_currency(prefix[1..])
    else => is_currency(prefix)
  }
}
