// Reads a quantity detail, such as "2 @ 4.50" or "0.35 kg x 12.00/kg", from its spelling.
import ./amounts
import ./spelling { is_listed }

const units = "KG G LB LBS OZ M PC PCS EA"
const price_words = "EA EACH PER FOR AT"

// The count and its unit run from `start` to `end`. The cost is count times price, in cents, and is
// only worked out for a whole count and the price of one unit.
pub data Quantity { start: Size, end: Size, cost: Int? = none } where start <= end

pub fn Quantity.comes_to(self, cents: Int?) -> Bool { @cost is not none and @cost == cents }

// Returns none if the line says anything else, since it's then a description.
pub fn parse(line: [u8]) -> Quantity? {
  named = line.strip_prefix("QUANTITY") else line.strip_prefix("QTY")
  start = line.skip(line.size - (named else line).size, ascii_set(" :"))
  count = line[start..line.skip(start, ascii_set("0123456789.,"))]
  if not spelling.has_digit(count) { return none }

  unit_start = line.skip(start + count.size, " ")
  unit_end = line.skip(unit_start, ascii_set_where(byte => byte is 'A'..='Z'))
  end = if is_listed(line[unit_start..unit_end], units) { unit_end } else { start + count.size }
  rest = line[end..].trim()
  if rest.is_empty() and named is not none { return Quantity { start, end } }

  price = try after_times_sign(rest)
  if not is_unit_price(price) { return none }
  Quantity { start, end, cost: if rest.starts_with("FOR") { none } else { cost(count, price) } }
}

// Reads "4.50 x 2" or "(3 @ 3.00)". Such a line may be a size or a remark, so it's only a quantity
// if its cost is its item's amount.
pub fn parse_doubtful(line: [u8]) -> Quantity? {
  if line is not ['(', .., ')'] { return parse_price_first(line) }
  left = line.skip(1, " ")
  inner = line[left..line.size - 1].trim_end()
  found = try (parse(inner) else parse_price_first(inner))
  Quantity { start: left + found.start, end: left + found.end, cost: found.cost }
}

// For a line that's already known to be a quantity.
pub fn parse_known(line: [u8]) -> Quantity? { parse(line) else parse_doubtful(line) }

fn parse_price_first(line: [u8]) -> Quantity? {
  sign = try line.find_last('X')
  price = line[..sign]
  start = line.skip(sign + 1, " ")
  if line[start..].to_u64() is none or price.has('-') or not is_unit_price(price) { return none }
  Quantity { start, end: line.size, cost: cost(line[start..], price) }
}

// Finds a quantity at the end of a line, as in "PEN 2 @ 4.50". Returns where the description ends,
// and the quantity's positions count from there.
pub fn find(line: [u8]) -> (Size, Quantity?) {
  for at in 0..line.size {
    if (at == 0 or line[at - 1] == ' ') and parse(line[at..]) is some(quantity) {
      return (at, quantity)
    }
  }

  (line.size, none)
}

fn after_times_sign(text: [u8]) -> [u8]? {
  for sign in ["@", "X", "*", "AT ", "FOR "] {
    if text.strip_prefix(sign) is some(rest) { return rest }
  }

  none
}

fn is_unit_price(text: [u8]) -> Bool {
  amounts.has_price(text) and spelling.words(text).all(word => {
    is_listed(word, price_words) or is_listed(word, units) or amounts.is_currency(word)
  })
}

fn cost(count: [u8], price: [u8]) -> Int? {
  (try count.to_int()).checked_mul(try amounts.cents(price))
}

expect parse("2 @ 4.50") == Quantity { start: 0, end: 1, cost: 900 }
expect parse("QTY: 12 X $1.00 EACH") == Quantity { start: 5, end: 7, cost: 1200 }
expect parse("0.35 KG @ 12.00/KG") == Quantity { start: 0, end: 7 }
expect parse("QTY 3") == Quantity { start: 4, end: 5 }
expect parse("99999999999999999999@9.99") == Quantity { start: 0, end: 20 }
expect parse(each("2 X POSTCARD 1.50", "8.5 X 11", "2", "2 @", "QTY", "QTY :", "")) is none
expect parse_doubtful("4.50 X 2") == Quantity { start: 7, end: 8, cost: 900 }
expect parse_doubtful("( 3 @ 3.00)") == Quantity { start: 2, end: 3, cost: 900 }
expect parse_doubtful(each("8 X 11", "BOX 2", "-4.50 X 2", "4.50 X", "(3 @ 3.00", "()", "")) is none
