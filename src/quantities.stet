// Reads a quantity detail, such as "2 @ 4.50" or "0.35 kg x 12.00/kg", from its spelling.
import ./amounts
import ./spelling { is_listed }

const units = "KG G LB LBS OZ M PC PCS EA"
const price_words = "EA EACH PER FOR AT"

// What a quantity comes to, in cents.
pub type Cost =
  | counted(Int)                   // a whole count times the price of one
  | offered(Int)                   // as in "3 for 4.50"
  | measured(low: Int, high: Int)  // a weight or the like, rounded down and up

// The count and its unit run from `start` to `end`.
pub data Quantity { start: Size, end: Size, cost: Cost? = none } where start <= end

pub fn Quantity.comes_to(self, cents: Int?) -> Bool {
  amount = cents else return false
  match @cost {
    some(:counted(cost) | :offered(cost)) => amount == cost
    some(:measured(low, high)) => low <= amount <= high
    none => false
  }
}

pub fn Quantity.counted_cost(self) -> Int? {
  if @cost is some(:counted(cost)) { cost } else { none }
}

// Returns none if the line says anything else, since it's then a description.
pub fn parse(line: [u8]) -> Quantity? {
  named = line.strip_prefix("QUANTITY") else line.strip_prefix("QTY")
  start = line.skip(line.size - (named else line).size, ascii_set(" :"))
  count = line[start..line.skip(start, ascii_set("0123456789.,"))]
  if not spelling.has_digit(count) or spelling.is_x_of_size(line, start + count.size) {
    return none
  }

  unit_start = line.skip(start + count.size, " ")
  unit_end = line.skip(unit_start, ascii_set_where(byte => byte is 'A'..='Z'))
  end = if is_listed(line[unit_start..unit_end], units) { unit_end } else { start + count.size }
  rest = line[end..].trim()
  if rest.is_empty() and named is not none { return Quantity { start, end } }

  price = try after_times_sign(rest)
  if not is_unit_price(price) { return none }
  if rest.starts_with("FOR") {
    return Quantity { start, end, cost: amounts.cents(price).map(cents => Cost.offered(cents)) }
  }

  Quantity { start, end, cost: cost(count, line[unit_start..unit_end], price) }
}

// Reads "4.50 x 2" or "(3 @ 3.00)". Such a line may be a size or a remark, so it's only a quantity
// if a whole count comes to its item's amount.
pub fn parse_doubtful(line: [u8]) -> Quantity? {
  if line is not ['(', .., ')'] { return parse_price_first(line) }
  left = line.skip(1, " ")
  inner = line[left..line.size - 1].trim_end()
  found = try (parse(inner) else parse_price_first(inner))
  Quantity {
    start: left + found.start,
    end: left + found.end,
    cost: :counted(try found.counted_cost()),
  }
}

// For a line that's already known to be a quantity.
pub fn parse_known(line: [u8]) -> Quantity? { parse(line) else parse_doubtful(line) }

fn parse_price_first(line: [u8]) -> Quantity? {
  sign = try line.find_last('X')
  price = line[..sign]
  start = line.skip(sign + 1, " ")
  if line[start..].to_u64() is none or price.has('-') or not is_unit_price(price) { return none }
  Quantity { start, end: line.size, cost: cost(line[start..], [], price) }
}

// Finds a quantity at the end of a line, as in "PEN 2 @ 4.50". Returns where the description ends,
// and the quantity's positions count from there.
pub fn find(line: [u8]) -> (Size, Quantity?) {
  for at in 0..line.size {
    if (at == 0 or line[at - 1] == ' ') and parse(line[at..]) is some(quantity) {
      return (at, quantity)
    }
  }

  (line.size, none)
}

fn after_times_sign(text: [u8]) -> [u8]? {
  for sign in ["@", "X", "*", "AT ", "FOR "] {
    if text.strip_prefix(sign) is some(rest) { return rest }
  }

  none
}

fn is_unit_price(text: [u8]) -> Bool {
  amounts.has_price_mark(text) and spelling.words(text).all(word => {
    is_listed(word, price_words) or is_listed(word, units) or amounts.is_currency(word)
  })
}

fn cost(count: [u8], unit: [u8], unit_price: [u8]) -> Cost? {
  (price, ratio) = try price_and_ratio(unit, unit_price)
  cents = try amounts.cents(price)
  (whole, decimals) = count.cut(if count.has('.') { '.' } else { ',' })
  if decimals is none and ratio.0 == ratio.1 {
    return Cost.counted(try (try whole.to_int()).checked_mul(cents))
  }

  digits = try concat([whole, decimals else []]).to_int()
  dividend = try (try digits.checked_mul(cents)).checked_mul(ratio.0)
  divisor = try (try 10.checked_pow(decimals?.size else 0)).checked_mul(ratio.1)
  if divisor == 0 {
    none
  } else {
    Cost.measured(dividend / divisor, dividend.ceil_div(divisor))
  }
}

// A weight may be priced by another, as in "0.5 kg @ 1.20/100g". This returns just the price, and
// the ratio of the count's unit to what that buys.
fn price_and_ratio(unit: [u8], unit_price: [u8]) -> ([u8], (Int, Int))? {
  priced_unit = spelling.words(unit_price).last() else []
  (some(weight), some(priced_weight)) =
    (weight_of(unit), weight_of(priced_unit)) else return (unit_price, (1, 1))
  end = unit_price.find('/') else unit_price.find_bytes("PER") else unit_price.size
  digits = unit_price[end..].filter(byte => byte.is_digit())
  priced_count = if digits.is_empty() { 1 } else { try digits.to_int() }
  (unit_price[..end], (weight, try priced_count.checked_mul(priced_weight)))
}

// In grams or in ounces, since a register doesn't mix the two.
fn weight_of(unit: [u8]) -> Int? {
  match try unit.utf8() {
    "G" | "OZ" => 1
    "LB" | "LBS" => 16
    "KG" => 1000
    else => none
  }
}

expect parse("2 @ 4.50") == Quantity { start: 0, end: 1, cost: :counted(900) }
expect parse("QTY: 12 X $1.00 EACH") == Quantity { start: 5, end: 7, cost: :counted(1200) }
expect parse("0.35 KG @ 12.00/KG") == Quantity { start: 0, end: 7, cost: :measured(420, 420) }
expect parse("QTY 3") == Quantity { start: 4, end: 5 }
expect parse("99999999999999999999@9.99") == Quantity { start: 0, end: 20 }
expect parse(each("2 X POSTCARD 1.50", "8.5 X 11", "2", "2 @", "QTY", "QTY :", "")) is none
expect parse_doubtful("4.50 X 2") == Quantity { start: 7, end: 8, cost: :counted(900) }
expect parse_doubtful("( 3 @ 3.00)") == Quantity { start: 2, end: 3, cost: :counted(900) }
expect parse_doubtful(each("8 X 11", "BOX 2", "-4.50 X 2", "4.50 X", "(3 @ 3.00", "()", "")) is none
