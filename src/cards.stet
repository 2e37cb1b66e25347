// Knows a bank card by its brand or its number.
import ./amounts
import ./labels { is_void_word }
import ./spelling

// Where a brand has to stand to make a payment of its line.
pub type Place =
  | first              // or among a till's words
  | among_tills_words  // since it may start an item's name
  | alone              // anywhere else it's no brand at all, since "Discover Egypt" is a book

// A space in a brand may be printed as any spaces and hyphens, or as none. DEBIT and CONTACTLESS
// are only kinds of card, so a policy may speak of them.
pub table Brand   | printed: Str       | place: Place       | is_detail: Bool {
  visa            | "VISA"             | :first             | true
  mastercard      | "MASTER CARD"      | :first             | true
  amex            | "AMEX"             | :first             | true
  americanexpress | "AMERICAN EXPRESS" | :first             | true
  unionpay        | "UNIONPAY"         | :first             | true
  paypal          | "PAYPAL"           | :first             | true
  eftpos          | "EFTPOS"           | :first             | true
  contactless     | "CONTACTLESS"      | :first             | false
  debit           | "DEBIT"            | :first             | false
  maestro         | "MAESTRO"          | :among_tills_words | true
  jcb             | "JCB"              | :among_tills_words | true
  discover        | "DISCOVER"         | :alone             | true
}

const capitals = ascii_set_where(byte => byte is 'A'..='Z')

// A spelling in which each brand is one word, its name in the table. That's in lower case, so no
// other word can pass for it, and it's still a brand if it's read again. Only a Wording and its
// Words can be asked about brands.
pub type Wording { text: List<u8> }

pub type Word { pub readonly text: [u8] }

pub fn Wording.new(spelled: [u8]) -> Wording {
  var text = List<u8>(), rest = spelled
  text.reserve(spelled.size)
  lone = lone_brand(spelled)
  while rest.find_in(capitals) is some(start) {
    if brand_at_start(rest[start..]) is some((brand, size))
        and (brand.place != :alone or brand == lone) {
      text.extend(rest[..start])
      text.extend(brand.name)
      rest = rest[start + size..]
    } else {
      end = rest.skip(start, capitals)
      text.extend(rest[..end])
      rest = rest[end..]
    }
  }

  text.extend(rest)
  Wording { text }
}

// If the text starts with a brand, as "MASTER-CARD 4242" does, this returns it and where it ends.
fn brand_at_start(text: [u8]) -> (Brand, Size)? {
  for brand in Brand.all {
    if brand.printed.get(0) != text.first() { continue }  // This runs for every word.
    (first, second) = brand.printed.bytes.cut(' ')
    if not text.starts_with(first) { continue }
    start = if second is none { 0 } else { text.skip(first.size, ascii_set(" -")) }
    end = text.skip(start, capitals)
    if text[start..end] == (second else first) { return (brand, end) }
  }

  none
}

// Returns a brand that has to stand alone, if the line has no other word but VOID.
pub fn lone_brand(line: [u8]) -> Brand? {
  brand = try Brand.all.first_where(brand => brand.place == :alone and line.contains(brand.printed))
  has_number = precedes_four_digits(line, "")
  sized = spelling.with_sizes_as_words(line)
  words = spelling.words(sized).filter(word => {
    // A mark such as ★, a count's x or a number's mask.
    is_mark = word.all(byte => byte is 'X' | '?') and (word.size == 1 or has_number)
    not (is_mark or amounts.is_currency(word) or is_void_word(word.trim_chars("?")))
  })

  if words is [only] and only.trim_chars("?") == brand.printed.bytes { brand } else { none }
}

fn brand_named(word: [u8]) -> Brand? {
  if word is ['a'..='z', ..] { Brand.from_name(try word.utf8()) } else { none }
}

fn is_brand_or_in(word: [u8], lists: [Str]) -> Bool {
  brand_named(word) is not none or spelling.is_in_any(word, lists)
}

pub fn Wording.has_brand_or(self, lists: [Str]) -> Bool { Word { text: @text }.has_brand_or(lists) }

pub fn Wording.has_only_brands_or(self, lists: [Str]) -> Bool {
  labels.has_only_such(@text, word => is_brand_or_in(word, lists))
}

// Returns the runs of bytes that `is_in_word` accepts.
pub fn Wording.words(self, is_in_word: fn(u8) -> Bool) -> List<Word> {
  @text.split_where(byte => not is_in_word(byte)).filter_map(text => {
    if text.is_empty() { none } else { Word { text } }
  })
}

pub fn Word.brand(self) -> Brand? { brand_named(@text) }

// Unlike `brand`, this looks inside a word such as "VISA#2".
pub fn Word.has_brand_or(self, lists: [Str]) -> Bool {
  spelling.has_word(@text, word => is_brand_or_in(word, lists))
}

// Puts a space on each side of each word, so that a phrase is only found in whole words.
pub fn padded(words: [Word]) -> List<u8> {
  concat([" ", words.map(word => word.text).join(" ".bytes), " "])
}

// A card's number, whole or masked, as in ****1234, XXXX XXXX 1234 or ENDING 1234.
pub fn has_card_number(text: [u8]) -> Bool {
  if text.count(byte => byte.is_digit()) < 4 { return false }
  packed = text.filter(byte => byte != ' ' and byte != '-')
  ["**", "XXX", "##", "ENDING", "ENDINGIN"].any(mask => precedes_four_digits(packed, mask))
    or digit_runs(text).any(digits => is_card_number(digits))
}

// A card's number is unbroken, or in groups that start with four digits. A product's code isn't
// joined to the count or the price beside it.
fn digit_runs(text: [u8]) -> List<List<u8>> {
  var runs = List<List<u8>>()
  for part in text.split_where(byte => not byte.is_digit() and byte is not ' ' | '-') {
    groups = part.split_where(byte => not byte.is_digit()).filter(group => not group.is_empty())
    for at, group in groups {
      runs.push(group)
      if group.size != 4 { continue }
      var run = copy group
      for next in groups[at + 1..].first_items(4) {
        if not (3 <= next.size <= 6) { break }
        run.extend(next)
        runs.push(run)
      }
    }
  }

  runs
}

fn precedes_four_digits(text: [u8], mask: Str) -> Bool {
  for at in 0..text.size {
    if text[at..].strip_prefix(mask) is some(rest)
        and rest.slice(0, 4) is some(four)
        and four.all(byte => byte.is_digit()) {
      return true
    }
  }

  false
}

// A product's code can be as long, so this looks at the Luhn check digit too.
fn is_card_number(digits: [u8]) -> Bool {
  if not (15 <= digits.size <= 19 and digits[0] is '2'..='6') { return false }
  var sum = 0
  for place, digit in digits.reversed() {
    weighted = Int(digit - '0') * (1 + place % 2)
    sum += weighted / 10 + weighted % 10
  }

  sum % 10 == 0
}
