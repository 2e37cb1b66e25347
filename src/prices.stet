// Finds the prices inside a description, as in "Mug (was 9.00)", so that a gift copy can lose them.
import unicode
import ./amounts
import ./cells { Cell }
import ./labels { mentions }
import ./spelling { Word, has_digit, is_listed }

const money_words = "DOLLAR DOLLARS EURO EUROS POUNDS PENCE CENTS YEN"
const lead_ins = "WAS NOW ONLY FOR AT X SAVE REG RRP PRICE -"
const follow_ons = "EA EACH OFF"
const periods = "HOUR HOURS DAY DAYS WEEK WEEKS MONTH MONTHS YEAR YEARS"

// Whether this is a dollar sign, or the point of a number that ends in two decimals.
pub spec fn marks_price(text: [Cell], at: Size) -> Bool {
  text[at].glyph == :byte('$')
    or (text[at].glyph is :byte('.') | :byte(',')
      and has_digit_at(text, at - 1)
      and has_digit_at(text, at + 1)
      and has_digit_at(text, at + 2)
      and not has_digit_at(text, at + 3))
}

pub spec fn has_digit_at(text: [Cell], at: Int) -> Bool {
  0 <= at < text.size and match text[at].glyph {
    :byte(byte) => byte is '0'..='9'
    :char(char) => unicode.digit_value(char) is not none
  }
}

pub spec fn is_dot_of_date(text: [Cell], at: Int) -> Bool {
  are_dots_of_date(text, at, at + 2)
    or are_dots_of_date(text, at, at + 3)
    or are_dots_of_date(text, at - 2, at)
    or are_dots_of_date(text, at - 3, at)
}

spec fn are_dots_of_date(text: [Cell], first: Int, second: Int) -> Bool {
  has_digit_at(text, first - 1)
    and has_digit_at(text, first + 1)
    and has_digit_at(text, second - 1)
    and has_digit_at(text, second + 1)
    and text[first].glyph == :byte('.')
    and text[second].glyph == :byte('.')
}

fn names_money(word: [u8]) -> Bool {
  word.has('$')
    or word.has('@')
    or spelling.words(word).any(name => amounts.is_currency(name) or is_listed(name, money_words))
}

// As in 4.50, $4, 4EUR, @4 or 50p.
fn is_price(word: [u8]) -> Bool {
  is_pence = word.trim_chars(ascii_set("(),")).strip_suffix("P") is some(pence)
    and pence.size <= 2
    and pence.to_u64() is not none
  amounts.has_price(word) or is_pence or (has_digit(word) and names_money(word))
}

// As in "EUR 4", "4 dollars", "was 4" or "10% off".
fn is_price_pair(first: [u8], second: [u8]) -> Bool {
  is_led_in = has_digit(second) and (names_money(first) or mentions(first, ["WAS NOW RRP PRICE"]))
  is_followed = has_digit(first)
    and (mentions(second, [follow_ons]) or (names_money(second) and not has_digit(second)))
  is_led_in or is_followed
}

// Returns for each word whether it's part of a price.
fn marked(words: [Word]) -> List<Bool> {
  var marks = words.map(word => is_price(word.spelled))
  for at in 1..words.size {
    if is_price_pair(words[at - 1].spelled, words[at].spelled) { marks[at - 1..at + 1].fill(true) }

    // As in "3 for 5"
    if at >= 2
        and words[at - 2].spelled.to_u64() is not none
        and words[at - 1].spelled == "FOR".bytes
        and has_digit(words[at].spelled) {
      marks[at - 2..at + 1].fill(true)
    }
  }

  marks
}

// Whether any of the text looks like a price. This errs toward yes.
pub fn are_in(text: [Cell]) -> Bool { marked(spelling.split(text)).has(true) }

// The same for a sentence that has to be kept or lost whole, so it errs less.
pub fn are_in_sentence(text: [Cell]) -> Bool {
  words = spelling.split(undotted(text))
  var suspects = List<Word>()
  for at, word in words {
    if not is_harmless(word.spelled, words.get(at + 1)?.spelled else []) { suspects.push(word) }
  }

  marked(suspects).has(true)
}

// As in "50% off", "now 60 days", "now 60-day" or "shop@museum.org 5512".
fn is_harmless(word: [u8], next: [u8]) -> Bool {
  (number, unit) = word.cut('-')
  (number.to_u64() is not none and mentions(unit else next, [periods]))
    or word.has('%')
    or (word.cut('@').1 is some([first, ..]) and first.is_letter() and not word.has('$'))
}

// Returns the text with slashes in each date such as 31.01.2027, which would look like a price.
pub fn undotted(text: [Cell]) -> List<Cell> {
  claim result.size == text.size and every at, cell in result {
    cell == text[at] or (is_dot_of_date(text, at) and cell.glyph == :byte('/'))
  }

  spelled = spelling.of(text)
  List.filled_by(text.size, at => {
    is_in_date = [2, 3].any(gap => fits_date(spelled, at, gap) or fits_date(spelled, at - gap, gap))
    if is_in_date { Cell { glyph: :byte('/') } } else { text[at] }
  })
}

// Whether there are dots at `first` and `gap` further on, with digits between and around them.
fn fits_date(spelled: [u8], first: Int, gap: Int) -> Bool {
  part = spelled.slice(first - 1, first + gap + 2) else return false
  every at, byte in part {
    if at == 1 or at == gap + 1 { byte == '.' } else { byte.is_digit() }
  }
}

// Returns the other words, with one space between them.
pub fn removed_from(text: [Cell]) -> List<Cell> {
  words = spelling.split(text)
  marks = marked(words)
  var kept = List<Word>(), precedes_price = false
  for at, word in reverse words {
    // A word such as "only" would be left dangling without its price.
    precedes_price = marks[at] or (precedes_price and is_listed(word.spelled, lead_ins))
    if not precedes_price { kept.push(word) }
  }

  spelling.joined(kept.reversed())
}
