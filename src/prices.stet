// Finds the prices inside a description, as in "Mug (was 9.00)", so that a gift copy can lose them.
//
// To keep a price off a gift copy, use may_be_in or removed_from, or may_be_in_policy for a passage
// of the policy. amounts.has_price_mark is only the last check on each line, and misses "50p" and
// "EUR 4". amounts.has_definite_amount is for the layout, and misses "50p" and "was 9".
// prices.tests compares them all.
import ./amounts
import ./cells { Cell, has_digit_at }
import ./dates
import ./labels { mentions }
import ./spelling { Word, has_digit, is_listed }

const money_words = "DOLLAR DOLLARS EURO EUROS POUNDS PENCE CENTS YEN"
const lead_ins = "WAS NOW ONLY FOR AT X SAVE REG RRP PRICE -"
const follow_ons = "EA EACH OFF"
const periods = "HOUR HOURS DAY DAYS WEEK WEEKS MONTH MONTHS YEAR YEARS"

// Whether this is a dollar sign, or the point of a number that ends in two decimals.
pub spec fn marks_price(text: [Cell], at: Size) -> Bool {
  text[at].glyph == :byte('$')
    or (text[at].glyph is :byte('.') | :byte(',')
      and has_digit_at(text, at - 1)
      and has_digit_at(text, at + 1)
      and has_digit_at(text, at + 2)
      and not has_digit_at(text, at + 3))
}

fn names_money(word: [u8]) -> Bool {
  word.has('$')
    or word.has('@')
    or spelling.words(word).any(name => amounts.is_currency(name) or is_listed(name, money_words))
}

// As in 4.50, $4, 4EUR, @4 or 50p.
fn is_price(word: [u8]) -> Bool {
  is_pence = word.trim_chars(ascii_set("(),")).strip_suffix("P") is some(pence)
    and pence.size <= 2
    and pence.to_u64() is not none
  amounts.has_price_mark(word) or is_pence or (has_digit(word) and names_money(word))
}

// As in "EUR 4", "4 dollars", "was 4" or "10% off".
fn is_price_pair(first: [u8], second: [u8]) -> Bool {
  is_led_in = has_digit(second) and (names_money(first) or mentions(first, ["WAS NOW RRP PRICE"]))
  is_followed = has_digit(first)
    and (mentions(second, [follow_ons]) or (names_money(second) and not has_digit(second)))
  is_led_in or is_followed
}

// Returns for each word whether it's part of a price.
fn marked(words: [Word]) -> List<Bool> {
  var marks = words.map(word => is_price(word.spelled))
  for at in 1..words.size {
    if is_price_pair(words[at - 1].spelled, words[at].spelled) { marks[at - 1..at + 1].fill(true) }

    // As in "3 for 5"
    if at >= 2
        and words[at - 2].spelled.to_u64() is not none
        and words[at - 1].spelled == "FOR".bytes
        and has_digit(words[at].spelled) {
      marks[at - 2..at + 1].fill(true)
    }
  }

  marks
}

// Whether any of the text looks like a price. This errs toward yes.
pub fn may_be_in(text: [Cell]) -> Bool { marked(spelling.split(text)).has(true) }

// The same for a passage that has to be kept or lost whole. So it allows a date such as 31.01.2027,
// and what is_harmless does.
pub fn may_be_in_policy(text: [Cell]) -> Bool {
  words = spelling.split(dates.with_slashes(text))
  var suspects = List<Word>()
  for at, word in words {
    if not is_harmless(word.spelled, words.get(at + 1)?.spelled else []) { suspects.push(word) }
  }

  marked(suspects).has(true)
}

// As in "50% off", "now 60 days", "now 60-day" or "shop@museum.org 5512".
fn is_harmless(word: [u8], next: [u8]) -> Bool {
  (number, unit) = word.cut('-')
  (number.to_u64() is not none and mentions(unit else next, [periods]))
    or word.has('%')
    or (word.cut('@').1 is some([first, ..]) and first.is_letter() and not word.has('$'))
}

// Returns the other words, with one space between them.
pub fn removed_from(text: [Cell]) -> List<Cell> {
  words = spelling.split(text)
  marks = marked(words)
  var kept = List<Word>(), precedes_price = false
  for at, word in reverse words {
    // A word such as "only" would be left dangling without its price.
    precedes_price = marks[at] or (precedes_price and is_listed(word.spelled, lead_ins))
    if not precedes_price { kept.push(word) }
  }

  spelling.joined(kept.reversed())
}
