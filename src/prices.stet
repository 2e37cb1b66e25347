// Finds the prices inside a description, as in "Mug (was 9.00)", so that a gift copy can lose them.
import ./amounts
import ./cells { Cell }
import ./labels { mentions }
import ./spelling { has_digit, is_listed }

const money_words = "DOLLAR DOLLARS EURO EUROS POUNDS PENCE CENTS YEN"
const lead_ins = "WAS NOW ONLY FOR AT X SAVE REG RRP PRICE"
const follow_ons = "EA EACH OFF"

// A run of characters between spaces.
data Word { cells: List<Cell>, spelled: List<u8>, is_hidden: Bool = false }

fn words_of(text: [Cell]) -> List<Word> {
  text
    .split_where(cell => cell.is_space())
    .filter(run => not run.is_empty())
    .map(run => Word { cells: run, spelled: spelling.of(run) })
}

fn names_money(word: [u8]) -> Bool {
  word.has('$')
    or word.has('@')
    or spelling.words(word).any(name => amounts.is_currency(name) or is_listed(name, money_words))
}

// As in 4.50, $4, 4EUR, @4 or 50p.
fn is_price(word: [u8]) -> Bool {
  is_pence = word.trim_chars(ascii_set("(),")).strip_suffix("P") is some(pence)
    and pence.size <= 2
    and pence.to_u64() is not none
  amounts.has_price(word) or is_pence or (has_digit(word) and names_money(word))
}

// As in "EUR 4", "4 dollars", "was 4" or "10% off".
fn is_price_pair(first: [u8], second: [u8]) -> Bool {
  is_led_in = has_digit(second) and (names_money(first) or mentions(first, ["WAS NOW RRP PRICE"]))
  is_followed = has_digit(first)
    and (mentions(second, [follow_ons]) or (names_money(second) and not has_digit(second)))
  is_led_in or is_followed
}

fn hide_prices(edit words: [Word]) {
  for at in 0..words.size {
    if is_price(words[at].spelled) { words[at].is_hidden = true }
    if at >= 1 and is_price_pair(words[at - 1].spelled, words[at].spelled) {
      for edit word in words[at - 1..at + 1] { word.is_hidden = true }
    }

    // As in "3 for 5"
    if at >= 2
        and words[at - 2].spelled.to_u64() is not none
        and words[at - 1].spelled == "FOR".bytes
        and has_digit(words[at].spelled) {
      for edit word in words[at - 2..at + 1] { word.is_hidden = true }
    }
  }
}

// A word such as "only" would be left dangling without its price.
fn hide_lead_ins(edit words: [Word]) {
  for at in reverse 1..words.size {
    before = words[at - 1].spelled
    if words[at].is_hidden and (is_listed(before, lead_ins) or before == "-".bytes) {
      words[at - 1].is_hidden = true
    }
  }
}

// Whether any of the text looks like a price. This errs toward yes.
pub fn are_in(text: [Cell]) -> Bool {
  var words = words_of(text)
  hide_prices(edit words)
  words.any(word => word.is_hidden)
}

// Returns the other words, with one space between them.
pub fn removed_from(text: [Cell]) -> List<Cell> {
  var words = words_of(text)
  hide_prices(edit words)
  hide_lead_ins(edit words)
  words.filter(word => not word.is_hidden).map(word => word.cells).join([cells.space])
}
