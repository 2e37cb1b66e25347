// Decides whether a passage of the policy gives a detail of how its sale was paid for.
import ./cards { Word, Wording, has_card_number }
import ./dates { is_day_and_month, is_numeric_date }
import ./labels { payment_words, slip_words }
import ./spelling { is_listed }

const account_words = "CARD ACCOUNT ACCT DISCOVER"
const date_marks = ascii_set("/-.")

// These say how one sale was paid for, though "the price you paid" doesn't.
const paid_openings: List<Text> = [" PAID ", " YOU PAID "]

const paid_phrases: List<Text> = [
  " THIS CARD ", " THIS GIFT CARD ", " THIS VOUCHER ", " CARD ENDS ", " APPLE PAY ", " GOOGLE PAY ",
]

// Takes the spelling of each line. A detail may run over the end of one, so they're read as one
// sentence, except for a brand such as Discover, which only counts on a line of its own.
pub fn gives_payment_detail(lines: [List<u8>]) -> Bool {
  sentence = lines.join(" ".bytes)
  tells_of_payment(sentence)
    or has_account_number(sentence)
    or lines.any(line => cards.lone_brand(line) is not none)
}

// Whether a sentence may say how this sale was paid for. "No cash refunds" only speaks of any sale.
fn tells_of_payment(sentence: [u8]) -> Bool {
  wording = Wording(sentence)
  words = wording
    .words(byte => byte.is_letter() or byte.is_digit() or byte == '#')
    .filter(word => not is_listed(word.text, "NO NUMBER CODE REF ID #"))
  padded = cards.padded(words)
  has_card_number(sentence)
    or sentence.contains("CARDHOLDER:")
    or paid_openings.any(opening => padded.starts_with(opening))
    or paid_phrases.any(phrase => padded.contains(phrase))
    or words.any(word => word.brand()?.is_detail == true)
    or any at in 1..words.size { is_payment_number(words[at - 1], words[at].text) }
}

// As in "Card 4242", "Voucher #88" or "Auth A1B2C3", but not "Store credit 30 days".
fn is_payment_number(before: Word, word: [u8]) -> Bool {
  spelling.has_digit(word)
    and (word.size >= 4 or word.starts_with("#"))
    and before.has_brand_or([payment_words, slip_words, "CERTIFICATE VOUCHER ACCOUNT PAY"])
}

// As in "the card ending with 4242", whatever words come between the two.
fn has_account_number(sentence: [u8]) -> Bool {
  var end = 0
  for word in sentence.split_where(byte => not byte.is_letter()) {
    end += word.size
    if is_listed(word, account_words) { return has_long_number_besides_years(sentence[end..]) }

    end += 1
  }

  false
}

// Whether a spelling has a number of four digits or more, other than the year of a date.
fn has_long_number_besides_years(text: [u8]) -> Bool {
  parts = text
    .split_where(byte => not (byte.is_letter() or byte.is_digit() or date_marks.has(byte)))
    .map(word => word.trim_chars(date_marks))
    .filter(word => not (is_numeric_date(word) and long_numbers(word) is [year] and is_year(year)))
    .flat_map(word => word.split_where(byte => date_marks.has(byte)))
    .filter(part => not part.is_empty() and part != "OF".bytes)

  for at, part in parts {
    ends_date = at >= 2
      and is_year(part)
      and (is_day_and_month(cardinal(parts[at - 2]), parts[at - 1])
        or is_day_and_month(cardinal(parts[at - 1]), parts[at - 2]))
    if not ends_date and not long_numbers(part).is_empty() { return true }
  }

  false
}

fn long_numbers(word: [u8]) -> List<[u8]> {
  word.split_where(byte => not byte.is_digit()).filter(number => number.size >= 4)
}

fn is_year(word: [u8]) -> Bool { word.size == 4 and word.to_u64() is some(1900..=2099) }

// Leaves 31 of "31ST".
fn cardinal(day: [u8]) -> [u8] {
  if is_listed(day.last_items(2), "ST ND RD TH") { day[..day.size - 2] } else { day }
}
