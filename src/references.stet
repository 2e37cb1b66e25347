// Picks out a receipt's date and number, which the recipient of a gift needs for an exchange.
import ./cells { Cell }
import ./dates { is_numeric_date, is_written_date, with_slashes }
import ./labels { mentions }
import ./spelling { Word, has_digit }

// Returns the date in a line, unless a word such as "until" says that it's some other date.
pub fn date_in(text: [Cell]) -> List<Cell>? {
  words = spelling.split(text)
  for at, word in words {
    if at > 0 and not may_precede_date(words[at - 1].spelled, word.follows_gap) { continue }
    if is_numeric_date(word.spelled) { return with_slashes(word.cells) }
    if words.slice(at, at + 3) is some(three) and is_written_date(three) {
      return spelling.joined(three)
    }
  }

  none
}

fn may_precede_date(word: [u8], is_set_apart: Bool) -> Bool {
  has_digit(word)
    or mentions(word, ["DATE AM PM MON TUE WED THU FRI SAT SUN"])
    or (is_set_apart and not word.ends_with(":"))
}

// Returns a phrase such as "Receipt no. 1042" or "Order#A17".
pub fn number_in(text: [Cell]) -> List<Cell>? {
  words = spelling.split(text)
  start = try words.find_where(word => mentions(word.spelled, ["RECEIPT RCPT ORDER INVOICE"]))
  for at in start..words.size {
    word = words[at].spelled
    if is_numeric_date(word) { break }
    if has_digit(word) { return spelling.joined(words[start..at + 1]) }
    if at > start and not (spelling.words(word).is_empty() or mentions(word, ["NO NR NUMBER ID"])) {
      break
    }
  }

  none
}
