// Picks out a receipt's date and number, which the recipient of a gift needs for an exchange.
import ./cells { Cell }
import ./labels { mentions }
import ./spelling { Word, has_digit }

const months = "JAN FEB MAR APR MAY JUN JUL AUG SEP OCT NOV DEC"

// Returns the date in a line, unless a word such as "until" says that it's some other date.
pub fn date_in(text: [Cell]) -> List<Cell>? {
  words = spelling.split(text)
  for at, word in words {
    if at > 0 and not may_precede_date(words[at - 1].spelled, word.follows_gap) { continue }
    if is_numeric_date(word.spelled) { return with_slashes(word.cells) }
    if words.slice(at, at + 3) is some(three) and is_written_date(three) {
      return spelling.joined(three)
    }
  }

  none
}

fn may_precede_date(word: [u8], is_set_apart: Bool) -> Bool {
  has_digit(word)
    or mentions(word, ["DATE AM PM MON TUE WED THU FRI SAT SUN"])
    or (is_set_apart and not word.ends_with(":"))
}

fn is_number(word: [u8], longest: Int) -> Bool {
  word.size <= longest and word.to_u64() is not none
}

fn is_numeric_date(word: [u8]) -> Bool {
  "/-.".bytes.any(separator => {
    parts = word.split_where(byte => byte == separator)
    parts is [first, month, last]
      and is_number(first, 4)
      and is_number(month, 2)
      and is_number(last, 4)
  })
}

// As in "7 Jan 2027" or "January 7, 2027".
fn is_written_date(words: [Word]) -> Bool {
  [first, second, year] = words else return false
  is_number(year.spelled, 4)
    and (is_day_and_month(first.spelled, second.spelled)
      or is_day_and_month(second.spelled, first.spelled))
}

fn is_day_and_month(day: [u8], month: [u8]) -> Bool {
  is_number(day.trim_chars(","), 2) and spelling.is_listed(month.first_items(3), months)
}

// With its dots, 07.01.2027 would look like a price.
fn with_slashes(date: [Cell]) -> List<Cell> {
  date.map(cell => if cell.glyph == :byte('.') { Cell { ..cell, glyph: :byte('/') } } else { cell })
}

// Returns a phrase such as "Receipt no. 1042" or "Order#A17".
pub fn number_in(text: [Cell]) -> List<Cell>? {
  words = spelling.split(text)
  start = try words.find_where(word => mentions(word.spelled, ["RECEIPT RCPT ORDER INVOICE"]))
  for at in start..words.size {
    word = words[at].spelled
    if is_numeric_date(word) { break }
    if has_digit(word) { return spelling.joined(words[start..at + 1]) }
    if at > start and not (spelling.words(word).is_empty() or mentions(word, ["NO NR NUMBER ID"])) {
      break
    }
  }

  none
}
