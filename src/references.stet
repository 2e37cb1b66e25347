// Picks out a receipt's date and number, which the recipient of a gift needs for an exchange.
import ./cells { Cell }
import ./labels { mentions }
import ./spelling { Word, has_digit }

const months = "JAN FEB MAR APR MAY JUN JUL AUG SEP OCT NOV DEC"
const date_marks = ascii_set("/-.")

// Returns the date in a line, unless a word such as "until" says that it's some other date.
pub fn date_in(text: [Cell]) -> List<Cell>? {
  words = spelling.split(text)
  for at, word in words {
    if at > 0 and not may_precede_date(words[at - 1].spelled, word.follows_gap) { continue }
    if is_numeric_date(word.spelled) { return with_slashes(word.cells) }
    if words.slice(at, at + 3) is some(three) and is_written_date(three) {
      return spelling.joined(three)
    }
  }

  none
}

fn may_precede_date(word: [u8], is_set_apart: Bool) -> Bool {
  has_digit(word)
    or mentions(word, ["DATE AM PM MON TUE WED THU FRI SAT SUN"])
    or (is_set_apart and not word.ends_with(":"))
}

fn is_number(word: [u8], longest: Int) -> Bool {
  word.size <= longest and word.to_u64() is not none
}

fn is_numeric_date(word: [u8]) -> Bool {
  "/-.".bytes.any(separator => {
    parts = word.split_where(byte => byte == separator)
    parts is [first, month, last]
      and is_number(first, 4)
      and is_number(month, 2)
      and is_number(last, 4)
  })
}

// As in "7 Jan 2027" or "January 7, 2027".
fn is_written_date(words: [Word]) -> Bool {
  [first, second, year] = words else return false
  is_number(year.spelled, 4)
    and (is_day_and_month(first.spelled, second.spelled)
      or is_day_and_month(second.spelled, first.spelled))
}

fn is_day_and_month(day: [u8], month: [u8]) -> Bool {
  is_number(day.trim_chars(","), 2) and spelling.is_listed(month.first_items(3), months)
}

// Whether a spelling has a number of four digits or more, other than the year of a date.
pub fn has_long_number(text: [u8]) -> Bool {
  parts = text
    .split_where(byte => not (byte.is_letter() or byte.is_digit() or date_marks.has(byte)))
    .map(word => word.trim_chars(date_marks))
    .filter(word => not (is_numeric_date(word) and long_numbers(word) is [year] and is_year(year)))
    .flat_map(word => word.split_where(byte => date_marks.has(byte)))
    .filter(part => not part.is_empty() and part != "OF".bytes)

  for at, part in parts {
    ends_date = at >= 2
      and is_year(part)
      and (is_day_and_month(cardinal(parts[at - 2]), parts[at - 1])
        or is_day_and_month(cardinal(parts[at - 1]), parts[at - 2]))
    if not ends_date and not long_numbers(part).is_empty() { return true }
  }

  false
}

fn long_numbers(word: [u8]) -> List<[u8]> {
  word.split_where(byte => not byte.is_digit()).filter(number => number.size >= 4)
}

fn is_year(word: [u8]) -> Bool { word.size == 4 and word.to_u64() is some(1900..=2099) }

// Leaves 31 of "31ST".
fn cardinal(day: [u8]) -> [u8] {
  if spelling.is_listed(day.last_items(2), "ST ND RD TH") { day[..day.size - 2] } else { day }
}

// With its dots, 07.01.2027 would look like a price.
fn with_slashes(date: [Cell]) -> List<Cell> {
  date.map(cell => if cell.glyph == :byte('.') { Cell { ..cell, glyph: :byte('/') } } else { cell })
}

// Returns a phrase such as "Receipt no. 1042" or "Order#A17".
pub fn number_in(text: [Cell]) -> List<Cell>? {
  words = spelling.split(text)
  start = try words.find_where(word => mentions(word.spelled, ["RECEIPT RCPT ORDER INVOICE"]))
  for at in start..words.size {
    word = words[at].spelled
    if is_numeric_date(word) { break }
    if has_digit(word) { return spelling.joined(words[start..at + 1]) }
    if at > start and not (spelling.words(word).is_empty() or mentions(word, ["NO NR NUMBER ID"])) {
      break
    }
  }

  none
}
