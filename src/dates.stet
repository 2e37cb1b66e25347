// Knows a date when it sees one, so that its dots aren't taken for a price's, nor its year for a
// card's number.
import ./cells { Cell, has_digit_at }
import ./spelling { Word }

const months = "JAN FEB MAR APR MAY JUN JUL AUG SEP OCT NOV DEC"
const date_marks = ascii_set("/-.")

fn is_number(word: [u8], longest: Int) -> Bool {
  word.size <= longest and word.to_u64() is not none
}

// As in 07/01/2027, 2027-01-07 or 7.1.27.
pub fn is_numeric_date(word: [u8]) -> Bool {
  "/-.".bytes.any(separator => {
    parts = word.split_where(byte => byte == separator)
    parts is [first, month, last]
      and is_number(first, 4)
      and is_number(month, 2)
      and is_number(last, 4)
  })
}

// As in "7 Jan 2027" or "January 7, 2027".
pub fn is_written_date(words: [Word]) -> Bool {
  [first, second, year] = words else return false
  is_number(year.spelled, 4)
    and (is_day_and_month(first.spelled, second.spelled)
      or is_day_and_month(second.spelled, first.spelled))
}

fn is_day_and_month(day: [u8], month: [u8]) -> Bool {
  is_number(day.trim_chars(","), 2) and spelling.is_listed(month.first_items(3), months)
}

// Whether a spelling has a number of four digits or more, other than the year of a date.
pub fn has_long_number_besides_years(text: [u8]) -> Bool {
  parts = text
    .split_where(byte => not (byte.is_letter() or byte.is_digit() or date_marks.has(byte)))
    .map(word => word.trim_chars(date_marks))
    .filter(word => not (is_numeric_date(word) and long_numbers(word) is [year] and is_year(year)))
    .flat_map(word => word.split_where(byte => date_marks.has(byte)))
    .filter(part => not part.is_empty() and part != "OF".bytes)

  for at, part in parts {
    ends_date = at >= 2
      and is_year(part)
      and (is_day_and_month(cardinal(parts[at - 2]), parts[at - 1])
        or is_day_and_month(cardinal(parts[at - 1]), parts[at - 2]))
    if not ends_date and not long_numbers(part).is_empty() { return true }
  }

  false
}

fn long_numbers(word: [u8]) -> List<[u8]> {
  word.split_where(byte => not byte.is_digit()).filter(number => number.size >= 4)
}

fn is_year(word: [u8]) -> Bool { word.size == 4 and word.to_u64() is some(1900..=2099) }

// Leaves 31 of "31ST".
fn cardinal(day: [u8]) -> [u8] {
  if spelling.is_listed(day.last_items(2), "ST ND RD TH") { day[..day.size - 2] } else { day }
}

pub spec fn is_dot_of_date(text: [Cell], at: Int) -> Bool {
  are_dots_of_date(text, at, at + 2)
    or are_dots_of_date(text, at, at + 3)
    or are_dots_of_date(text, at - 2, at)
    or are_dots_of_date(text, at - 3, at)
}

spec fn are_dots_of_date(text: [Cell], first: Int, second: Int) -> Bool {
  has_digit_at(text, first - 1)
    and has_digit_at(text, first + 1)
    and has_digit_at(text, second - 1)
    and has_digit_at(text, second + 1)
    and text[first].glyph == :byte('.')
    and text[second].glyph == :byte('.')
}

// Returns the text with slashes in each date such as 31.01.2027, which would look like a price.
pub fn with_slashes(text: [Cell]) -> List<Cell> {
  claim result.size == text.size and every at, cell in result {
    cell == text[at] or (is_dot_of_date(text, at) and cell.glyph == :byte('/'))
  }

  spelled = spelling.of(text)
  List.filled_by(text.size, at => {
    is_in_date = [2, 3].any(gap => fits_date(spelled, at, gap) or fits_date(spelled, at - gap, gap))
    if is_in_date { Cell { ..text[at], glyph: :byte('/') } } else { text[at] }
  })
}

// Whether there are dots at `first` and `gap` further on, with digits between and around them.
fn fits_date(spelled: [u8], first: Int, gap: Int) -> Bool {
  part = spelled.slice(first - 1, first + gap + 2) else return false
  every at, byte in part {
    if at == 1 or at == gap + 1 { byte == '.' } else { byte.is_digit() }
  }
}
