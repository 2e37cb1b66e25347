// Knows a date when it sees one, so that its dots aren't taken for a price's, nor its year for a
// card's number.
import ./cells { Cell, has_digit_at }
import ./spelling { Word }

const months = "JAN FEB MAR APR MAY JUN JUL AUG SEP OCT NOV DEC"

fn is_number(word: [u8], longest: Int) -> Bool {
  word.size <= longest and word.to_u64() is not none
}

// As in 07/01/2027, 2027-01-07 or 7.1.27.
pub fn is_numeric_date(word: [u8]) -> Bool {
  "/-.".bytes.any(separator => {
    parts = word.split_where(byte => byte == separator)
    parts is [first, month, last]
      and is_number(first, 4)
      and is_number(month, 2)
      and is_number(last, 4)
  })
}

// As in "7 Jan 2027" or "January 7, 2027".
pub fn is_written_date(words: [Word]) -> Bool {
  [first, second, year] = words else return false
  is_number(year.spelled, 4)
    and (is_day_and_month(first.spelled, second.spelled)
      or is_day_and_month(second.spelled, first.spelled))
}

pub fn is_day_and_month(day: [u8], month: [u8]) -> Bool {
  is_number(day.trim_chars(","), 2) and spelling.is_listed(month.first_items(3), months)
}

pub spec fn is_dot_of_date(text: [Cell], at: Int) -> Bool {
  are_dots_of_date(text, at, at + 2)
    or are_dots_of_date(text, at, at + 3)
    or are_dots_of_date(text, at - 2, at)
    or are_dots_of_date(text, at - 3, at)
}

spec fn are_dots_of_date(text: [Cell], first: Int, second: Int) -> Bool {
  has_digit_at(text, first - 1)
    and has_digit_at(text, first + 1)
    and has_digit_at(text, second - 1)
    and has_digit_at(text, second + 1)
    and text[first].glyph == :byte('.')
    and text[second].glyph == :byte('.')
}

// Returns the text with slashes in each date such as 31.01.2027, which would look like a price.
pub fn with_slashes(text: [Cell]) -> List<Cell> {
  claim result.size == text.size and every at, cell in result {
    cell == text[at] or (is_dot_of_date(text, at) and cell.glyph == :byte('/'))
  }

  spelled = spelling.of(text)
  List.filled_by(text.size, at => {
    is_in_date = [2, 3].any(gap => fits_date(spelled, at, gap) or fits_date(spelled, at - gap, gap))
    if is_in_date { Cell { ..text[at], glyph: :byte('/') } } else { text[at] }
  })
}

// Whether there are dots at `first` and `gap` further on, with digits between and around them.
fn fits_date(spelled: [u8], first: Int, gap: Int) -> Bool {
  part = spelled.slice(first - 1, first + gap + 2) else return false
  every at, byte in part {
    if at == 1 or at == gap + 1 { byte == '.' } else { byte.is_digit() }
  }
}
