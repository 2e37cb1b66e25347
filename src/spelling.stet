// A simpler form of a line, in which to look for words and numbers.
//
// A spelling has one ASCII byte for each cell, so a position in one is a position in the other.
// Letters are capitals, every currency sign is `$`, and any other character is `?`.
import unicode
import ./cells { Cell }

const british_character_set = 3  // has £ in place of #
const word_bytes = ascii_set_where(byte => byte is 'A'..='Z' | 'a'..='z' | '?')

pub fn of(text: [Cell]) -> List<u8> {
  claim result.size == text.size

  List.filled_by(text.size, at => match text[at].glyph {
    :char(char) => of_char(char)
    :byte('#') if text[at].style.character_set == british_character_set => '$'
    :byte(byte) if byte < 0x80 => byte.upper_ascii()
    :byte(byte) => if may_be_currency(byte) and not is_in_word(text, at) { '$' } else { '?' }
  })
}

// Like `of`, but a mark such as ★ is a space, so that it can't pass for a word such as 茶碗.
pub fn without_marks(text: [Cell]) -> List<u8> {
  var spelled = of(text)
  for at, cell in text {
    if spelled[at] == '?' and cell.glyph is :char(char) and not unicode.is_letter(char) {
      spelled[at] = ' '
    }
  }

  spelled
}

fn of_char(char: Char) -> u8 {
  if unicode.digit_value(char) is some(digit) { return '0' + u8(digit) }
  match unicode.category(char) {
    :currency_symbol => '$'
    :space_separator => ' '
    :dash_punctuation => '-'
    else => of_mark(char)
  }
}

table of_mark(char: Char) -> u8 {
  '−'        => '-'
  '×'        => 'X'
  '•' or '●' => '*'
  else       => '?'
}

// These are ¢, £, ¥ and € in code pages 437, 850, 858 and 1252. Some are letters in the others.
fn may_be_currency(byte: u8) -> Bool {
  byte is 0x80 | 0x9B..=0x9D | 0xA2..=0xA5 | 0xBD | 0xBE | 0xD5
}

fn is_in_word(text: [Cell], at: Size) -> Bool {
  before = byte_at(text, at - 1)
  after = byte_at(text, at + 1)
  (before.is_letter() or after.is_letter()) and not before.is_digit() and not after.is_digit()
}

// Returns a space where there's no byte.
fn byte_at(text: [Cell], at: Int) -> u8 {
  if text.get(at) is some(cell) and cell.glyph is :byte(byte) { byte } else { ' ' }
}

// Returns the runs of letters, without the numbers and punctuation between them.
pub fn words(spelled: [u8]) -> List<[u8]> {
  spelled.split_where(byte => not word_bytes.has(byte)).filter(run => not run.is_empty())
}

// This is `words(spelled).any(is_wanted)` without the list, since it runs many times for each line.
pub fn has_word(spelled: [u8], is_wanted: fn([u8]) -> Bool) -> Bool {
  var start = 0
  while start < spelled.size {
    end = spelled.skip(start, word_bytes)
    if end > start and is_wanted(spelled[start..end]) { return true }
    start = end + 1
  }

  false
}

// Like `words`, but a character outside ASCII ends a word too, since it may be a mark such as • or
// ™.
pub fn ascii_words(spelled: [u8]) -> List<[u8]> {
  spelled.split_where(byte => not byte.is_letter()).filter(run => not run.is_empty())
}

// A run of characters between spaces. A gap is two spaces or more.
pub data Word { cells: List<Cell>, spelled: List<u8>, follows_gap: Bool }

pub fn split(text: [Cell]) -> List<Word> {
  var found = List<Word>(), follows_gap = false
  for run in text.split_where(cell => cell.is_space()) {
    if not run.is_empty() {
      found.push(Word { cells: run, spelled: of(run), follows_gap })
    }

    follows_gap = run.is_empty()
  }

  found
}

pub fn joined(parts: [Word]) -> List<Cell> { parts.map(word => word.cells).join([cells.space]) }

pub fn has_digit(spelled: [u8]) -> Bool { spelled.any(byte => byte.is_digit()) }

// Whether the X at `at` joins two whole numbers, as in 8X10. In 3X2.00 or 3X2$ it's a count's.
pub fn is_x_of_size(spelled: [u8], at: Size) -> Bool {
  if spelled.slice(at - 1, at + 2) is not some(['0'..='9', 'X', '0'..='9']) { return false }
  var start = at
  while start > 0 and spelled[start - 1].is_digit() { start -= 1 }
  if spelled[..start] is [.., '0'..='9', '.' | ','] | [.., '$'] { return false }
  match spelled[spelled.skip(at + 1, ascii_set("0123456789"))..] {
    ['.' | ',' | '\'', '0'..='9', ..] | ['$', ..] => false
    [' ', '$', '0'..='9', ..] | [' ', '$', ' ', '0'..='9', ..] => true  // That's the next number's.
    [' ', '$', ..] => false
    else => true
  }
}

// A size is a word of a name, as A2 is. So this gives it an A, where an X would be set aside.
pub fn with_sizes_as_words(spelled: [u8]) -> List<u8> {
  List.filled_by(spelled.size, at => if is_x_of_size(spelled, at) { 'A' } else { spelled[at] })
}

// `list` is words with spaces between them. Searching it is much faster than splitting it.
pub fn is_listed(word: [u8], list: Str) -> Bool {
  var rest = list.bytes
  while rest.find_bytes(word) is some(start) {
    end = start + rest[start..].find_or_end(' ')
    if (start == 0 or rest[start - 1] == ' ') and 0 < end - start == word.size { return true }
    rest = rest.slice(end + 1, rest.size) else break
  }

  false
}

pub fn is_in_any(word: [u8], lists: [Str]) -> Bool { lists.any(list => is_listed(word, list)) }

test "a word is only listed if it's there whole" {
  list = "SUBTOTAL TOTALS TOTAL SUB"
  word = each("SUBTOTAL", "TOTALS", "TOTAL", "SUB", "TOT", "UB", "TOTAL SUB", " ", "")
  expect is_listed(word, list) == list.words().has(word)
}

expect of(cells.from_ascii([0x9C, '5', ' ', 'p', 'i', 0xA4, 'a'])) == "$5 PI?A".bytes
expect words("SUB-TOTAL (3)".bytes) == ["SUB".bytes, "TOTAL".bytes]
