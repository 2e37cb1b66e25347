// The shop's own names for the lines that its register prints, as given in a shop file.
import unicode
import ./cells { Cell }
import ./labels
import ./names { Name }
import ./spelling
import ./stream

// A line of each kind, or its void, is read as one with that label would be.
pub table Kind | keyword: Str | is_goods: Bool | label: Str  | void_label: Str {
  goods        | "goods"      | true           | "GOODS"     | "VOID GOODS"
  payment      | "payment"    | false          | "GIFT CARD" | "VOID GIFT CARD"
  total        | "total"      | false          | "TOTAL"     | "VOID TOTAL"
  omit         | "omit"       | true           | "GOODS"     | "VOID GOODS"
  gift_sale    | "gift sale"  | true           | "GOODS"     | "VOID GOODS"
  gift_item    | "gift item"  | true           | "GOODS"     | "VOID GOODS"
}

pub fn Kind.is_key(self) -> Bool { self is :gift_sale | :gift_item }

pub table Mistake | message: LogLine {
  unknown_kind    | "expected goods, payment, total, omit, gift sale or gift item, and a colon"
  no_word         | "the name has no word"
  other_kind      | "the name already has another kind"
  tills_words     | "goods can't be named by only a till's words for totals, taxes and payments"
}

pub data WrongLine { number: Int, mistake: Mistake }

pub type Shop {
  kinds: Map<Name, Kind> = Map(),
  code_page_kinds: Map<Name, Kind> = Map(),  // the same names, as they're read from a code page
  index: names.Index = names.Index(),
  pub readonly has_keys: Bool = false,
}

// A shop with no file, which names nothing.
pub fn Shop.new() -> Shop { Shop {} }

pub fn Shop.parse(file: Str) -> Shop {
  var shop = Shop()
  for at, untrimmed in file.trim_prefix("\u{feff}").lines() {
    line = unicode.trim(untrimmed)
    if line.is_empty() or line.starts_with("#") { continue }
    shop.add(line) catch mistake { fail WrongLine { number: at + 1, mistake } }
  }

  shop
}

fn Shop.add(edit self, line: Str) {
  (before, some(after)) = line.cut(':') else fail Mistake.unknown_kind
  kind = Kind.all.first_where(known => before.trim().equals_no_case_ascii(known.keyword))
    else fail Mistake.unknown_kind
  name = without_counts(words_in(after))
  if name.is_empty() { fail Mistake.no_word }
  if kind == :goods and labels.is_only_summary_words(spelled(name)) { fail Mistake.tills_words }
  if @kinds.get_or_insert(name, kind) != kind { fail Mistake.other_kind }
  if kind.is_key() { @has_keys = true }

  code_page_name = without_counts(words_in(names.as_in_code_page(after)))
  _ = @code_page_kinds.get_or_insert(code_page_name, kind)
  @index.add(name)
  @index.add(code_page_name)
}

pub fn Shop.is_empty(self) -> Bool { @kinds.is_empty() }

// The x of "1 X-ray print" isn't a count's, so the longer name is tried first.
pub fn Shop.kind_of(self, words: Name) -> Kind? {
  @look_up(words.filter(word => not is_number(word))) else @look_up(without_counts(words))
}

// Finds the longest name among these words. Returns its kind, and the other words in capitals.
pub fn Shop.find_in(self, words: Name) -> (Kind, Text)? {
  bare = without_counts(words)
  name = try @index.longest_in(bare).first()
  for start in 0..=bare.size - name.size {
    end = start + name.size
    if bare[start..end] == name {
      return (try @look_up(name), spelled(bare[..start] + bare[end..]))
    }
  }

  none
}

fn Shop.look_up(self, name: Name) -> Kind? { @kinds.get(name) else @code_page_kinds.get(name) }

// Returns a line's words and numbers. The line may be UTF-8 that's being counted in bytes, or have
// a code page's currency sign, which isn't a letter.
pub fn words_on(line: [Cell]) -> Name {
  decoded = if line.all(cell => cell.glyph is :byte(_)) { stream.from_utf8(line) } else { none }
  var text = decoded else copy line
  for at, byte in spelling.of(text) {
    if byte == '$' { text[at] = cells.space }
  }

  words_in(names.text_of(text))
}

// Registers often leave out an apostrophe, so it doesn't part words as other punctuation does.
fn words_in(text: Str) -> Name {
  names.in_text(unicode.nfc(text).replace("'", "").replace("’", ""))
}

// Leaves out each number, and an x that's beside one.
fn without_counts(words: Name) -> Name {
  var kept = Name()
  for at, word in words {
    is_times = word == "x" and words[max(at - 1, 0)..min(at + 2, words.size)].any(is_number)
    if not is_number(word) and not is_times { kept.push(word) }
  }

  kept
}

// Digits, with any count's x at their ends, as in "8812", "2x" or "x2". All else is a word. That
// takes in each size, but also "3x2" from "3x2€", which spelling.is_x_of_size knows for a count.
fn is_number(word: Text) -> Bool {
  digits = word.trim_chars("x")
  not digits.is_empty() and digits.chars.all(char => unicode.is_digit(char))
}

fn spelled(words: [Text]) -> Text { words.join(" ").upper_ascii() }
