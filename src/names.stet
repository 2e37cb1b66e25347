// Finds which of a sale's names a line of text has, in whole words and any case.
import unicode
import ./cells { Cell }

// A name's words, in one case and without punctuation.
pub type Name = List<Text>

// A code page's letters can't be matched with their capitals, so they all count as this one.
const unknown_letter = '\u{fffd}'

pub fn of(text: [Cell]) -> Name { in_text(text_of(text)) }

pub fn text_of(text: [Cell]) -> Text {
  var decoded = ""
  for cell in text {
    decoded.push_char(match cell.glyph {
      :char(char) => char
      :byte(byte) => if byte < 0x80 { Char(byte) } else { unknown_letter }
    })
  }

  decoded
}

// What text_of would return for this text, had it been printed in a code page.
pub fn as_in_code_page(text: Str) -> Text {
  var masked = ""
  for char in unicode.nfc(text).chars {
    masked.push_char(
      if char > '\u{7f}' and unicode.is_letter(char) { unknown_letter } else { char }
    )
  }

  masked
}

pub fn in_text(text: Str) -> Name {
  folded = unicode.fold_full(text)
  unicode
    .split_where(folded, char => not is_in_word(char))
    .filter(word => not word.is_empty())
    .map(word => copy word)
}

fn is_in_word(char: Char) -> Bool {
  unicode.is_letter(char) or unicode.is_digit(char) or char == unknown_letter
}

// Leaves "Mug" of "2 x Mug" or "50123 Mug".
pub fn without_numbers(name: Name) -> Name {
  name.filter(word => not word.trim_suffix("x").bytes.all(byte => byte.is_digit()))
}

// A long sale has many names but few sizes of them, so a text is searched a size at a time.
pub type Index { names: Set<Name> = Set(), sizes: Set<Size> = Set() }

pub fn Index.new() -> Index { Index {} }

pub fn Index.add(edit self, name: Name) {
  if name.is_empty() { return }
  @names.add(name)
  @sizes.add(name.size)
}

// Returns the longest name among these words, or several if they tie.
pub fn Index.longest_in(self, words: Name) -> List<Name> {
  var found = List<Name>()
  for size in @sizes {
    for start in 0..=words.size - size {
      if @names.has(words[start..start + size]) { found.push_unique(words[start..start + size]) }
    }
  }

  longest = found.map(name => length(name)).max()
  found.filter(name => length(name) == longest)
}

fn length(name: Name) -> Int { name.join(" ").char_count() }
