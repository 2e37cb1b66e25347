// A model of the new printer, which shows what ESC/POS bytes put on paper. It uses none of the
// program's code, and panics at a command that the program should never send.
import unicode

// A character on the paper. Its columns include its stretch.
pub data Mark { char: Char, is_bold: Bool = false, columns: Int = 1 }

// The rows between two cuts.
pub type Paper = List<List<Mark>>

const esc: u8 = 0x1B
const gs: u8 = 0x1D

// A byte of text, with the settings that it was sent under.
data Sent { byte: u8, is_bold: Bool, stretch: Int }

pub fn papers_from(output: [u8]) -> List<Paper> {
  var papers = List<Paper>(), rows = Paper(), row = List<Sent>()
  var is_bold = false, stretch = 1, at = 0
  while at < output.size {
    match output[at..] {
      ['\n', ..] => rows.push(marks_from(replace(edit row, [])))
      [0x0C, ..] | [paper.esc, 'i' | 'm', ..] | [paper.gs, 'V', ..] =>
        papers.push(replace(edit rows, []))
      [paper.esc, 'E', flag, ..] => is_bold = flag == 1
      [paper.gs, '!', scales, ..] => stretch = Int(scales) / 16 + 1
      [paper.esc, '@', ..] => {
        is_bold = false
        stretch = 1
      }
      [byte, ..] if byte >= ' ' => row.push(Sent { byte, is_bold, stretch })
      else => {}
    }

    at += size_of_first(output[at..])
  }

  if not row.is_empty() { panic("the last row has no line feed") }
  if not rows.is_empty() { papers.push(rows) }
  papers
}

// Returns the size of the character or command that `bytes` starts with.
fn size_of_first(bytes: [u8]) -> Int {
  match bytes {
    [0x07 | '\n' | 0x0C | ' '..=0xFF, ..] => 1
    [paper.esc, '@' | 'i' | 'm', ..] | [0x1C, '.', ..] => 2
    [paper.esc, 'E' | '-' | 'a' | 't' | 'R', ..]
      | [paper.gs, '!' | 'B' | 'H' | 'f' | 'h' | 'w', ..] => 3
    [paper.gs, 'V', mode, ..] => if mode < 65 { 3 } else { 4 }
    [paper.esc, 'p', ..] | [0x10, 0x14, ..] => 5
    [paper.gs, 'k', 65..=255, size, ..] => 4 + Int(size)
    [paper.gs, 'k', ..] => 4 + bytes[3..].find_or_end(0)
    [paper.gs, '(', 'k', low, high, ..] => 5 + Int(low) + 256 * Int(high)
    else => panic("an unexpected command")
  }
}

// A row that isn't UTF-8 takes a column for each byte.
fn marks_from(row: [Sent]) -> List<Mark> {
  bytes = row.map(sent => sent.byte)
  text = bytes.utf8() else return row.map(sent => Mark {
    char: Char(sent.byte),
    is_bold: sent.is_bold,
    columns: sent.stretch,
  })

  var marks = List<Mark>(), at = 0
  for char in text.chars {
    columns = unicode.char_width(char) * row[at].stretch
    marks.push(Mark { char, is_bold: row[at].is_bold, columns })
    at += char.utf8_size()
  }

  marks
}

pub fn columns_of(row: [Mark]) -> Int { row.sum(mark => mark.columns) }

test "double-width text takes twice the columns, and a barcode none" {
  [[row]] = papers_from("a\u{1d}!\u{10}b茶\u{1d}!\u{0}\u{1d}kE\u{2}12c\n") else panic("not one row")
  expect row.map(mark => mark.columns) == [1, 2, 4, 1]
}
