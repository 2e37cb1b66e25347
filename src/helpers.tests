// Helpers that the other tests share.
import ./cells { Cell }
import ./receipt { Line }
import ./rows { Row }
import ./stream { Reader, Slip }

pub const bold_on = "\u{1b}E\u{1}"
pub const bold_off = "\u{1b}E\u{0}"
pub const cut = "\u{1d}V\u{1}"
pub const open_drawer = "\u{1b}p022"

pub fn slips_of(input: [u8]) -> List<Slip> {
  var reader = Reader()
  reader.read(input) + reader.finish()
}

pub fn cells_of(line: Str) -> List<Cell> { slips_of(line)[0].lines[0].cells }

pub fn lines_of(input: [u8]) -> List<Line> { receipt.recognize(slips_of(input)[0].lines) }

pub fn text_of(cells: [Cell]) -> Text {
  var text = ""
  for cell in cells {
    text.push_char(match cell.glyph {
      :byte(byte) => Char(byte)
      :char(char) => char
    })
  }

  text
}

pub fn drawn(rows: [Row]) -> List<Text> {
  rows.map(row => {
    " ".repeat(row.indent) + text_of(row.text) + " ".repeat(row.gap) + text_of(row.amount)
  })
}
