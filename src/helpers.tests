// Helpers that the other tests share.
import ./cells { Cell }
import ./rows { Row }

pub fn text_of(cells: [Cell]) -> Text {
  var text = ""
  for cell in cells {
    text.push_char(match cell.glyph {
      :byte(byte) => Char(byte)
      :char(char) => char
    })
  }

  text
}

pub fn drawn(rows: [Row]) -> List<Text> {
  rows.map(row => {
    " ".repeat(row.indent) + text_of(row.text) + " ".repeat(row.gap) + text_of(row.amount)
  })
}
