import ./cells { from_ascii }
import ./helpers { bold_off, bold_on, slips_of }

test "the spaces between text and amount have no style" {
  bold = Style { is_bold: true }
  var printer = Printer(1000)
  printer.print(Row { text: from_ascii("TOTAL", bold), gap: 2, amount: from_ascii("5.00", bold) })
  expect printer.take_output() == "{bold_on}TOTAL{bold_off}  {bold_on}5.00{bold_off}\n".bytes
}

test "a centered barcode doesn't center the rows after it" {
  var printer = Printer(1000)
  printer.send(:device("BARS".bytes, :center))
  expect printer.take_output() == "\u{1b}a\u{1}BARS\u{1b}a\u{0}".bytes
}

type Thickness = u8 where it <= 2
data Look { is_bold: Bool, is_inverse: Bool, underline: Thickness, height: Scale, stretch: Scale }

test "a printed row reads back with the same styles" (looks: List<Look>, code_page: u8?) {
  text = looks.map(look => {
    Look { is_bold, is_inverse, underline, height, stretch } = look
    style = Style { is_bold, is_inverse, underline, height, code_page, character_set: code_page }
    Cell { glyph: :byte(0x9C), style, stretch }
  })

  var printer = Printer(1000)
  printer.print(Row { text })
  expect slips_of(printer.take_output())[0].lines[0].cells == text
}
