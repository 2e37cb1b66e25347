// Helpers that the other tests share.
import ./cells { Cell }
import ./printer { Printer }
import ./receipt { Line }
import ./refit { Job }
import ./rows { Row }
import ./shop { Shop }
import ./stream { Reader, Slip }

pub const bold_on = "\u{1b}E\u{1}"
pub const bold_off = "\u{1b}E\u{0}"
pub const wide_on = "\u{1d}!\u{10}"
pub const wide_off = "\u{1d}!\u{0}"
pub const cut = "\u{1d}V\u{1}"
pub const to_left_edge = "\u{1b}$\u{0}\u{0}"
pub const open_drawer = "\u{1b}p022"

pub fn slips_of(input: [u8]) -> List<Slip> {
  var reader = Reader()
  reader.read(input) + reader.finish()
}

pub fn cells_of(line: Str) -> List<Cell> { slips_of(line)[0].lines[0].cells }

pub fn shop_of(file: Str) -> Shop {
  Shop.parse(file) catch _ { panic("a wrong shop file") }
}

pub fn lines_of(input: [u8], shop_file: Str = "") -> List<Line> {
  receipt.recognize(slips_of(input)[0].lines, shop_of(shop_file))
}

pub fn text_of(cells: [Cell]) -> Text {
  var text = ""
  for cell in cells {
    text.push_char(match cell.glyph {
      :byte(byte) => Char(byte)
      :char(char) => char
    })
  }

  text
}

pub fn drawn(rows: [Row]) -> List<Text> {
  rows.map(row => {
    " ".repeat(row.indent) + text_of(row.text) + " ".repeat(row.gap) + text_of(row.amount)
  })
}

// One line of a 42-column register's.
pub fn priced(label: Str, cents: Int) -> Text {
  amount = (if cents < 0 { "-" } else { "" }) + money(cents.abs())
  label + amount.pad_start(42 - label.char_count()) + "\n"
}

pub fn money(cents: Int) -> Text { "{cents / 100}.{(cents % 100).zero_pad(2)}" }

// What --gift adds to a receipt. There are no rows if there's no gift copy.
pub data GiftRun { rows: List<Text>, warnings: List<Text> = [] }

pub fn run_gift(receipt: Str, shop_file: Str = "") -> GiftRun {
  var printer = Printer(32)
  job = Job { wants_gift_copy: true, shop: shop_of(shop_file) }
  warnings = refit.print_slip(edit printer, slips_of(receipt + cut)[0], job)
  output = printer.take_output().into_text() else panic("not UTF-8")
  GiftRun {
    rows: output.split_text(cut)[1].lines().map(row => copy row),
    warnings: warnings.map(warning => "{warning.message}"),
  }
}
