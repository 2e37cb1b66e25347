// Helpers that the other tests share.
import ./cells { Cell }
import ./printer { Printer }
import ./receipt { Line }
import ./refit { Job, Warning }
import ./rows { Row }
import ./shop { Shop }
import ./stream { Reader, Slip }

pub const bold_on = "\u{1b}E\u{1}"
pub const bold_off = "\u{1b}E\u{0}"
pub const wide_on = "\u{1d}!\u{10}"
pub const wide_off = "\u{1d}!\u{0}"
pub const cut = "\u{1d}V\u{1}"
pub const to_left_edge = "\u{1b}$\u{0}\u{0}"
pub const open_drawer = "\u{1b}p022"

pub fn slips_of(input: [u8]) -> List<Slip> {
  var reader = Reader()
  reader.read(input) + reader.finish()
}

pub fn cells_of(line: [u8]) -> List<Cell> { slips_of(line)[0].lines[0].cells }

pub fn shop_of(file: Str) -> Shop {
  Shop.parse(file) catch _ { panic("a wrong shop file") }
}

pub fn lines_of(input: [u8], shop_file: Str = "") -> List<Line> {
  receipt.recognize(slips_of(input)[0].lines, shop_of(shop_file))
}

pub fn text_of(cells: [Cell]) -> Text {
  var text = ""
  for cell in cells {
    text.push_char(match cell.glyph {
      :byte(byte) => Char(byte)
      :char(char) => char
    })
  }

  text
}

pub fn drawn(rows: [Row]) -> List<Text> {
  rows.map(row => {
    " ".repeat(row.indent) + text_of(row.text) + " ".repeat(row.gap) + text_of(row.amount)
  })
}

// One line of a 42-column register's.
pub fn priced(label: Str, cents: Int) -> Text {
  amount = (if cents < 0 { "-" } else { "" }) + money(cents.abs())
  label + amount.pad_start(42 - label.char_count()) + "\n"
}

pub fn money(cents: Int) -> Text { "{cents / 100}.{(cents % 100).zero_pad(2)}" }

// What --gift adds to a receipt: the rows of each copy, and the warnings.
pub data GiftRun { copies: List<List<Text>> = [], warnings: List<Warning> = [] }

pub fn run_gift(receipt: Str, shop_file: Str = "", wants_gift_copy: Bool = true) -> GiftRun {
  var printer = Printer(32)
  job = Job { wants_gift_copy, shop: shop_of(shop_file) }
  warnings = refit.print_slip(edit printer, slips_of(receipt + cut)[0], job)
  output = printer.take_output().into_text() else panic("not UTF-8")
  papers = output.split_text(cut)
  copies = papers[1..papers.size - 1].map(paper => paper.lines().map(row => copy row))
  GiftRun { copies, warnings }
}

// The rows of the only copy, or no rows if there's no copy.
pub fn GiftRun.rows(self) -> List<Text> {
  match @copies {
    [] => []
    [only] => only
    else => panic("several copies")
  }
}

pub fn GiftRun.map_rows(self, change: fn(Str) -> Text) -> GiftRun {
  GiftRun { ..self, copies: @copies.map(rows => rows.map(row => change(row))) }
}

// Each copy on one line, with slashes between its rows, and then each warning, as "!unfit_void".
// A heading of nothing but the title is left out.
pub fn GiftRun.summary(self) -> List<Text> {
  @copies.map(rows => copy rows.join("/").trim_prefix("          GIFT RECEIPT//"))
    + @warnings.map(warning => "!{warning.name}")
}

// Lets a test write a receipt on one line, with slashes between its lines. `\/` is a real slash.
pub fn unslashed(lines: Str) -> Text {
  lines.split_text(`\/`).map(part => part.replace("/", "\n")).join("/")
}

// The summary for these items and a TOTAL. A slash parts the lines, here and in the result.
pub fn listed(items: Str, shop_file: Str = "") -> Text {
  run_gift(unslashed("{items}/TOTAL  1.00/"), shop_file).summary().join("/")
}
