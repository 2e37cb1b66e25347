// These tests make up sales, print them as a register would, and read what comes off the new
// printer. The reading is done here, with none of the program's code.
import ./helpers { bold_off, bold_on, cut, slips_of, wide_off, wide_on }
import ./paper { Mark, Paper, columns_of, papers_from }

const vocabulary: List<Text> = [
  "Mug", "Tyrannosaurus", "of", "Rosetta", "poster,", "Café", "A4", "Total Eclipse",
  "Climate Change", "1,000 pcs", "Gift card", "2027 diary",
]

type Pick = Int where 0 <= it < 12
type Cents = Int where 1 <= it <= 99999
type Count = Int where 1 <= it <= 12
type OldWidth = Int where 40 <= it <= 64
type NewWidth = Int where 14 <= it <= 48

type Notation = plain | dollars | trailing_minus | euros | tax_flag

data Purchase {
  first: Pick,
  second: Pick?,
  price: Cents,
  count: Count,
  discount: Cents?,
  is_bold: Bool,
  is_wide: Bool,
}

data Sale { first: Purchase, others: List<Purchase>, notation: Notation, old_width: OldWidth }

// One line of the register's.
data Entry { label: Text, amount: Text = "", is_bold: Bool = false, is_wide: Bool = false }

fn Notation.write(self, cents: Int) -> Text {
  digits = "{cents.abs() / 100}.{(cents.abs() % 100).zero_pad(2)}"
  minus = if cents < 0 { "-" } else { "" }
  match self {
    :plain => "{minus}{digits}"
    :dollars => "{minus}${digits}"
    :trailing_minus => "{digits}{minus}"
    :euros => "{minus}{digits.replace(".", ",")} €"
    :tax_flag => "{minus}{digits} T"
  }
}

fn Purchase.name(self) -> Text {
  vocabulary[@first] + if @second is some(pick) { " {vocabulary[pick]}" } else { "" }
}

fn Sale.purchases(self) -> List<Purchase> { [@first] + @others }

fn Sale.entries(self) -> List<Entry> {
  var entries = List<Entry>(), total = 0
  for bought in @purchases() {
    cost = bought.price * bought.count
    entries.push(Entry {
      label: bought.name(),
      amount: @notation.write(cost),
      is_bold: bought.is_bold,
      is_wide: bought.is_wide,
    })

    if bought.count > 1 {
      entries.push(Entry { label: "  {bought.count} @ {Notation.plain.write(bought.price)}" })
    }

    if bought.discount is some(off) {
      entries.push(Entry { label: "Friends of the Museum", amount: @notation.write(-off) })
    }

    total += cost - (bought.discount else 0)
  }

  entries.push(Entry { label: "TOTAL", amount: @notation.write(total), is_bold: true })
  entries.push(Entry { label: "VISA ****4242", amount: @notation.write(total) })
  entries
}

fn Sale.printed(self) -> Text {
  lines = @entries().map(entry => {
    room = if entry.is_wide { @old_width / 2 } else { @old_width }
    gap = max(room - entry.label.char_count() - entry.amount.char_count(), 2)
    var line = entry.label + " ".repeat(gap) + entry.amount
    if entry.is_wide { line = "{wide_on}{line}{wide_off}" }
    if entry.is_bold { "{bold_on}{line}{bold_off}\n" } else { "{line}\n" }
  })

  lines.join("") + cut
}

fn output_of(input: [u8], job: Job) -> List<u8> {
  var printer = Printer(job.is_plain)
  for slip in slips_of(input) { _ = print_slip(edit printer, slip, job) }
  printer.take_output()
}

fn papers_of(sale: Sale, width: PaperWidth) -> List<Paper> {
  papers_from(output_of(sale.printed(), Job { width, wants_gift_copy: true }))
}

// A character, and whether it's bold.
type Letter = (Char, Bool)

fn letters_of(text: Str, is_bold: Bool) -> List<Letter> { text.chars.map(char => (char, is_bold)) }

fn letters_on(row: [Mark]) -> List<Letter> { row.map(mark => (mark.char, mark.is_bold)) }

fn unspaced(letters: [Letter]) -> List<Letter> { letters.filter(letter => letter.0 != ' ') }

test "each line keeps its words, its amount and its place" (sale: Sale, width: NewWidth) {
  rows = papers_of(sale, width)[0]
  var at = 0, digit_columns = Set<Int>()
  for entry in sale.entries() {
    label = unspaced(letters_of(entry.label, entry.is_bold))
    var amount = letters_of(entry.amount, entry.is_bold), seen = List<Letter>()
    while seen.size < label.size or not amount.is_empty() {
      var row = letters_on(rows[at])
      if not amount.is_empty() and row.last_items(amount.size) == amount {
        last_digit = try row.find_last_where(letter => letter.0.is_digit())
        digit_columns.add(columns_of(rows[at][..last_digit + 1]))
        row.truncate(row.size - amount.size)
        amount.clear()
      }

      seen.append(unspaced(row))
      at += 1
    }

    expect seen == label
  }

  expect at == rows.size
  expect digit_columns.size == 1
}

test "no row is wider than the paper" (sale: Sale, width: PaperWidth) {
  expect_to_fit(sale.printed(), 8 + width % 24)
}

test "a gift copy lists what was bought, and nothing else" (sale: Sale, width: NewWidth) {
  goods = sale.purchases().filter(bought => not bought.name().contains("Gift card"))
  if goods.is_empty() {
    expect papers_of(sale, width).size == 1
    return
  }

  var expected = letters_of("GIFT RECEIPT", true)
  for bought in goods {
    expected.append(letters_of(bought.name(), bought.is_bold))
    if bought.count > 1 { expected.append(letters_of("Qty {bought.count}", false)) }
  }

  [_, gift] = papers_of(sale, width) else panic("not two pieces of paper")
  expect gift.flat_map(row => unspaced(letters_on(row))) == unspaced(expected)
}

test "a gift copy looks the same whatever was paid" (sale: Sale, price: Cents, notation: Notation) {
  other = Sale {
    ..sale,
    notation,
    first: Purchase { ..sale.first, price },
    others: sale.others.map(bought => Purchase { ..bought, price, discount: none }),
  }

  expect papers_of(sale, 32)[1..] == papers_of(other, 32)[1..]
}

test "a damaged receipt still fits the paper" (
  sale: Sale,
  damage: List<(Size, u8)>,
  width: NewWidth,
) {
  var input = sale.printed().into_bytes()
  for (at, byte) in damage { input[at % input.size] = byte }
  expect_to_fit(input, width)
}

test "any bytes at all fit the paper" (input: List<u8>, width: NewWidth) {
  expect_to_fit(input, width)
}

const scraps: List<Text> = [
  "\n",
  " ",
  "   ",
  "-",
  "$",
  "(",
  ".",
  "5.00",
  "2 @ ",
  "...",
  "TOTAL",
  "VOID",
  "Mug",
  "FREE",
  "T",
  "\u{1b}! ",
  "\u{1d}!p",  // eight times as wide
  "\u{1b}@",
  "\u{1b}a1",
  "茶",
  "\t",
  wide_off,
  cut,
]

type Scrap = Int where 0 <= it < 23

test "scraps of a receipt in any order fit the paper" (picks: List<Scrap>, width: NewWidth) {
  expect_to_fit(picks.map(pick => scraps[pick]).join(""), width - 6)
}

fn expect_to_fit(input: [u8], width: PaperWidth) {
  for is_plain in [true, false] {
    papers = papers_from(output_of(input, Job { width, is_plain, wants_gift_copy: true }))
    expect papers.all(rows => rows.all(row => columns_of(row) <= width))
  }
}

test "a receipt that's partly in a code page is measured in bytes throughout" {
  output = output_of(concat([[0x80], "u\r      0,01 €\nTOTAL      0,01 €\n"]), Job { width: 14 })
  expect output.split('\n').all(row => row.size <= 14)
}
