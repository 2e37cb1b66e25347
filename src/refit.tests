// These tests make up sales, print them as a register would, and read what comes off the new
// printer. The reading is done here, with none of the program's code.
import ./helpers { bold_off, bold_on, cut, shop_of, slips_of, wide_off, wide_on }
import ./paper { Mark, Paper, columns_of, papers_from }
import ./rows { PaperWidth }

const vocabulary: List<Text> = [
  "Mug", "Tyrannosaurus", "of", "Rosetta", "poster,", "Café", "A4", "Total Eclipse",
  "Climate Change", "1,000 pcs", "Gift card", "2027 diary",
]

type Pick = Int where 0 <= it < 12
type Cents = Int where 1 <= it <= 99999
type Count = Int where 1 <= it <= 12
type OldWidth = Int where 40 <= it <= 64
type NewWidth = Int where 14 <= it <= 48

type Notation = plain | dollars | trailing_minus | euros | tax_flag | two_flags | rate

// How the register sets an item out. A wrapped one has its amount beside the second word.
type Form = one_line | amount_below | amount_by_quantity | wrapped(is_indented: Bool)

data Purchase {
  first: Pick,
  second: Pick?,
  price: Cents,
  count: Count,
  discount: Cents?,
  form: Form,
  is_bold: Bool,
  is_wide: Bool,
}

type Header = ruled | titled | spaced | unparted
type Tender = card | cash

data Sale {
  header: Header?,
  first: Purchase,
  others: List<Purchase>,
  wants_quantities_above: Bool,
  has_subtotal: Bool,
  tender: Tender,
  has_footer: Bool,
  notation: Notation,
  old_width: OldWidth,
}

// What the register says in one go, usually on one line.
data Entry {
  label: Text,
  amount: Text = "",
  setting: Setting = :left,
  is_bold: Bool = false,
  is_wide: Bool = false,
}

type Setting =
  | left
  | centered
  | rule
  | spread(last_field: Text)
  | sentence(second_line: Text)
  | amount_below
  | raised(lines: Int)  // a quantity that's printed above its item

fn Notation.write(self, cents: Int) -> Text {
  digits = "{cents.abs() / 100}.{(cents.abs() % 100).zero_pad(2)}"
  minus = if cents < 0 { "-" } else { "" }
  match self {
    :plain => "{minus}{digits}"
    :dollars => "{minus}${digits}"
    :trailing_minus => "{digits}{minus}"
    :euros => "{minus}{digits.replace(".", ",")} €"
    :tax_flag => "{minus}{digits} T"
    :two_flags => "{minus}{digits} T F"
    :rate => "{minus}{digits} 5%"
  }
}

fn Purchase.name(self) -> Text {
  vocabulary[@first] + if @second is some(pick) { " {vocabulary[pick]}" } else { "" }
}

fn Purchase.cost(self) -> Int { @price * @count }

fn Purchase.is_gift_card(self) -> Bool { @name().contains("Gift card") }

fn Purchase.has_bare_quantity(self) -> Bool { @count > 1 and @form != :amount_by_quantity }

// Only a line with an amount is a payment, so a gift card's name is never parted from it.
fn Purchase.name_lines(self) -> List<Text> {
  if @form is :wrapped(is_indented) and @second is some(pick) and not @is_gift_card() {
    return [vocabulary[@first], (if is_indented { "  " } else { "" }) + vocabulary[pick]]
  }

  [@name()]
}

// A first line could be a cardholder's name, unless the second is indented or in lower case.
fn Purchase.name_under_payment(self) -> Text {
  match @name_lines() {
    [_, last] if last[0] is not ' ' | 'a'..='z' => copy last
    else => @name()
  }
}

fn Purchase.entries(self, notation: Notation, is_quantity_above: Bool) -> List<Entry> {
  var entries = @name_lines().map(label => Entry { label, is_bold: @is_bold, is_wide: @is_wide })

  // The price of just one is marked, so that a test can tell it from the amount.
  quantity = "  {@count} @ {Notation.plain.write(@price)}" + if @count == 1 { "/ea" } else { "" }
  if @form == :amount_by_quantity { entries.push(Entry { label: quantity }) }

  edit priced = entries[entries.size - 1]
  priced.amount = notation.write(@cost())
  if @form == :amount_below { priced.setting = :amount_below }

  if @has_bare_quantity() {
    setting: Setting = if is_quantity_above { :raised(entries.size) } else { :left }
    entries.push(Entry { label: quantity, setting })
  }

  if @discount is some(off) {
    entries.push(Entry { label: "Friends of the Museum", amount: notation.write(-off) })
  }

  entries
}

// With nothing to part it from the header, a first line that's flush would pass for the shop's
// name.
fn Sale.purchases(self) -> List<Purchase> {
  is_unparted = @header is none | some(:unparted)
  form: Form = if is_unparted and @first.form is :wrapped(_) { :wrapped(true) } else { @first.form }
  [Purchase { ..@first, form }] + @others
}

// Only a quantity that doesn't suit the item before it can show that they're printed above.
fn Sale.has_quantities_above(self) -> Bool {
  all = @purchases()
  @wants_quantities_above and any at in 0..all.size {
    all[at].has_bare_quantity() and (at == 0 or all[at - 1].cost() != all[at].cost())
  }
}

fn Header.entries(self) -> List<Entry> {
  var entries: List<Entry> = [
    Entry { label: "MUSEUM SHOP", setting: :centered, is_bold: true, is_wide: true },
    Entry { label: "12 Gallery Row", setting: :centered },
    Entry { label: "07/01/2027 14:32", setting: :spread("Receipt 1042") },
  ]

  match self {
    :ruled => entries.push(Entry { label: "", setting: :rule })
    :titled => entries.push(Entry { label: "Item", setting: :spread("Price") })
    :spaced => entries.push(Entry { label: "" })
    :unparted => {}
  }

  entries
}

// These are in the order that the new paper should have them.
fn Sale.entries(self) -> List<Entry> {
  var entries = @header?.entries() else []
  is_quantity_above = @has_quantities_above()
  for bought in @purchases() { entries.append(bought.entries(@notation, is_quantity_above)) }

  var total = @purchases().sum(bought => bought.cost() - (bought.discount else 0))
  if @has_subtotal {
    entries.push(Entry { label: "", setting: :rule })
    entries.push(Entry { label: "SUBTOTAL", amount: @notation.write(total) })
    entries.push(Entry { label: "Sales tax 8%", amount: @notation.write(total * 8 / 100) })
    total += total * 8 / 100
  }

  entries.push(Entry { label: "TOTAL", amount: @notation.write(total), is_bold: true })
  match @tender {
    :card => {
      entries.push(Entry { label: "VISA ****4242", amount: @notation.write(total) })
      entries.push(Entry { label: "  Auth code 0042" })
    }
    :cash => {
      entries.push(Entry { label: "CASH", amount: @notation.write(total + 500) })
      entries.push(Entry { label: "CHANGE", amount: @notation.write(500) })
    }
  }

  if @has_footer {
    entries.push(Entry { label: "" })
    entries.push(Entry {
      label: "Members save 10% on orders over",
      setting: :sentence("just 25.00 a year"),
    })

    entries.push(Entry { label: "Thank you", setting: :centered, is_bold: true })
  }

  entries
}

fn Entry.words(self) -> Text {
  if @setting is :spread(rest) | :sentence(rest) { "{@label} {rest}" } else { @label }
}

fn spread(left: Str, right: Str, room: Int) -> Text {
  left + " ".repeat(max(room - left.char_count() - right.char_count(), 2)) + right
}

fn Entry.printed(self, old_width: Int) -> Text {
  room = if @is_wide { old_width / 2 } else { old_width }
  var text = match @setting {
    :left | :raised(_) => spread(@label, @amount, room)
    :centered => " ".repeat((room - @label.size) / 2) + @label
    :rule => "-".repeat(room)
    :spread(last_field) => spread(@label, last_field, room)
    :sentence(second_line) => "{@label}\n{second_line}"
    :amount_below => "{@label}\n" + spread("", @amount, room)
  }

  if @is_wide { text = "{wide_on}{text}{wide_off}" }
  if @is_bold { "{bold_on}{text}{bold_off}\n" } else { "{text}\n" }
}

fn Sale.printed(self) -> Text {
  var lines = List<Text>()
  for entry in @entries() {
    rise = if entry.setting is :raised(count) { count } else { 0 }
    lines.insert(lines.size - rise, entry.printed(@old_width))
  }

  lines.join("") + cut
}

fn output_of(input: [u8], width: PaperWidth, job: Job) -> List<u8> {
  var printer = Printer(width, job.is_plain)
  for slip in slips_of(input) { _ = print_slip(edit printer, slip, job) }
  printer.take_output()
}

fn papers_of(sale: Sale, width: PaperWidth) -> List<Paper> {
  papers_from(output_of(sale.printed(), width, Job { wants_gift_copy: true }))
}

// A character, and whether it's bold.
type Letter = (Char, Bool)

fn letters_of(text: Str, is_bold: Bool) -> List<Letter> { text.chars.map(char => (char, is_bold)) }

fn letters_on(row: [Mark]) -> List<Letter> { row.map(mark => (mark.char, mark.is_bold)) }

fn unspaced(letters: [Letter]) -> List<Letter> { letters.filter(letter => letter.0 != ' ') }

test "each line keeps its words, its amount and its place" (sale: Sale, width: NewWidth) {
  rows = papers_of(sale, width)[0]
  var at = 0, digit_columns = Set<Int>()
  for entry in sale.entries() {
    label = unspaced(letters_of(entry.words(), entry.is_bold))
    if label.is_empty() {
      dashes = if entry.setting == :rule { min(width, sale.old_width) } else { 0 }
      margin = if entry.setting == :rule { (width - dashes) / 2 } else { 0 }
      expect letters_on(rows[at]) == letters_of(" ".repeat(margin) + "-".repeat(dashes), false)
      at += 1
    }

    var amount = letters_of(entry.amount, entry.is_bold), seen = List<Letter>()
    while seen.size < label.size or not amount.is_empty() {
      var row = letters_on(rows[at])
      if not amount.is_empty() and row.last_items(amount.size) == amount {
        last_digit = 2 + try row.find_last_where(letter => letter.0 is '.' | ',')
        digit_columns.add(columns_of(rows[at][..last_digit + 1]))
        row.truncate(row.size - amount.size)
        amount.clear()
      }

      seen.append(unspaced(row))
      at += 1
    }

    expect seen == label
  }

  expect at == rows.size
  expect digit_columns.size == 1
}

test "no row is wider than the paper" (sale: Sale, width: PaperWidth) {
  expect_to_fit(sale.printed(), 8 + width % 24)
}

test "a gift copy lists what was bought, and nothing else" (sale: Sale, width: NewWidth) {
  if sale.purchases().all(bought => bought.is_gift_card()) {
    expect papers_of(sale, width).size == 1
    return
  }

  var expected = letters_of("GIFT RECEIPT", true)
  if sale.header is not none {
    expected = letters_of("MUSEUM SHOP", true)
      + letters_of("12 Gallery Row", false)
      + expected
      + letters_of("07/01/2027 Receipt 1042", false)
  }

  all = sale.purchases()
  for at, bought in all {
    if bought.is_gift_card() { continue }
    is_under_payment = at > 0 and all[at - 1].is_gift_card() and all[at - 1].discount is none
    name = if is_under_payment { bought.name_under_payment() } else { bought.name() }
    expected.append(letters_of(name, bought.is_bold))
    if bought.count > 1 or bought.form == :amount_by_quantity {
      expected.append(letters_of("Qty {bought.count}", false))
    }
  }

  [_, gift] = papers_of(sale, width) else panic("not two pieces of paper")
  expect gift.flat_map(row => unspaced(letters_on(row))) == unspaced(expected)
}

test "a gift copy looks the same whatever was paid" (
  sale: Sale,
  price: Cents,
  notation: Notation,
  tender: Tender,
) {
  other = Sale {
    ..sale,
    notation,
    tender,
    has_subtotal: not sale.has_subtotal,
    first: Purchase { ..sale.first, price },
    others: sale.others.map(bought => {
      // A gift card's discount keeps the next name from standing directly under a payment.
      discount = if bought.is_gift_card() { bought.discount.map(_ => price) } else { none }
      Purchase { ..bought, price, discount }
    }),
  }

  expect papers_of(sale, 32)[1..] == papers_of(other, 32)[1..]
}

test "a damaged receipt still fits the paper" (
  sale: Sale,
  damage: List<(Size, u8)>,
  width: NewWidth,
) {
  var input = sale.printed().into_bytes()
  for (at, byte) in damage { input[at % input.size] = byte }
  expect_to_fit(input, width)
}

test "any bytes at all fit the paper" (input: List<u8>, width: NewWidth) {
  expect_to_fit(input, width)
}

const scraps: List<Text> = [
  "\n",
  " ",
  "   ",
  "-",
  "$",
  "(",
  ".",
  "5.00",
  "2 @ ",
  "...",
  "TOTAL",
  "VOID",
  "Mug",
  "FREE",
  "T",
  "\u{1b}! ",
  "\u{1d}!p",  // eight times as wide
  "\u{1b}@",
  "\u{1b}a1",
  "茶",
  "\t",
  wide_off,
  cut,
]

type Scrap = Int where 0 <= it < 23

test "scraps of a receipt in any order fit the paper" (picks: List<Scrap>, width: NewWidth) {
  expect_to_fit(picks.map(pick => scraps[pick]).join(""), width - 6)
}

fn expect_to_fit(input: [u8], width: PaperWidth) {
  for is_plain in [true, false] {
    papers = papers_from(output_of(input, width, Job { is_plain, wants_gift_copy: true }))
    expect papers.all(rows => rows.all(row => columns_of(row) <= width))
  }
}

test "a receipt that's partly in a code page is measured in bytes throughout" {
  output = output_of(concat([[0x80], "u\r      0,01 €\nTOTAL      0,01 €\n"]), 14, Job {})
  expect output.split('\n').all(row => row.size <= 14)
}

const shop_names: List<Text> = [
  "Mug",
  "Mug Mug",
  "VOID Mug",
  "Total Eclipse",
  "Café",
  "Rosetta poster",
  "of",
  "pcs",
  "Climate Change",
  "Friends of the Museum",
  "Museum shop",
  "Thank you",
  "T",
  "VOID",
]

const tills_names: List<Text> = ["Gift card", "Total", "Subtotal", "Sales tax", "Cash", "Visa"]

// Gives each name the kind in its place, if that's allowed.
fn shop_with(kinds: [shop.Kind?; 20]) -> Shop {
  var file = ""
  for at, name in shop_names + tills_names {
    kind = kinds[at] else continue
    if kind != :goods or not tills_names.has(name) { file.add("{kind.keyword}: {name}\n") }
  }

  shop_of(file)
}

// Each row's words, on paper that's wide enough for any line.
fn buyers_rows(input: Str, shop: Shop) -> List<Text> {
  output = output_of(input, 1000, Job { is_plain: true, shop }).into_text() else panic("not UTF-8")
  output.lines().map(row => row.words().list().join(" "))
}

test "no shop file changes a word on the buyer's receipt" (
  sale: Sale,
  picks: List<Scrap>,
  kinds: [shop.Kind?; 20],
) {
  for input in [sale.printed(), picks.map(pick => scraps[pick]).join("")] {
    (rows, usual) = (buyers_rows(input, shop_with(kinds)), buyers_rows(input, Shop()))
    expect rows.sorted() == usual.sorted()

    // A quantity only moves below an item, so its place depends on what the lines are.
    expect rows.filter(row => not row.has('@')) == usual.filter(row => not row.has('@'))
  }
}

test "no shop file puts a total or a payment on a gift copy" (sale: Sale, kinds: [shop.Kind?; 20]) {
  job = Job { wants_gift_copy: true, shop: shop_with(kinds) }
  for gift in papers_from(output_of(sale.printed(), 64, job))[1..] {
    text = gift.flat_map(row => row.map(mark => "{mark.char}")).join("")
    expect not ["TOTAL", "tax", "VISA", "4242", "Auth", "CASH", "CHANGE", ".", "$", "€"].any(
      secret => text.contains(secret)
    )
  }
}
