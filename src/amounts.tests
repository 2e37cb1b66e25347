import ./helpers { cells_of, slips_of, text_of }

// Returns the label, the amount through its last digit, and the suffix.
fn parts(line: Str) -> Text? {
  text = slips_of(line)[0].lines[0].cells
  amount = try find(spelling.of(text))
  label = text_of(text[..amount.label_end])
  "{label}|{text_of(text[amount.start..amount.digits_end])}|{text_of(text[amount.digits_end..])}"
}

expect parts("Mug     12.00") == "Mug|12.00|"
expect parts("12.00") == "|12.00|"
expect parts("Mug 12.00 T") == "Mug|12.00| T"
expect parts("Mug  12.00 T1") == "Mug|12.00| T1"
expect parts("Mug  12.00*") == "Mug|12.00|*"
expect parts("Pin   .99") == "Pin|.99|"
expect parts("Mug.......12.00") == "Mug|12.00|"
expect parts("TOTAL:12.00") == "TOTAL:|12.00|"
expect parts("Calendar 2027 12.00") == "Calendar 2027|12.00|"
expect parts("Set of 2 150.00") == "Set of 2|150.00|"
expect parts("Bronze  $1,234.50") == "Bronze|$1,234.50|"
expect parts("Bronze  1.234,50 €") == "Bronze|1.234,50| €"
expect parts("Bronze 1 001 234,50 EUR") == "Bronze|1 001 234,50| EUR"
expect parts("Bronze  CHF 1'234.50") == "Bronze|CHF 1'234.50|"
expect parts("Fan  ¥1,200") == "Fan|¥1,200|"
expect parts("Mug  US$12.00") == "Mug|US$12.00|"
expect parts("Mug  £  12.00") == "Mug|£  12.00|"
expect parts("Mug - 12.00") == "Mug -|12.00|"
expect parts("Tote bag   FREE") == "Tote bag|FREE|"

test "other numbers aren't amounts" {
  line = each(
    "Till  2",
    "07.01.27",
    "14:32",
    "Ruler 30.00 cm",
    "Tax 8.25%",
    "Print 8.50 x 11",
    "Sugar free",
  )
  expect parts(line) is none
}

test "each way of writing a negative amount" {
  amount = each("-2.00", "2.00-", "(2.00)", "-$2.00", "$-2.00", "- 2.00", "2.00 CR", "2.00- T")
  expect find("OFFER  {amount}") is some(Amount { label_end: 5, start: 7, is_negative: true, .. })
}

table Piece | text: Str {
  digit     | "1"
  group     | "234"
  cents     | ".50"
  comma     | ","
  space     | " "
  dots      | "..."
  sign      | "-"
  currency  | "$"
  letter    | "S"
}

test "an amount never starts inside a number, and only filler is left out" (pieces: List<Piece>) {
  line = pieces.map(piece => piece.text).join("") + "5.00"
  amount = find(line.trim()) else return
  text = line.trim().bytes
  expect not (amount.start > 0
    and text[amount.start - 1].is_digit()
    and text[amount.start].is_digit())
  expect text[amount.label_end..amount.start].all(byte => byte is ' ' | '.')
}

expect has_price_mark(each("WAS 15.00", "(.99)", "1,50EUR", "$5 OFF"))
expect not has_price_mark(each("VOL.12", "1,000 PIECES", "8.5 X 11", "2027"))

test "an amount keeps its thousands, its point and its sign" {
  expect parts("Urn   1 234.50") == "Urn|1 234.50|"
  expect parts("Urn   1’234.50") == "Urn|1’234.50|"
  expect parts(".99 €") == "|.99| €"
  expect parts("Friends   (£ 2.00)") == "Friends|(£ 2.00|)"
  expect parts("Friends   - £ 2.00") == "Friends|- £ 2.00|"
}

test "an amount doesn't take the end of the word before it" {
  label = each("Vase  2  75,00", "Print A4", "Shirt 8-10")
  expect parts("{label} 150,00") == "{label}|150,00|"
}

table Grouping | mark: Str | point: Str {
  ungrouped    | ""        | "."
  english      | ","       | "."
  german       | "."       | ","
  french       | " "       | ","
  spaced       | " "       | "."
  unbroken     | "\u{a0}"  | "."
  swiss        | "'"       | "."
  typeset      | "’"       | "."
}

table Currency | before: Str | after: Str {
  unnamed      | ""          | ""
  dollar       | "$"         | ""
  pound        | "£ "        | ""
  franc        | "CHF "      | ""
  euro         | ""          | " €"
}

table Sign | before: Str | after: Str {
  unsigned | ""          | ""
  minus    | "-"         | ""
  spaced   | "- "        | ""
  trailing | ""          | "-"
  brackets | "("         | ")"
  padded   | "( "        | ")"
}

type Cents = Int where 1 <= it <= 999_999_999
type Gap = Int where 2 <= it <= 4

fn Grouping.write(self, cents: Cents) -> Text {
  whole = (cents / 100).with_commas().replace(",", @mark)
  (if cents < 100 and @point == "." { "" } else { whole }) + @point + (cents % 100).zero_pad(2)
}

test "an amount that's set apart is found whole, however it's written" (
  cents: Cents,
  grouping: Grouping,
  currency: Currency,
  sign: Sign,
  gap: Gap,
) {
  label = each("", "Urn", "Set of 2", "Shirt 8-10", "Vase  2  75,00")
  start = sign.before + currency.before + grouping.write(cents)
  end = currency.after + sign.after
  line = (label + " ".repeat(gap) + start + end).trim()
  expect parts(line) == "{label}|{start}|{end}"
  expect find(spelling.of(cells_of(line)))?.is_negative == (sign != :unsigned)
}

type Price = Int where 1 <= it <= 99_999

test "an amount takes nothing from a word that runs up to it" (cents: Price, grouping: Grouping) {
  label = each("Print A4", "Shirt 8-10", "Diary 2027", "Vase 75,00", "Vase 75.00")
  amount = grouping.write(cents)
  expect parts("{label} {amount}") == "{label}|{amount}|"
}

test "an amount with a decimal comma keeps its thousands after a mark or a currency" {
  label = each("TOTAL=", "TOTAL..", "TOTAL *", "TOTAL EUR")
  expect parts("{label}1 234,50") == "{label}|1 234,50|"
}

table Flag  | text: Str {
  unflagged | ""
  letter    | " T"
  joined    | "T"
  two       | " T1"
  star      | " *"
}

type Percent = Int where 0 <= it <= 100
type Decimals = Int where 0 <= it <= 999
type Extra = letter(u8) | whole_rate(Percent) | rate(Percent, Decimals)

fn Extra.write(self, point: Str) -> Text {
  match self {
    :letter(pick) => "{Char('A' + pick % 26)}"
    :whole_rate(percent) => "{percent}%"
    :rate(percent, decimals) => "{percent}{point}{decimals}%"
  }
}

test "a letter or a rate after the flag is part of the suffix, and changes nothing else" (
  cents: Cents,
  grouping: Grouping,
  currency: Currency,
  sign: Sign,
  flag: Flag,
  extra: Extra,
) {
  start = sign.before + currency.before + grouping.write(cents)
  end = currency.after + sign.after + flag.text + " " + extra.write(grouping.point)
  expect parts("Urn  {start}{end}") == "Urn|{start}|{end}"
  expect find(spelling.of(cells_of("Urn  {start}{end}")))?.is_negative == (sign != :unsigned)
}

expect parts("Mug  12.00 2 20%") == "Mug|12.00| 2 20%"
expect parts("Map  FREE 0%") == "Map|FREE| 0%"
expect parts("Mug  12,00 5,5 %") == "Mug|12,00| 5,5 %"
expect parts("Mug  12.00 {each("T F G", "20% 5%", "T %", "T 11", "cm 5%", "-20%")}") is none
