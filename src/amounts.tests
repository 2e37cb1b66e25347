import ./helpers { slips_of, text_of }

// Returns the label, the amount through its last digit, and the suffix.
fn parts(line: Str) -> Text? {
  text = slips_of(line)[0].lines[0].cells
  amount = try find(spelling.of(text))
  label = text_of(text[..amount.label_end])
  "{label}|{text_of(text[amount.start..amount.digits_end])}|{text_of(text[amount.digits_end..])}"
}

expect parts("Mug     12.00") == "Mug|12.00|"
expect parts("12.00") == "|12.00|"
expect parts("Mug 12.00 T") == "Mug|12.00| T"
expect parts("Mug  12.00 T1") == "Mug|12.00| T1"
expect parts("Mug  12.00*") == "Mug|12.00|*"
expect parts("Pin   .99") == "Pin|.99|"
expect parts("Mug.......12.00") == "Mug|12.00|"
expect parts("TOTAL:12.00") == "TOTAL:|12.00|"
expect parts("Calendar 2027 12.00") == "Calendar 2027|12.00|"
expect parts("Set of 2 150.00") == "Set of 2|150.00|"
expect parts("Bronze  $1,234.50") == "Bronze|$1,234.50|"
expect parts("Bronze  1.234,50 €") == "Bronze|1.234,50| €"
expect parts("Bronze 1 001 234,50 EUR") == "Bronze|1 001 234,50| EUR"
expect parts("Bronze  CHF 1'234.50") == "Bronze|CHF 1'234.50|"
expect parts("Fan  ¥1,200") == "Fan|¥1,200|"
expect parts("Mug  US$12.00") == "Mug|US$12.00|"
expect parts("Mug  £  12.00") == "Mug|£  12.00|"
expect parts("Mug - 12.00") == "Mug -|12.00|"
expect parts("Tote bag   FREE") == "Tote bag|FREE|"

test "other numbers aren't amounts" {
  line = each(
    "Till  2",
    "07.01.27",
    "14:32",
    "Ruler 30.00 cm",
    "Tax 8.25%",
    "Print 8.50 x 11",
    "Sugar free",
  )
  expect parts(line) is none
}

test "each way of writing a negative amount" {
  amount = each("-2.00", "2.00-", "(2.00)", "-$2.00", "$-2.00", "- 2.00", "2.00 CR", "2.00- T")
  expect find("OFFER  {amount}") is some(Amount { label_end: 5, start: 7, is_negative: true, .. })
}

table Piece | text: Str {
  digit     | "1"
  group     | "234"
  cents     | ".50"
  comma     | ","
  space     | " "
  dots      | "..."
  sign      | "-"
  currency  | "$"
  letter    | "S"
}

test "an amount never starts inside a number, and only filler is left out" (pieces: List<Piece>) {
  line = pieces.map(piece => piece.text).join("") + "5.00"
  amount = find(line.trim()) else return
  text = line.trim().bytes
  expect not (amount.start > 0
    and text[amount.start - 1].is_digit()
    and text[amount.start].is_digit())
  expect text[amount.label_end..amount.start].all(byte => byte is ' ' | '.')
}

expect has_price(each("WAS 15.00", "(.99)", "1,50EUR", "$5 OFF"))
expect not has_price(each("VOL.12", "1,000 PIECES", "8.5 X 11", "2027"))

test "an amount keeps its thousands, its point and its sign" {
  expect parts("Urn   1 234.50") == "Urn|1 234.50|"
  expect parts("Urn   1’234.50") == "Urn|1’234.50|"
  expect parts(".99 €") == "|.99| €"
  expect parts("Friends   (£ 2.00)") == "Friends|(£ 2.00|)"
  expect parts("Friends   - £ 2.00") == "Friends|- £ 2.00|"
}

test "an amount doesn't take the end of the word before it" {
  label = each("Vase  2  75,00", "Print A4", "Shirt 8-10")
  expect parts("{label} 150,00") == "{label}|150,00|"
}
