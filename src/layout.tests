import ./helpers { drawn, lines_of }

fn refitted(receipt: Str, width: PaperWidth) -> Text {
  lines = reflowed(lines_of(receipt), width)
  drawn(lines.flat_map(line => lay_out(line, page_for(lines, width)))).join("\n")
}

test "descriptions wrap, and the amounts' digits line up" {
  expect refitted(
    """
                    MUSEUM SHOP
      Cashier: Ann                      Till 2
      ================= SALE =================
      Rosetta Stone bookends, resin   145.00 T
      Friends of the Museum discount   14.50-
      Pin............................... .99

                             TOTAL    131.49
      Please keep this receipt as your proof.
      """,
    24,
  ) == """
          MUSEUM SHOP
    Cashier: Ann      Till 2
    ========= SALE =========
    Rosetta Stone   145.00 T
      bookends,
      resin
      Friends of the 14.50-
        Museum
        discount
    Pin                .99

    TOTAL           131.49
    Please keep this receipt
    as your proof.
    """
}

test "a long word takes the whole width before it's split" {
  expect refitted("Tyrannosaurus model   12.00", 16) == "Tyrannosaurus\n  model    12.00"
  expect refitted("Tyrannosaurus   12.00", 16) == "Tyrannosaurus\n           12.00"
}

test "an amount as wide as the paper stays whole, and a wider one loses nothing" {
  expect refitted("Urn  1,234.50\nPin  1.00 T", 8) == "Urn\n1,234.50\nPin\n  1.00 T"
  expect refitted("Urn  12,345.50", 8) == "Urn\n  12,345\n  .50"
}

test "a double-width total stays wide only while it fits" {
  [line] = lines_of("\u{1b}! TOTAL    45.00") else panic("not one line")
  for (width, stretch) in [(21, 2), (20, 1)] {
    [row] = lay_out(line, page_for([line], width)) else panic("not one row")
    expect row.width() == width and (row.text + row.amount).all(cell => cell.stretch == stretch)
  }
}

expect refitted("- - - - - - - - - -", 8) == "- - - -"
expect refitted("Mug         5.00\n            ----", 10) == "Mug   5.00\n      ----"
expect refitted("*      SHOP      *\nMug           5.00", 14) == "  *  SHOP  *\nMug       5.00"

test "a sentence is wrapped as a whole, but separate lines stay apart" {
  expect refitted("Returns within 30 days with\nthis receipt.", 24)
    == "Returns within 30 days\nwith this receipt."
  expect refitted("Returns within thirty days\nThank you", 24)
    == "Returns within thirty\ndays\nThank you"
  expect refitted("Visit us at\nmuseum.example", 32) == "Visit us at\nmuseum.example"
}

test "a double-width rate doesn't push a long amount out of line" {
  expect refitted("\u{1b}! Mug  0.01 5%\n\u{1b}!\u{0}CASH  100000.02 5%", 14)
    == "Mug    0.01 5%\nCASH\n  100000.02 5%"
}

table Label | text: Str {
  short     | "Net"
  tendered  | "Amount tendered"
  long_word | "Tyrannosaurus"
  rate      | "Standard rate 17.50%"
  dated     | "Entry on 07.01.2027"
  volume    | "Works Vol.12"
  pieces    | "Puzzle, 1,000 pieces"
}

table Figure | text: Str {
  plain      | "100.00"
  cents      | ".99"
  grouped    | "1.234,50"
  negative   | "(2.00)"
  flagged    | "24.00T"
  led_up_to  | "x....3.00"
  per_unit   | "12.00/kg"
  pounds     | "£5"
  euros      | "5 €"
  coded      | "EUR 20"
  free       | "FREE"
}

type NarrowWidth = Int where 8 <= it <= 48

fn unspaced(text: Str) -> Text { text.words().list().join("") }

test "a line's amounts are read in the register's order, at any width" (
  first: (Label, Figure),
  others: List<(Label?, Figure)>,
  last: Label?,
  width: NarrowWidth,
) {
  var line = "{first.0.text}  {first.1.text}"
  for (label, figure) in others.first_items(2) {
    line.add("  {label?.text else ""}  {figure.text}")
  }

  line.add("  {last?.text else ""}  {each("6.00", "-6.00 T", "12,345.50")}")
  expect unspaced(refitted(line, width)) == unspaced(line)
}

test "a line's only amount is on its first row that has room" (
  first: Label,
  others: List<Label>,
  width: NarrowWidth,
) {
  name = ([first] + others.first_items(2)).map(label => label.text).join(" ")
  for row in refitted("{name}  6.00", width).lines() {
    if row.ends_with(" 6.00") { break }
    expect row.size + " 6.00".size > width
  }
}

test "an earlier amount counts even if only a gap parts its currency from the last" {
  line = "Exhibition catalogue, hardback  30 €     35 €"
  expect unspaced(refitted(line, 32)) == unspaced(line)
}
