import ./helpers { lines_of, text_of }

fn kinds(receipt: Str) -> Text { lines_of(receipt).map(line => "{line.kind.name}").join(" ") }

test "each kind of line" {
  expect kinds("""
             MUSEUM SHOP
    Open until 17.30
    -------------------------------

    Total Eclipse Poster      12.00
      Signed, height 42.50
    Member                    -1.20
    Gift card                 25.00
      10% off                  2.50
    SUBTOTAL                  33.30
    Tax NYC                    2.66
    TOTAL                     35.96
    Chase Sapphire            35.96
    """)
    == "heading text rule blank item text discount item discount total total total total"
}

test "items may follow a subtotal, but not the final total" {
  lines = lines_of("Shop\nMug  5.00\nSUBTOTAL  5.00\nPen  1.00\nTOTAL  6.00\nPin  6.00")
  expect lines.map(line => "{line.section.name} {line.kind.name}")
    == ["header text", "sale item", "sale total", "sale item", "footer total", "footer total"]
}

test "a discount is indented under its item, but not after a subtotal" {
  lines = lines_of("Mug  5.00\nOffer  -1.00\nSUBTOTAL  4.00\nOffer  -1.00")
  expect lines.map(line => line.is_indented) == [false, true, false, false]
}

test "an amount on its own line joins the label above it" {
  [line] = lines_of("Rosetta Stone bookends\n                 45.00 T") else panic("not joined")
  expect (text_of(line.text), text_of(line.amount)) == ("Rosetta Stone bookends", "45.00 T")
}

test "a description may run right up to its amount" {
  lines = lines_of("Pen             1.00\nRosetta Stone 145.00\nRosetta Stone b45.00")
  expect lines.map(line => text_of(line.amount)) == ["1.00", "145.00", "45.00"]
}

expect kinds("Mug 5.00\nTOTAL 5.00") == "item total"
expect kinds("\u{1b}a1Shop\n\u{1b}a0Mug  5.00") == "heading item"
expect kinds("Mug  5.00\nTOTAL A PAYER  5.00\nESPECES  5.00") == "item total total"

test "a quantity's unit price isn't its amount" {
  lines = lines_of("Pen        9.00\n2 @   4.50\nPin\n3 × 1.00   3.00")
  expect lines.map(line => (line.kind, text_of(line.amount)))
    == [(:item, "9.00"), (:quantity, ""), (:item, ""), (:quantity, "3.00")]
}

test "the first description is told from the header" {
  expect kinds("Shop\nMug\n  Blue\n  2 @ 4.50  9.00") == "text item text quantity"
  expect kinds("Shop\nMug with\n  a lid  9.00") == "text item item"
  expect kinds("Shop\n\nMug with\na lid  9.00") == "text blank item item"
  expect kinds("Shop\nTill 2\nMug  9.00") == "text text item"
}

test "a table has titles, and its counts aren't indents" {
  lines = lines_of("Shop\n\nQty Item   Price\n  2 Mug     9.00\n 12 Pen     6.00")
  expect lines[2..].map(line => (line.kind, line.is_indented))
    == [(:titles, false), (:item, false), (:item, false)]
}
