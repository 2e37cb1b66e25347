import ./helpers { cells_of, text_of }

test "a price is taken out of a description, with the words that go with it" {
  text = cells_of(
    each(
      "Blue mug 4.50",
      "Blue mug (was 9.00)",
      "Blue mug was 9 now 5",
      "Blue mug - only £4",
      "$4 Blue mug",
      "Blue 4,50 € mug",
      "Blue mug EUR 4",
      "Blue mug 4EUR",
      "Blue mug 4 dollars",
      "Blue mug 50p",
      "Blue mug @4",
      "Blue mug 4.50 each",
      "Blue mug 3 for 5",
      "Blue mug 10% off",
      "Blue mug ４.５０",
    )
  )
  expect may_be_in(text) and text_of(removed_from(text)) == "Blue mug"
}

test "other numbers stay" {
  text = cells_of(
    each("Puzzle, 1,000 pieces", "Works Vol.12", "100% silk", "Maps for 2027", "Print 8.5 x 11")
  )
  expect not may_be_in(text) and removed_from(text) == text
}

// The answers of may_be_in, may_be_in_policy, has_price_mark and has_definite_amount.
fn finders(line: Str) -> (Bool, Bool, Bool, Bool) {
  text = cells_of(line)
  spelled = spelling.of(text)
  (
    may_be_in(text),
    may_be_in_policy(text),
    amounts.has_price_mark(spelled),
    amounts.has_definite_amount(spelled),
  )
}

test finders {
  "4.50"       => (true, true, true, true)
  "£4"         => (true, true, true, true)
  "EUR 4"      => (true, true, false, true)
  "50p"        => (true, true, false, false)
  "was 9"      => (true, true, false, false)
  "$ only"     => (true, true, true, false)
  "50% off"    => (true, false, false, false)
  "31.01.2027" => (true, false, true, false)
  "1,000"      => (false, false, false, false)
}
