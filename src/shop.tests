test "comments, blank lines and a byte-order mark are skipped, and kinds may repeat" {
  file = "\u{feff}# Ours\r\n\r\n  \ngoods: Mug\r\n Gift Item : Slip: one\ngoods:MUG\ngoods: Pen"
  expect Shop.parse(file).kinds.map((name, kind) => "{name.join(" ")} is {kind.keyword}")
    == ["mug is goods", "slip one is gift item", "pen is goods"]
}

test "a line needs a known kind and a word" {
  expect Shop.parse(
    "#\n\n" + each("Mug", "goods", "hide: Mug", ": Mug", "gift: Mug") + "\nwrong"
  ) fails WrongLine { number: 3, mistake: :unknown_kind }
  expect Shop.parse(
    "{each(Kind.all).keyword}:{each("", " ", " 1984", " ★ - ", " 2 x", " x2")}"
  ) fails WrongLine { number: 1, mistake: :no_word }
}

test "a name has one kind, however it's written" (first: Kind, second: Kind) {
  again = each("ARTISTS TOTE-BAG", "2 x Artist’s tote bag", "Artist's tote bag x2 #50123")
  file = "{first.keyword}: Artist's tote bag\n{second.keyword}: {again}"
  if first == second {
    expect Shop.parse(file).kinds.size == 1
  } else {
    expect Shop.parse(file) fails WrongLine { number: 2, mistake: :other_kind }
  }
}

test "a size, or an x that isn't a count's, tells names apart" {
  expect Shop.parse("goods: A4 print\nomit: A5 print\ngoods: X-ray\nomit: Ray").kinds.size == 4
}

test "digits on both sides of an x are a word, even if they aren't a size" {
  word = each("30x40", "3x2€", "8.5x11", "8xx10")
  expect Shop.parse("goods: Bag\nomit: Bag {word}").kinds.size == 2
}

test "goods can't be named by only a till's words, though other kinds can" {
  name = each(
    "Total",
    "Cash",
    "Visa debit",
    "Master Card",
    "American Express",
    "Discover",
    "Gift card",
    "2 x GIFT-CARD",
    "Card",
    "Sub-total",
    "Amount due",
    "Sales tax 8%",
    "VAT included",
    "Gift certificate",
    "Store credit",
    "Voucher",
    "Paid by card",
    "Total EUR",
    "Running balance",
  )

  expect Shop.parse("goods: {name}") fails WrongLine { number: 1, mistake: :tills_words }
  expect Shop.parse("{each("payment", "total", "omit")}: {name}").kinds.size == 1
}

test "any other name for goods is trusted" {
  name = each(
    "Visa poster",
    "Discover Egypt",
    "Gift card holder",
    "Death and Taxes",
    "A5 card",
    "Gift",
    "Service charge",
    "茶碗 card",
  )

  expect Shop.parse("goods: {name}").kinds.size == 1
}

test "any text is read, or refused at one of its lines" (file: Text) {
  _ = Shop.parse(file) catch wrong { expect 1 <= wrong.number <= file.lines().size }
}
