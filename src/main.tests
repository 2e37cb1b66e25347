// These tests run the real main on a simulated machine.
import server/scenarios { CommandResult, run_command, start_command }
import ./helpers { bold_off, bold_on, cut, open_drawer, priced, to_left_edge }

fn with_tool(scene: fn()) {
  scenarios.run(main, autostart: false, files: [("in", "Thank you\n")], scene)
}

// Checks all that a command prints, and its exit code. The shop file is at shop.txt.
fn expect_run(command: Str, input: Str, stdout: Str, shop_file: Str = "", warning: Str? = none) {
  expected = match warning {
    some(message) => CommandResult { exit_code: 1, stdout, stderr: "refit: {message}\n" }
    none => CommandResult { stdout }
  }

  with_tool(() => {
    scenarios.write_file("shop.txt", shop_file)
    expect run_command(command, input) == expected
  })
}

// The usual case of that: one sale with no cut, and its gift copy.
fn expect_gift_copy(sale: Str, refitted: Str, copied: Str, warning: Str? = none) {
  stdout = torn_apart([for_buyer(refitted), gift_copy(copied)])
  expect_run("--gift", from_register(sale), stdout, warning: warning)
}

// A sale under the shop's header, as its 42-column register prints it.
fn from_register(sale: Str, number: Int = 1042) -> Text {
  """
                 CITY MUSEUM SHOP
    07/01/2027 14:32              Receipt {number}
    ------------------------------------------
    {sale}

    """
}

// The same on the new paper, at the default width.
fn for_buyer(refitted: Str, number: Int = 1042) -> Text {
  """
            CITY MUSEUM SHOP
    07/01/2027 14:32    Receipt {number}
    --------------------------------
    {refitted}

    """
}

// Its gift copy, with these lines under the heading.
fn gift_copy(copied: Str, number: Int = 1042, is_bold: Bool = false) -> Text {
  title = if is_bold { "{bold_on}GIFT RECEIPT{bold_off}" } else { "GIFT RECEIPT" }
  """
            CITY MUSEUM SHOP

              {title}
               07/01/2027
              Receipt {number}

    {copied}

    """
}

fn cut_apart(papers: [Text]) -> Text { papers.map(paper => "{paper}\u{1d}V\u{0}").join("") }

fn torn_apart(papers: [Text]) -> Text {
  papers.map(paper => "{paper}- - - - - - - - - - - - - - - -\n").join("")
}

test "a file or standard input is refitted" with scenarios {
  with_tool(() => {
    expect run_command("-w 8 in") == CommandResult { stdout: "Thank\nyou\n" }
    expect run_command("-w 8 -", input: "Thank you") == CommandResult { stdout: "Thank\nyou\n" }
    expect run_command("") == CommandResult {}
  })
}

test "commands reach the printer, unless the output is plain" with scenarios {
  input = "\u{1b}@{bold_on}Thank you{bold_off}\n{cut}{open_drawer}"
  with_tool(() => {
    expect run_command("-w 8", input).stdout
      == "\u{1b}@{bold_on}Thank{bold_off}\n{bold_on}you{bold_off}\n{cut}{open_drawer}"
    expect run_command("-w 8 --plain", input).stdout == "Thank\nyou\n- - - -\n"
  })
}

test "an unknown command is reported, and printing goes on" with scenarios {
  with_tool(() => {
    expect run_command("", input: "a\n{cut}\u{1b}~b\n{cut}c\n") == CommandResult {
      exit_code: 1,
      stdout: "a\n{cut}b\n{cut}c\n",
      stderr: "refit: receipt 2: an unknown or unfinished printer command was left out\n",
    }
  })
}

test "plain output lines a double-width amount up with the rest" with scenarios {
  with_tool(() => {
    expect run_command("-w 24 --plain", input: "Mug   5.00\n\u{1b}! TOTAL 5.00").stdout
      == "Mug                 5.00\nTOTAL               5.00\n"
  })
}

test "an amount that the paper can't hold is reported" with scenarios {
  with_tool(() => {
    expect run_command("-w 8", input: "Urn  12,345.50") == CommandResult {
      exit_code: 1,
      stdout: "Urn\n  12,345\n  .50\n",
      stderr: "refit: receipt 1: an amount is wider than the paper, and was split\n",
    }
  })
}

test "a wrong width, a missing file and lost output each have their exit code" with scenarios {
  with_tool(() => {
    expect run_command("-w 7 in").exit_code == 2
    expect run_command("-w 1001 in").exit_code == 2
    expect run_command("--ends-with= in").exit_code == 2
    expect run_command("x")
      == CommandResult { exit_code: 2, stderr: "refit: \"x\": no such file or folder\n" }

    process = start_command("in")
    process.close_output()
    expect process.wait_for_exit(1m) == 3
  })
}

test "a gift copy follows its receipt, and is cut off in the same way" with scenarios {
  barcode = "\u{1d}kE\u{4}5.00"
  receipt = "Mug     5.00\n{bold_on}TOTAL{bold_off}   5.00\n{barcode}\n\n{open_drawer}{cut}"
  gift = "{bold_on}GIFT RECEIPT{bold_off}\n\nMug\n\n\n{cut}"
  with_tool(() => {
    expect run_command("-w 12 --gift", input: receipt.repeat(2))
      == CommandResult { stdout: (receipt + gift).repeat(2) }
  })
}

test "without a cutter, a gift copy has lines to tear along" with scenarios {
  with_tool(() => {
    expect run_command("-w 12 --gift", input: "Mug  5.00\nTOTAL  5.00").stdout
      == "Mug     5.00\nTOTAL   5.00\n- - - - - -\nGIFT RECEIPT\n\nMug\n- - - - - -\n"
  })
}

test "a missing gift copy is reported, unless nothing was bought" with scenarios {
  with_tool(() => {
    expect run_command("-w 12 --gift", input: "VISA  5.00\n{cut}Mug  5.00\n") == CommandResult {
      exit_code: 1,
      stdout: "VISA    5.00\n{cut}Mug     5.00\n",
      stderr: "refit: receipt 2: no total was recognized, so there is no gift copy\n",
    }
  })
}

test "receipts with no cut between them each get a gift copy" with scenarios {
  sale = "Mug     5.00\nTOTAL   5.00\nThank you\n"
  gift = "- - - - - -\nGIFT RECEIPT\n\nMug\n- - - - - -\n"
  with_tool(() => {
    expect run_command("-w 12 --gift --plain", sale.repeat(2)).stdout == (sale + gift).repeat(2)
    expect run_command(
      "-w 12 --gift --plain --ends-with Thank",
      "No. 1\n{sale}No. 2\n{sale}",
    ).stdout
      == "No. 1\n{sale}- - - - - -\nNo. 1\n\nGIFT RECEIPT\n\nMug\n- - - - - -\n"
        + "No. 2\n{sale}- - - - - -\nNo. 2\n\nGIFT RECEIPT\n\nMug\n- - - - - -\n"
  })
}

test "payments before the total stay off the gift copy" with scenarios {
  sale = """
    Mug                                  12.00
    Scarf                                30.00
    Gift card 6035 7101                  10.00
      Remaining balance                  15.00
    Apple Pay                             5.00
    BALANCE DUE                          27.00
    """
  refitted = """
    Mug                        12.00
    Scarf                      30.00
    Gift card 6035 7101        10.00
      Remaining balance        15.00
    Apple Pay                   5.00
    BALANCE DUE                27.00
    """
  expect_gift_copy(sale, refitted, "Mug\nScarf")
}

test "a voucher after a subtotal stays off the gift copy" with scenarios {
  sale = """
    Mug                                  12.00
    Scarf                                30.00
    SUBTOTAL                             42.00
    Gift voucher                         10.00
    BALANCE DUE                          32.00
    CASH                                 32.00
    """
  refitted = """
    Mug                        12.00
    Scarf                      30.00
    SUBTOTAL                   42.00
    Gift voucher               10.00
    BALANCE DUE                32.00
    CASH                       32.00
    """
  expect_gift_copy(sale, refitted, "Mug\nScarf")
}

test "a gift card that was sold stays off too, with its quantity" with scenarios {
  sale = """
    Mug                                  12.00
    GIFT CARD                            50.00
      2 @ 25.00
    Greeting card                         3.00
    TOTAL                                65.00
    """
  refitted = """
    Mug                        12.00
    GIFT CARD                  50.00
      2 @ 25.00
    Greeting card               3.00
    TOTAL                      65.00
    """
  expect_gift_copy(sale, refitted, "Mug\nGreeting card")
}

test "voiding one of several lowers the count" with scenarios {
  sale = """
    Postcard                              4.50
      3 @ 1.50
    Pencil                                1.50
    VOID Postcard                        -1.50
    TOTAL                                 4.50
    """
  refitted = """
    Postcard                    4.50
      3 @ 1.50
    Pencil                      1.50
      VOID Postcard            -1.50
    TOTAL                       4.50
    """
  expect_gift_copy(sale, refitted, "Postcard\n  Qty 2\nPencil")
}

test "a second void takes off what remains" with scenarios {
  sale = """
    Postcard                              4.50
      3 @ 1.50
    Mug                                  12.00
    VOID Postcard                        -1.50
    VOID Postcard                        -3.00
    TOTAL                                12.00
    """
  refitted = """
    Postcard                    4.50
      3 @ 1.50
    Mug                        12.00
      VOID Postcard            -1.50
      VOID Postcard            -3.00
    TOTAL                      12.00
    """
  expect_gift_copy(sale, refitted, "Mug")
}

test "a void goes by the longest name that fits" with scenarios {
  sale = """
    Postcard set                          9.00
      2 @ 4.50
    Postcard                              4.50
      3 @ 1.50
    VOID Postcard set                    -4.50
    TOTAL                                 9.00
    """
  refitted = """
    Postcard set                9.00
      2 @ 4.50
    Postcard                    4.50
      3 @ 1.50
      VOID Postcard set        -4.50
    TOTAL                       9.00
    """
  expect_gift_copy(sale, refitted, "Postcard set\n  Qty 1\nPostcard\n  Qty 3")
}

test "a void that fits nothing is reported, and not applied" with scenarios {
  sale = """
    Mug                                  12.00
    Pencil                                1.50
    VOID Mug                             -1.50
    TOTAL                                12.00
    """
  refitted = """
    Mug                        12.00
    Pencil                      1.50
      VOID Mug                 -1.50
    TOTAL                      12.00
    """
  expect_gift_copy(
    sale,
    refitted,
    "Mug\nPencil",
    warning: "receipt 1: a void fits no item, so the gift copy doesn't apply it",
  )
}

test "voiding a discount leaves an item of the same price" with scenarios {
  sale = """
    Pen                                   3.00
    Scarf                                30.00
    Member discount                      -3.00
    VOID Member discount                  3.00
    TOTAL                                33.00
    """
  refitted = """
    Pen                         3.00
    Scarf                      30.00
      Member discount          -3.00
      VOID Member discount      3.00
    TOTAL                      33.00
    """
  expect_gift_copy(sale, refitted, "Pen\nScarf")
}

test "a void on two lines lowers the count" with scenarios {
  sale = """
    Mug                                  12.00
    Postcard
      3 @ 1.50                            4.50
    VOID Postcard
      1 @ 1.50                           -1.50
    TOTAL                                15.00
    """
  refitted = """
    Mug                        12.00
    Postcard
      3 @ 1.50                  4.50
      VOID Postcard
      1 @ 1.50                 -1.50
    TOTAL                      15.00
    """
  expect_gift_copy(sale, refitted, "Mug\nPostcard\n  Qty 2")
}

test "an item that's voided under a banner is left off" with scenarios {
  sale = """
    Mug                                  12.00
    Scarf                                30.00
                   *** VOID ***
    Scarf                               -30.00
    TOTAL                                12.00
    """
  refitted = """
    Mug                        12.00
    Scarf                      30.00
              *** VOID ***
      Scarf                   -30.00
    TOTAL                      12.00
    """
  expect_gift_copy(sale, refitted, "Mug")
}

test "an odd byte in a journal only touches its own receipt" with scenarios {
  sale = "Shop\nCafé  5,00 €\nTOTAL  5,00 €\n"
  with_tool(() => {
    expect run_command("--gift", "\u{feff}{sale}{sale}").stdout.count("GIFT RECEIPT") == 2
    expect run_command("", "{sale}{sale}\u{1b}~{sale}").stderr.starts_with("refit: receipt 3:")
  })
}

test "a cardholder's details stay off the gift copy" with scenarios {
  sale = """
    Mug                                  12.00
    VISA ****4242                         5.00
    J SMITH
    Exp 12/29
    Pen                                   3.00
    CASH                                  2.00
    Silk scarf
      1 @ 30.00                          30.00
    BALANCE DUE                          38.00
    """
  refitted = """
    Mug                        12.00
    VISA ****4242               5.00
    J SMITH
    Exp 12/29
    Pen                         3.00
    CASH                        2.00
    Silk scarf
      1 @ 30.00                30.00
    BALANCE DUE                38.00
    """
  expect_gift_copy(sale, refitted, "Mug\nPen\nSilk scarf\n  Qty 1")
}

test "goods with a discount's or a void's word are goods" with scenarios {
  sale = """
    Mug                                  12.00
    Promo mug                             8.00
    Enter the Void DVD                   12.00
    Member discount                       1.20
    Pen                                   3.00
    Pen VOID                              3.00
    TOTAL                                30.80
    """
  refitted = """
    Mug                        12.00
    Promo mug                   8.00
    Enter the Void DVD         12.00
      Member discount           1.20
    Pen                         3.00
      Pen VOID                  3.00
    TOTAL                      30.80
    """
  expect_gift_copy(sale, refitted, "Mug\nPromo mug\nEnter the Void DVD")
}

test "an amount may have a rate or a second flag" with scenarios {
  sale = """
    Mug                              12.00 20%
    Exhibition catalogue hardback    35.00 0%
      Member discount                -3.50 0%
    Pen                               3.00 T F
    TOTAL                            46.50
    """
  refitted = """
    Mug                    12.00 20%
    Exhibition catalogue   35.00 0%
      hardback
      Member discount      -3.50 0%
    Pen                     3.00 T F
    TOTAL                  46.50
    """
  expect_gift_copy(sale, refitted, "Mug\nExhibition catalogue hardback\nPen")
}

test "a void may be for an item's discounted price" with scenarios {
  sale = """
    Mug                                  12.00
    Scarf                                30.00
      Member discount                    -3.00
    Pen                                   3.00
    Tote bag                             27.00
    VOIDED Mug                          -12.00
    VOID Scarf                          -27.00
    TOTAL                                30.00
    """
  refitted = """
    Mug                        12.00
    Scarf                      30.00
      Member discount          -3.00
    Pen                         3.00
    Tote bag                   27.00
      VOIDED Mug              -12.00
      VOID Scarf              -27.00
    TOTAL                      30.00
    """
  expect_gift_copy(sale, refitted, "Pen\nTote bag")
}

test "a wrapped void that can't be read is reported" with scenarios {
  sale = """
    Mug                                  12.00
    Rosetta Stone bookends               45.00
    VOID Rosetta
      bookends                          -45.00
    TOTAL                                12.00
    """
  refitted = """
    Mug                        12.00
    Rosetta Stone bookends     45.00
      VOID Rosetta
      bookends                -45.00
    TOTAL                      12.00
    """
  expect_gift_copy(
    sale,
    refitted,
    "Mug\nRosetta Stone bookends",
    warning: "receipt 1: a void fits no item, so the gift copy doesn't apply it",
  )
}

test "a quantity may have its price first, or be in brackets" with scenarios {
  sale = """
    Postcard                              9.00
      4.50 x 2
    Pen                                   9.00
      (3 @ 3.00)
    Print                                12.00
      8.50 x 11
    VOID Postcard                        -4.50
    TOTAL                                25.50
    """
  refitted = """
    Postcard                    9.00
      4.50 x 2
    Pen                         9.00
      (3 @ 3.00)
    Print                      12.00
      8.50 x 11
      VOID Postcard            -4.50
    TOTAL                      25.50
    """
  expect_gift_copy(sale, refitted, "Postcard\n  Qty 1\nPen\n  Qty 3\nPrint")
}

test "a running balance and a sum of savings aren't gifts" with scenarios {
  sale = """
    Mug                                  12.00
    Running balance                      12.00
    Pen                                   3.00
    You saved today                       2.00
    Scarf                                30.00
    TOTAL                                45.00
    """
  refitted = """
    Mug                        12.00
    Running balance            12.00
    Pen                         3.00
    You saved today             2.00
    Scarf                      30.00
    TOTAL                      45.00
    """
  expect_gift_copy(sale, refitted, "Mug\nPen\nScarf")
}

test "a move to the left edge isn't an indent" with scenarios {
  sale = """
    Mug                                  12.00
    {to_left_edge}Pen                                   3.00
    {to_left_edge}Silk scarf
      1 @ 30.00                          30.00
    TOTAL                                45.00
    """
  refitted = """
    Mug                        12.00
    Pen                         3.00
    Silk scarf
      1 @ 30.00                30.00
    TOTAL                      45.00
    """
  expect_gift_copy(sale, refitted, "Mug\nPen\nSilk scarf\n  Qty 1")
}

fn expect_refusal(shop_file: [u8], message: Str) {
  input = from_register(priced("Mug", 1200) + priced("TOTAL", 1200).trim_end())
  with_tool(() => {
    scenarios.write_file("shop.txt", shop_file)
    for command in ["--gift --shop shop.txt", "--shop shop.txt"] {
      expect run_command(command, input)
        == CommandResult { exit_code: 2, stderr: "refit: {message}\n" }
    }
  })
}

test "a shop file is refused at its first wrong line" with scenarios {
  expect_refusal(
    "# Our words\ngoods: Tote bag\n\nomit: TOTE-BAG\nhide: Donation\n",
    "shop file, line 4: the name already has another kind",
  )
}

test "a shop file can't call a gift card goods" with scenarios {
  expect_refusal(
    "goods: Visa poster\ngoods: Gift card holder\ngoods: Gift card\n",
    "shop file, line 3: goods can't be named by only a till's words for totals, taxes and payments",
  )
}

test "a shop file has to be UTF-8" with scenarios {
  expect_refusal(concat(["goods: Caf", [0xE9]]), "\"shop.txt\": it isn't UTF-8 text")
}

test "a shop file has to exist" with scenarios {
  with_tool(() => {
    expect run_command("--shop x in")
      == CommandResult { exit_code: 2, stderr: "refit: \"x\": no such file or folder\n" }
  })
}

test "the shop's goods are items on both copies" with scenarios {
  shop_file = """
    # Our stock
    goods: Death and Taxes
    goods: greeting card

    goods: Total Eclipse poster
    goods: Gift card holder

    """
  sale = """
    Mug                                  12.00
    Death and Taxes                       9.00
    Member discount                      -0.90
    SUBTOTAL                             20.10
    Greeting card                         9.00
      3 @ 3.00
    TOTAL ECLIPSE POSTER                 12.00
    VOID Greeting card                   -3.00
    Gift card holder                      4.00
    Gift card                             5.00
    BALANCE DUE                          37.10
    """
  refitted = """
    Mug                        12.00
    Death and Taxes             9.00
      Member discount          -0.90
    SUBTOTAL                   20.10
    Greeting card               9.00
      3 @ 3.00
    TOTAL ECLIPSE POSTER       12.00
      VOID Greeting card       -3.00
    Gift card holder            4.00
    Gift card                   5.00
    BALANCE DUE                37.10
    """
  copied = """
    Mug
    Death and Taxes
    Greeting card
      Qty 2
    TOTAL ECLIPSE POSTER
    Gift card holder
    """
  expect_run(
    "--gift --shop shop.txt",
    from_register(sale),
    torn_apart([for_buyer(refitted), gift_copy(copied)]),
    shop_file,
  )
}

test "the shop's payment and total are read as the usual ones" with scenarios {
  shop_file = "payment: Loyalty points\ntotal: T O T A L\n"
  first_sale = """
    Mug                                  12.00
    Loyalty points 8812                   5.00
    J SMITH
    Pen                                   3.00
    T O T A L                            10.00
    CASH                                 10.00
    """
  second_sale = """
    Scarf                                30.00
    T O T A L                            30.00
    LOYALTY POINTS                       30.00
    """
  first_refitted = """
    Mug                        12.00
    Loyalty points 8812         5.00
    J SMITH
    Pen                         3.00
    T O T A L                  10.00
    CASH                       10.00
    """
  second_refitted = """
    Scarf                      30.00
    T O T A L                  30.00
    LOYALTY POINTS             30.00
    """
  expect_run(
    "--gift --shop shop.txt",
    from_register(first_sale) + from_register(second_sale, number: 1043),
    torn_apart([
      for_buyer(first_refitted),
      gift_copy("Mug\nPen"),
      for_buyer(second_refitted, number: 1043),
      gift_copy("Scarf", number: 1043),
    ]),
    shop_file,
  )
}

test "omitted goods are on no gift copy" with scenarios {
  shop_file = "omit: Donation\nomit: Carrier bag\n"
  first_sale = """
    Pen                                   3.00
    Donation                              3.00
    VOID                                 -3.00
    Carrier bag
      2 @ 0.10                            0.20
    Carrier bag charm                     6.00
    DONATION                              5.00
      Roof appeal
    TOTAL                                14.20
    """
  second_sale = """
    Donation                              5.00
    2 x Carrier bag                       0.20
    TOTAL                                 5.20
    """
  first_refitted = """
    Pen                         3.00
    Donation                    3.00
      VOID                     -3.00
    Carrier bag
      2 @ 0.10                  0.20
    Carrier bag charm           6.00
    DONATION                    5.00
      Roof appeal
    TOTAL                      14.20
    """
  second_refitted = """
    Donation                    5.00
    2 x Carrier bag             0.20
    TOTAL                       5.20
    """
  expect_run(
    "--gift --shop shop.txt",
    cut_apart([from_register(first_sale), from_register(second_sale, number: 1043)]),
    cut_apart([
      for_buyer(first_refitted),
      gift_copy("Pen\nCarrier bag charm"),
      for_buyer(second_refitted, number: 1043),
    ]),
    shop_file,
  )
}

test "with a key for it, only a sale that asks is copied" with scenarios {
  shop_file = "gift sale: Gift slip all\n"
  first_sale = """
    Mug                                  12.00
    VOID Scarf                           -2.00
    TOTAL                                10.00
    """
  second_sale = """
    Gift slip all                         0.00
    Scarf                                30.00
    Gift slip all                         0.00
    Pen                                   3.00
    TOTAL                                33.00
    """
  third_sale = """
    Pen                                   3.00
    Gift slip all                         0.00
    VOID Gift slip all                    0.00
    TOTAL                                 3.00
    """
  first_refitted = """
    Mug                        12.00
      VOID Scarf               -2.00
    TOTAL                      10.00
    """
  second_refitted = """
    Gift slip all               0.00
    Scarf                      30.00
    Gift slip all               0.00
    Pen                         3.00
    TOTAL                      33.00
    """
  third_refitted = """
    Pen                         3.00
    Gift slip all               0.00
      VOID Gift slip all        0.00
    TOTAL                       3.00
    """
  expect_run(
    "--gift --shop shop.txt",
    cut_apart([
      from_register(first_sale),
      from_register(second_sale, number: 1043),
      from_register(third_sale, number: 1044),
    ]),
    cut_apart([
      for_buyer(first_refitted),
      for_buyer(second_refitted, number: 1043),
      gift_copy("Scarf\nPen", number: 1043),
      for_buyer(third_refitted, number: 1044),
    ]),
    shop_file,
  )
}

test "each item that asks has its own copy, and the sale's comes last" with scenarios {
  shop_file = "gift item: Gift slip\ngift sale: Gift slip all\nomit: Wrapping\n"
  sale = """
    Mug                                  12.00
    Gift slip all                         0.00
    Scarf                                30.00
      Blue silk
      Member discount                    -3.00
    Wrapping                              2.00
    Gift slip                             0.00
    Postcard                              4.50
      3 @ 1.50
    Gift slip                             0.00
    Gift slip                             0.00
    VOID Postcard                        -1.50
    TOTAL                                44.00
    VISA ****4242                        44.00
    """
  refitted = """
    Mug                        12.00
    Gift slip all               0.00
    Scarf                      30.00
      Blue silk
      Member discount          -3.00
    Wrapping                    2.00
    Gift slip                   0.00
    Postcard                    4.50
      3 @ 1.50
    Gift slip                   0.00
    Gift slip                   0.00
      VOID Postcard            -1.50
    TOTAL                      44.00
    VISA ****4242              44.00
    """
  expect_run(
    "--gift --shop shop.txt",
    from_register(sale),
    torn_apart([
      for_buyer(refitted),
      gift_copy("Scarf\n  Blue silk"),
      gift_copy("Postcard\n  Qty 2"),
      gift_copy("Mug\nScarf\n  Blue silk\nPostcard\n  Qty 2"),
    ]),
    shop_file,
  )
}

test "a key passes to no other item, and one with none above it is reported" with scenarios {
  shop_file = "gift item: Gift slip\ngift sale: Gift slip all\nomit: Wrapping\n"
  first_sale = """
    Mug                                  12.00
    Scarf                                30.00
    Gift slip                             0.00
    VOID Scarf                          -30.00
    Pen                                   3.00
    Gift slip                             0.00
    Tote bag                              8.00
    Gift slip                             0.00
    Pencil                                1.00
    Gift slip                             0.00
    VOID Gift slip                        0.00
    TOTAL                                24.00
    """
  second_sale = """
    Gift slip                             0.00
    Mug                                  12.00
    TOTAL                                12.00
    """
  first_refitted = """
    Mug                        12.00
    Scarf                      30.00
    Gift slip                   0.00
      VOID Scarf              -30.00
    Pen                         3.00
    Gift slip                   0.00
    Tote bag                    8.00
    Gift slip                   0.00
    Pencil                      1.00
    Gift slip                   0.00
      VOID Gift slip            0.00
    TOTAL                      24.00
    """
  second_refitted = """
    Gift slip                   0.00
    Mug                        12.00
    TOTAL                      12.00
    """
  expect_run(
    "--gift --shop shop.txt",
    cut_apart([from_register(first_sale), from_register(second_sale, number: 1043)]),
    cut_apart([
      for_buyer(first_refitted),
      gift_copy("Pen"),
      gift_copy("Tote bag"),
      for_buyer(second_refitted, number: 1043),
    ]),
    shop_file,
    warning: "receipt 2: a gift item key has no item above it",
  )
}

test "each copy ends with its receipt's blank lines and cut" with scenarios {
  sale = "Mug     5.00\nSlip    0.00\nPen     1.00\nSlip    0.00\nTOTAL   6.00\n\n{cut}"
  printed = "{sale}GIFT RECEIPT\n\nMug\n\n{cut}GIFT RECEIPT\n\nPen\n\n{cut}"
  with_tool(() => {
    scenarios.write_file("shop.txt", "gift item: Slip")
    expect run_command("-w 12 --gift --shop shop.txt", sale) == CommandResult { stdout: printed }
    expect run_command("-w 12 --gift --shop shop.txt --plain", sale)
      == CommandResult { stdout: printed.replace(cut, "- - - - - -\n") }
  })
}

test "a gift copy ends with its receipt's policy" with scenarios {
  sale = """
    Mug                                  12.00
    Postcard                              4.50
      3 @ 1.50
    TOTAL                                16.50
    CASH                                 20.00
    CHANGE                                3.50

    Exchanges within 30 days with receipt.
    Thank you for your visit
    """
  refitted = """
    Mug                        12.00
    Postcard                    4.50
      3 @ 1.50
    TOTAL                      16.50
    CASH                       20.00
    CHANGE                      3.50

    Exchanges within 30 days with
    receipt.
    Thank you for your visit
    """
  copied = """
    Mug
    Postcard
      Qty 3

    Exchanges within 30 days with
    receipt.
    """
  expect_gift_copy(sale, refitted, copied)
}

test "a policy's passages are whole and in order, with nothing between them" with scenarios {
  sale = """
    Mug                                  12.00
    TOTAL                                12.00
    CASH                                 12.00

    Unopened goods may be brought back for an
    exchange within 30 days.
    Open daily from ten

    NO REFUNDS ON EARRINGS
    """
  refitted = """
    Mug                        12.00
    TOTAL                      12.00
    CASH                       12.00

    Unopened goods may be brought
    back for an exchange within 30
    days.
    Open daily from ten

    NO REFUNDS ON EARRINGS
    """
  copied = """
    Mug

    Unopened goods may be brought
    back for an exchange within 30
    days.
    NO REFUNDS ON EARRINGS
    """
  expect_gift_copy(sale, refitted, copied)
}

test "a policy stays centered and bold, above the blank lines and the cut" with scenarios {
  sale = """
    Mug                                  12.00
    TOTAL                                12.00
    CASH                                 12.00

    {bold_on}          Returns within 28 days{bold_off}
                    Thank you


    """
  refitted = """
    Mug                        12.00
    TOTAL                      12.00
    CASH                       12.00

         {bold_on}Returns within 28 days{bold_off}
               Thank you


    """
  expect_run(
    "--gift",
    cut_apart([from_register(sale)]),
    cut_apart([
      for_buyer(refitted),
      gift_copy("Mug\n\n     {bold_on}Returns within 28 days{bold_off}\n\n", is_bold: true),
    ]),
  )
}

test "each copy that was asked for has the policy" with scenarios {
  shop_file = "gift item: Gift slip\ngift sale: Gift slip all\n"
  first_sale = """
    Mug                                  12.00
    Gift slip                             0.00
    Pen                                   3.00
    Gift slip all                         0.00
    TOTAL                                15.00
    CASH                                 15.00

    Exchanges within 30 days.
    """
  second_sale = """
    Mug                                  12.00
    TOTAL                                12.00
    CASH                                 12.00

    Exchanges within 30 days.
    """
  first_refitted = """
    Mug                        12.00
    Gift slip                   0.00
    Pen                         3.00
    Gift slip all               0.00
    TOTAL                      15.00
    CASH                       15.00

    Exchanges within 30 days.
    """
  second_refitted = """
    Mug                        12.00
    TOTAL                      12.00
    CASH                       12.00

    Exchanges within 30 days.
    """
  expect_run(
    "--gift --shop shop.txt",
    cut_apart([from_register(first_sale), from_register(second_sale, number: 1043)]),
    cut_apart([
      for_buyer(first_refitted),
      gift_copy("Mug\n\nExchanges within 30 days."),
      gift_copy("Mug\nPen\n\nExchanges within 30 days."),
      for_buyer(second_refitted, number: 1043),
    ]),
    shop_file,
  )
}

test "a receipt with no policy takes none from the one before, or from its items" with scenarios {
  first_sale = """
    Mug                                  12.00
    TOTAL                                12.00
    CASH                                 12.00

    Exchanges until 31 January.
    """
  second_sale = """
    Point of No Return DVD                9.00
    TOTAL                                 9.00
    CASH                                  9.00

    Returning soon? Join us!
    """
  first_refitted = """
    Mug                        12.00
    TOTAL                      12.00
    CASH                       12.00

    Exchanges until 31 January.
    """
  second_refitted = """
    Point of No Return DVD      9.00
    TOTAL                       9.00
    CASH                        9.00

    Returning soon? Join us!
    """
  expect_run(
    "--gift",
    cut_apart([from_register(first_sale), from_register(second_sale, number: 1043)]),
    cut_apart([
      for_buyer(first_refitted),
      gift_copy("Mug\n\nExchanges until 31 January."),
      for_buyer(second_refitted, number: 1043),
      gift_copy("Point of No Return DVD", number: 1043),
    ]),
  )
}

test "a policy is wrapped to the paper" with scenarios {
  sale = """
    Mug                                  12.00
    TOTAL                                12.00
    Exchanges within 30 days with receipt.
    """
  printed = """
      CITY MUSEUM SHOP
    07/01/2027 14:32
    Receipt 1042
    --------------------
    Mug            12.00
    TOTAL          12.00
    Exchanges within 30
    days with receipt.
    - - - - - - - - - -
      CITY MUSEUM SHOP

        GIFT RECEIPT
         07/01/2027
        Receipt 1042

    Mug

    Exchanges within 30
    days with receipt.
    - - - - - - - - - -

    """
  expect_run("--gift -w 20", from_register(sale), printed)
}

test "Master Card, American Express and Discover stay off the gift copy" with scenarios {
  sale = """
    Mug                                  12.00
    Discover Egypt                        9.00
    Master Card 4242                      5.00
      J SMITH
      Exp 12/29
    American Express                      6.00
    Discover 1005                        10.00
    TOTAL                                21.00
    """
  refitted = """
    Mug                        12.00
    Discover Egypt              9.00
    Master Card 4242            5.00
      J SMITH
      Exp 12/29
    American Express            6.00
    Discover 1005              10.00
    TOTAL                      21.00
    """
  expect_gift_copy(sale, refitted, "Mug\nDiscover Egypt")
}

test "a policy with a card's digits is left off" with scenarios {
  sale = """
    Mug                                  12.00
    TOTAL                                12.00
    VISA ****4242                        12.00

    Refunds go to the card ending with 4242
    Refunds go to acct 4242
    Refund to Discover 4242
    Card refunds take 5 days.
    Returns: call 020 7946 0000
    Card refunds until 31 January 2027
    """
  refitted = """
    Mug                        12.00
    TOTAL                      12.00
    VISA ****4242              12.00

    Refunds go to the card ending
    with 4242
    Refunds go to acct 4242
    Refund to Discover 4242
    Card refunds take 5 days.
    Returns: call 020 7946 0000
    Card refunds until 31 January
    2027
    """
  copied = """
    Mug

    Card refunds take 5 days.
    Returns: call 020 7946 0000
    Card refunds until 31 January
    2027
    """
  expect_gift_copy(sale, refitted, copied)
}

test "a wrapped line's last amount comes after its earlier one" with scenarios {
  sale = """
    Rosetta Stone bookends, resin        59.00
    Exhibition catalogue, hb   35.00     35.00
    TOTAL                                94.00
    Amount tendered 100.00    Change due  6.00
    """
  refitted = """
    Rosetta Stone bookends,    59.00
      resin
    Exhibition catalogue, hb
      35.00                    35.00
    TOTAL                      94.00
    Amount tendered 100.00
      Change due                6.00
    """
  expect_run("", from_register(sale), for_buyer(refitted))
}

test "a policy runs on after a word such as within, up to its full stop" with scenarios {
  sale = """
    Mug                                  12.00
    TOTAL                                12.00
    CASH                                 12.00

    Returns accepted within
    30 days of purchase.
    For events, ask at the desk
    """
  refitted = """
    Mug                        12.00
    TOTAL                      12.00
    CASH                       12.00

    Returns accepted within
    30 days of purchase.
    For events, ask at the desk
    """
  expect_gift_copy(sale, refitted, "Mug\n\nReturns accepted within\n30 days of purchase.")
}

test "a policy in capitals runs on to a line that starts with IF or WITH" with scenarios {
  sale = """
    Mug                                  12.00
    TOTAL                                12.00
    CASH                                 12.00

    RETURNS ACCEPTED WITHIN 30 DAYS
    IF UNOPENED AND
    WITH RECEIPT
    THANK YOU
    """
  refitted = """
    Mug                        12.00
    TOTAL                      12.00
    CASH                       12.00

    RETURNS ACCEPTED WITHIN 30 DAYS
    IF UNOPENED AND
    WITH RECEIPT
    THANK YOU
    """
  copied = """
    Mug

    RETURNS ACCEPTED WITHIN 30 DAYS
    IF UNOPENED AND
    WITH RECEIPT
    """
  expect_gift_copy(sale, refitted, copied)
}

test "a weight above its item moves below it" with scenarios {
  sale = """
    Mug                                  12.00
    0.5 kg @ 12.00/kg
    Fudge                                 6.00
    0.355 kg @ 9.99/kg
    Toffee                                3.55
    TOTAL                                21.55
    """
  refitted = """
    Mug                        12.00
    Fudge                       6.00
      0.5 kg @ 12.00/kg
    Toffee                      3.55
      0.355 kg @ 9.99/kg
    TOTAL                      21.55
    """
  expect_gift_copy(sale, refitted, "Mug\nFudge\n  Qty 0.5 kg\nToffee\n  Qty 0.355 kg")
}

test "an offer above its item moves below it" with scenarios {
  sale = """
    Mug                                  12.00
    3 for 4.50
    Postcard                              4.50
    TOTAL                                16.50
    """
  refitted = """
    Mug                        12.00
    Postcard                    4.50
      3 for 4.50
    TOTAL                      16.50
    """
  expect_gift_copy(sale, refitted, "Mug\nPostcard\n  Qty 3")
}

test "a size in a name isn't its count" with scenarios {
  sale = """
    Print 8x10  3 @ 12.00                36.00
    Poster 50x70  1  15.00               15.00
    VOID Print 8x10                     -12.00
    TOTAL                                39.00
    """
  refitted = """
    Print 8x10  3 @ 12.00      36.00
    Poster 50x70  1  15.00     15.00
      VOID Print 8x10         -12.00
    TOTAL                      39.00
    """
  expect_gift_copy(sale, refitted, "Print 8x10\n  Qty 2\nPoster 50x70 1")
}
