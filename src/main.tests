// These tests run the real main on a simulated machine.
import server/scenarios { CommandResult, run_command, start_command }
import ./helpers { bold_off, bold_on, cut, open_drawer, to_left_edge }

fn with_tool(scene: fn()) {
  scenarios.run(main, autostart: false, files: [("in", "Thank you\n")], scene)
}

test "a file or standard input is refitted" with scenarios {
  with_tool(() => {
    expect run_command("-w 8 in") == CommandResult { stdout: "Thank\nyou\n" }
    expect run_command("-w 8 -", input: "Thank you") == CommandResult { stdout: "Thank\nyou\n" }
    expect run_command("") == CommandResult {}
  })
}

test "commands reach the printer, unless the output is plain" with scenarios {
  input = "\u{1b}@{bold_on}Thank you{bold_off}\n{cut}{open_drawer}"
  with_tool(() => {
    expect run_command("-w 8", input).stdout
      == "\u{1b}@{bold_on}Thank{bold_off}\n{bold_on}you{bold_off}\n{cut}{open_drawer}"
    expect run_command("-w 8 --plain", input).stdout == "Thank\nyou\n- - - -\n"
  })
}

test "an unknown command is reported, and printing goes on" with scenarios {
  with_tool(() => {
    expect run_command("", input: "a\n{cut}\u{1b}~b\n{cut}c\n") == CommandResult {
      exit_code: 1,
      stdout: "a\n{cut}b\n{cut}c\n",
      stderr: "refit: receipt 2: an unknown or unfinished printer command was left out\n",
    }
  })
}

test "plain output lines a double-width amount up with the rest" with scenarios {
  with_tool(() => {
    expect run_command("-w 24 --plain", input: "Mug   5.00\n\u{1b}! TOTAL 5.00").stdout
      == "Mug                 5.00\nTOTAL               5.00\n"
  })
}

test "an amount that the paper can't hold is reported" with scenarios {
  with_tool(() => {
    expect run_command("-w 8", input: "Urn  12,345.50") == CommandResult {
      exit_code: 1,
      stdout: "Urn\n  12,345\n  .50\n",
      stderr: "refit: receipt 1: an amount is wider than the paper, and was split\n",
    }
  })
}

test "a wrong width, a missing file and lost output each have their exit code" with scenarios {
  with_tool(() => {
    expect run_command("-w 7 in").exit_code == 2
    expect run_command("-w 1001 in").exit_code == 2
    expect run_command("--ends-with= in").exit_code == 2
    expect run_command("x")
      == CommandResult { exit_code: 2, stderr: "refit: \"x\": no such file or folder\n" }

    process = start_command("in")
    process.close_output()
    expect process.wait_for_exit(1m) == 3
  })
}

test "a gift copy follows its receipt, and is cut off in the same way" with scenarios {
  barcode = "\u{1d}kE\u{4}5.00"
  receipt = "Mug     5.00\n{bold_on}TOTAL{bold_off}   5.00\n{barcode}\n\n{open_drawer}{cut}"
  gift = "{bold_on}GIFT RECEIPT{bold_off}\n\nMug\n\n\n{cut}"
  with_tool(() => {
    expect run_command("-w 12 --gift", input: receipt.repeat(2))
      == CommandResult { stdout: (receipt + gift).repeat(2) }
  })
}

test "without a cutter, a gift copy has lines to tear along" with scenarios {
  with_tool(() => {
    expect run_command("-w 12 --gift", input: "Mug  5.00\nTOTAL  5.00").stdout
      == "Mug     5.00\nTOTAL   5.00\n- - - - - -\nGIFT RECEIPT\n\nMug\n- - - - - -\n"
  })
}

test "a missing gift copy is reported, unless nothing was bought" with scenarios {
  with_tool(() => {
    expect run_command("-w 12 --gift", input: "VISA  5.00\n{cut}Mug  5.00\n") == CommandResult {
      exit_code: 1,
      stdout: "VISA    5.00\n{cut}Mug     5.00\n",
      stderr: "refit: receipt 2: no total was recognized, so there is no gift copy\n",
    }
  })
}

test "receipts with no cut between them each get a gift copy" with scenarios {
  sale = "Mug     5.00\nTOTAL   5.00\nThank you\n"
  gift = "- - - - - -\nGIFT RECEIPT\n\nMug\n- - - - - -\n"
  with_tool(() => {
    expect run_command("-w 12 --gift --plain", sale.repeat(2)).stdout == (sale + gift).repeat(2)
    expect run_command(
      "-w 12 --gift --plain --ends-with Thank",
      "No. 1\n{sale}No. 2\n{sale}",
    ).stdout
      == "No. 1\n{sale}- - - - - -\nNo. 1\n\nGIFT RECEIPT\n\nMug\n- - - - - -\n"
        + "No. 2\n{sale}- - - - - -\nNo. 2\n\nGIFT RECEIPT\n\nMug\n- - - - - -\n"
  })
}

// Checks all that's printed for a sale under the shop's usual header.
fn expect_gift_copy(sale: Str, refitted: Str, goods: Str, warning: Str = "") {
  input = """
                 CITY MUSEUM SHOP
    07/01/2027 14:32              Receipt 1042
    ------------------------------------------
    {sale}

    """
  stdout = """
            CITY MUSEUM SHOP
    07/01/2027 14:32    Receipt 1042
    --------------------------------
    {refitted}
    - - - - - - - - - - - - - - - -
            CITY MUSEUM SHOP

              GIFT RECEIPT
               07/01/2027
              Receipt 1042

    {goods}
    - - - - - - - - - - - - - - - -

    """
  with_tool(() => {
    expect run_command("--gift", input) == CommandResult {
      exit_code: if warning.is_empty() { 0 } else { 1 },
      stdout,
      stderr: warning,
    }
  })
}

test "payments before the total stay off the gift copy" with scenarios {
  expect_gift_copy(
    sale: """
      Mug                                  12.00
      Scarf                                30.00
      Gift card 6035 7101                  10.00
        Remaining balance                  15.00
      Apple Pay                             5.00
      BALANCE DUE                          27.00
      """,
    refitted: """
      Mug                        12.00
      Scarf                      30.00
      Gift card 6035 7101        10.00
        Remaining balance        15.00
      Apple Pay                   5.00
      BALANCE DUE                27.00
      """,
    goods: "Mug\nScarf",
  )
}

test "a voucher after a subtotal stays off the gift copy" with scenarios {
  expect_gift_copy(
    sale: """
      Mug                                  12.00
      Scarf                                30.00
      SUBTOTAL                             42.00
      Gift voucher                         10.00
      BALANCE DUE                          32.00
      CASH                                 32.00
      """,
    refitted: """
      Mug                        12.00
      Scarf                      30.00
      SUBTOTAL                   42.00
      Gift voucher               10.00
      BALANCE DUE                32.00
      CASH                       32.00
      """,
    goods: "Mug\nScarf",
  )
}

test "a gift card that was sold stays off too, with its quantity" with scenarios {
  expect_gift_copy(
    sale: """
      Mug                                  12.00
      GIFT CARD                            50.00
        2 @ 25.00
      Greeting card                         3.00
      TOTAL                                65.00
      """,
    refitted: """
      Mug                        12.00
      GIFT CARD                  50.00
        2 @ 25.00
      Greeting card               3.00
      TOTAL                      65.00
      """,
    goods: "Mug\nGreeting card",
  )
}

test "voiding one of several lowers the count" with scenarios {
  expect_gift_copy(
    sale: """
      Postcard                              4.50
        3 @ 1.50
      Pencil                                1.50
      VOID Postcard                        -1.50
      TOTAL                                 4.50
      """,
    refitted: """
      Postcard                    4.50
        3 @ 1.50
      Pencil                      1.50
        VOID Postcard            -1.50
      TOTAL                       4.50
      """,
    goods: "Postcard\n  Qty 2\nPencil",
  )
}

test "a second void takes off what remains" with scenarios {
  expect_gift_copy(
    sale: """
      Postcard                              4.50
        3 @ 1.50
      Mug                                  12.00
      VOID Postcard                        -1.50
      VOID Postcard                        -3.00
      TOTAL                                12.00
      """,
    refitted: """
      Postcard                    4.50
        3 @ 1.50
      Mug                        12.00
        VOID Postcard            -1.50
        VOID Postcard            -3.00
      TOTAL                      12.00
      """,
    goods: "Mug",
  )
}

test "a void goes by the longest name that fits" with scenarios {
  expect_gift_copy(
    sale: """
      Postcard set                          9.00
        2 @ 4.50
      Postcard                              4.50
        3 @ 1.50
      VOID Postcard set                    -4.50
      TOTAL                                 9.00
      """,
    refitted: """
      Postcard set                9.00
        2 @ 4.50
      Postcard                    4.50
        3 @ 1.50
        VOID Postcard set        -4.50
      TOTAL                       9.00
      """,
    goods: "Postcard set\n  Qty 1\nPostcard\n  Qty 3",
  )
}

test "a void that fits nothing is reported, and not applied" with scenarios {
  expect_gift_copy(
    sale: """
      Mug                                  12.00
      Pencil                                1.50
      VOID Mug                             -1.50
      TOTAL                                12.00
      """,
    refitted: """
      Mug                        12.00
      Pencil                      1.50
        VOID Mug                 -1.50
      TOTAL                      12.00
      """,
    goods: "Mug\nPencil",
    warning: "refit: receipt 1: a void fits no item, so the gift copy doesn't apply it\n",
  )
}

test "voiding a discount leaves an item of the same price" with scenarios {
  expect_gift_copy(
    sale: """
      Pen                                   3.00
      Scarf                                30.00
      Member discount                      -3.00
      VOID Member discount                  3.00
      TOTAL                                33.00
      """,
    refitted: """
      Pen                         3.00
      Scarf                      30.00
        Member discount          -3.00
        VOID Member discount      3.00
      TOTAL                      33.00
      """,
    goods: "Pen\nScarf",
  )
}

test "a void on two lines lowers the count" with scenarios {
  expect_gift_copy(
    sale: """
      Mug                                  12.00
      Postcard
        3 @ 1.50                            4.50
      VOID Postcard
        1 @ 1.50                           -1.50
      TOTAL                                15.00
      """,
    refitted: """
      Mug                        12.00
      Postcard
        3 @ 1.50                  4.50
        VOID Postcard
        1 @ 1.50                 -1.50
      TOTAL                      15.00
      """,
    goods: "Mug\nPostcard\n  Qty 2",
  )
}

test "an item that's voided under a banner is left off" with scenarios {
  expect_gift_copy(
    sale: """
      Mug                                  12.00
      Scarf                                30.00
                     *** VOID ***
      Scarf                               -30.00
      TOTAL                                12.00
      """,
    refitted: """
      Mug                        12.00
      Scarf                      30.00
                *** VOID ***
        Scarf                   -30.00
      TOTAL                      12.00
      """,
    goods: "Mug",
  )
}

test "an odd byte in a journal only touches its own receipt" with scenarios {
  sale = "Shop\nCafé  5,00 €\nTOTAL  5,00 €\n"
  with_tool(() => {
    expect run_command("--gift", "\u{feff}{sale}{sale}").stdout.count("GIFT RECEIPT") == 2
    expect run_command("", "{sale}{sale}\u{1b}~{sale}").stderr.starts_with("refit: receipt 3:")
  })
}

test "a cardholder's details stay off the gift copy" with scenarios {
  expect_gift_copy(
    sale: """
      Mug                                  12.00
      VISA ****4242                         5.00
      J SMITH
      Exp 12/29
      Pen                                   3.00
      CASH                                  2.00
      Silk scarf
        1 @ 30.00                          30.00
      BALANCE DUE                          38.00
      """,
    refitted: """
      Mug                        12.00
      VISA ****4242               5.00
      J SMITH
      Exp 12/29
      Pen                         3.00
      CASH                        2.00
      Silk scarf
        1 @ 30.00                30.00
      BALANCE DUE                38.00
      """,
    goods: "Mug\nPen\nSilk scarf\n  Qty 1",
  )
}

test "goods with a discount's or a void's word are goods" with scenarios {
  expect_gift_copy(
    sale: """
      Mug                                  12.00
      Promo mug                             8.00
      Enter the Void DVD                   12.00
      Member discount                       1.20
      Pen                                   3.00
      Pen VOID                              3.00
      TOTAL                                30.80
      """,
    refitted: """
      Mug                        12.00
      Promo mug                   8.00
      Enter the Void DVD         12.00
        Member discount           1.20
      Pen                         3.00
        Pen VOID                  3.00
      TOTAL                      30.80
      """,
    goods: "Mug\nPromo mug\nEnter the Void DVD",
  )
}

test "an amount may have a rate or a second flag" with scenarios {
  expect_gift_copy(
    sale: """
      Mug                              12.00 20%
      Exhibition catalogue hardback    35.00 0%
        Member discount                -3.50 0%
      Pen                               3.00 T F
      TOTAL                            46.50
      """,
    refitted: """
      Mug                    12.00 20%
      Exhibition catalogue   35.00 0%
        hardback
        Member discount      -3.50 0%
      Pen                     3.00 T F
      TOTAL                  46.50
      """,
    goods: "Mug\nExhibition catalogue hardback\nPen",
  )
}

test "a void may be for an item's discounted price" with scenarios {
  expect_gift_copy(
    sale: """
      Mug                                  12.00
      Scarf                                30.00
        Member discount                    -3.00
      Pen                                   3.00
      Tote bag                             27.00
      VOIDED Mug                          -12.00
      VOID Scarf                          -27.00
      TOTAL                                30.00
      """,
    refitted: """
      Mug                        12.00
      Scarf                      30.00
        Member discount          -3.00
      Pen                         3.00
      Tote bag                   27.00
        VOIDED Mug              -12.00
        VOID Scarf              -27.00
      TOTAL                      30.00
      """,
    goods: "Pen\nTote bag",
  )
}

test "a wrapped void that can't be read is reported" with scenarios {
  expect_gift_copy(
    sale: """
      Mug                                  12.00
      Rosetta Stone bookends               45.00
      VOID Rosetta
        bookends                          -45.00
      TOTAL                                12.00
      """,
    refitted: """
      Mug                        12.00
      Rosetta Stone bookends     45.00
        VOID Rosetta
        bookends                -45.00
      TOTAL                      12.00
      """,
    goods: "Mug\nRosetta Stone bookends",
    warning: "refit: receipt 1: a void fits no item, so the gift copy doesn't apply it\n",
  )
}

test "a quantity may have its price first, or be in brackets" with scenarios {
  expect_gift_copy(
    sale: """
      Postcard                              9.00
        4.50 x 2
      Pen                                   9.00
        (3 @ 3.00)
      Print                                12.00
        8.50 x 11
      VOID Postcard                        -4.50
      TOTAL                                25.50
      """,
    refitted: """
      Postcard                    9.00
        4.50 x 2
      Pen                         9.00
        (3 @ 3.00)
      Print                      12.00
        8.50 x 11
        VOID Postcard            -4.50
      TOTAL                      25.50
      """,
    goods: "Postcard\n  Qty 1\nPen\n  Qty 3\nPrint",
  )
}

test "a running balance and a sum of savings aren't gifts" with scenarios {
  expect_gift_copy(
    sale: """
      Mug                                  12.00
      Running balance                      12.00
      Pen                                   3.00
      You saved today                       2.00
      Scarf                                30.00
      TOTAL                                45.00
      """,
    refitted: """
      Mug                        12.00
      Running balance            12.00
      Pen                         3.00
      You saved today             2.00
      Scarf                      30.00
      TOTAL                      45.00
      """,
    goods: "Mug\nPen\nScarf",
  )
}

test "a move to the left edge isn't an indent" with scenarios {
  expect_gift_copy(
    sale: """
      Mug                                  12.00
      {to_left_edge}Pen                                   3.00
      {to_left_edge}Silk scarf
        1 @ 30.00                          30.00
      TOTAL                                45.00
      """,
    refitted: """
      Mug                        12.00
      Pen                         3.00
      Silk scarf
        1 @ 30.00                30.00
      TOTAL                      45.00
      """,
    goods: "Mug\nPen\nSilk scarf\n  Qty 1",
  )
}

fn expect_refusal(shop_file: [u8], message: Str) {
  input = """
                 CITY MUSEUM SHOP
    07/01/2027 14:32              Receipt 1042
    ------------------------------------------
    Mug                                  12.00
    TOTAL                                12.00

    """
  with_tool(() => {
    scenarios.write_file("shop.txt", shop_file)
    for command in ["--gift --shop shop.txt", "--shop shop.txt"] {
      expect run_command(command, input)
        == CommandResult { exit_code: 2, stderr: "refit: {message}\n" }
    }
  })
}

test "a shop file is refused at its first wrong line" with scenarios {
  expect_refusal(
    "# Our words\ngoods: Tote bag\n\nomit: TOTE-BAG\nhide: Donation\n",
    "shop file, line 4: the name already has another kind",
  )
}

test "a shop file can't call a gift card goods" with scenarios {
  expect_refusal(
    "goods: Visa poster\ngoods: Gift card holder\ngoods: Gift card\n",
    "shop file, line 3: goods can't be named by only a till's words for totals, taxes and payments",
  )
}

test "a shop file has to be UTF-8" with scenarios {
  expect_refusal(concat(["goods: Caf", [0xE9]]), "\"shop.txt\": it isn't UTF-8 text")
}

test "a shop file has to exist" with scenarios {
  with_tool(() => {
    expect run_command("--shop x in")
      == CommandResult { exit_code: 2, stderr: "refit: \"x\": no such file or folder\n" }
  })
}

const full_cut = "\u{1d}V\u{0}"

fn expect_with_shop(shop_file: Str, input: Str, stdout: Str, warning: Str = "") {
  with_tool(() => {
    scenarios.write_file("shop.txt", shop_file)
    expect run_command("--gift --shop shop.txt", input) == CommandResult {
      exit_code: if warning.is_empty() { 0 } else { 1 },
      stdout,
      stderr: warning,
    }
  })
}

test "the shop's goods are items on both copies" with scenarios {
  expect_with_shop(
    shop_file: """
      # Our stock
      goods: Death and Taxes
      goods: greeting card

      goods: Total Eclipse poster
      goods: Gift card holder

      """,
    input: """
                   CITY MUSEUM SHOP
      07/01/2027 14:32              Receipt 1042
      ------------------------------------------
      Mug                                  12.00
      Death and Taxes                       9.00
      Member discount                      -0.90
      SUBTOTAL                             20.10
      Greeting card                         9.00
        3 @ 3.00
      TOTAL ECLIPSE POSTER                 12.00
      VOID Greeting card                   -3.00
      Gift card holder                      4.00
      Gift card                             5.00
      BALANCE DUE                          37.10

      """,
    stdout: """
              CITY MUSEUM SHOP
      07/01/2027 14:32    Receipt 1042
      --------------------------------
      Mug                        12.00
      Death and Taxes             9.00
        Member discount          -0.90
      SUBTOTAL                   20.10
      Greeting card               9.00
        3 @ 3.00
      TOTAL ECLIPSE POSTER       12.00
        VOID Greeting card       -3.00
      Gift card holder            4.00
      Gift card                   5.00
      BALANCE DUE                37.10
      - - - - - - - - - - - - - - - -
              CITY MUSEUM SHOP

                GIFT RECEIPT
                 07/01/2027
                Receipt 1042

      Mug
      Death and Taxes
      Greeting card
        Qty 2
      TOTAL ECLIPSE POSTER
      Gift card holder
      - - - - - - - - - - - - - - - -

      """,
  )
}

test "the shop's payment and total are read as the usual ones" with scenarios {
  expect_with_shop(
    shop_file: """
      payment: Loyalty points
      total: T O T A L

      """,
    input: """
                   CITY MUSEUM SHOP
      07/01/2027 14:32              Receipt 1042
      ------------------------------------------
      Mug                                  12.00
      Loyalty points 8812                   5.00
      J SMITH
      Pen                                   3.00
      T O T A L                            10.00
      CASH                                 10.00
                   CITY MUSEUM SHOP
      07/01/2027 14:32              Receipt 1043
      ------------------------------------------
      Scarf                                30.00
      T O T A L                            30.00
      LOYALTY POINTS                       30.00

      """,
    stdout: """
              CITY MUSEUM SHOP
      07/01/2027 14:32    Receipt 1042
      --------------------------------
      Mug                        12.00
      Loyalty points 8812         5.00
      J SMITH
      Pen                         3.00
      T O T A L                  10.00
      CASH                       10.00
      - - - - - - - - - - - - - - - -
              CITY MUSEUM SHOP

                GIFT RECEIPT
                 07/01/2027
                Receipt 1042

      Mug
      Pen
      - - - - - - - - - - - - - - - -
              CITY MUSEUM SHOP
      07/01/2027 14:32    Receipt 1043
      --------------------------------
      Scarf                      30.00
      T O T A L                  30.00
      LOYALTY POINTS             30.00
      - - - - - - - - - - - - - - - -
              CITY MUSEUM SHOP

                GIFT RECEIPT
                 07/01/2027
                Receipt 1043

      Scarf
      - - - - - - - - - - - - - - - -

      """,
  )
}

test "omitted goods are on no gift copy" with scenarios {
  expect_with_shop(
    shop_file: """
      omit: Donation
      omit: Carrier bag

      """,
    input: """
                   CITY MUSEUM SHOP
      07/01/2027 14:32              Receipt 1042
      ------------------------------------------
      Pen                                   3.00
      Donation                              3.00
      VOID                                 -3.00
      Carrier bag
        2 @ 0.10                            0.20
      Carrier bag charm                     6.00
      DONATION                              5.00
        Roof appeal
      TOTAL                                14.20
      {full_cut}             CITY MUSEUM SHOP
      07/01/2027 14:32              Receipt 1043
      ------------------------------------------
      Donation                              5.00
      2 x Carrier bag                       0.20
      TOTAL                                 5.20
      {full_cut}
      """,
    stdout: """
              CITY MUSEUM SHOP
      07/01/2027 14:32    Receipt 1042
      --------------------------------
      Pen                         3.00
      Donation                    3.00
        VOID                     -3.00
      Carrier bag
        2 @ 0.10                  0.20
      Carrier bag charm           6.00
      DONATION                    5.00
        Roof appeal
      TOTAL                      14.20
      {full_cut}        CITY MUSEUM SHOP

                GIFT RECEIPT
                 07/01/2027
                Receipt 1042

      Pen
      Carrier bag charm
      {full_cut}        CITY MUSEUM SHOP
      07/01/2027 14:32    Receipt 1043
      --------------------------------
      Donation                    5.00
      2 x Carrier bag             0.20
      TOTAL                       5.20
      {full_cut}
      """,
  )
}

test "with a key for it, only a sale that asks is copied" with scenarios {
  expect_with_shop(
    shop_file: """
      gift sale: Gift slip all

      """,
    input: """
                   CITY MUSEUM SHOP
      07/01/2027 14:32              Receipt 1042
      ------------------------------------------
      Mug                                  12.00
      VOID Scarf                           -2.00
      TOTAL                                10.00
      {full_cut}             CITY MUSEUM SHOP
      07/01/2027 14:32              Receipt 1043
      ------------------------------------------
      Gift slip all                         0.00
      Scarf                                30.00
      Gift slip all                         0.00
      Pen                                   3.00
      TOTAL                                33.00
      {full_cut}             CITY MUSEUM SHOP
      07/01/2027 14:32              Receipt 1044
      ------------------------------------------
      Pen                                   3.00
      Gift slip all                         0.00
      VOID Gift slip all                    0.00
      TOTAL                                 3.00
      {full_cut}
      """,
    stdout: """
              CITY MUSEUM SHOP
      07/01/2027 14:32    Receipt 1042
      --------------------------------
      Mug                        12.00
        VOID Scarf               -2.00
      TOTAL                      10.00
      {full_cut}        CITY MUSEUM SHOP
      07/01/2027 14:32    Receipt 1043
      --------------------------------
      Gift slip all               0.00
      Scarf                      30.00
      Gift slip all               0.00
      Pen                         3.00
      TOTAL                      33.00
      {full_cut}        CITY MUSEUM SHOP

                GIFT RECEIPT
                 07/01/2027
                Receipt 1043

      Scarf
      Pen
      {full_cut}        CITY MUSEUM SHOP
      07/01/2027 14:32    Receipt 1044
      --------------------------------
      Pen                         3.00
      Gift slip all               0.00
        VOID Gift slip all        0.00
      TOTAL                       3.00
      {full_cut}
      """,
  )
}

test "each item that asks has its own copy, and the sale's comes last" with scenarios {
  expect_with_shop(
    shop_file: """
      gift item: Gift slip
      gift sale: Gift slip all
      omit: Wrapping

      """,
    input: """
                   CITY MUSEUM SHOP
      07/01/2027 14:32              Receipt 1042
      ------------------------------------------
      Mug                                  12.00
      Gift slip all                         0.00
      Scarf                                30.00
        Blue silk
        Member discount                    -3.00
      Wrapping                              2.00
      Gift slip                             0.00
      Postcard                              4.50
        3 @ 1.50
      Gift slip                             0.00
      Gift slip                             0.00
      VOID Postcard                        -1.50
      TOTAL                                44.00
      VISA ****4242                        44.00

      """,
    stdout: """
              CITY MUSEUM SHOP
      07/01/2027 14:32    Receipt 1042
      --------------------------------
      Mug                        12.00
      Gift slip all               0.00
      Scarf                      30.00
        Blue silk
        Member discount          -3.00
      Wrapping                    2.00
      Gift slip                   0.00
      Postcard                    4.50
        3 @ 1.50
      Gift slip                   0.00
      Gift slip                   0.00
        VOID Postcard            -1.50
      TOTAL                      44.00
      VISA ****4242              44.00
      - - - - - - - - - - - - - - - -
              CITY MUSEUM SHOP

                GIFT RECEIPT
                 07/01/2027
                Receipt 1042

      Scarf
        Blue silk
      - - - - - - - - - - - - - - - -
              CITY MUSEUM SHOP

                GIFT RECEIPT
                 07/01/2027
                Receipt 1042

      Postcard
        Qty 2
      - - - - - - - - - - - - - - - -
              CITY MUSEUM SHOP

                GIFT RECEIPT
                 07/01/2027
                Receipt 1042

      Mug
      Scarf
        Blue silk
      Postcard
        Qty 2
      - - - - - - - - - - - - - - - -

      """,
  )
}

test "a key passes to no other item, and one with none above it is reported" with scenarios {
  expect_with_shop(
    shop_file: """
      gift item: Gift slip
      gift sale: Gift slip all
      omit: Wrapping

      """,
    input: """
                   CITY MUSEUM SHOP
      07/01/2027 14:32              Receipt 1042
      ------------------------------------------
      Mug                                  12.00
      Scarf                                30.00
      Gift slip                             0.00
      VOID Scarf                          -30.00
      Pen                                   3.00
      Gift slip                             0.00
      Tote bag                              8.00
      Gift slip                             0.00
      Pencil                                1.00
      Gift slip                             0.00
      VOID Gift slip                        0.00
      TOTAL                                24.00
      {full_cut}             CITY MUSEUM SHOP
      07/01/2027 14:32              Receipt 1043
      ------------------------------------------
      Gift slip                             0.00
      Mug                                  12.00
      TOTAL                                12.00
      {full_cut}
      """,
    stdout: """
              CITY MUSEUM SHOP
      07/01/2027 14:32    Receipt 1042
      --------------------------------
      Mug                        12.00
      Scarf                      30.00
      Gift slip                   0.00
        VOID Scarf              -30.00
      Pen                         3.00
      Gift slip                   0.00
      Tote bag                    8.00
      Gift slip                   0.00
      Pencil                      1.00
      Gift slip                   0.00
        VOID Gift slip            0.00
      TOTAL                      24.00
      {full_cut}        CITY MUSEUM SHOP

                GIFT RECEIPT
                 07/01/2027
                Receipt 1042

      Pen
      {full_cut}        CITY MUSEUM SHOP

                GIFT RECEIPT
                 07/01/2027
                Receipt 1042

      Tote bag
      {full_cut}        CITY MUSEUM SHOP
      07/01/2027 14:32    Receipt 1043
      --------------------------------
      Gift slip                   0.00
      Mug                        12.00
      TOTAL                      12.00
      {full_cut}
      """,
    warning: "refit: receipt 2: a gift item key has no item above it\n",
  )
}

test "each copy ends with its receipt's blank lines and cut" with scenarios {
  sale = "Mug     5.00\nSlip    0.00\nPen     1.00\nSlip    0.00\nTOTAL   6.00\n\n{cut}"
  printed = "{sale}GIFT RECEIPT\n\nMug\n\n{cut}GIFT RECEIPT\n\nPen\n\n{cut}"
  with_tool(() => {
    scenarios.write_file("shop.txt", "gift item: Slip")
    expect run_command("-w 12 --gift --shop shop.txt", sale) == CommandResult { stdout: printed }
    expect run_command("-w 12 --gift --shop shop.txt --plain", sale)
      == CommandResult { stdout: printed.replace(cut, "- - - - - -\n") }
  })
}

fn expect_output(command: Str, input: Str, stdout: Str) {
  with_tool(() => {
    expect run_command(command, input) == CommandResult { stdout }
  })
}

test "a gift copy ends with its receipt's policy" with scenarios {
  expect_output(
    command: "--gift",
    input: """
                   CITY MUSEUM SHOP
      07/01/2027 14:32              Receipt 1042
      ------------------------------------------
      Mug                                  12.00
      Postcard                              4.50
        3 @ 1.50
      TOTAL                                16.50
      CASH                                 20.00
      CHANGE                                3.50

      Exchanges within 30 days with receipt.
      Thank you for your visit

      """,
    stdout: """
              CITY MUSEUM SHOP
      07/01/2027 14:32    Receipt 1042
      --------------------------------
      Mug                        12.00
      Postcard                    4.50
        3 @ 1.50
      TOTAL                      16.50
      CASH                       20.00
      CHANGE                      3.50

      Exchanges within 30 days with
      receipt.
      Thank you for your visit
      - - - - - - - - - - - - - - - -
              CITY MUSEUM SHOP

                GIFT RECEIPT
                 07/01/2027
                Receipt 1042

      Mug
      Postcard
        Qty 3

      Exchanges within 30 days with
      receipt.
      - - - - - - - - - - - - - - - -

      """,
  )
}

test "a policy's passages are whole and in order, with nothing between them" with scenarios {
  expect_output(
    command: "--gift",
    input: """
                   CITY MUSEUM SHOP
      07/01/2027 14:32              Receipt 1042
      ------------------------------------------
      Mug                                  12.00
      TOTAL                                12.00
      CASH                                 12.00

      Unopened goods may be brought back for an
      exchange within 30 days.
      Open daily from ten

      NO REFUNDS ON EARRINGS

      """,
    stdout: """
              CITY MUSEUM SHOP
      07/01/2027 14:32    Receipt 1042
      --------------------------------
      Mug                        12.00
      TOTAL                      12.00
      CASH                       12.00

      Unopened goods may be brought
      back for an exchange within 30
      days.
      Open daily from ten

      NO REFUNDS ON EARRINGS
      - - - - - - - - - - - - - - - -
              CITY MUSEUM SHOP

                GIFT RECEIPT
                 07/01/2027
                Receipt 1042

      Mug

      Unopened goods may be brought
      back for an exchange within 30
      days.
      NO REFUNDS ON EARRINGS
      - - - - - - - - - - - - - - - -

      """,
  )
}

test "a policy stays centered and bold, above the blank lines and the cut" with scenarios {
  expect_output(
    command: "--gift",
    input: """
                   CITY MUSEUM SHOP
      07/01/2027 14:32              Receipt 1042
      ------------------------------------------
      Mug                                  12.00
      TOTAL                                12.00
      CASH                                 12.00

      {bold_on}          Returns within 28 days{bold_off}
                      Thank you


      {full_cut}
      """,
    stdout: """
              CITY MUSEUM SHOP
      07/01/2027 14:32    Receipt 1042
      --------------------------------
      Mug                        12.00
      TOTAL                      12.00
      CASH                       12.00

           {bold_on}Returns within 28 days{bold_off}
                 Thank you


      {full_cut}        CITY MUSEUM SHOP

                {bold_on}GIFT RECEIPT{bold_off}
                 07/01/2027
                Receipt 1042

      Mug

           {bold_on}Returns within 28 days{bold_off}


      {full_cut}
      """,
  )
}

test "each copy that was asked for has the policy" with scenarios {
  expect_with_shop(
    shop_file: """
      gift item: Gift slip
      gift sale: Gift slip all

      """,
    input: """
                   CITY MUSEUM SHOP
      07/01/2027 14:32              Receipt 1042
      ------------------------------------------
      Mug                                  12.00
      Gift slip                             0.00
      Pen                                   3.00
      Gift slip all                         0.00
      TOTAL                                15.00
      CASH                                 15.00

      Exchanges within 30 days.
      {full_cut}             CITY MUSEUM SHOP
      07/01/2027 14:32              Receipt 1043
      ------------------------------------------
      Mug                                  12.00
      TOTAL                                12.00
      CASH                                 12.00

      Exchanges within 30 days.
      {full_cut}
      """,
    stdout: """
              CITY MUSEUM SHOP
      07/01/2027 14:32    Receipt 1042
      --------------------------------
      Mug                        12.00
      Gift slip                   0.00
      Pen                         3.00
      Gift slip all               0.00
      TOTAL                      15.00
      CASH                       15.00

      Exchanges within 30 days.
      {full_cut}        CITY MUSEUM SHOP

                GIFT RECEIPT
                 07/01/2027
                Receipt 1042

      Mug

      Exchanges within 30 days.
      {full_cut}        CITY MUSEUM SHOP

                GIFT RECEIPT
                 07/01/2027
                Receipt 1042

      Mug
      Pen

      Exchanges within 30 days.
      {full_cut}        CITY MUSEUM SHOP
      07/01/2027 14:32    Receipt 1043
      --------------------------------
      Mug                        12.00
      TOTAL                      12.00
      CASH                       12.00

      Exchanges within 30 days.
      {full_cut}
      """,
  )
}

test "a receipt with no policy takes none from the one before, or from its items" with scenarios {
  expect_output(
    command: "--gift",
    input: """
                   CITY MUSEUM SHOP
      07/01/2027 14:32              Receipt 1042
      ------------------------------------------
      Mug                                  12.00
      TOTAL                                12.00
      CASH                                 12.00

      Exchanges until 31 January.
      {full_cut}             CITY MUSEUM SHOP
      07/01/2027 14:32              Receipt 1043
      ------------------------------------------
      Point of No Return DVD                9.00
      TOTAL                                 9.00
      CASH                                  9.00

      Returning soon? Join us!
      {full_cut}
      """,
    stdout: """
              CITY MUSEUM SHOP
      07/01/2027 14:32    Receipt 1042
      --------------------------------
      Mug                        12.00
      TOTAL                      12.00
      CASH                       12.00

      Exchanges until 31 January.
      {full_cut}        CITY MUSEUM SHOP

                GIFT RECEIPT
                 07/01/2027
                Receipt 1042

      Mug

      Exchanges until 31 January.
      {full_cut}        CITY MUSEUM SHOP
      07/01/2027 14:32    Receipt 1043
      --------------------------------
      Point of No Return DVD      9.00
      TOTAL                       9.00
      CASH                        9.00

      Returning soon? Join us!
      {full_cut}        CITY MUSEUM SHOP

                GIFT RECEIPT
                 07/01/2027
                Receipt 1043

      Point of No Return DVD
      {full_cut}
      """,
  )
}

test "a policy is wrapped to the paper" with scenarios {
  expect_output(
    command: "--gift -w 20",
    input: """
                   CITY MUSEUM SHOP
      07/01/2027 14:32              Receipt 1042
      ------------------------------------------
      Mug                                  12.00
      TOTAL                                12.00
      Exchanges within 30 days with receipt.

      """,
    stdout: """
        CITY MUSEUM SHOP
      07/01/2027 14:32
      Receipt 1042
      --------------------
      Mug            12.00
      TOTAL          12.00
      Exchanges within 30
      days with receipt.
      - - - - - - - - - -
        CITY MUSEUM SHOP

          GIFT RECEIPT
           07/01/2027
          Receipt 1042

      Mug

      Exchanges within 30
      days with receipt.
      - - - - - - - - - -

      """,
  )
}

test "Master Card, American Express and Discover stay off the gift copy" with scenarios {
  expect_output(
    command: "--gift",
    input: """
                   CITY MUSEUM SHOP
      07/01/2027 14:32              Receipt 1042
      ------------------------------------------
      Mug                                  12.00
      Discover Egypt                        9.00
      Master Card 4242                      5.00
        J SMITH
        Exp 12/29
      American Express                      6.00
      Discover 1005                        10.00
      TOTAL                                21.00

      """,
    stdout: """
              CITY MUSEUM SHOP
      07/01/2027 14:32    Receipt 1042
      --------------------------------
      Mug                        12.00
      Discover Egypt              9.00
      Master Card 4242            5.00
        J SMITH
        Exp 12/29
      American Express            6.00
      Discover 1005              10.00
      TOTAL                      21.00
      - - - - - - - - - - - - - - - -
              CITY MUSEUM SHOP

                GIFT RECEIPT
                 07/01/2027
                Receipt 1042

      Mug
      Discover Egypt
      - - - - - - - - - - - - - - - -

      """,
  )
}

test "a policy with a card's digits is left off" with scenarios {
  expect_output(
    command: "--gift",
    input: """
                   CITY MUSEUM SHOP
      07/01/2027 14:32              Receipt 1042
      ------------------------------------------
      Mug                                  12.00
      TOTAL                                12.00
      VISA ****4242                        12.00

      Refunds go to the card ending with 4242
      Refunds go to acct 4242
      Refund to Discover 4242
      Card refunds take 5 days.
      Returns: call 020 7946 0000
      Card refunds until 31 January 2027

      """,
    stdout: """
              CITY MUSEUM SHOP
      07/01/2027 14:32    Receipt 1042
      --------------------------------
      Mug                        12.00
      TOTAL                      12.00
      VISA ****4242              12.00

      Refunds go to the card ending
      with 4242
      Refunds go to acct 4242
      Refund to Discover 4242
      Card refunds take 5 days.
      Returns: call 020 7946 0000
      Card refunds until 31 January
      2027
      - - - - - - - - - - - - - - - -
              CITY MUSEUM SHOP

                GIFT RECEIPT
                 07/01/2027
                Receipt 1042

      Mug

      Card refunds take 5 days.
      Returns: call 020 7946 0000
      Card refunds until 31 January
      2027
      - - - - - - - - - - - - - - - -

      """,
  )
}

test "a wrapped line's last amount comes after its earlier one" with scenarios {
  expect_output(
    command: "",
    input: """
                   CITY MUSEUM SHOP
      07/01/2027 14:32              Receipt 1042
      ------------------------------------------
      Rosetta Stone bookends, resin        59.00
      Exhibition catalogue, hb   35.00     35.00
      TOTAL                                94.00
      Amount tendered 100.00    Change due  6.00

      """,
    stdout: """
              CITY MUSEUM SHOP
      07/01/2027 14:32    Receipt 1042
      --------------------------------
      Rosetta Stone bookends,    59.00
        resin
      Exhibition catalogue, hb
        35.00                    35.00
      TOTAL                      94.00
      Amount tendered 100.00
        Change due                6.00

      """,
  )
}

test "a policy runs on after a word such as within, up to its full stop" with scenarios {
  expect_output(
    command: "--gift",
    input: """
                   CITY MUSEUM SHOP
      07/01/2027 14:32              Receipt 1042
      ------------------------------------------
      Mug                                  12.00
      TOTAL                                12.00
      CASH                                 12.00

      Returns accepted within
      30 days of purchase.
      For events, ask at the desk

      """,
    stdout: """
              CITY MUSEUM SHOP
      07/01/2027 14:32    Receipt 1042
      --------------------------------
      Mug                        12.00
      TOTAL                      12.00
      CASH                       12.00

      Returns accepted within
      30 days of purchase.
      For events, ask at the desk
      - - - - - - - - - - - - - - - -
              CITY MUSEUM SHOP

                GIFT RECEIPT
                 07/01/2027
                Receipt 1042

      Mug

      Returns accepted within
      30 days of purchase.
      - - - - - - - - - - - - - - - -

      """,
  )
}

test "a policy in capitals runs on to a line that starts with IF or WITH" with scenarios {
  expect_output(
    command: "--gift",
    input: """
                   CITY MUSEUM SHOP
      07/01/2027 14:32              Receipt 1042
      ------------------------------------------
      Mug                                  12.00
      TOTAL                                12.00
      CASH                                 12.00

      RETURNS ACCEPTED WITHIN 30 DAYS
      IF UNOPENED AND
      WITH RECEIPT
      THANK YOU

      """,
    stdout: """
              CITY MUSEUM SHOP
      07/01/2027 14:32    Receipt 1042
      --------------------------------
      Mug                        12.00
      TOTAL                      12.00
      CASH                       12.00

      RETURNS ACCEPTED WITHIN 30 DAYS
      IF UNOPENED AND
      WITH RECEIPT
      THANK YOU
      - - - - - - - - - - - - - - - -
              CITY MUSEUM SHOP

                GIFT RECEIPT
                 07/01/2027
                Receipt 1042

      Mug

      RETURNS ACCEPTED WITHIN 30 DAYS
      IF UNOPENED AND
      WITH RECEIPT
      - - - - - - - - - - - - - - - -

      """,
  )
}

test "a weight above its item moves below it" with scenarios {
  expect_output(
    command: "--gift",
    input: """
                   CITY MUSEUM SHOP
      07/01/2027 14:32              Receipt 1042
      ------------------------------------------
      Mug                                  12.00
      0.5 kg @ 12.00/kg
      Fudge                                 6.00
      0.355 kg @ 9.99/kg
      Toffee                                3.55
      TOTAL                                21.55

      """,
    stdout: """
              CITY MUSEUM SHOP
      07/01/2027 14:32    Receipt 1042
      --------------------------------
      Mug                        12.00
      Fudge                       6.00
        0.5 kg @ 12.00/kg
      Toffee                      3.55
        0.355 kg @ 9.99/kg
      TOTAL                      21.55
      - - - - - - - - - - - - - - - -
              CITY MUSEUM SHOP

                GIFT RECEIPT
                 07/01/2027
                Receipt 1042

      Mug
      Fudge
        Qty 0.5 kg
      Toffee
        Qty 0.355 kg
      - - - - - - - - - - - - - - - -

      """,
  )
}

test "an offer above its item moves below it" with scenarios {
  expect_output(
    command: "--gift",
    input: """
                   CITY MUSEUM SHOP
      07/01/2027 14:32              Receipt 1042
      ------------------------------------------
      Mug                                  12.00
      3 for 4.50
      Postcard                              4.50
      TOTAL                                16.50

      """,
    stdout: """
              CITY MUSEUM SHOP
      07/01/2027 14:32    Receipt 1042
      --------------------------------
      Mug                        12.00
      Postcard                    4.50
        3 for 4.50
      TOTAL                      16.50
      - - - - - - - - - - - - - - - -
              CITY MUSEUM SHOP

                GIFT RECEIPT
                 07/01/2027
                Receipt 1042

      Mug
      Postcard
        Qty 3
      - - - - - - - - - - - - - - - -

      """,
  )
}

test "a size in a name isn't its count" with scenarios {
  expect_output(
    command: "--gift",
    input: """
                   CITY MUSEUM SHOP
      07/01/2027 14:32              Receipt 1042
      ------------------------------------------
      Print 8x10  3 @ 12.00                36.00
      Poster 50x70  1  15.00               15.00
      VOID Print 8x10                     -12.00
      TOTAL                                39.00

      """,
    stdout: """
              CITY MUSEUM SHOP
      07/01/2027 14:32    Receipt 1042
      --------------------------------
      Print 8x10  3 @ 12.00      36.00
      Poster 50x70  1  15.00     15.00
        VOID Print 8x10         -12.00
      TOTAL                      39.00
      - - - - - - - - - - - - - - - -
              CITY MUSEUM SHOP

                GIFT RECEIPT
                 07/01/2027
                Receipt 1042

      Print 8x10
        Qty 2
      Poster 50x70 1
      - - - - - - - - - - - - - - - -

      """,
  )
}
