// What each kind of name in a shop file does, and when the file is refused.
import server/scenarios { CommandResult, run_command }
import ../helpers { priced }
import ../main { cut_apart, expect_run, for_buyer, from_register, gift_copy, torn_apart, with_tool }

test "the shop's goods are items on both copies" with scenarios {
  shop_file = """
    # Our stock
    goods: Death and Taxes
    goods: greeting card

    goods: Total Eclipse poster
    goods: Gift card holder

    """
  sale = """
    Mug                                  12.00
    Death and Taxes                       9.00
    Member discount                      -0.90
    SUBTOTAL                             20.10
    Greeting card                         9.00
      3 @ 3.00
    TOTAL ECLIPSE POSTER                 12.00
    VOID Greeting card                   -3.00
    Gift card holder                      4.00
    Gift card                             5.00
    BALANCE DUE                          37.10
    """
  refitted = """
    Mug                        12.00
    Death and Taxes             9.00
      Member discount          -0.90
    SUBTOTAL                   20.10
    Greeting card               9.00
      3 @ 3.00
    TOTAL ECLIPSE POSTER       12.00
      VOID Greeting card       -3.00
    Gift card holder            4.00
    Gift card                   5.00
    BALANCE DUE                37.10
    """
  copied = """
    Mug
    Death and Taxes
    Greeting card
      Qty 2
    TOTAL ECLIPSE POSTER
    Gift card holder
    """
  expect_run(
    "--gift --shop shop.txt",
    from_register(sale),
    torn_apart([for_buyer(refitted), gift_copy(copied)]),
    shop_file,
  )
}

test "the shop's payment and total are read as the usual ones" with scenarios {
  shop_file = "payment: Loyalty points\ntotal: T O T A L\n"
  first_sale = """
    Mug                                  12.00
    Loyalty points 8812                   5.00
    J SMITH
    Pen                                   3.00
    T O T A L                            10.00
    CASH                                 10.00
    """
  second_sale = """
    Scarf                                30.00
    T O T A L                            30.00
    LOYALTY POINTS                       30.00
    """
  first_refitted = """
    Mug                        12.00
    Loyalty points 8812         5.00
    J SMITH
    Pen                         3.00
    T O T A L                  10.00
    CASH                       10.00
    """
  second_refitted = """
    Scarf                      30.00
    T O T A L                  30.00
    LOYALTY POINTS             30.00
    """
  expect_run(
    "--gift --shop shop.txt",
    from_register(first_sale) + from_register(second_sale, number: 1043),
    torn_apart([
      for_buyer(first_refitted),
      gift_copy("Mug\nPen"),
      for_buyer(second_refitted, number: 1043),
      gift_copy("Scarf", number: 1043),
    ]),
    shop_file,
  )
}

test "omitted goods are on no gift copy" with scenarios {
  shop_file = "omit: Donation\nomit: Carrier bag\n"
  first_sale = """
    Pen                                   3.00
    Donation                              3.00
    VOID                                 -3.00
    Carrier bag
      2 @ 0.10                            0.20
    Carrier bag charm                     6.00
    DONATION                              5.00
      Roof appeal
    TOTAL                                14.20
    """
  second_sale = """
    Donation                              5.00
    2 x Carrier bag                       0.20
    TOTAL                                 5.20
    """
  first_refitted = """
    Pen                         3.00
    Donation                    3.00
      VOID                     -3.00
    Carrier bag
      2 @ 0.10                  0.20
    Carrier bag charm           6.00
    DONATION                    5.00
      Roof appeal
    TOTAL                      14.20
    """
  second_refitted = """
    Donation                    5.00
    2 x Carrier bag             0.20
    TOTAL                       5.20
    """
  expect_run(
    "--gift --shop shop.txt",
    cut_apart([from_register(first_sale), from_register(second_sale, number: 1043)]),
    cut_apart([
      for_buyer(first_refitted),
      gift_copy("Pen\nCarrier bag charm"),
      for_buyer(second_refitted, number: 1043),
    ]),
    shop_file,
  )
}

test "a size is a word of a name" with scenarios {
  shop_file = "omit: Bag\nomit: Box 8x10\n"
  sale = """
    Bag                                   0.10
    Bag 30x40                             8.00
    Box 8x10                              1.00
    10x15 card                            3.00
    TOTAL                                12.10
    """
  refitted = """
    Bag                         0.10
    Bag 30x40                   8.00
    Box 8x10                    1.00
    10x15 card                  3.00
    TOTAL                      12.10
    """
  expect_run(
    "--gift --shop shop.txt",
    from_register(sale),
    torn_apart([for_buyer(refitted), gift_copy("Bag 30x40\n10x15 card")]),
    shop_file,
  )
}

fn expect_refusal(shop_file: [u8], message: Str) {
  input = from_register(priced("Mug", 1200) + priced("TOTAL", 1200).trim_end())
  with_tool(() => {
    scenarios.write_file("shop.txt", shop_file)
    for command in ["--gift --shop shop.txt", "--shop shop.txt"] {
      expect run_command(command, input)
        == CommandResult { exit_code: 2, stderr: "refit: {message}\n" }
    }
  })
}

test "a shop file is refused at its first wrong line" with scenarios {
  expect_refusal(
    "# Our words\ngoods: Tote bag\n\nomit: TOTE-BAG\nhide: Donation\n",
    "shop file, line 4: the name already has another kind",
  )
}

test "a shop file can't call a gift card goods" with scenarios {
  expect_refusal(
    "goods: Visa poster\ngoods: Gift card holder\ngoods: Gift card\n",
    "shop file, line 3: goods can't be named by only a till's words for totals, taxes and payments",
  )
}

test "a shop file has to be UTF-8" with scenarios {
  expect_refusal(concat(["goods: Caf", [0xE9]]), "\"shop.txt\": it isn't UTF-8 text")
}

test "a shop file has to exist" with scenarios {
  with_tool(() => {
    expect run_command("--shop x in")
      == CommandResult { exit_code: 2, stderr: "refit: \"x\": no such file or folder\n" }
  })
}
