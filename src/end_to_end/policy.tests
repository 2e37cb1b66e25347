// The exchange policy at the foot of a gift copy.
import server/scenarios
import ../helpers { bold_off, bold_on }
import ../main { cut_apart, expect_gift_copy, expect_run, for_buyer, from_register, gift_copy }

test "a gift copy ends with its receipt's policy" with scenarios {
  sale = """
    Mug                                  12.00
    Postcard                              4.50
      3 @ 1.50
    TOTAL                                16.50
    CASH                                 20.00
    CHANGE                                3.50

    Exchanges within 30 days with receipt.
    Thank you for your visit
    """
  refitted = """
    Mug                        12.00
    Postcard                    4.50
      3 @ 1.50
    TOTAL                      16.50
    CASH                       20.00
    CHANGE                      3.50

    Exchanges within 30 days with
    receipt.
    Thank you for your visit
    """
  copied = """
    Mug
    Postcard
      Qty 3

    Exchanges within 30 days with
    receipt.
    """
  expect_gift_copy(sale, refitted, copied)
}

test "each copy that was asked for has the policy" with scenarios {
  shop_file = "gift item: Gift slip\ngift sale: Gift slip all\n"
  first_sale = """
    Mug                                  12.00
    Gift slip                             0.00
    Pen                                   3.00
    Gift slip all                         0.00
    TOTAL                                15.00
    CASH                                 15.00

    Exchanges within 30 days.
    """
  second_sale = """
    Mug                                  12.00
    TOTAL                                12.00
    CASH                                 12.00

    Exchanges within 30 days.
    """
  first_refitted = """
    Mug                        12.00
    Gift slip                   0.00
    Pen                         3.00
    Gift slip all               0.00
    TOTAL                      15.00
    CASH                       15.00

    Exchanges within 30 days.
    """
  second_refitted = """
    Mug                        12.00
    TOTAL                      12.00
    CASH                       12.00

    Exchanges within 30 days.
    """
  expect_run(
    "--gift --shop shop.txt",
    cut_apart([from_register(first_sale), from_register(second_sale, number: 1043)]),
    cut_apart([
      for_buyer(first_refitted),
      gift_copy("Mug\n\nExchanges within 30 days."),
      gift_copy("Mug\nPen\n\nExchanges within 30 days."),
      for_buyer(second_refitted, number: 1043),
    ]),
    shop_file,
  )
}

test "a receipt with no policy takes none from the one before, or from its items" with scenarios {
  first_sale = """
    Mug                                  12.00
    TOTAL                                12.00
    CASH                                 12.00

    Exchanges until 31 January.
    """
  second_sale = """
    Point of No Return DVD                9.00
    TOTAL                                 9.00
    CASH                                  9.00

    Returning soon? Join us!
    """
  first_refitted = """
    Mug                        12.00
    TOTAL                      12.00
    CASH                       12.00

    Exchanges until 31 January.
    """
  second_refitted = """
    Point of No Return DVD      9.00
    TOTAL                       9.00
    CASH                        9.00

    Returning soon? Join us!
    """
  expect_run(
    "--gift",
    cut_apart([from_register(first_sale), from_register(second_sale, number: 1043)]),
    cut_apart([
      for_buyer(first_refitted),
      gift_copy("Mug\n\nExchanges until 31 January."),
      for_buyer(second_refitted, number: 1043),
      gift_copy("Point of No Return DVD", number: 1043),
    ]),
  )
}

test "a policy's passages are whole and in order, with nothing between them" with scenarios {
  sale = """
    Mug                                  12.00
    TOTAL                                12.00
    CASH                                 12.00

    Unopened goods may be brought back for an
    exchange within 30 days.
    Open daily from ten

    NO REFUNDS ON EARRINGS
    """
  refitted = """
    Mug                        12.00
    TOTAL                      12.00
    CASH                       12.00

    Unopened goods may be brought
    back for an exchange within 30
    days.
    Open daily from ten

    NO REFUNDS ON EARRINGS
    """
  copied = """
    Mug

    Unopened goods may be brought
    back for an exchange within 30
    days.
    NO REFUNDS ON EARRINGS
    """
  expect_gift_copy(sale, refitted, copied)
}

test "a policy runs on after a word such as within, up to its full stop" with scenarios {
  sale = """
    Mug                                  12.00
    TOTAL                                12.00
    CASH                                 12.00

    Returns accepted within
    30 days of purchase.
    For events, ask at the desk
    """
  refitted = """
    Mug                        12.00
    TOTAL                      12.00
    CASH                       12.00

    Returns accepted within
    30 days of purchase.
    For events, ask at the desk
    """
  expect_gift_copy(sale, refitted, "Mug\n\nReturns accepted within\n30 days of purchase.")
}

test "a policy in capitals runs on to a line that starts with IF or WITH" with scenarios {
  sale = """
    Mug                                  12.00
    TOTAL                                12.00
    CASH                                 12.00

    RETURNS ACCEPTED WITHIN 30 DAYS
    IF UNOPENED AND
    WITH RECEIPT
    THANK YOU
    """
  refitted = """
    Mug                        12.00
    TOTAL                      12.00
    CASH                       12.00

    RETURNS ACCEPTED WITHIN 30 DAYS
    IF UNOPENED AND
    WITH RECEIPT
    THANK YOU
    """
  copied = """
    Mug

    RETURNS ACCEPTED WITHIN 30 DAYS
    IF UNOPENED AND
    WITH RECEIPT
    """
  expect_gift_copy(sale, refitted, copied)
}

test "a policy with a card's digits is left off" with scenarios {
  sale = """
    Mug                                  12.00
    TOTAL                                12.00
    VISA ****4242                        12.00

    Refunds go to the card ending with 4242
    Refunds go to acct 4242
    Refund to Discover 4242
    Card refunds take 5 days.
    Returns: call 020 7946 0000
    Card refunds until 31 January 2027
    """
  refitted = """
    Mug                        12.00
    TOTAL                      12.00
    VISA ****4242              12.00

    Refunds go to the card ending
    with 4242
    Refunds go to acct 4242
    Refund to Discover 4242
    Card refunds take 5 days.
    Returns: call 020 7946 0000
    Card refunds until 31 January
    2027
    """
  copied = """
    Mug

    Card refunds take 5 days.
    Returns: call 020 7946 0000
    Card refunds until 31 January
    2027
    """
  expect_gift_copy(sale, refitted, copied)
}

test "a price leaves a name or takes its passage with it, and other numbers stay" with scenarios {
  footer = """
    Returns now 60 days
    No returns at 50% off
    Returns over $50 need ID
    No refunds on
    éclairs
    """
  sale = """
    Blue mug (was 15.00)                 12.00
    Puzzle, 1,000 pieces                 18.00
    TOTAL                                30.00

    {footer}
    """
  refitted = """
    Blue mug (was 15.00)       12.00
    Puzzle, 1,000 pieces       18.00
    TOTAL                      30.00

    {footer}
    """
  copied = """
    Blue mug
    Puzzle, 1,000 pieces

    Returns now 60 days
    No returns at 50% off
    No refunds on
    éclairs
    """
  expect_gift_copy(sale, refitted, copied)
}

test "a policy stays centered and bold, above the blank lines and the cut" with scenarios {
  sale = """
    Mug                                  12.00
    TOTAL                                12.00
    CASH                                 12.00

    {bold_on}          Returns within 28 days{bold_off}
                    Thank you


    """
  refitted = """
    Mug                        12.00
    TOTAL                      12.00
    CASH                       12.00

         {bold_on}Returns within 28 days{bold_off}
               Thank you


    """
  expect_run(
    "--gift",
    cut_apart([from_register(sale)]),
    cut_apart([
      for_buyer(refitted),
      gift_copy("Mug\n\n     {bold_on}Returns within 28 days{bold_off}\n\n", is_bold: true),
    ]),
  )
}

test "a policy is wrapped to the paper" with scenarios {
  sale = """
    Mug                                  12.00
    TOTAL                                12.00
    Exchanges within 30 days with receipt.
    """
  printed = """
      CITY MUSEUM SHOP
    07/01/2027 14:32
    Receipt 1042
    --------------------
    Mug            12.00
    TOTAL          12.00
    Exchanges within 30
    days with receipt.
    - - - - - - - - - -
      CITY MUSEUM SHOP

        GIFT RECEIPT
         07/01/2027
        Receipt 1042

    Mug

    Exchanges within 30
    days with receipt.
    - - - - - - - - - -

    """
  expect_run("--gift -w 20", from_register(sale), printed)
}
