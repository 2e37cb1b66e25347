// Payments stay off the gift copy.
import server/scenarios
import ../main { expect_gift_copy }

test "payments before the total stay off the gift copy" with scenarios {
  sale = """
    Mug                                  12.00
    Scarf                                30.00
    Gift card 6035 7101                  10.00
      Remaining balance                  15.00
    Apple Pay                             5.00
    BALANCE DUE                          27.00
    """
  refitted = """
    Mug                        12.00
    Scarf                      30.00
    Gift card 6035 7101        10.00
      Remaining balance        15.00
    Apple Pay                   5.00
    BALANCE DUE                27.00
    """
  expect_gift_copy(sale, refitted, "Mug\nScarf")
}

test "a voucher after a subtotal stays off the gift copy" with scenarios {
  sale = """
    Mug                                  12.00
    Scarf                                30.00
    SUBTOTAL                             42.00
    Gift voucher                         10.00
    BALANCE DUE                          32.00
    CASH                                 32.00
    """
  refitted = """
    Mug                        12.00
    Scarf                      30.00
    SUBTOTAL                   42.00
    Gift voucher               10.00
    BALANCE DUE                32.00
    CASH                       32.00
    """
  expect_gift_copy(sale, refitted, "Mug\nScarf")
}

test "a gift card that was sold stays off too, with its quantity" with scenarios {
  sale = """
    Mug                                  12.00
    GIFT CARD                            50.00
      2 @ 25.00
    Greeting card                         3.00
    TOTAL                                65.00
    """
  refitted = """
    Mug                        12.00
    GIFT CARD                  50.00
      2 @ 25.00
    Greeting card               3.00
    TOTAL                      65.00
    """
  expect_gift_copy(sale, refitted, "Mug\nGreeting card")
}

test "a cardholder's details stay off the gift copy" with scenarios {
  sale = """
    Mug                                  12.00
    VISA ****4242                         5.00
    J SMITH
    Exp 12/29
    Pen                                   3.00
    CASH                                  2.00
    Silk scarf
      1 @ 30.00                          30.00
    BALANCE DUE                          38.00
    """
  refitted = """
    Mug                        12.00
    VISA ****4242               5.00
    J SMITH
    Exp 12/29
    Pen                         3.00
    CASH                        2.00
    Silk scarf
      1 @ 30.00                30.00
    BALANCE DUE                38.00
    """
  expect_gift_copy(sale, refitted, "Mug\nPen\nSilk scarf\n  Qty 1")
}

test "Master Card, American Express and Discover stay off the gift copy" with scenarios {
  sale = """
    Mug                                  12.00
    Discover Egypt                        9.00
    Master Card 4242                      5.00
      J SMITH
      Exp 12/29
    American Express                      6.00
    Discover 1005                        10.00
    TOTAL                                21.00
    """
  refitted = """
    Mug                        12.00
    Discover Egypt              9.00
    Master Card 4242            5.00
      J SMITH
      Exp 12/29
    American Express            6.00
    Discover 1005              10.00
    TOTAL                      21.00
    """
  expect_gift_copy(sale, refitted, "Mug\nDiscover Egypt")
}
