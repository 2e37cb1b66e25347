// Which item a quantity belongs to, and the count on the gift copy.
import server/scenarios
import ../main { expect_gift_copy }

test "a quantity may have its price first, or be in brackets" with scenarios {
  sale = """
    Postcard                              9.00
      4.50 x 2
    Pen                                   9.00
      (3 @ 3.00)
    Print                                12.00
      8.50 x 11
    VOID Postcard                        -4.50
    TOTAL                                25.50
    """
  refitted = """
    Postcard                    9.00
      4.50 x 2
    Pen                         9.00
      (3 @ 3.00)
    Print                      12.00
      8.50 x 11
      VOID Postcard            -4.50
    TOTAL                      25.50
    """
  expect_gift_copy(sale, refitted, "Postcard\n  Qty 1\nPen\n  Qty 3\nPrint")
}

test "a weight above its item moves below it" with scenarios {
  sale = """
    Mug                                  12.00
    0.5 kg @ 12.00/kg
    Fudge                                 6.00
    0.355 kg @ 9.99/kg
    Toffee                                3.55
    TOTAL                                21.55
    """
  refitted = """
    Mug                        12.00
    Fudge                       6.00
      0.5 kg @ 12.00/kg
    Toffee                      3.55
      0.355 kg @ 9.99/kg
    TOTAL                      21.55
    """
  expect_gift_copy(sale, refitted, "Mug\nFudge\n  Qty 0.5 kg\nToffee\n  Qty 0.355 kg")
}

test "an offer above its item moves below it" with scenarios {
  sale = """
    Mug                                  12.00
    3 for 4.50
    Postcard                              4.50
    TOTAL                                16.50
    """
  refitted = """
    Mug                        12.00
    Postcard                    4.50
      3 for 4.50
    TOTAL                      16.50
    """
  expect_gift_copy(sale, refitted, "Mug\nPostcard\n  Qty 3")
}

test "a size in a name isn't its count" with scenarios {
  sale = """
    Print 8x10  3 @ 12.00                36.00
    Poster 50x70  1  15.00               15.00
    VOID Print 8x10                     -12.00
    TOTAL                                39.00
    """
  refitted = """
    Print 8x10  3 @ 12.00      36.00
    Poster 50x70  1  15.00     15.00
      VOID Print 8x10         -12.00
    TOTAL                      39.00
    """
  expect_gift_copy(sale, refitted, "Print 8x10\n  Qty 2\nPoster 50x70 1")
}
