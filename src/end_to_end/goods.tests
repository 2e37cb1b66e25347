// Which lines a gift copy lists as goods.
import server/scenarios
import ../helpers { to_left_edge }
import ../main { expect_gift_copy }

test "goods with a discount's or a void's word are goods" with scenarios {
  sale = """
    Mug                                  12.00
    Promo mug                             8.00
    Enter the Void DVD                   12.00
    Member discount                       1.20
    Pen                                   3.00
    Pen VOID                              3.00
    TOTAL                                30.80
    """
  refitted = """
    Mug                        12.00
    Promo mug                   8.00
    Enter the Void DVD         12.00
      Member discount           1.20
    Pen                         3.00
      Pen VOID                  3.00
    TOTAL                      30.80
    """
  expect_gift_copy(sale, refitted, "Mug\nPromo mug\nEnter the Void DVD")
}

test "a running balance and a sum of savings aren't gifts" with scenarios {
  sale = """
    Mug                                  12.00
    Running balance                      12.00
    Pen                                   3.00
    You saved today                       2.00
    Scarf                                30.00
    TOTAL                                45.00
    """
  refitted = """
    Mug                        12.00
    Running balance            12.00
    Pen                         3.00
    You saved today             2.00
    Scarf                      30.00
    TOTAL                      45.00
    """
  expect_gift_copy(sale, refitted, "Mug\nPen\nScarf")
}

test "a move to the left edge isn't an indent" with scenarios {
  sale = """
    Mug                                  12.00
    {to_left_edge}Pen                                   3.00
    {to_left_edge}Silk scarf
      1 @ 30.00                          30.00
    TOTAL                                45.00
    """
  refitted = """
    Mug                        12.00
    Pen                         3.00
    Silk scarf
      1 @ 30.00                30.00
    TOTAL                      45.00
    """
  expect_gift_copy(sale, refitted, "Mug\nPen\nSilk scarf\n  Qty 1")
}
