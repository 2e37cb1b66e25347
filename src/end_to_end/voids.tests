// What a void leaves on the gift copy.
import server/scenarios
import ../main { expect_gift_copy }

test "voiding one of several lowers the count" with scenarios {
  sale = """
    Postcard                              4.50
      3 @ 1.50
    Pencil                                1.50
    VOID Postcard                        -1.50
    TOTAL                                 4.50
    """
  refitted = """
    Postcard                    4.50
      3 @ 1.50
    Pencil                      1.50
      VOID Postcard            -1.50
    TOTAL                       4.50
    """
  expect_gift_copy(sale, refitted, "Postcard\n  Qty 2\nPencil")
}

test "a second void takes off what remains" with scenarios {
  sale = """
    Postcard                              4.50
      3 @ 1.50
    Mug                                  12.00
    VOID Postcard                        -1.50
    VOID Postcard                        -3.00
    TOTAL                                12.00
    """
  refitted = """
    Postcard                    4.50
      3 @ 1.50
    Mug                        12.00
      VOID Postcard            -1.50
      VOID Postcard            -3.00
    TOTAL                      12.00
    """
  expect_gift_copy(sale, refitted, "Mug")
}

test "a void goes by the longest name that fits" with scenarios {
  sale = """
    Postcard set                          9.00
      2 @ 4.50
    Postcard                              4.50
      3 @ 1.50
    VOID Postcard set                    -4.50
    TOTAL                                 9.00
    """
  refitted = """
    Postcard set                9.00
      2 @ 4.50
    Postcard                    4.50
      3 @ 1.50
      VOID Postcard set        -4.50
    TOTAL                       9.00
    """
  expect_gift_copy(sale, refitted, "Postcard set\n  Qty 1\nPostcard\n  Qty 3")
}

test "a void may be for an item's discounted price" with scenarios {
  sale = """
    Mug                                  12.00
    Scarf                                30.00
      Member discount                    -3.00
    Pen                                   3.00
    Tote bag                             27.00
    VOIDED Mug                          -12.00
    VOID Scarf                          -27.00
    TOTAL                                30.00
    """
  refitted = """
    Mug                        12.00
    Scarf                      30.00
      Member discount          -3.00
    Pen                         3.00
    Tote bag                   27.00
      VOIDED Mug              -12.00
      VOID Scarf              -27.00
    TOTAL                      30.00
    """
  expect_gift_copy(sale, refitted, "Pen\nTote bag")
}

test "voiding a discount leaves an item of the same price" with scenarios {
  sale = """
    Pen                                   3.00
    Scarf                                30.00
    Member discount                      -3.00
    VOID Member discount                  3.00
    TOTAL                                33.00
    """
  refitted = """
    Pen                         3.00
    Scarf                      30.00
      Member discount          -3.00
      VOID Member discount      3.00
    TOTAL                      33.00
    """
  expect_gift_copy(sale, refitted, "Pen\nScarf")
}

test "a void on two lines lowers the count" with scenarios {
  sale = """
    Mug                                  12.00
    Postcard
      3 @ 1.50                            4.50
    VOID Postcard
      1 @ 1.50                           -1.50
    TOTAL                                15.00
    """
  refitted = """
    Mug                        12.00
    Postcard
      3 @ 1.50                  4.50
      VOID Postcard
      1 @ 1.50                 -1.50
    TOTAL                      15.00
    """
  expect_gift_copy(sale, refitted, "Mug\nPostcard\n  Qty 2")
}

test "an item that's voided under a banner is left off" with scenarios {
  sale = """
    Mug                                  12.00
    Scarf                                30.00
                   *** VOID ***
    Scarf                               -30.00
    TOTAL                                12.00
    """
  refitted = """
    Mug                        12.00
    Scarf                      30.00
              *** VOID ***
      Scarf                   -30.00
    TOTAL                      12.00
    """
  expect_gift_copy(sale, refitted, "Mug")
}

test "a void that fits nothing is reported, and not applied" with scenarios {
  sale = """
    Mug                                  12.00
    Pencil                                1.50
    VOID Mug                             -1.50
    TOTAL                                12.00
    """
  refitted = """
    Mug                        12.00
    Pencil                      1.50
      VOID Mug                 -1.50
    TOTAL                      12.00
    """
  expect_gift_copy(
    sale,
    refitted,
    "Mug\nPencil",
    warning: "receipt 1: a void fits no item, so the gift copy doesn't apply it",
  )
}

test "a wrapped void that can't be read is reported" with scenarios {
  sale = """
    Mug                                  12.00
    Rosetta Stone bookends               45.00
    VOID Rosetta
      bookends                          -45.00
    TOTAL                                12.00
    """
  refitted = """
    Mug                        12.00
    Rosetta Stone bookends     45.00
      VOID Rosetta
      bookends                -45.00
    TOTAL                      12.00
    """
  expect_gift_copy(
    sale,
    refitted,
    "Mug\nRosetta Stone bookends",
    warning: "receipt 1: a void fits no item, so the gift copy doesn't apply it",
  )
}
