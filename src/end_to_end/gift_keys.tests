// Which copies are printed when the shop has gift keys.
import server/scenarios { CommandResult, run_command }
import ../helpers { cut }
import ../main { cut_apart, expect_run, for_buyer, from_register, gift_copy, torn_apart, with_tool }

test "with a key for it, only a sale that asks is copied" with scenarios {
  shop_file = "gift sale: Gift slip all\n"
  first_sale = """
    Mug                                  12.00
    VOID Scarf                           -2.00
    TOTAL                                10.00
    """
  second_sale = """
    Gift slip all                         0.00
    Scarf                                30.00
    Gift slip all                         0.00
    Pen                                   3.00
    TOTAL                                33.00
    """
  third_sale = """
    Pen                                   3.00
    Gift slip all                         0.00
    VOID Gift slip all                    0.00
    TOTAL                                 3.00
    """
  first_refitted = """
    Mug                        12.00
      VOID Scarf               -2.00
    TOTAL                      10.00
    """
  second_refitted = """
    Gift slip all               0.00
    Scarf                      30.00
    Gift slip all               0.00
    Pen                         3.00
    TOTAL                      33.00
    """
  third_refitted = """
    Pen                         3.00
    Gift slip all               0.00
      VOID Gift slip all        0.00
    TOTAL                       3.00
    """
  expect_run(
    "--gift --shop shop.txt",
    cut_apart([
      from_register(first_sale),
      from_register(second_sale, number: 1043),
      from_register(third_sale, number: 1044),
    ]),
    cut_apart([
      for_buyer(first_refitted),
      for_buyer(second_refitted, number: 1043),
      gift_copy("Scarf\nPen", number: 1043),
      for_buyer(third_refitted, number: 1044),
    ]),
    shop_file,
  )
}

test "each item that asks has its own copy, and the sale's comes last" with scenarios {
  shop_file = "gift item: Gift slip\ngift sale: Gift slip all\nomit: Wrapping\n"
  sale = """
    Mug                                  12.00
    Gift slip all                         0.00
    Scarf                                30.00
      Blue silk
      Member discount                    -3.00
    Wrapping                              2.00
    Gift slip                             0.00
    Postcard                              4.50
      3 @ 1.50
    Gift slip                             0.00
    Gift slip                             0.00
    VOID Postcard                        -1.50
    TOTAL                                44.00
    VISA ****4242                        44.00
    """
  refitted = """
    Mug                        12.00
    Gift slip all               0.00
    Scarf                      30.00
      Blue silk
      Member discount          -3.00
    Wrapping                    2.00
    Gift slip                   0.00
    Postcard                    4.50
      3 @ 1.50
    Gift slip                   0.00
    Gift slip                   0.00
      VOID Postcard            -1.50
    TOTAL                      44.00
    VISA ****4242              44.00
    """
  expect_run(
    "--gift --shop shop.txt",
    from_register(sale),
    torn_apart([
      for_buyer(refitted),
      gift_copy("Scarf\n  Blue silk"),
      gift_copy("Postcard\n  Qty 2"),
      gift_copy("Mug\nScarf\n  Blue silk\nPostcard\n  Qty 2"),
    ]),
    shop_file,
  )
}

test "a key passes to no other item, and one with none above it is reported" with scenarios {
  shop_file = "gift item: Gift slip\ngift sale: Gift slip all\nomit: Wrapping\n"
  first_sale = """
    Mug                                  12.00
    Scarf                                30.00
    Gift slip                             0.00
    VOID Scarf                          -30.00
    Pen                                   3.00
    Gift slip                             0.00
    Tote bag                              8.00
    Gift slip                             0.00
    Pencil                                1.00
    Gift slip                             0.00
    VOID Gift slip                        0.00
    TOTAL                                24.00
    """
  second_sale = """
    Gift slip                             0.00
    Mug                                  12.00
    TOTAL                                12.00
    """
  first_refitted = """
    Mug                        12.00
    Scarf                      30.00
    Gift slip                   0.00
      VOID Scarf              -30.00
    Pen                         3.00
    Gift slip                   0.00
    Tote bag                    8.00
    Gift slip                   0.00
    Pencil                      1.00
    Gift slip                   0.00
      VOID Gift slip            0.00
    TOTAL                      24.00
    """
  second_refitted = """
    Gift slip                   0.00
    Mug                        12.00
    TOTAL                      12.00
    """
  expect_run(
    "--gift --shop shop.txt",
    cut_apart([from_register(first_sale), from_register(second_sale, number: 1043)]),
    cut_apart([
      for_buyer(first_refitted),
      gift_copy("Pen"),
      gift_copy("Tote bag"),
      for_buyer(second_refitted, number: 1043),
    ]),
    shop_file,
    warning: "receipt 2: a gift item key has no item above it",
  )
}

test "each copy ends with its receipt's blank lines and cut" with scenarios {
  sale = "Mug     5.00\nSlip    0.00\nPen     1.00\nSlip    0.00\nTOTAL   6.00\n\n{cut}"
  printed = "{sale}GIFT RECEIPT\n\nMug\n\n{cut}GIFT RECEIPT\n\nPen\n\n{cut}"
  with_tool(() => {
    scenarios.write_file("shop.txt", "gift item: Slip")
    expect run_command("-w 12 --gift --shop shop.txt", sale) == CommandResult { stdout: printed }
    expect run_command("-w 12 --gift --shop shop.txt --plain", sale)
      == CommandResult { stdout: printed.replace(cut, "- - - - - -\n") }
  })
}
