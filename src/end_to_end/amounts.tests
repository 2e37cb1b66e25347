// Where the amounts go on the buyer's receipt.
import server/scenarios { CommandResult, run_command }
import ../main { expect_gift_copy, expect_run, for_buyer, from_register, with_tool }

test "plain output lines a double-width amount up with the rest" with scenarios {
  with_tool(() => {
    expect run_command("-w 24 --plain", input: "Mug   5.00\n\u{1b}! TOTAL 5.00").stdout
      == "Mug                 5.00\nTOTAL               5.00\n"
  })
}

test "an amount may have a rate or a second flag" with scenarios {
  sale = """
    Mug                              12.00 20%
    Exhibition catalogue hardback    35.00 0%
      Member discount                -3.50 0%
    Pen                               3.00 T F
    TOTAL                            46.50
    """
  refitted = """
    Mug                    12.00 20%
    Exhibition catalogue   35.00 0%
      hardback
      Member discount      -3.50 0%
    Pen                     3.00 T F
    TOTAL                  46.50
    """
  expect_gift_copy(sale, refitted, "Mug\nExhibition catalogue hardback\nPen")
}

test "a wrapped line's last amount comes after its earlier one" with scenarios {
  sale = """
    Rosetta Stone bookends, resin        59.00
    Exhibition catalogue, hb   35.00     35.00
    TOTAL                                94.00
    Amount tendered 100.00    Change due  6.00
    """
  refitted = """
    Rosetta Stone bookends,    59.00
      resin
    Exhibition catalogue, hb
      35.00                    35.00
    TOTAL                      94.00
    Amount tendered 100.00
      Change due                6.00
    """
  expect_run("", from_register(sale), for_buyer(refitted))
}

test "an amount that the paper can't hold is reported" with scenarios {
  expect_run(
    "-w 8",
    "Urn  12,345.50{each("", "\n")}",
    "Urn\n  12,345\n  .50\n",
    warning: "receipt 1: an amount is wider than the paper, and was split",
  )
}
