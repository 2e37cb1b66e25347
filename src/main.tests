// These tests run the real main on a simulated machine. Those here are about the command line, the
// stream and the cuts. Those in end_to_end/ use the same helpers, and have a file for each topic.
import server/scenarios { CommandResult, run_command, start_command }
import ./helpers { bold_off, bold_on, cut, open_drawer }

pub fn with_tool(scene: fn()) {
  scenarios.run(main, autostart: false, files: [("in", "Thank you\n")], scene)
}

// Checks all that a command prints, and its exit code. The shop file is at shop.txt.
pub fn expect_run(
  command: Str,
  input: Str,
  stdout: Str,
  shop_file: Str = "",
  warning: Str? = none,
) {
  expected = match warning {
    some(message) => CommandResult { exit_code: 1, stdout, stderr: "refit: {message}\n" }
    none => CommandResult { stdout }
  }

  with_tool(() => {
    scenarios.write_file("shop.txt", shop_file)
    expect run_command(command, input) == expected
  })
}

// The usual case of that: one sale with no cut, and its gift copy.
pub fn expect_gift_copy(sale: Str, refitted: Str, copied: Str, warning: Str? = none) {
  stdout = torn_apart([for_buyer(refitted), gift_copy(copied)])
  expect_run("--gift", from_register(sale), stdout, warning: warning)
}

// A sale under the shop's header, as its 42-column register prints it.
pub fn from_register(sale: Str, number: Int = 1042) -> Text {
  """
                 CITY MUSEUM SHOP
    07/01/2027 14:32              Receipt {number}
    ------------------------------------------
    {sale}

    """
}

// The same on the new paper, at the default width.
pub fn for_buyer(refitted: Str, number: Int = 1042) -> Text {
  """
            CITY MUSEUM SHOP
    07/01/2027 14:32    Receipt {number}
    --------------------------------
    {refitted}

    """
}

// Its gift copy, with these lines under the heading.
pub fn gift_copy(copied: Str, number: Int = 1042, is_bold: Bool = false) -> Text {
  title = if is_bold { "{bold_on}GIFT RECEIPT{bold_off}" } else { "GIFT RECEIPT" }
  """
            CITY MUSEUM SHOP

              {title}
               07/01/2027
              Receipt {number}

    {copied}

    """
}

pub fn cut_apart(papers: [Text]) -> Text { papers.map(paper => "{paper}\u{1d}V\u{0}").join("") }

pub fn torn_apart(papers: [Text]) -> Text {
  papers.map(paper => "{paper}- - - - - - - - - - - - - - - -\n").join("")
}

test "a file or standard input is refitted" with scenarios {
  with_tool(() => {
    expect run_command("-w 8 in") == CommandResult { stdout: "Thank\nyou\n" }
    expect run_command("-w 8 -", input: "Thank you") == CommandResult { stdout: "Thank\nyou\n" }
    expect run_command("") == CommandResult {}
  })
}

test "a file may have CR LF, dots before an amount and decimal commas" with scenarios {
  sale = """
    Café mug...........................12,00 €
    Bronze bust
                                    1.234,50 €
    TOTAL                           1.246,50 €
    """
  refitted = """
    Café mug                 12,00 €
    Bronze bust           1.234,50 €
    TOTAL                 1.246,50 €
    """
  file = from_register(sale).replace("07/01/2027", "07.01.2027").replace("\n", "\r\n")
  buyers = for_buyer(refitted).replace("07/01/2027", "07.01.2027")
  with_tool(() => {
    scenarios.write_file("sale.txt", file)
    expect run_command("--gift sale.txt")
      == CommandResult { stdout: torn_apart([buyers, gift_copy("Café mug\nBronze bust")]) }
  })
}

test "--single-byte counts each byte of UTF-8 as a column" with scenarios {
  expect_run("-w 12 --single-byte", "Café crème 2\n", "Café crème\n2\n")
}

test "commands reach the printer, unless the output is plain" with scenarios {
  input = "\u{1b}@{bold_on}Thank you{bold_off}\n{cut}{open_drawer}"
  with_tool(() => {
    expect run_command("-w 8", input).stdout
      == "\u{1b}@{bold_on}Thank{bold_off}\n{bold_on}you{bold_off}\n{cut}{open_drawer}"
    expect run_command("-w 8 --plain", input).stdout == "Thank\nyou\n- - - -\n"
  })
}

test "an unknown command is reported, and printing goes on" with scenarios {
  with_tool(() => {
    expect run_command("", input: "a\n{cut}\u{1b}~b\n{cut}c\n") == CommandResult {
      exit_code: 1,
      stdout: "a\n{cut}b\n{cut}c\n",
      stderr: "refit: receipt 2: an unknown or unfinished printer command was left out\n",
    }
  })
}

test "a receipt with an unknown command has its gift copy, with no barcode" with scenarios {
  barcode = "\u{1d}kE\u{4}1200"
  sale = """
    \u{1b}~Mug                                  12.00
    TOTAL                                12.00
    {barcode}Exchanges until 31.01.2027
    """
  refitted = """
    Mug                        12.00
    TOTAL                      12.00
    {barcode}Exchanges until 31.01.2027
    """
  expect_run(
    "--gift",
    cut_apart([from_register(sale) + open_drawer]),
    cut_apart([for_buyer(refitted) + open_drawer, gift_copy("Mug\n\nExchanges until 31.01.2027")]),
    warning: "receipt 1: an unknown or unfinished printer command was left out",
  )
}

test "a wrong width, a missing file and lost output each have their exit code" with scenarios {
  with_tool(() => {
    expect run_command("-w 7 in").exit_code == 2
    expect run_command("-w 1001 in").exit_code == 2
    expect run_command("--ends-with= in").exit_code == 2
    expect run_command("x")
      == CommandResult { exit_code: 2, stderr: "refit: \"x\": no such file or folder\n" }

    process = start_command("in")
    process.close_output()
    expect process.wait_for_exit(1m) == 3
  })
}

test "a gift copy follows its receipt, and is cut off in the same way" with scenarios {
  barcode = "\u{1d}kE\u{4}5.00"
  receipt = "Mug     5.00\n{bold_on}TOTAL{bold_off}   5.00\n{barcode}\n\n{open_drawer}{cut}"
  gift = "{bold_on}GIFT RECEIPT{bold_off}\n\nMug\n\n\n{cut}"
  with_tool(() => {
    expect run_command("-w 12 --gift", input: receipt.repeat(2))
      == CommandResult { stdout: (receipt + gift).repeat(2) }
  })
}

test "without a cutter, a gift copy has lines to tear along" with scenarios {
  with_tool(() => {
    expect run_command("-w 12 --gift", input: "Mug  5.00\nTOTAL  5.00").stdout
      == "Mug     5.00\nTOTAL   5.00\n- - - - - -\nGIFT RECEIPT\n\nMug\n- - - - - -\n"
  })
}

test "a missing gift copy is reported, unless nothing was bought" with scenarios {
  with_tool(() => {
    expect run_command("-w 12 --gift", input: "VISA  5.00\n{cut}Mug  5.00\n") == CommandResult {
      exit_code: 1,
      stdout: "VISA    5.00\n{cut}Mug     5.00\n",
      stderr: "refit: receipt 2: no total was recognized, so there is no gift copy\n",
    }
  })
}

test "a sale whose total isn't recognized is printed, with a warning and no copy" with scenarios {
  sale = """
    Mug                                  12.00
    SUMME                                12.00
    """
  refitted = """
    Mug                        12.00
    SUMME                      12.00
    """
  expect_run(
    "--gift",
    from_register(sale),
    for_buyer(refitted),
    warning: "receipt 1: no total was recognized, so there is no gift copy",
  )
}

test "receipts with no cut between them each get a gift copy" with scenarios {
  sale = "Mug     5.00\nTOTAL   5.00\nThank you\n"
  gift = "- - - - - -\nGIFT RECEIPT\n\nMug\n- - - - - -\n"
  with_tool(() => {
    expect run_command("-w 12 --gift --plain", sale.repeat(2)).stdout == (sale + gift).repeat(2)
    expect run_command(
      "-w 12 --gift --plain --ends-with Thank",
      "No. 1\n{sale}No. 2\n{sale}",
    ).stdout
      == "No. 1\n{sale}- - - - - -\nNo. 1\n\nGIFT RECEIPT\n\nMug\n- - - - - -\n"
        + "No. 2\n{sale}- - - - - -\nNo. 2\n\nGIFT RECEIPT\n\nMug\n- - - - - -\n"
  })
}

test "--ends-with parts receipts that each start with their own number" with scenarios {
  input = """
    Receipt 1042
    Mug                                  12.00
    TOTAL                                12.00
    Thank you
    Receipt 1043
    Pen                                   3.00
    TOTAL                                 3.00
    Thank you

    """
  stdout = """
    Receipt 1042
    Mug                        12.00
    TOTAL                      12.00
    Thank you
    - - - - - - - - - - - - - - - -
              GIFT RECEIPT
              Receipt 1042

    Mug
    - - - - - - - - - - - - - - - -
    Receipt 1043
    Pen                         3.00
    TOTAL                       3.00
    Thank you
    - - - - - - - - - - - - - - - -
              GIFT RECEIPT
              Receipt 1043

    Pen
    - - - - - - - - - - - - - - - -

    """
  expect_run("--gift --ends-with 'Thank you'", input, stdout)
}

test "an odd byte in a journal only touches its own receipt" with scenarios {
  sale = "Shop\nCafé  5,00 €\nTOTAL  5,00 €\n"
  with_tool(() => {
    expect run_command("--gift", "\u{feff}{sale}{sale}").stdout.count("GIFT RECEIPT") == 2
    expect run_command("", "{sale}{sale}\u{1b}~{sale}").stderr.starts_with("refit: receipt 3:")
  })
}
