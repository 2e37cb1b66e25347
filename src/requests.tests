import ./helpers { cut, shop_of, slips_of }
import ./printer { Printer }
import ./refit { Job }

const keys = "gift item: Gift slip\ngift sale: Gift slip all\nomit: Wrapping"

// Each copy's items on one line, and then each warning's name. A slash parts the lines.
fn copies(sale: Str, wants_gift_copy: Bool = true) -> List<Text> {
  var printer = Printer(32)
  job = Job { wants_gift_copy, shop: shop_of(keys) }
  warnings = refit.print_slip(edit printer, slips_of(sale.replace("/", "\n") + cut)[0], job)
  output = printer.take_output().into_text() else panic("not UTF-8")
  papers = output.split_text(cut)
  papers[1..papers.size - 1].map(paper => {
    paper.trim().trim_prefix("GIFT RECEIPT\n\n").replace("\n  ", "/").replace("\n", "/")
  }) + warnings.map(warning => "{warning.name}")
}

test "a key asks for the sale's copy from anywhere among the items" {
  var lines: List<Str> = ["Mug  5.00", "Pen  1.00", "SUBTOTAL  6.00", "CASH  1.00", "TOTAL  5.00"]
  at = each(0..=5)
  lines.insert(at, each("Gift slip all  0.00", "GIFT SLIP (ALL)  FREE", "Gift slip/  all  0.50"))
  expect copies(lines.join("/")).join("|") == if at < 5 { "Mug/Pen" } else { "" }
  expect copies(lines.join("/"), wants_gift_copy: false).is_empty()
}

test "a voided key asks for nothing" {
  void = each(
    "VOID Gift slip all  0.00",
    "VOID  0.00",
    "VOID Gift slip/all  0.00",
    "*** VOID ***/Gift slip all  -0.00",
    "*** VOID ***/Gift slip all  0.00",
  )

  sale = "Mug  5.00/Gift slip all  0.00/{void}/TOTAL  5.00"
  expect copies(sale).is_empty()
  expect copies("Gift slip all  0.00/{sale}") == ["Mug"]
}

test "only a sale that asks for a copy is warned about it" {
  expect copies(each("Mug  5.00", "Mug  5.00/VOID Mug  -1.00/TOTAL  4.00")).is_empty()
  expect copies("Gift slip all  0.00/Mug  5.00") == ["no_gift_copy"]
  expect copies("Gift slip all  0.00/Mug  5.00/VOID Mug  -1.00/TOTAL  4.00")
    == ["Mug", "unfit_void"]
  expect copies("Gift slip all  0.00/Wrapping  2.00/TOTAL  2.00").is_empty()
}

test "a note above a key stays with its item" {
  lines = each("Blue/Gift slip all  0.00", "  Blue/  Gift slip all  0.00")
  expect copies("Mug  5.00/{lines}/TOTAL  5.00") == ["Mug/Blue"]
}
