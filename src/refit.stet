// Prints one slip on the new paper.
import ./cells { ink }
import ./gift { GiftCopy, Gifts }
import ./layout { Page }
import ./policy { Policy }
import ./printer { Printer }
import ./receipt { Line }
import ./rows { Row }
import ./shop { Shop }
import ./stream { Slip }

// Something that the user should know about a slip, although it was printed.
pub table Warning | message: LogLine {
  unknown_command | "an unknown or unfinished printer command was left out"
  split_amount    | "an amount is wider than the paper, and was split"
  no_gift_copy    | "no total was recognized, so there is no gift copy"
  unfit_void      | "a void fits no item, so the gift copy doesn't apply it"
  stray_key       | "a gift item key has no item above it"
}

pub data Job { is_plain: Bool = false, wants_gift_copy: Bool = false, shop: Shop = Shop() }

pub fn print_slip(edit printer: Printer, slip: Slip, job: Job) -> List<Warning> {
  // The receipt's own lines come first, and a gift copy only adds to them.
  claim any end in 0..=printer.printed.size {
    shows_in_order(
      printer.printed[..end],
      old printer.printed,
      layout.reflowed(job.printable(receipt.recognize(slip.lines, job.shop)), printer.width),
      printer.width,
    )
  }

  var warnings = List<Warning>()
  if slip.has_unknown_command() { warnings.push(:unknown_command) }

  lines = job.printable(receipt.recognize(slip.lines, job.shop))
  if not lines.all(line => layout.has_room_for_amount(line, printer.width)) {
    warnings.push(:split_amount)
  }

  print_lines(edit printer, lines)
  spec receipt_rows = printer.printed
  for command in slip.commands { printer.send(command) }
  if slip.cut is some(command) { printer.cut(command) }
  prove printer.printed[..receipt_rows.size] == receipt_rows
  if job.wants_gift_copy {
    for_gift = job.printable(receipt.recognize_for_gift(slip.lines, job.shop))
    gifts = Gifts.of(for_gift, job.shop.has_keys)
    if gifts.lacks_total { warnings.push(:no_gift_copy) }
    if gifts.has_unfit_void { warnings.push(:unfit_void) }
    if gifts.has_stray_key { warnings.push(:stray_key) }
    print_gift_copies(edit printer, gifts.copies, Policy.of(lines, for_gift), lines, slip.cut)
    prove printer.printed[..receipt_rows.size] == receipt_rows
  }

  warnings
}

fn print_gift_copies(
  edit printer: Printer,
  copies: [GiftCopy],
  policy: Policy,
  receipt: [Line],
  cut: List<u8>?,
) {
  claim (old printer.printed).is_prefix_of(printer.printed)

  // All the copies of one sale carry the same policy.
  claim before print_gift_copy(policy: carried) { carried.lines == policy.lines }

  if cut is none and not copies.is_empty() { printer.tear_line() }
  for gift in copies { print_gift_copy(edit printer, gift, policy, receipt, cut) }
}

// The gift copy ends as its receipt did, with the same blank lines to carry it past the cutter.
fn print_gift_copy(
  edit printer: Printer,
  gift: GiftCopy,
  policy: Policy,
  receipt: [Line],
  cut: List<u8>?,
) {
  claim (old printer.printed).is_prefix_of(printer.printed)

  // The only lines that it prints are the GiftCopy's and the Policy's, which have no prices.
  claim before print_lines(_, printed) { printed == gift.lines or printed == policy.lines }
  claim policy.lines.is_empty() or print_lines(lines: policy.lines) called

  print_lines(edit printer, gift.lines)
  if not policy.lines.is_empty() {
    printer.print(Row {})
    print_lines(edit printer, policy.lines)
  }

  for line in reverse receipt {
    if line.kind != :blank { break }
    printer.print(Row {})
  }

  if cut is some(command) { printer.cut(command) } else { printer.tear_line() }
}

// Plain text has no double-width characters.
fn Job.printable(self, take lines: List<Line>) -> List<Line> {
  claim result.size == (old lines).size and every at, line in result {
    ink(line.text) == ink((old lines)[at].text)
      and ink(line.amount) == ink((old lines)[at].amount)
      and line.kind == (old lines)[at].kind
  }

  if not @is_plain { return lines }
  for edit line in lines {
    line = Line { ..line, text: cells.condensed(line.text), amount: cells.condensed(line.amount) }
  }

  lines
}

// Whether `rows` is `before` and then each line in turn, on rows of its own.
spec fn shows_in_order(rows: [Row], before: [Row], lines: [Line], width: Int) -> Bool {
  last = lines.last() else return rows == before
  any start in 0..=rows.size {
    shows_in_order(rows[..start], before, lines[..lines.size - 1], width)
      and layout.shows(rows[start..], last, width)
  }
}

fn print_lines(edit printer: Printer, lines: [Line]) {
  claim (old printer.printed).is_prefix_of(printer.printed)
  claim shows_in_order(
    printer.printed,
    old printer.printed,
    layout.reflowed(lines, printer.width),
    printer.width,
  )

  page = layout.page_for(lines, printer.width)
  for line in layout.reflowed(lines, printer.width) { print_line(edit printer, line, page) }
}

fn print_line(edit printer: Printer, line: Line, page: Page) {
  proved require page.width == printer.width
  claim (old printer.printed).is_prefix_of(printer.printed)
  claim layout.shows(printer.printed[(old printer.printed).size..], line, printer.width)

  for command in line.commands { printer.send(command) }
  rows = layout.lay_out(line, page)
  for at, row in rows {
    invariant printer.printed == old printer.printed + rows[..at]

    printer.print(row)
  }
}
