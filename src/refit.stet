// Prints one slip on the new paper.
import ./cells
import ./gift { GiftCopy }
import ./layout
import ./printer { Printer }
import ./receipt { Line }
import ./rows { Row }
import ./stream { Slip }

// Something that the user should know about a slip, although it was printed.
pub table Warning | message: LogLine {
  unknown_command | "an unknown or unfinished printer command was left out"
  split_amount    | "an amount is wider than the paper, and was split"
  no_gift_copy    | "no total was recognized, so there is no gift copy"
  unfit_void      | "a void fits no item, so the gift copy doesn't apply it"
}

pub data Job { is_plain: Bool = false, wants_gift_copy: Bool = false }

pub fn print_slip(edit printer: Printer, slip: Slip, job: Job) -> List<Warning> {
  var warnings = List<Warning>()
  if slip.has_unknown_command { warnings.push(:unknown_command) }

  lines = job.printable(receipt.recognize(slip.lines))
  if not lines.all(line => layout.has_room_for_amount(line, printer.width)) {
    warnings.push(:split_amount)
  }

  print_lines(edit printer, lines)
  for command in slip.commands { printer.send(command) }
  if slip.cut is some(command) { printer.cut(command) }
  if job.wants_gift_copy {
    gift = GiftCopy.of(job.printable(receipt.recognize_for_gift(slip.lines))) catch refusal {
      if refusal == :no_total { warnings.push(:no_gift_copy) }
      return warnings
    }

    if gift.has_unfit_void { warnings.push(:unfit_void) }
    print_gift_copy(edit printer, gift, lines, slip.cut)
  }

  warnings
}

// The gift copy ends as its receipt did, with the same blank lines to carry it past the cutter.
fn print_gift_copy(edit printer: Printer, gift: GiftCopy, receipt: [Line], cut: List<u8>?) {
  if cut is none { printer.tear_line() }
  print_lines(edit printer, gift.lines)
  for line in receipt.reversed() {
    if line.kind != :blank { break }
    printer.print(Row {})
  }

  if cut is some(command) { printer.cut(command) } else { printer.tear_line() }
}

// Plain text has no double-width characters.
fn Job.printable(self, take lines: List<Line>) -> List<Line> {
  if not @is_plain { return lines }
  for edit line in lines {
    line = Line { ..line, text: cells.condensed(line.text), amount: cells.condensed(line.amount) }
  }

  lines
}

fn print_lines(edit printer: Printer, lines: [Line]) {
  page = layout.page_for(lines, printer.width)
  for line in layout.reflowed(lines, printer.width) {
    for command in line.commands { printer.send(command) }
    for row in layout.lay_out(line, page) { printer.print(row) }
  }
}
