// Prints one slip on the new paper.
import ./cells
import ./layout
import ./printer { Printer }
import ./receipt { Line }
import ./rows { PaperWidth }
import ./stream { Slip }

// Something that the user should know about a slip, although it was printed.
pub table Warning | message: LogLine {
  unknown_command | "an unknown or unfinished printer command was left out"
  split_amount    | "an amount is wider than the paper, and was split"
}

pub data Job { width: PaperWidth, is_plain: Bool = false }

pub fn print_slip(edit printer: Printer, slip: Slip, job: Job) -> List<Warning> {
  var warnings = List<Warning>()
  if slip.has_unknown_command { warnings.push(:unknown_command) }

  var lines = receipt.recognize(slip.lines)
  if job.is_plain { condense(edit lines) }
  if not lines.all(line => layout.has_room_for_amount(line, job.width)) {
    warnings.push(:split_amount)
  }

  print_lines(edit printer, lines, job.width)
  for command in slip.commands { printer.send(command) }
  if slip.cut is some(command) { printer.cut(command, job.width) }
  warnings
}

// Plain text has no double-width characters.
fn condense(edit lines: [Line]) {
  for edit line in lines {
    line = Line { ..line, text: cells.condensed(line.text), amount: cells.condensed(line.amount) }
  }
}

fn print_lines(edit printer: Printer, lines: [Line], width: PaperWidth) {
  page = layout.page_for(lines, width)
  for line in lines {
    for command in line.commands { printer.send(command) }
    for row in layout.lay_out(line, page) { printer.print(row) }
  }
}
