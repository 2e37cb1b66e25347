// Prints one slip on the new paper.
import ./cells
import ./printer { Printer }
import ./rows
import ./stream { Slip }

// Something that the user should know about a slip, although it was printed.
pub table Warning | message: LogLine {
  unknown_command | "an unknown or unfinished printer command was left out"
}

pub data Job { width: rows.PaperWidth }

pub fn print_slip(edit printer: Printer, slip: Slip, job: Job) -> List<Warning> {
  for line in slip.lines {
    for command in line.commands { printer.send(command) }
    for row in rows.wrap(cells.trimmed(line.cells), 0, 0, job.width) { printer.print(row) }
  }

  for command in slip.commands { printer.send(command) }
  if slip.cut is some(command) { printer.cut(command, job.width) }
  if slip.has_unknown_command { [:unknown_command] } else { [] }
}
