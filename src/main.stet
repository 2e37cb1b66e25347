// The command line, and all input and output.
import cli
import io
import ./boundaries
import ./printer { Printer }
import ./refit { Job }
import ./rows { PaperWidth }
import ./shop { Shop, WrongLine }
import ./stream { Slip }

// Receipts only reach the paper through a Printer, whose claims say that they fit.
claim before io.write_stdout(bytes) { last Printer.take_output returned bytes }
claim never uses Stdout except [io.write_stdout, cli.read, cli.report]

// Refits a register's receipts, in ESC/POS or plain text, to narrower paper.
data Options {
  file: cli.FileOrDash?,
  width: PaperWidth = 32,  // columns on the new paper
  gift: Bool,              // follow each receipt with a gift copy
  shop: cli.File?,         // read the shop's own names for its lines from this file
  plain: Bool,             // write text with no printer commands
  ends_with: Text?,        // end a receipt at each line that has this text
  single_byte: Bool,       // count each byte as a column, even in UTF-8
}

Options is cli.Cli {
  file as "FILE", width as "-w --width", shop as "--shop FILE", ends_with as "--ends-with TEXT"
}

type Failure = read_failed(io.Error) | wrong_shop_file(WrongLine) | write_failed(io.Error)

type Session { job: Job, printer: Printer, receipt_count: Int = 0, has_warned: Bool = false }

fn Session.print(edit self, take slips: List<Slip>) {
  for slip in take slips {
    for receipt in boundaries.receipts_in(slip, @job.shop) { @print_receipt(receipt) }
  }
}

fn Session.print_receipt(edit self, slip: Slip) {
  if slip.lines.any(line => not line.cells.is_empty()) or slip.has_unknown_command() {
    @receipt_count += 1
  }

  for warning in refit.print_slip(edit @printer, slip, @job) {
    Log.line("refit: receipt {@receipt_count}: {warning.message}")
    @has_warned = true
  }

  io.write_stdout(@printer.take_output()) catch e { fail Failure.write_failed(e) }
}

fn read_shop(file: cli.File?) -> Shop {
  path = file?.path() else return Shop()
  text = io.read_text(path) catch e { fail Failure.read_failed(e) }
  Shop.parse(text) catch line { fail Failure.wrong_shop_file(line) }
}

// Prints each receipt as soon as its cut arrives, since a customer is waiting for it.
fn run(options: Options) -> u8 {
  job = Job {
    is_plain: options.plain,
    wants_gift_copy: options.gift,
    shop: read_shop(options.shop),
  }

  var session = Session { job, printer: Printer(options.width, options.plain) }
  var reader = stream.Reader(options.single_byte, options.ends_with?.bytes)
  var input = io.reader_or_stdin(options.file?.path()) catch e { fail Failure.read_failed(e) }
  loop {
    next = input.next() catch e { fail Failure.read_failed(e) }
    piece = next else break
    session.print(reader.read(piece))
  }

  session.print(reader.finish())
  if session.has_warned { 1 } else { 0 }
}

fn main() -> u8 {
  options = cli.read<Options>("refit") catch e { return cli.report(e) }
  if options.ends_with == "" {
    return cli.report(cli.invalid("refit", "--ends-with needs some text"))
  }

  run(options) catch failure {
    match failure {
      :read_failed(e) => io.report(2, "refit: {e}")
      :wrong_shop_file(line) =>
        io.report(2, "refit: shop file, line {line.number}: {line.mistake.message}")
      :write_failed(e) => io.report(3, "refit: the output is incomplete: {e}")
    }
  }
}
