// Gathers the register's stream into slips of styled lines, as the old printer would have.
import unicode
import ./cells { Cell, Scale, Style }
import ./escpos { Alignment, Setting, Token }

const tab_columns = 8
const byte_order_mark = '\u{feff}'

pub type Command = reset | device(bytes: List<u8>, alignment: Alignment)

pub data SourceLine {
  cells: List<Cell>,
  alignment: Alignment = :left,
  commands: List<Command> = [],  // sent before the line is printed
  has_unknown_command: Bool = false,
}

// Everything up to a cut, which is usually one receipt.
pub data Slip {
  lines: List<SourceLine> = [],
  commands: List<Command> = [],  // sent after the last line
  cut: List<u8>? = none,
  ends_in_unknown_command: Bool = false,  // after the last line
  is_undecoded: Bool = false,             // it isn't all UTF-8, though a receipt in it may be
}

pub fn Slip.has_unknown_command(self) -> Bool {
  @ends_in_unknown_command or @lines.any(line => line.has_unknown_command)
}

// Joins the slip's bytes into characters, if they're all UTF-8.
pub fn Slip.decode(edit self) {
  if @is_undecoded and decoded(@lines) is some(lines) {
    @lines = lines
    @is_undecoded = false
  }
}

// The old printer's settings, which last from one slip to the next.
data Settings {
  style: Style = Style {},
  is_double_strike: Bool = false,
  stretch: Scale = 1,
  alignment: Alignment = :left,
}

fn Settings.change(edit self, setting: Setting) {
  match setting {
    :bold(is_on) => @style.is_bold = is_on
    :double_strike(is_on) => @is_double_strike = is_on
    :inverse(is_on) => @style.is_inverse = is_on
    :underline(dots) => @style.underline = dots
    :size(width, height) => {
      @stretch = width
      @style.height = height
    }
    :print_mode(bits) => {
      @style.is_bold = (bits & 0x08) != 0
      @style.height = if (bits & 0x10) != 0 { 2 } else { 1 }
      @stretch = if (bits & 0x20) != 0 { 2 } else { 1 }
      @style.underline = bits >> 7
    }
    :align(alignment) => @alignment = alignment
    :code_page(number) => @style.code_page = number
    :character_set(number) => @style.character_set = number
  }
}

fn Settings.cell(self, byte: u8) -> Cell {
  style = Style { ..@style, is_bold: @style.is_bold or @is_double_strike }
  Cell { glyph: :byte(byte), style, stretch: @stretch }
}

pub type Reader {
  is_single_byte: Bool,
  last_words: List<u8>?,  // a line that has these ends its slip
  settings: Settings = Settings {},
  unread: List<u8> = [],  // the start of a command whose end hasn't arrived
  line: List<Cell> = [],
  line_columns: Int = 0,
  line_alignment: Alignment = :left,
  unpaired_ending: Token? = none,  // a CR or an LF that the other may still follow
  slip: Slip = Slip {},
  finished: List<Slip> = [],
}

pub fn Reader.new(is_single_byte: Bool = false, last_words: [u8]? = none) -> Reader {
  Reader { is_single_byte, last_words }
}

// Takes the next piece of the stream, and returns the slips that it completes.
pub fn Reader.read(edit self, piece: [u8]) -> List<Slip> {
  var bytes = replace(edit @unread, []), at = 0
  bytes.extend(piece)
  while escpos.next_token(bytes[at..]) is some((token, size)) {
    @obey(token, bytes[at..at + size])
    at += size
  }

  bytes.remove_range(0, at)
  @unread = bytes
  replace(edit @finished, [])
}

// Returns what was left at the end of the stream, with no cut after it.
pub fn Reader.finish(edit self) -> List<Slip> {
  if not @unread.is_empty() { @slip.ends_in_unknown_command = true }
  if not @line.is_empty() or @slip != Slip {} { @end_slip() }
  replace(edit @finished, [])
}

fn Reader.obey(edit self, token: Token, bytes: [u8]) {
  match token {
    :character(byte) => @add(@settings.cell(byte))
    :zero_move if @line.is_empty() => {}
    :tab | :zero_move => {
      // Two spaces at least, so that the gap can still be told from a space between words.
      for _ in 0..max(tab_columns - @line_columns % tab_columns, 2) { @add(cells.space) }
    }
    :carriage_return | :line_feed => {
      is_second_of_pair = @unpaired_ending is some(first) and first != token
      if not is_second_of_pair { @end_line() }
      @unpaired_ending = if is_second_of_pair { none } else { token }
    }
    :feed(lines) => {
      for _ in 0..max(lines, min(@line.size, 1)) { @end_line() }
    }
    :cut => {
      @slip.cut = copy bytes
      @end_slip()
    }
    :reset => {
      @settings = Settings {}
      @send(:reset)
    }
    :set(setting) => @settings.change(setting)
    :device => @send(:device(bytes, @settings.alignment))
    :ignored => {}
    :unknown => @slip.ends_in_unknown_command = true
  }
}

fn Reader.add(edit self, cell: Cell) {
  if @line.is_empty() { @line_alignment = @settings.alignment }
  @line.push(cell)
  @line_columns += cell.columns()
  @unpaired_ending = none
}

fn Reader.send(edit self, take command: Command) {
  @slip.commands.push(command)

  // Between receipts, the cash drawer mustn't have to wait for the next cut.
  if is_blank(@line) and @slip.lines.all(line => is_blank(line.cells)) {
    indent = replace(edit @line, [])
    @end_slip()
    @line = indent
  }
}

fn is_blank(line: [Cell]) -> Bool { line.all(cell => cell.is_space()) }

fn Reader.end_line(edit self) {
  is_last = @last_words is some(words) and bytes_of(@line).contains(words)
  @slip.lines.push(SourceLine {
    cells: replace(edit @line, []),
    alignment: @line_alignment,
    commands: replace(edit @slip.commands, []),
    has_unknown_command: replace(edit @slip.ends_in_unknown_command, false),
  })

  @line_columns = 0
  if is_last { @end_slip() }
}

fn Reader.end_slip(edit self) {
  if not @line.is_empty() { @end_line() }
  @slip.is_undecoded = not @is_single_byte
  @slip.decode()
  @finished.push(replace(edit @slip, Slip {}))
}

fn bytes_of(line: [Cell]) -> List<u8> {
  line.filter_map(cell => if cell.glyph is :byte(byte) { byte } else { none })
}

// Returns none if any line is from a code page. The others are then from it too, even one that
// happens to be valid UTF-8, and each of their bytes will take a column.
fn decoded(lines: [SourceLine]) -> List<SourceLine>? {
  var all = List<SourceLine>()
  for line in lines {
    all.push(SourceLine { ..line, cells: try from_utf8(line.cells) })
  }

  all
}

// Joins a line's bytes into characters. A byte-order mark isn't text, and is left out.
pub fn from_utf8(line: [Cell]) -> List<Cell>? {
  if line.any(cell => cell.style.code_page is not none) { return none }
  bytes = bytes_of(line)
  var joined = List<Cell>(), at = 0
  for char in (try bytes.utf8()).chars {
    if char.utf8_size() == 1 {
      joined.push(line[at])
    } else if char != byte_order_mark {
      joined.push(Cell { ..line[at], glyph: :char(char), width: unicode.char_width(char) })
    }

    at += char.utf8_size()
  }

  joined
}
