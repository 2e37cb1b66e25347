// Turns rows into bytes for the new printer.
import ./cells { Cell, Scale, Style }
import ./escpos { Alignment, esc, gs }
import ./rows { Row }
import ./stream { Command }

// This follows the printer's settings, so that it only sends the ones that change.
pub type Printer {
  is_plain: Bool,  // leave out every command
  style: Style = Style {},
  stretch: Scale = 1,
  alignment: Alignment = :left,
  output: List<u8> = [],
}

pub fn Printer.new(is_plain: Bool = false) -> Printer { Printer { is_plain } }

// Returns the bytes that were made since the last call.
pub fn Printer.take_output(edit self) -> List<u8> { replace(edit @output, []) }

pub fn Printer.print(edit self, row: Row) {
  @print_after_spaces(row.indent, row.text)
  @print_after_spaces(row.gap, row.amount)
  @clear_style()
  @output.push('\n')
}

pub fn Printer.send(edit self, command: Command) {
  match command {
    :reset => {
      @command([esc, '@'])
      @style = Style {}
    }
    :device(bytes, alignment) => {
      // Rows are positioned by spaces, so they need the printer to align to the left.
      @align(alignment)
      @command(bytes)
      @align(:left)
    }
  }
}

// Ends a slip with the register's own command, or in plain text with a line to tear along.
pub fn Printer.cut(edit self, command: [u8], width: Size) {
  if @is_plain { @tear_line(width) } else { @command(command) }
}

pub fn Printer.tear_line(edit self, width: Size) {
  @output.extend("- ".repeat(width.ceil_div(2)).trim_end())
  @output.push('\n')
}

fn Printer.command(edit self, bytes: [u8]) {
  if not @is_plain { @output.extend(bytes) }
}

fn Printer.align(edit self, alignment: Alignment) {
  if alignment != @alignment { @command([esc, 'a', u8(Int(alignment))]) }
  @alignment = alignment
}

fn Printer.print_after_spaces(edit self, spaces: Int, text: [Cell]) {
  if spaces > 0 {
    @clear_style()
    @output.grow_by(spaces, ' ')
  }

  for cell in text {
    @set_style(cell.style, cell.stretch)
    match cell.glyph {
      :byte(byte) => @output.push(byte)
      :char(char) => @output.extend("{char}")
    }
  }
}

fn Printer.clear_style(edit self) {
  @set_style(Style { code_page: @style.code_page, character_set: @style.character_set }, 1)
}

fn Printer.set_style(edit self, style: Style, stretch: Scale) {
  if style.is_bold != @style.is_bold { @command([esc, 'E', flag(style.is_bold)]) }
  if style.is_inverse != @style.is_inverse { @command([gs, 'B', flag(style.is_inverse)]) }
  if style.underline != @style.underline { @command([esc, '-', style.underline]) }
  if style.height != @style.height or stretch != @stretch {
    @command([gs, '!', u8((stretch - 1) * 16 + style.height - 1)])
  }

  // Number 0 is the one that a printer starts with.
  if style.code_page != @style.code_page { @command([esc, 't', style.code_page else 0]) }
  if style.character_set != @style.character_set {
    @command([esc, 'R', style.character_set else 0])
  }

  @style = style
  @stretch = stretch
}

fn flag(is_on: Bool) -> u8 {
  if is_on { 1 } else { 0 }
}
