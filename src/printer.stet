// Turns rows into bytes for the new printer.
import ./cells { Cell, Scale, Style, ink }
import ./escpos { Alignment, esc, gs }
import ./rows { PaperWidth, Row, fits }
import ./stream { Command }
import ./wire { Mark, Paper, Wire }

pub type Printer {
  pub readonly width: PaperWidth,
  pub readonly printed: ProofOnly<List<Row>> = proof_only([]),
  head: Head,
}
  // Nothing that has been sent prints past the edge of the paper.
  claim @head.wire.paper.widest <= @width and not @head.wire.paper.is_garbled

  // The paper has each row's characters in order, and what was bold is bold.
  claim @head.wire.paper.rows
    == @printed.map(row => marks(row.text, @head.is_plain) + marks(row.amount, @head.is_plain))

  // Each call ends its row.
  claim @head.wire.paper.column == 0 and @head.wire.paper.row.is_empty() and @head.stretch == 1

spec fn marks(text: [Cell], is_plain: Bool) -> [Mark] {
  ink(text).map(((glyph, style)) => (glyph, style.is_bold and not is_plain))
}

// A plain printer leaves out every command.
pub fn Printer.new(width: PaperWidth, is_plain: Bool = false) -> Printer {
  claim result.width == width

  Printer { width, head: Head { is_plain, wire: Wire() } }
}

// Returns the bytes that were made since the last call.
pub fn Printer.take_output(edit self) -> List<u8> {
  claim @head.wire.taken == old @head.wire.taken + result

  @head.wire.take_output()
}

pub fn Printer.print(edit self, row: Row) {
  proved require fits(row, @width)
  claim @printed == old @printed + [row]

  @head.print_after_spaces(row.indent, row.text)
  @head.print_after_spaces(row.gap, row.amount)
  @head.clear_style()
  @head.wire.line_feed()
  @printed = proof_only(@printed + [row])
}

pub fn Printer.send(edit self, command: Command) {
  match command {
    :reset => @head.reset()
    :device(bytes, alignment) => {
      // Rows are positioned by spaces, so they need the printer to align to the left.
      @head.align(alignment)
      @head.pass_on(bytes)
      @head.align(:left)
    }
  }
}

// Ends a slip with the register's own command, or in plain text with a line to tear along.
pub fn Printer.cut(edit self, command: [u8]) {
  if @head.is_plain { @tear_line() } else { @head.pass_on(command) }
}

pub fn Printer.tear_line(edit self) {
  style = @head.cleared_style()
  dashes = List.filled_by(@width - 1 + @width % 2, at => {
    Cell { glyph: :byte(if at % 2 == 0 { '-' } else { ' ' }), style }
  })

  @print(Row { text: dashes })
}

// This follows the printer's settings, so that it only sends the ones that change.
type Head {
  is_plain: Bool,
  wire: Wire,
  style: Style = Style {},
  stretch: Scale = 1,
  alignment: Alignment = :left,
}
  claim @wire.paper.stretch == if @is_plain { 1 } else { @stretch }
  claim @wire.paper.is_bold == (@style.is_bold and not @is_plain)

// Whether the same has been printed, though perhaps under other settings.
spec fn has_same_text(paper: Paper, before: Paper) -> Bool {
  paper == Paper { ..before, stretch: paper.stretch, is_bold: paper.is_bold }
}

// Whether text has been added that takes no more than this many columns.
spec fn advances(paper: Paper, before: Paper, columns: Int) -> Bool {
  paper.column <= before.column + columns
    and paper.widest <= max(before.widest, before.column + columns)
    and paper.is_garbled == before.is_garbled
    and paper.rows == before.rows
}

fn Head.print_after_spaces(edit self, spaces: Int, text: [Cell]) {
  proved require spaces >= 0
  claim advances(@wire.paper, old @wire.paper, spaces + text.sum(cell => cell.width * cell.stretch))
  claim @wire.paper.row == old @wire.paper.row + marks(text, @is_plain)

  if spaces > 0 { @clear_style() }
  for done in 0..spaces {
    invariant advances(@wire.paper, old @wire.paper, done) and (spaces == 0 or @stretch == 1)
    invariant @wire.paper.row == old @wire.paper.row

    @wire.character(:byte(' '))
  }

  for at, cell in text {
    invariant advances(
      @wire.paper,
      old @wire.paper,
      spaces + text[..at].sum(each => each.width * each.stretch),
    )

    invariant @wire.paper.row == old @wire.paper.row + marks(text[..at], @is_plain)

    @set_style(cell.style, cell.stretch)
    @wire.character(cell.glyph)
  }
}

fn Head.cleared_style(self) -> Style {
  Style { code_page: @style.code_page, character_set: @style.character_set }
}

fn Head.clear_style(edit self) { @set_style(@cleared_style(), 1) }

fn Head.set_style(edit self, style: Style, stretch: Scale) {
  claim @style == style and @stretch == stretch and has_same_text(@wire.paper, old @wire.paper)

  if not @is_plain {
    if style.is_bold != @style.is_bold { @wire.setting(esc, 'E', flag(style.is_bold)) }
    if style.is_inverse != @style.is_inverse { @wire.setting(gs, 'B', flag(style.is_inverse)) }
    if style.underline != @style.underline { @wire.setting(esc, '-', style.underline) }
    if style.height != @style.height or stretch != @stretch {
      @wire.setting(gs, '!', u8((stretch - 1) * 16 + style.height - 1))
    }

    // Number 0 is the one that a printer starts with.
    if style.code_page != @style.code_page { @wire.setting(esc, 't', style.code_page else 0) }
    if style.character_set != @style.character_set {
      @wire.setting(esc, 'R', style.character_set else 0)
    }
  }

  @style = style
  @stretch = stretch
}

fn Head.reset(edit self) {
  if not @is_plain { @wire.reset() }
  @style = Style {}
  @stretch = 1
}

fn Head.align(edit self, alignment: Alignment) {
  if alignment != @alignment and not @is_plain { @wire.setting(esc, 'a', u8(Int(alignment))) }
  @alignment = alignment
}

fn Head.pass_on(edit self, command: [u8]) {
  if not @is_plain { @wire.pass_on(command) }
}

fn flag(is_on: Bool) -> u8 {
  if is_on { 1 } else { 0 }
}
