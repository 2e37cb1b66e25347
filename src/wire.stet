// The bytes that go to the new printer, and a model of what it prints for them.
import unicode
import ./cells { Glyph }
import ./escpos { esc, gs }

// Bytes alone can't say whether they're UTF-8 or from a code page, so the model reads them as
// pieces.
pub spec type Piece =
  | character(Glyph)
  | line_feed
  | setting(prefix: u8, name: u8, argument: u8)
  | reset
  | passed_on(List<u8>)  // the register's own barcode, cut or the like, which prints no text

pub spec fn bytes_of(piece: Piece) -> [u8] {
  match piece {
    :character(:byte(byte)) => [byte]
    :character(:char(char)) => "{char}".bytes
    :line_feed => ['\n']
    :setting(prefix, name, argument) => [prefix, name, argument]
    :reset => [0x1B, '@']
    :passed_on(bytes) => bytes
  }
}

// A character other than a space, and whether it's bold.
pub type Mark = (Glyph, Bool)

pub spec data Paper {
  rows: List<List<Mark>> = [],
  row: List<Mark> = [],  // the one that's being printed
  column: Int = 0,
  widest: Int = 0,  // the last column that any row has reached
  stretch: Int = 1,
  is_bold: Bool = false,
  is_garbled: Bool = false,  // by a command that this model doesn't know
}

pub spec fn with_character(paper: Paper, glyph: Glyph) -> Paper {
  (width, is_control) = match glyph {
    :byte(byte) => (1, byte < ' ')
    :char(char) => (unicode.char_width(char), char < ' ')
  }

  column = paper.column + width * paper.stretch
  Paper {
    ..paper,
    row: if glyph == :byte(' ') { paper.row } else { paper.row + [(glyph, paper.is_bold)] },
    column,
    widest: max(paper.widest, column),
    is_garbled: paper.is_garbled or is_control,
  }
}

pub spec fn with_piece(paper: Paper, piece: Piece) -> Paper {
  match piece {
    :character(glyph) => with_character(paper, glyph)
    :line_feed => Paper { ..paper, rows: paper.rows + [paper.row], row: [], column: 0 }
    :setting(0x1D, '!', scales) => Paper { ..paper, stretch: Int(scales) / 16 + 1 }
    :setting(0x1B, 'E', flag) => Paper { ..paper, is_bold: flag % 2 == 1 }
    :setting(0x1B, '-' | 'a' | 't' | 'R', _) | :setting(0x1D, 'B', _) | :passed_on(_) => paper
    :setting(_, _, _) => Paper { ..paper, is_garbled: true }
    :reset => Paper { ..paper, stretch: 1, is_bold: false }
  }
}

spec fn paper_for(pieces: [Piece]) -> Paper {
  last = pieces.last() else return Paper {}
  with_piece(paper_for(pieces[..pieces.size - 1]), last)
}

pub type Wire {
  output: List<u8> = [],
  pub readonly taken: ProofOnly<List<u8>> = proof_only([]),
  pieces: ProofOnly<List<Piece>> = proof_only([]),
  pub readonly paper: ProofOnly<Paper> = proof_only(Paper {}),
}
  // `paper` is what all the bytes so far will print.
  claim @taken + @output == @pieces.flat_map(piece => bytes_of(piece))
  claim @paper == paper_for(@pieces)

pub fn Wire.new() -> Wire {
  claim result.paper == Paper {}

  Wire {}
}

// Returns the bytes that were made since the last call.
pub fn Wire.take_output(edit self) -> List<u8> {
  claim @taken == old @taken + result and @output.is_empty()
  claim @paper == old @paper

  @taken = proof_only(@taken + @output)
  replace(edit @output, [])
}

pub fn Wire.character(edit self, glyph: Glyph) {
  claim @paper == with_character(old @paper, glyph)

  match glyph {
    :byte(byte) => @output.push(byte)
    :char(char) => @output.extend("{char}")
  }

  @pieces = proof_only(@pieces + [:character(glyph)])
  @paper = proof_only(with_character(@paper, glyph))
}

pub fn Wire.line_feed(edit self) {
  claim @paper == with_piece(old @paper, :line_feed)

  @output.push('\n')
  @pieces = proof_only(@pieces + [:line_feed])
  @paper = proof_only(with_piece(@paper, :line_feed))
}

pub fn Wire.setting(edit self, prefix: u8, name: u8, argument: u8) {
  claim @paper == with_piece(old @paper, :setting(prefix, name, argument))

  @output.extend([prefix, name, argument])
  @pieces = proof_only(@pieces + [:setting(prefix, name, argument)])
  @paper = proof_only(with_piece(@paper, :setting(prefix, name, argument)))
}

pub fn Wire.reset(edit self) {
  claim @paper == with_piece(old @paper, :reset)

  @output.extend([esc, '@'])
  @pieces = proof_only(@pieces + [:reset])
  @paper = proof_only(with_piece(@paper, :reset))
}

pub fn Wire.pass_on(edit self, bytes: [u8]) {
  claim @paper == old @paper

  @output.extend(bytes)
  @pieces = proof_only(@pieces + [:passed_on(bytes)])
}
