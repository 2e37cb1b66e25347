// Splits an ESC/POS stream into characters and commands.
//
// A command's arguments can be any bytes, so even one that we don't use has to be measured, or its
// arguments would turn up in the text.
import ./cells { Scale }

pub const esc: u8 = 0x1B
pub const fs: u8 = 0x1C
pub const gs: u8 = 0x1D
const dle: u8 = 0x10

// The usual line spacing of a receipt printer.
const dots_per_line = 30

pub type Alignment = left | center | right

// A change to how the text that follows is printed.
pub type Setting =
  | bold(Bool)
  | double_strike(Bool)
  | inverse(Bool)
  | underline(u8)
  | size(width: Scale, height: Scale)
  | print_mode(u8)  // bold, size and underline together, as bits
  | align(Alignment)
  | code_page(u8)
  | character_set(u8)

pub type Token =
  | character(u8)
  | tab
  | zero_move  // to the left edge, or by no distance
  | carriage_return
  | line_feed
  | feed(lines: Int)
  | cut
  | reset
  | set(Setting)
  | device   // a barcode, a barcode's setting or the cash drawer, which suits any paper
  | ignored  // a picture, a margin, a font or another command that was meant for the old printer
  | unknown

// Returns the token that `bytes` starts with and its size, or none if only part of it is there.
pub fn next_token(bytes: [u8]) -> (Token, Int)? {
  (token, size) = try measure(bytes)
  if size <= bytes.size { (token, size) } else { none }
}

fn measure(bytes: [u8]) -> (Token, Int)? {
  first = try bytes.first()
  if first == esc { return measure_esc(bytes) }
  if first == gs { return measure_gs(bytes) }
  if first == fs { return measure_fs(bytes) }
  if first == dle { return measure_dle(bytes) }
  (single_byte(first), 1)
}

table single_byte(byte: u8) -> Token {
  '\t'                 => :tab
  '\n'                 => :line_feed
  '\r'                 => :carriage_return
  0x0C                 => :cut
  0x07                 => :device
  0x00 or 0x1A or 0x7F => :ignored
  0x01..=0x1F          => :unknown
  else                 => :character(byte)
}

fn is_on(argument: u8) -> Bool { (argument & 1) == 1 }

// A choice may be sent as a number or as its digit.
fn choice(argument: u8) -> u8 { argument & 3 }

table alignment(number: u8) -> Alignment {
  1    => :center
  2    => :right
  else => :left
}

fn measure_esc(bytes: [u8]) -> (Token, Int)? {
  match try bytes.get(1) {
    '@' => (:reset, 2)
    'E' => (:set(:bold(is_on(try bytes.get(2)))), 3)
    'G' => (:set(:double_strike(is_on(try bytes.get(2)))), 3)
    '-' => (:set(:underline(choice(try bytes.get(2)))), 3)
    '!' => (:set(:print_mode(try bytes.get(2))), 3)
    'a' => (:set(:align(alignment(choice(try bytes.get(2))))), 3)
    't' => (:set(:code_page(try bytes.get(2))), 3)
    'R' => (:set(:character_set(try bytes.get(2))), 3)
    'd' => (:feed(Int(try bytes.get(2))), 3)
    'J' => (:feed(Int(try bytes.get(2)).ceil_div(dots_per_line)), 3)
    'i' | 'm' => (:cut, 2)
    'p' => (:device, 5)
    '$' | '\\' => (if (try bytes.le16(2)) == 0 { :zero_move } else { :tab }, 4)
    '2' | '<' | 'S' | 'v' => (:ignored, 2)
    ' ' | '%' | '3' | '=' | '?' | 'M' | 'U' | 'V' | 'r' | 'u' | '{' => (:ignored, 3)
    'c' => (:ignored, 4)
    'D' => (:ignored, try size_through_zero(bytes, 2))
    '*' => {
      bytes_per_column = if (try bytes.get(2)) >= 32 { 3 } else { 1 }
      (:ignored, 5 + Int(try bytes.le16(3)) * bytes_per_column)
    }
    else => (:unknown, 2)
  }
}

fn measure_gs(bytes: [u8]) -> (Token, Int)? {
  match try bytes.get(1) {
    '!' => {
      scales = Int(try bytes.get(2))
      (:set(:size(scales / 16 % 8 + 1, scales % 8 + 1)), 3)
    }
    'B' => (:set(:inverse(is_on(try bytes.get(2)))), 3)
    'V' => (:cut, if (try bytes.get(2)) >= 65 { 4 } else { 3 })
    'H' | 'f' | 'h' | 'w' => (:device, 3)
    'k' => {
      is_counted = (try bytes.get(2)) >= 65
      (
        :device,
        if is_counted { 4 + Int(try bytes.get(3)) } else { try size_through_zero(bytes, 3) },
      )
    }
    '(' => {
      is_barcode = (try bytes.get(2)) == 'k'
      (if is_barcode { :device } else { :ignored }, 5 + Int(try bytes.le16(3)))
    }
    '/' | 'I' | 'a' | 'b' | 'r' => (:ignored, 3)
    'L' | 'P' | 'W' => (:ignored, 4)
    '*' => (:ignored, 4 + Int(try bytes.get(2)) * Int(try bytes.get(3)) * 8)
    '8' => (:ignored, 7 + Int(try bytes.le32(3)))
    'v' => (:ignored, 8 + Int(try bytes.le16(4)) * Int(try bytes.le16(6)))
    else => (:unknown, 2)
  }
}

fn measure_fs(bytes: [u8]) -> (Token, Int)? {
  match try bytes.get(1) {
    '.' => (:device, 2)  // turns off Chinese characters, which many small printers start with
    'p' => (:ignored, 4)
    else => (:unknown, 2)
  }
}

fn measure_dle(bytes: [u8]) -> (Token, Int)? {
  match try bytes.get(1) {
    0x04 | 0x05 => (:ignored, 3)
    0x14 => (:device, 5)
    else => (:unknown, 1)
  }
}

// Returns the size of a command whose data starts at `start`, and ends with a zero byte.
fn size_through_zero(bytes: [u8], start: Size) -> Int? { start + (try bytes[start..].find(0)) + 1 }
