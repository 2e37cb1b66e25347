import ./cells { columns, from_ascii }
import ./helpers { bold_off, bold_on, cells_of, cut, open_drawer, slips_of, text_of, to_left_edge }

fn texts_in(input: [u8]) -> List<Text> {
  slips_of(input).flat_map(slip => slip.lines.map(line => text_of(line.cells)))
}

test "any usual line ending ends one line" {
  end = each("\n", "\r", "\r\n", "\n\r")
  expect texts_in("a{end}{end}b") == ["a", "", "b"]
}

expect texts_in("a\u{1b}d\u{3}b\u{1b}d\u{0}c") == ["a", "", "", "b", "c"]
expect texts_in("Mug\t1.00\nPoster7\t2.00") == ["Mug     1.00", "Poster7  2.00"]

test "each way of asking for bold gives bold" {
  (on, off) = each((bold_on, bold_off), ("\u{1b}G1", "\u{1b}G0"), ("\u{1b}!\u{8}", "\u{1b}!\u{0}"))
  expect cells_of("a{on}b{off}c")
    == from_ascii("a") + from_ascii("b", Style { is_bold: true }) + from_ascii("c")
}

test "a style outlasts a cut, but not a reset" {
  lines = slips_of("{bold_on}a{cut}b\n\u{1b}@c").flat_map(slip => slip.lines)
  expect lines.map(line => line.cells[0].style.is_bold) == [true, true, false]
}

test "a slip is ready as soon as it's cut, and the drawer opens without one" {
  var reader = Reader()
  expect reader.read("a\n").is_empty()
  expect reader.read(cut).map(slip => slip.cut) == [some(copy cut.bytes)]
  expect reader.read(open_drawer) == [Slip { commands: [:device(open_drawer.bytes, :left)] }]
  expect reader.finish().is_empty()
}

test "UTF-8 is measured in columns, and a code page in bytes" {
  expect columns(cells_of("Café 北斎")) == 9
  expect columns(cells_of([0x9C, '5'])) == 2
  expect columns(cells_of("\u{1b}t\u{10}é")) == 2
  var reader = Reader(is_single_byte: true)
  expect columns(reader.read("é{cut}")[0].lines[0].cells) == 2
}

test "a command that's unknown or unfinished is noticed" {
  expect slips_of(each("a\u{1b}~", "a\u{1b}E"))[0].has_unknown_command()
}

test "it doesn't matter where the stream is divided" {
  input = "\u{1b}@{bold_on}Café\r\n\u{1d}kI\u{2}12{bold_off}x\n{cut}{open_drawer}y".bytes
  at = each(0..input.size)
  var reader = Reader()
  expect reader.read(input[..at]) + reader.read(input[at..]) + reader.finish() == slips_of(input)
}

test "the drawer opens at once if only a line feed has followed the cut" {
  var reader = Reader()
  slips = reader.read("a\n{cut}\n{open_drawer}")
  expect slips.flat_map(slip => slip.commands) == [:device(open_drawer.bytes, :left)]
}

table Filler | bytes: Str {
  line_feed  | "\n"
  both       | "\r\n"
  feed       | "\u{1b}d\u{4}"
  spaces     | "  "
  tab        | "\t"
  reset      | "\u{1b}@"
  bold       | "\u{1b}E\u{1}"
}

test "between receipts, the drawer waits for nothing" (fillers: List<Filler>) {
  var reader = Reader(last_words: "Thanks")
  ending = each(cut, "Thanks\n")
  slips = reader.read("a\n{ending}" + fillers.map(filler => filler.bytes).join("") + open_drawer)
  expect slips.last()?.commands.last() == Command.device(open_drawer.bytes, :left)
}

type Move = absolute | relative
type Content = empty | flush | indented | tabbed | bold

table Ending | bytes: Str {
  line_feed  | "\n"
  returned   | "\r"
  both       | "\r\n"
  feed       | "\u{1b}d\u{2}"
  cut        | "\u{1d}V\u{1}"
}

test "a move that leaves a line at the left edge changes nothing" (
  lines: List<(List<Move>, Content, Ending)>,
) {
  var plain = "", moved = ""
  for (moves, content, ending) in lines {
    for move in moves {
      moved.add(if move == :absolute { to_left_edge } else { "\u{1b}\\\u{0}\u{0}" })
    }

    line = match content {
      :empty => ""
      :flush => "Mug  5.00"
      :indented => "  Blue"
      :tabbed => "Mug\t5.00"
      :bold => "{bold_on}Mug{bold_off}"
    }

    plain.add(line + ending.bytes)
    moved.add(line + ending.bytes)
  }

  expect slips_of(moved + to_left_edge) == slips_of(plain)
}

test "any other move is a gap" {
  expect texts_in("\u{1b}${each("\u{18}\u{0}", "\u{0}\u{1}")}Blue") == ["        Blue"]
  expect texts_in("Mug{to_left_edge}5.00") == ["Mug     5.00"]
}
