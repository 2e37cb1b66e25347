// Each sample is one whole token.
const samples: List<(Text, Token)> = [
  ("a", :character('a')),
  ("\u{c}", :cut),
  ("\u{8}", :unknown),
  ("\u{1b}@", :reset),
  ("\u{1b}E\u{1}", :set(:bold(true))),
  ("\u{1b}E0", :set(:bold(false))),
  ("\u{1b}a1", :set(:align(:center))),
  ("\u{1b}d\n", :feed(10)),
  ("\u{1b}J=", :feed(3)),
  ("\u{1b}p022", :device),
  ("\u{1b}D\u{8}\n\u{0}", :ignored),
  ("\u{1b}*!\u{1}\u{0}123", :ignored),
  ("\u{1b}~", :unknown),
  ("\u{1d}!\u{12}", :set(:size(2, 3))),
  ("\u{1d}V1", :cut),
  ("\u{1d}VB9", :cut),
  ("\u{1d}k\u{4}1234\u{0}", :device),
  ("\u{1d}kI\u{3}1\n3", :device),
  ("\u{1d}(k\u{3}\u{0}1Q0", :device),
  ("\u{1d}(L\u{2}\u{0}02", :ignored),
  ("\u{1d}v0\u{0}\u{2}\u{0}\u{2}\u{0}9.99", :ignored),
  ("\u{1c}p10", :ignored),
]

test "a token takes its own bytes and no more" {
  (text, token) = samples[each(0..samples.size)]
  expect next_token(text + "12.00") == (token, text.size)
}

test "a token isn't read until all of it has arrived" {
  (text, _) = samples[each(0..samples.size)]
  for size in 0..text.size { expect next_token(text.bytes[..size]) is none }
}

test "any command takes at least a byte" (rest: List<u8>) {
  bytes = concat([[each(esc, gs, fs, dle)], rest])
  if next_token(bytes) is some((_, size)) { expect 1 <= size <= bytes.size }
}
