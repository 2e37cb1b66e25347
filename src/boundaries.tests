import ./helpers { cut, open_drawer, shop_of, slips_of }

fn sizes(input: Str, shop_file: Str = "") -> List<Int> {
  receipts_in(slips_of(input)[0], shop_of(shop_file)).map(slip => slip.lines.size)
}

const sale = "=====\nShop\nMug  5.00\nTOTAL  5.00\n=====\nThank you\n"

expect sizes("{sale}\n{sale}\n\n{sale}") == [7, 8, 6]
expect sizes("{sale}=====\nShop\n") == [8]
expect sizes("{sale}=====\nShop\n{sale}") == [8, 6]
expect sizes("{sale}{sale}{cut}") == [12]
expect sizes("\n\n") == [2]

test "the drawer still opens after the last receipt" {
  receipts = receipts_in(slips_of("{sale}{sale}{open_drawer}")[0])
  expect receipts.map(slip => slip.commands.size) == [0, 1]
}

test "a byte that isn't UTF-8 doesn't change how the other receipts are read" {
  euros = "Shop\nMug  5,00 €\nTOTAL  5,00 €\n"
  receipts = receipts_in(slips_of(concat([euros, "Merci", [0xFF], "\n", euros]))[0])
  expect receipts.size == 2 and receipts[1] == slips_of(euros)[0]
}

type Flaw = byte_order_mark | bad_byte | unknown_command_first | unknown_command_last

fn flawed(flaw: Flaw?) -> List<u8> {
  euros = "Café\nMug  5,00 €\nTOTAL  5,00 €\nMerci"
  match flaw {
    some(:byte_order_mark) => concat(["\u{feff}", euros, "\n"])
    some(:bad_byte) => concat([euros, [0xFF], "\n"])
    some(:unknown_command_first) => concat(["\u{1b}~", euros, "\n"])
    some(:unknown_command_last) => concat([euros, "\u{1b}~\n"])
    none => concat([euros, "\n"])
  }
}

test "each receipt in a journal is read as it would be alone" (flaws: List<Flaw?>) {
  alone = flaws.map(flaw => flawed(flaw))
  journal = slips_of(alone.flat_map(bytes => bytes))
  expect journal.flat_map(slip => receipts_in(slip)) == alone.flat_map(bytes => slips_of(bytes))
}

test "the shop's total tells receipts apart" {
  other = sale.replace("TOTAL", each("À payer", "À\n  payer", "** À PAYER (1) **"))
  size = other.lines().size
  expect sizes(other.repeat(2)) == [2 * size]
  expect sizes(other.repeat(2) + sale, "total: à payer") == [size, size, 6]

  damaged = slips_of(concat([other, [0xFF], "\n", other]))[0]
  expect receipts_in(damaged, shop_of("total: à payer")).size == 2
}

test "the shop's goods are no total" {
  long = "Shop\nHanging in the\nBalance  5.00\nShop\nTOTAL  5.00\n"
  expect sizes(long) == [3, 2] and sizes(long, "goods: Hanging in the Balance") == [5]
}
