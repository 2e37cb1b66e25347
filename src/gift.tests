import ./helpers { drawn, listed, slips_of, text_of }
import ./layout

fn gifts_of(input: Str) -> Gifts {
  Gifts.of(receipt.recognize_for_gift(slips_of(input)[0].lines))
}

type NoCopy {}

fn copied_lines(input: Str) -> List<Line> {
  [gift] = gifts_of(input).copies else fail NoCopy {}
  gift.lines
}

fn gift_of(input: Str) -> Text {
  lines = copied_lines(input)
  drawn(lines.flat_map(line => layout.lay_out(line, layout.page_for(lines, 24)))).join("\n")
}

test "a gift copy has the shop and the items, and nothing about money" {
  expect gift_of("""
                  MUSEUM SHOP
                1 Museum Street
             All mugs 5.00 this week
                 SALES RECEIPT
    Customer: J Smith
    ----------------------------------------
    Rosetta Stone bookends, resin   145.00 T
      Gift wrapped
      Reg. price 160.00 each
    Member discount                  14.50-
      Bronze tier
    Postcard                          3.00
      2 @ 1.50
    SUBTOTAL                        133.50
    TOTAL                           133.50
    VISA ****1234                   133.50
    Auth code 0042
    J SMITH
                   Thank you
    """)
    == """
            MUSEUM SHOP
          1 Museum Street

            GIFT RECEIPT

      Rosetta Stone bookends,
        resin
        Gift wrapped
      Postcard
        Qty 2
      """
}

test "a unit price leaves only its quantity" {
  expect listed("Pen 2 @ 1.50   3.00") == "Pen/  Qty 2"
  expect listed(`Fudge/  0.350 kg @ 12.00\/kg   4.20`) == "Fudge/  Qty 0.350 kg"
  expect listed("Pen    2    1.50   3.00") == "Pen 2"
  expect listed("Pen   3.00/1.50 x 2.00") == "Pen"
}

test "a description may come on the line before its amount" {
  expect listed("Mug  5.00/Offer  -1.00/Rosetta Stone/bookends  45.00")
    == "Mug/Rosetta Stone/  bookends"
}

test "a voided item is left off" {
  expect listed("Mug  5.00/Pen  5.00/Pin  1.00/VOID  -5.00") == "Mug/Pin"
  expect listed("Mug  5.00/Pen  5.00/Pin  1.00/VOID Mug  -5.00") == "Pen/Pin"
}

test "a receipt with no items, or no total, has no gift copy" {
  expect gifts_of("Mug  -5.00\nTOTAL  -5.00") == Gifts {}
  expect gifts_of("VISA ****1234\nAMOUNT  5.00") == Gifts {}
  expect gifts_of("Mug  5.00\nSUMME  5.00\nBAR  10.00") == Gifts { lacks_total: true }
}

test "a gift copy has the receipt's date and number, from above or below the items" {
  expect gift_of("""
    07.01.2027 14.32   Ann
    Mug               5.00
    TOTAL             5.00
    Card receipt 4242
    Receipt no. 1042
    08.02.2027
    """)
    == """
            GIFT RECEIPT
             07/01/2027
          Receipt no. 1042

      Mug
      """
}

expect listed("Qty Item   Price   Total/  2 Mug     4.50    9.00") == "2 Mug"

test "a payment is left off however its amount is set out" {
  payment = each(
    "Gift voucher/  No. 6035      10.00",
    "Gift card/  6035 7101/  Redeemed      10.00",
    "Gift card/  2 @ 5.00      10.00",
    "2 @ 5.00/Gift card       10.00",
    "Gift card/                10.00",
    "Voucher 10.00/  No. 6035",
    "  Gift card     10.00/  Remaining     15.00",
  )

  expect listed("Mug              5.00/{payment}/Pen              1.00") == "Mug/Pen"
}

test "the lines around a payment are read as before" {
  expect listed("  Mug  5.00/  Voucher  2.00/  Pen  1.00") == "Mug/Pen"
  expect listed("Voucher  2.00/  2 Pen  1.00") == "2 Pen"
  expect listed("Voucher  2.00/Mug with/a lid  5.00") == "Mug with/  a lid"
  expect listed("Mug  5.00/Hand wash/Voucher  2.00") == "Mug/  Hand wash"
  expect listed("Mug  5.00/  Voucher inside/Pen  1.00") == "Mug/  Voucher inside/Pen"
}

test "the total is found even if it's indented under a payment, or ends in PAY" {
  total = each("  BALANCE DUE", "          TOTAL", "  TOTAL A PAYER", "TO PAY")
  expect gift_of("Mug  5.00\nVoucher  2.00\n{total}  3.00\nChase Sapphire  3.00")
    == "      GIFT RECEIPT\n\nMug"
}

test "a number that's centered under a payment is still the receipt's" {
  expect gift_of(
    "Mug             5.00\nTOTAL           5.00\nCASH            5.00\n    Receipt 1042"
  ) == "      GIFT RECEIPT\n      Receipt 1042\n\nMug"
}

expect listed("Pen  1.00/Mug  5.00/Voucher  -5.00/VOID  -5.00") == "Pen"
expect listed("Balance  0.00/Greeting card  3.00") == "Greeting card"
expect gifts_of("TOTAL  5.00\nVISA  5.00\n  Balance  1.00\n  Left  1.00") == Gifts {}

test "a wrapped name may start with a word such as Total, but not with a payment's" {
  name = each("Total Eclipse", "Climate Change")
  expect listed("Mug  5.00/{name}/poster  9.00") == "Mug/{name}/  poster"
  other = each("Running total", "Change due", "Card declined", "Total so far 5.00 only")
  expect listed("Mug  5.00/{other}/Poster  9.00") == "Mug/Poster"
}

expect listed("3 @ 3.00/Pen  9.00/1 @ 0.50/Coupon  -0.50") == "Pen/  Qty 3"

test "a quantity under a discount is the item's, if it comes to the item's amount" {
  expect listed("Pen  4.50/Offer  -0.45/  3 @ 1.50") == "Pen/  Qty 3"
  expect listed("Pen  4.50/Offer  -0.45/  3 @ 0.15") == "Pen"
}

test "an item isn't taken for a card because of its code or its count" {
  expect listed("Pen  1.00/Mug  5012345678904  12.00  12.00") == "Pen/Mug 5012345678904"
  expect listed("Pen  1.00/A5 card  3.00") == "Pen/A5 card"
  expect listed("Pen  1.00/Card 2 @ 1.50  3.00") == "Pen/Card/  Qty 2"
}

type ProductCode = Int where 1_000_000_000_000 <= it <= 9_999_999_999_999
type Count = Int where 1 <= it <= 24
type Counting = uncounted | count_first | times_first | times_last | at_price | in_columns

fn Counting.label(self, name: Str, count: Count) -> Text {
  match self {
    :uncounted => copy name
    :count_first => "{count} {name}"
    :times_first => "{count} x {name}"
    :times_last => "{name} x{count}"
    :at_price => "{name} {count} @ 12.00"
    :in_columns => "{name}  {count}  12.00"
  }
}

test "an item is listed whatever numbers are beside its name" (
  code: ProductCode,
  count: Count,
  counting: Counting,
) {
  name = each("Mug {code}", "{code} 2027 diary", "Card", "A5 card")
  expect listed("Pen  1.00/{counting.label(name, count)}  {count * 12}.00")
    .words()
    .list()
    .join(" ")
    .contains(name)
}

test "a payment is left off if its name wraps" {
  payment = each(
    "Gift certificate 6035 7101/Redeemed  10.00",
    "Apple Pay/Device 4242  10.00",
    "Museum gift/  certificate 6035 7101  10.00",
  )

  expect listed("Mug  5.00/{payment}/Pen  1.00") == "Mug/Pen"
}

test "a payment's lines with no amount aren't an item's notes or name" {
  slip = each(`VISA ****4242/  J SMITH/  Exp 12\/29`, "CARDHOLDER COPY/J SMITH", "  Voucher 6035")
  expect listed("Mug  5.00/{slip}") == "Mug"
  expect listed("------/VISA ****4242/Mug  5.00") == "Mug"
}

expect gift_of("Voucher 6035 7101\n------\nMug  5.00\nTOTAL  5.00") == "      GIFT RECEIPT\n\nMug"

test "a wrapped name is listed whole, and under no other item" {
  name = "Rosetta Stone/bookends, resin,/pair  45.00"
  whole = "Rosetta Stone/  bookends, resin,/  pair"
  expect listed("------/{name}") == whole
  expect listed("Mug  5.00/{each("", "Offer  -1.00/")}{name}") == "Mug/{whole}"
  expect listed("Mug  5.00/Greeting card/with envelope  3.00")
    == "Mug/Greeting card/  with envelope"
  expect listed("Rosetta Stone  45.00/  bookends/Mug  5.00") == "Rosetta Stone/  bookends/Mug"
}

test "the header's last line isn't the start of the first item's name" {
  expect gift_of("------\n07/01/2027 14:32\nMug  5.00\nTOTAL  5.00")
    == "      GIFT RECEIPT\n       07/01/2027\n\nMug"
  expect gift_of("Shop\n\nCustomer: J Smith\nMug  5.00\nTOTAL  5.00")
    == "Shop\n\n      GIFT RECEIPT\n\nMug"
}

table Title | text: Str {
  rosetta   | "Rosetta Stone"
  greeting  | "Greeting card"
  peter     | "Peter Pan"
  eclipse   | "Total Eclipse"
  egypt     | "Egypt: gods"
}

table Field | text: Str {
  date      | "07/01/2027 14:32"
  number    | "Receipt 1042"
  customer  | "Customer: J Smith"
}

type MoreLines = Int where 0 <= it <= 3
type AmountPlace = first_line | last_line | by_quantity
data Wrapped { title: Title, more: MoreLines, place: AmountPlace, has_discount: Bool }

fn Wrapped.name(self) -> List<Text> {
  ending: List<Text> = ["with envelope,", "in resin,", "pair"]
  [copy @title.text] + ending[..@more]
}

fn Wrapped.printed(self) -> Text {
  var lines = @name()
  match @place {
    // Unless the rest is indented, it can't be told from the start of the next name.
    :first_line => lines = [lines[0] + "  9.00"] + lines[1..].map(line => "  {line}")
    :last_line => lines[@more].add("  9.00")
    :by_quantity => lines.push("  2 @ 4.50  9.00")
  }

  if @has_discount { lines.push("Offer  -1.00") }
  lines.join("\n") + "\n"
}

// Each item's lines, apart from its quantity.
fn names_on(input: Str) -> List<List<Text>> {
  var found = List<List<Text>>()
  for line in copied_lines(input) {
    if line.kind != :item { continue }
    if not line.is_indented { found.push([]) }
    found[found.size - 1].push(text_of(line.text))
  }

  found
}

test "each item has its own name, however that wraps" (
  field: Field?,
  first: Wrapped,
  others: List<Wrapped>,
) {
  // A line that follows a field may be another, so there the first name doesn't wrap.
  sale = [if field is none { first } else { Wrapped { ..first, more: 0 } }] + others
  header = "Shop\n{each("", "------")}\n" + if field is some(last) { "{last.text}\n" } else { "" }
  printed = header + sale.map(item => item.printed()).join("") + "TOTAL  9.00\n"
  expect names_on(printed) == sale.map(item => item.name())
}

test "a card or a total isn't listed for having another word beside it" {
  line = each(
    "VISA CHIP",
    "Mastercard 4242 J SMITH",
    "Chase •••• 4242",
    "Bank card",
    "Cash received",
    "Cheque no. 1234",
    "VAT included",
    "Total goods value",
  )

  expect listed("Mug  5.00/{line}  5.00") == "Mug"
}

test "a payment costs a name its first line, but a notice in the header doesn't" {
  name = "Rosetta Stone/Bookends  45.00"
  expect listed("Mug  5.00/CASH  2.00/{name}") == "Mug/Bookends"
  expect listed("CASH  2.00/------/{name}") == "Bookends"
  expect listed("VISA accepted/------/{name}") == "Rosetta Stone/  Bookends"
}
