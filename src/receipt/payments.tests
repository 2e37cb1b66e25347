// These tests pay for one sale in many ways, and expect the same gift copy each time.
import ../helpers { GiftRun, bold_off, bold_on, priced, run_gift }

const shop_file = "payment: Loyalty points\npayment: Purchase order"

// Runs a receipt with that shop file, which should only matter if the sale has one of its names.
fn gift_for(receipt: Str) -> GiftRun {
  run = run_gift(receipt, shop_file)
  if not receipt.contains("Loyalty") and not receipt.contains("PURCHASE") {
    expect run_gift(receipt) == run
  }

  run
}

table Means   | label: Str {
  gift_card   | "Gift card 6035 7101"
  certificate | "GIFT CERTIFICATE"
  voucher     | "Birthday voucher #88"
  credit      | "store credit used"
  phone       | "Apple Pay"
  masked      | "Google PAY •••• 1234"
  cash        | "CASH"
  visa        | "VISA ****4242"
  card        | "Credit card"
  points      | "Loyalty points"
  order       | "PURCHASE ORDER 8812"
}

// What a register may print under a payment.
table Detail | line: Str {
  remaining  | "  Remaining balance                  15.00\n"
  balance    | "  Balance                            15.00\n"
  number     | "  No. 6035 7101\n"
  order      | "  Order 5512\n"
  expiry     | "  31/12/2028\n"
  terms      | "  No refunds without this slip\n"
  quantity   | "Qty 2\n"
}

type Undoing = by_name | name_first | by_amount | under_banner | two_lines
type Place = Int where 0 <= it <= 6

data Payment {
  means: Means,
  place: Place,  // how many parts of the sale come before it
  is_negative: Bool,
  is_bold: Bool,
  details: List<Detail>,
  undoing: Undoing?,
}

// Every payment is for as much as the mug, so a void that goes astray shows.
fn Payment.printed(self) -> Text {
  label = @means.label
  cents = if @is_negative { -1200 } else { 1200 }
  line = priced(label, cents)
  void = match @undoing {
    some(:by_name) => priced("VOID {label}", -cents)
    some(:name_first) => priced("{label} VOID", -cents)
    some(:by_amount) => priced("VOID", -cents)
    some(:under_banner) => "*** VOID ***\n" + priced(label, -cents)
    some(:two_lines) => "VOID {label}\n" + priced("  1 @ 12.00", -cents)
    none => ""
  }

  details = @details.map(detail => detail.line).join("")
  if @is_bold {
    bold_on + line + bold_off + details + bold_on + void + bold_off
  } else {
    line + details + void
  }
}

fn paid(parts: [Text], payments: [Payment]) -> Text {
  var receipt = "             CITY MUSEUM SHOP\n"
  for place in 0..=parts.size {
    for payment in payments {
      if min(payment.place, parts.size) == place { receipt.add(payment.printed()) }
    }

    if parts.get(place) is some(part) { receipt.add(part) }
  }

  receipt + "07/01/2027 14:32              Receipt 1042\n"
}

test "a gift copy is the same however the sale was paid for" (payments: List<Payment>) {
  sale = [
    priced("Card", 450) + "  3 @ 1.50\n",
    priced("Mug", 1200) + "  Blue\n",
    priced("Apple", 100),
    "Pear\n"
      + priced("  2 @ 1.00", 200)
      + priced("Member discount", -1200)
      + priced("VOID Member discount", 1200)
      + "VOID Pear\n"
      + priced("  1 @ 1.00", -100),
    priced("SUBTOTAL", 1850),
    priced("BALANCE DUE", 1850),
  ]

  expect gift_for(paid(sale, payments)) == GiftRun {
    copies: [
      [
        "        CITY MUSEUM SHOP",
        "",
        "          GIFT RECEIPT",
        "           07/01/2027",
        "          Receipt 1042",
        "",
        "Card",
        "  Qty 3",
        "Mug",
        "  Blue",
        "Apple",
        "Pear",
        "  Qty 1",
      ],
    ],
  }
}

table Brand  | label: Str {
  visa       | "Visa"
  mastercard | "MASTERCARD"
  amex       | "AMEX"
  paypal     | "PayPal"
  debit      | "Debit"
}

test "a card is left off whatever follows its brand" (brand: Brand, letters: List<u8>) {
  rest = letters.first_items(16).map(byte => "{Char("ABEINRST 0123.#".bytes[Int(byte) % 15])}")
  sale = [priced("Mug", 1200), priced("TOTAL", 1200)]
  card = priced("{brand.label} {rest.join("")}", 1200)
  expect gift_for(paid([sale[0], card, sale[1]], [])) == gift_for(paid(sale, []))
}

table Card   | label: Str {
  mastercard | "MasterCard"
  spaced     | "Master Card"
  hyphenated | "MASTER-CARD"
  amex       | "Amex"
  in_full    | "American Express"
  with_gap   | "AMERICAN  EXPRESS"
  discover   | "Discover"
  capitals   | "DISCOVER"
}

// The ways that a register may name a card. A slash parts the lines.
table Mention | lines: Str {
  alone       | "VISA  12.00"
  numbered    | "VISA 1005  12.00/  J SMITH/  Exp 12-29"
  masked      | "VISA xx1005  12.00/J SMITH"
  dotted      | "VISA ···· 1005  12.00"
  marked      | "★ VISA® EUR  12.00"
  negative    | "VISA  -12.00"
  no_gap      | "VISA 12.00 T/  J SMITH"
  no_amount   | "VISA 1005/  J SMITH"
  wrapped     | "VISA/  Amount  12.00"
  indented    | "  VISA/J SMITH"
  voided      | "VISA 1005  12.00/VOID VISA  -12.00/J SMITH"
  bannered    | "VISA  12.00/*** VOID ***/VISA  -12.00"
  with_terms  | "VISA  12.00/  No refunds without this slip"
}

test "a gift copy is the same whichever card paid" (payments: List<(Card, Mention, Place)>) {
  var parts = [
    priced("Mug", 1200) + "  Blue\n",
    priced("Discover Egypt", 1200),
    priced("American Expressionism", 1200),
    priced("SUBTOTAL", 3600),
    priced("Discover Rome", 1200),
    priced("TOTAL", 4800),
    "\nReturns in 30 days\n",
  ]

  unpaid = gift_for(paid(parts, []))
  for (card, mention, place) in payments {
    parts[place].add(mention.lines.replace("VISA", card.label).replace("/", "\n") + "\n")
  }

  expect gift_for(paid(parts, [])) == unpaid
  expect unpaid.rows()[6..].join("/")
    == "Mug/  Blue/Discover Egypt/American Expressionism/Discover Rome//Returns in 30 days"
}

test "a brand of two words counts wherever VISA does" {
  brand = each("Master Card", "MASTER-CARD", "American Express")
  line = each("VISA chip  12.00", "Paid by VISA  12.00", "Refunds go to your VISA", "We take VISA")
  var parts: List<Text> = [priced("Mug", 1200), priced("SUBTOTAL", 1200), priced("TOTAL", 1200)]
  parts.insert(each(0..4), "{line}\n")
  expect gift_for(paid(parts, []).replace("VISA", brand)) == gift_for(paid(parts, []))
}

test "a brand of two words may wrap" {
  (first, second) = each(("Master", "Card 4242"), ("American", "Express"))
  sale = [priced("Mug", 1200), priced("TOTAL", 1200)]
  card = "{first}\n" + priced(second, 1200)
  expect gift_for(paid([sale[0], card, sale[1]], [])) == gift_for(paid(sale, []))
}

test "goods may have a part of a brand's name" {
  name = each("Discover A-Z", "Discover A4", "Discover 日本", "Discovery", "Postmaster card")
  expect gift_for(priced("Mug", 1200) + priced(name, 900) + priced("TOTAL", 2100)).rows()[2..]
    == ["Mug", name]
}

test "a card is left off however its number is masked" {
  mask = each("*", "X", "x", "#", "•", "●").repeat(each(4, 12)) + each("", " ", "-")
  sale = [priced("Mug", 1200), priced("TOTAL", 1200)]
  card = priced("Chase {mask}4242", 1200)
  expect gift_for(paid([sale[0], card, sale[1]], [])) == gift_for(paid(sale, []))
}

// How a payment that isn't on one line is set out.
type Spread = amount_indented | amount_flush | number_between | name_split | no_amount | card_slip

fn Spread.write(self, means: Means) -> Text {
  label = means.label
  match self {
    :amount_indented => "{label}\n" + priced("  Redeemed", 1200)
    :amount_flush => "{label}\n" + priced("Applied", 1200)
    :number_between => "{label}\n6035 7101\n" + priced("Amount used", 1200)
    :name_split => match means {
      :gift_card | :certificate | :credit => {
        (start, rest) = label.cut(' ')
        "Ann's {start}\n" + priced(rest else panic("one word"), 1200)
      }
      :points => "Loyalty\n" + priced("points", 1200)
      else => priced(label, 1200)
    }
    :no_amount => "{label}\n  J SMITH\n  Order 5512\n  31/12/2028\n"
    :card_slip => "Auth code 0042\n  J SMITH\n{label}\n"
  }
}

test "a payment on several lines changes nothing either" (payments: List<(Means, Spread, Place)>) {
  var parts = [
    "-".repeat(42) + "\n",
    priced("Mug", 1200) + "  Blue\n",
    "Pear\n" + priced("  2 @ 1.00", 200),
    priced("Apple", 100),
    priced("SUBTOTAL", 1500),
    priced("BALANCE DUE", 1500),
  ]

  unpaid = gift_for(paid(parts, []))
  for (means, spread, place) in payments { parts[place % parts.size].add(spread.write(means)) }
  expect gift_for(paid(parts, [])) == unpaid
  expect unpaid.rows().last_items(5) == ["Mug", "  Blue", "Pear", "  Qty 2", "Apple"]
}

test "a sale of nothing else has no gift copy and no warning" (payments: List<Payment>) {
  expect gift_for(paid([priced("TOTAL", 1200)], payments)) == GiftRun {}
}

test "a payment's void in bold doesn't make the title bold" {
  sale = priced("Mug", 1200) + priced("Voucher", 500) + bold_on + priced("VOID Voucher", -500)
  expect gift_for(sale + bold_off + priced("TOTAL", 1200)).rows()[0].trim() == "GIFT RECEIPT"
}

// What a register may print under a payment, with no amount.
table Stub   | line: Str {
  holder     | "J SMITH"
  lower_case | "signature verified"
  expiry     | "Exp 12/29"
  number     | "6035 7101"
  indented   | "  Chip read"
  centered   | "                 THANK YOU"
  blank      | ""
}

type Opening = with_amount | without_amount | voided

fn Opening.write(self, means: Means) -> Text {
  match self {
    :with_amount => priced(means.label, 500)
    :without_amount => "{means.label}\n"
    :voided => priced(means.label, 500) + priced("VOID {means.label}", -500)
  }
}

test "nothing under a payment is listed, whatever is rung up next" (
  payments: List<(Means, Opening, List<Stub>, Place)>,
) {
  var parts = [
    priced("Mug", 1200) + "  Blue\n",
    priced("Pen 2 @ 1.50", 300),
    priced("  2 Pins", 200),
    "Pear\n" + priced("", 200),
    priced("SUBTOTAL", 1900),
    priced("Apple", 100),
    priced("BALANCE DUE", 2000),
  ]

  unpaid = gift_for(paid(parts, []))
  for (means, opening, stubs, place) in payments {
    parts[place].add(opening.write(means) + stubs.map(stub => "{stub.line}\n").join(""))
  }

  expect gift_for(paid(parts, [])) == unpaid
  expect unpaid.rows().last_items(7)
    == ["Mug", "  Blue", "Pen", "  Qty 2", "2 Pins", "Pear", "Apple"]
}

test "a name that plainly wraps is whole under a payment" (means: Means, opening: Opening) {
  name = "Silk scarf\n" + priced(each("  Blue", "  1 @ 30.00", "1 @ 30.00", "with tassels"), 3000)
  (mug, total) = (priced("Mug", 1200), priced("TOTAL", 4200))
  unpaid = gift_for(paid([mug, name, total], []))
  expect gift_for(paid([mug, opening.write(means), name, total], [])) == unpaid
  expect unpaid.rows().has("Silk scarf")
}

test "the policy is the same however the sale was paid for" (payments: List<Payment>) {
  policy = each("Returns in 30 days", "returns in 30 days", "             Returns in 30 days")
  sale = [priced("Mug", 1200), priced("SUBTOTAL", 1200), priced("TOTAL", 1200)]
  run = payments_then(policy, sale, payments)
  expect run == payments_then(policy, sale, [])
  expect run.rows().last()?.trim() == policy.trim()
}

fn payments_then(footer: Str, sale: [Text], payments: [Payment]) -> GiftRun {
  gift_for(paid(sale, payments).replace("07/01/2027", "{footer}\n07/01/2027"))
}
