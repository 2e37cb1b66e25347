import ./helpers {
  bold_off, bold_on, cut, priced, run_gift, slips_of, unslashed, wide_off, wide_on,
}
import ./printer { Printer }
import ./refit { Job }
import ./rows { PaperWidth }

fn mug_sale() -> Text { priced("Mug", 1200) + priced("TOTAL", 1200) }

// The words that follow the mug on its gift copy. A slash parts the lines, here and in the footer.
fn policy_in(footer: Str, shop_file: Str = "") -> Text {
  run = run_gift(mug_sale() + unslashed(footer) + "\n", shop_file)
  if not run.warnings.is_empty() or run.rows()[2] != "Mug" { panic("not the mug's copy") }
  run.rows()[3..].filter(row => not row.is_empty()).map(row => row.trim()).join("/")
}

test "a passage is policy if it has one of the words, whole" {
  word = each("exchange", "Exchanges", "RETURN", "returns", "reFund", "Refunds")
  line = each("{word}", "No {word}.", "Need a {word}?", "“{word}”", "No-{word}", "*** {word} ***")
  expect policy_in(line).contains(word)
  expect policy_in(each("{word}ing", "Un{word}", "Code {word}10", "{word}é")) == ""
}

test "a passage takes in the lines below it that start in lower case" {
  expect policy_in("Hello/Keep this/for any/returns/or swaps/Bye")
    == "Keep this/for any/returns/or swaps"
  expect policy_in("No refunds on/éclairs") == "No refunds on/éclairs"
  expect policy_in("No refunds//see you soon") == "No refunds"
  expect run_gift(mug_sale() + "Hello\n\nno refunds\n").rows()[2..] == ["Mug", "", "no refunds"]
  expect policy_in("no refunds") == "no refunds"
}

table Edge | word: Str | is_link: Bool {
  both     | "AND"     | true
  either   | "Or"      | true
  given    | "(If"     | true
  unless   | "UNLESS"  | true
  until    | "Until:"  | true
  having   | "WITH"    | true
  inside   | "Within"  | true
  purpose  | "FOR"     | true
  origin   | "Of"      | true
  days     | "DAYS"    | false
  number   | "30"      | false
  longer   | "Without" | false
  ending   | "PROOF"   | false
  accented | "Oré"     | false
}

table Stop | mark: Str {
  period   | "."
  bang     | "!"
  question | "?"
}

data Clause { first: Edge, has_policy_word: Bool, last: Edge, stop: Stop? }

fn Clause.text(self) -> Text {
  middle = if @has_policy_word { "returns" } else { "visits" }
  "{@first.word} {middle} {@last.word}{@stop?.mark else ""}"
}

test "a policy runs on while a word such as AND links its lines" (clauses: List<Clause>) {
  var expected = List<Text>(), unfinished: Clause? = none
  for clause in clauses {
    runs_on = unfinished is some(above) and (above.last.is_link or clause.first.is_link)
    is_policy = runs_on or clause.has_policy_word
    if is_policy { expected.push(clause.text()) }
    unfinished = if is_policy and clause.stop is none { clause } else { none }
  }

  expect policy_in(clauses.map(clause => clause.text()).join("/")) == expected.join("/")
}

test "a linked line counts as one in lower case does" {
  expect policy_in("Returns are/taken within/30 days/from today/Bye")
    == "Returns are/taken within/30 days/from today"
  expect policy_in("Returns within/{each("", "CASH  12.00")}/30 days") == "Returns within"
  expect policy_in("Returns for/{each("$5", "VISA", "Discover", "Any card, as 4242")}") == ""
  expect policy_in("Returns by post for  2.50/No refunds") == "No refunds"
}

test "a linked line starts its own row" {
  expect policy_in("Returns are gladly accepted within/30 days.")
    == "Returns are gladly accepted/within/30 days."
}

test "nothing above the total counts, even after a gift card's balance" {
  sale = "No returns\n-----\nMug  5.00\nGift card  2.00\n  Balance  9.00\nPen  1.00\n  No refunds\n"
  expect run_gift(sale + "TOTAL  4.00\n").rows().last_items(3) == ["Mug", "Pen", "  No refunds"]
}

test "the shop's total is a total" {
  expect run_gift("Mug  5.00\nSumme  5.00\nNo refunds\n", "total: Summe").rows()[2..]
    == ["Mug", "", "No refunds"]
}

test "a policy causes no copy" {
  sale = each("Mug  -5.00\nTOTAL  -5.00\n", "Mug  5.00\nVOID Mug  -5.00\nTOTAL  0.00\n")
  expect run_gift(sale + "No refunds\n") == run_gift(sale)
}

test "a passage with a price is left off whole, and the others stay" {
  passage = each(
    "Returns over $50 need ID",
    "A fee of 2.50 applies/to all returns",
    "Returns are free/on goods over 20/dollars",
    "Returns cost 50p",
    "Refund value   12.00",
    "Refund value/       12.00",
    "Sale items under   5.00/have no refunds",
    "Exchange rate 1.17",
    "We only give store credit above just 10.00/for returns",
    "The fee for returns is 4.50.",
    "Returns by 31.01.2027 cost 4,50",
    "Returns cost EUR 4",
    "Returns cost 5%+$1",
    "No refunds, price 12",
  )

  expect policy_in("Returns in 30 days/{passage}/No refunds") == "Returns in 30 days/No refunds"
}

test "a policy's other numbers are printed as they are" {
  policy = each(
    "Exchanges until 31.01.2027",
    "Exchanges until 31.1.27.",
    "Exchanges (until 2027-01-31)",
    "No returns on goods at 50% off",
    "Returns now 60 days",
    "Now 60-day returns",
    "Returns: shop@museum24.org 5512",
  )

  expect policy_in(policy) == policy
}

test "a passage with a payment's details is left off whole" {
  passage = each(
    "Refunds go to VISA ****4242",
    "Refunds go to the account/ending 4242",
    "Refunds to 4111 1111 1111 1111",
    "Refunds go to your Mastercard",
    "Refund to card 4242",
    "Refund to gift card no. 6035 7101",
    "Voucher #88, no refunds",
    "Keep auth code A1B2C3 for refunds",
    "Cardholder: J SMITH/signs for any refund",
    "Refunds to this card only",
    "Paid by gift card, exchange only",
    "You paid cash, so refunds are too",
  )

  expect policy_in("/{passage}/No refunds") == "No refunds"
}

type Meaning = account | digits | other

// The pieces of a sentence. None is a price, or a payment's detail by itself.
table Phrase | text: Str             | meaning: Meaning {
  card       | "the card"            | :account
  capitals   | "your CARD,"          | :account
  account    | "an Account"          | :account
  acct       | "the (acct.)"         | :account
  discover   | "your Discover"       | :account
  four       | "with 4242"           | :digits
  more       | "as #5512009."        | :digits
  masked     | "as x1005"            | :digits
  like_year  | "digits 2027"         | :digits
  like_date  | "as 12-01-4242"       | :digits
  after_day  | "on 31 January 4242"  | :digits
  postcard   | "a postcard"          | :other
  discovery  | "the Discovery shop"  | :other
  short      | "in 365 days"         | :other
  slashed    | "by 31/01/2027,"      | :other
  dotted     | "by 31.01.2027."      | :other
  year_first | "by (2027-01-31)"     | :other
  written    | "by 31 January 2027." | :other
  american   | "by Jan. 31, 2027"    | :other
  ordinal    | "by 1st of May 2027"  | :other
  hyphenated | "by 31-Jan-2027"      | :other
}

// The words that follow the mug on its gift copy, however they wrap.
fn policy_words_in(footer: Str) -> Text {
  run_gift("{mug_sale()}{footer}\n").rows()[3..].join(" ").words().list().join(" ")
}

test "a passage is left off just if a long number follows a card" (phrases: List<(Phrase, Bool)>) {
  var passage = "Refunds go to", has_account = false, has_digits = false
  for (phrase, starts_line) in phrases.first_items(6) {
    passage.add(if starts_line { "\n{phrase.text}" } else { " {phrase.text}" })
    if phrase.meaning == :account { has_account = true }
    if phrase.meaning == :digits and has_account { has_digits = true }
  }

  expect policy_words_in(passage) == if has_digits { "" } else { passage.replace("\n", " ") }
}

test "a policy may speak of payments in general" {
  policy = each(
    "No cash refunds",
    "Exchange or store credit 30 days",
    "Refunds go to the original card",
    "No refunds on gift cards",
    "Refunds at the price you paid",
    "Credit or debit card refunds",
    "Cardholder signs for refunds",
    "Authorization needed to return",
    "No cash refunds: 020 7323 8000",
    "We give store credit for all/  returns",
    "Exchange for a voucher/  No refunds",
    "Exchange for a voucher/  Earrings:/  no refunds",
  )

  expect policy_in("{each("", "CASH  12.00/", "VISA  12.00/J SMITH/")}{policy}")
    == policy.replace("/  ", "/")
}

test "a payment's own lines aren't policy" {
  payment = each(
    "VISA  12.00/  No refunds without this slip",
    "VISA  12.00/  no refunds",
    "VISA  12.00/  Keep this slip for any/  refunds",
    "Apple Pay/  Refund ref 8812",
    "Gift card/  no refunds",
    "Exchange voucher/  Redeemed  12.00",
    "Refund voucher/Applied  12.00",
    "Exchange note/Redeemed  12.00",
    "Exchange note",
    "VOID Point of No Return/  1 @ 9.00  -9.00",
  )

  expect policy_in("{payment}/Returns in 30 days", "payment: Exchange note") == "Returns in 30 days"
}

test "a policy may come directly under a payment or a tax" {
  above = each(
    "CASH  12.00",
    "Voucher  12.00/  No refunds without this slip",
    "VOID store credit used  -12.00",
    "CASH 12.00",
    "Paid by card  12.00/  Chip read",
    "Gift card/  Used  12.00",
    "VAT  2.00",
  )
  policy = each("Returns in 30 days", "returns in 30 days", "Keep this receipt for/returns")
  expect policy_in("{above}/{policy}") == policy
  expect policy_in("{above}/            No refunds here") == "No refunds here"
  expect policy_in("{above}//  No refunds") == "No refunds"
}

test "a payment in lower case doesn't carry the policy on" {
  payment = each("cash  12.00", "store credit used  12.00", "points 8812")
  expect policy_in("Returns in 30 days/{payment}", "payment: Points") == "Returns in 30 days"
}

test "a cardholder's name doesn't start a passage that's printed" {
  name = each("J SMITH", "Mrs Jane Anne Smith", "Exp 12-29/Chip read")
  expect policy_in("{each("VISA  12.00", "VISA")}/{name}/returns in 30 days") == ""
  expect policy_in("VISA  12.00/{name}//Earrings:/no refunds") == "Earrings:/no refunds"
}

type Setting =
  | left
  | indented
  | centered
  | centered_by_printer
  | right
  | bold
  | wide
  | after_barcode

fn Setting.write(self, text: Str) -> Text {
  match self {
    :left => "{text}\n"
    :indented => "  {text}\n"
    :centered => " ".repeat((42 - text.size) / 2) + "{text}\n"
    :centered_by_printer => "\u{1b}a1{text}\n\u{1b}a0"
    :right => text.pad_start(42) + "\n"
    :bold => "{bold_on}{text}{bold_off}\n"
    :wide => "{wide_on}{text}{wide_off}\n"
    :after_barcode => "{barcode}{text}\n"
  }
}

const barcode = "\u{1d}kE\u{4}1200"

table Wording | lines: Str                                    | is_policy: Bool {
  short       | "No refunds"                                  | true
  long        | "Exchanges within 30 days with receipt"       | true
  wrapped     | "Unopened goods may be brought back for an/exchange" | true
  lower_case  | "returns are accepted at any of our/shops,/with thanks" | true
  linked      | "Unopened goods are fit for return within/30 DAYS/IF UNUSED" | true
  banner      | "--------------- RETURNS ----------------"    | true
  thanks      | "Thank you for your visit, and do come/again" | false
  returning   | "Returning soon?"                             | false
}

// A blank line comes before each passage, to show where it starts on the buyer's receipt.
test "each passage is printed just as the buyer's is" (
  passages: List<(Wording, Setting, Setting)>,
  width: PaperWidth,
  is_plain: Bool,
) {
  var input = mug_sale()
  for (wording, first, rest) in passages {
    input.add("\n")
    for at, line in wording.lines.split('/').list() {
      input.add(if at == 0 { first.write(line) } else { rest.write(line) })
    }
  }

  var printer = Printer(12 + width % 40, is_plain)
  _ = refit.print_slip(edit printer, slips_of(input + cut)[0], Job {
    is_plain,
    wants_gift_copy: true,
  })

  output = printer.take_output().into_text() else panic("not UTF-8")
  end = if is_plain { "{try output.lines().last()}\n" } else { copy cut }
  [buyers, gift, ""] = output.split_text(end) else panic("not two pieces of paper")

  var expected = ""
  for at, printed in buyers.replace(barcode, "").split_text("\n\n")[1..] {
    if passages[at].0.is_policy { expected.add(printed.trim_suffix("\n") + "\n") }
  }

  expect gift.cut_text("Mug\n").1 == if expected.is_empty() { "" } else { "\n{expected}" }
}
