// What the words on a line say that it is. Every function here takes a spelling.
//
// A museum sells a Total Eclipse Poster and a book on Climate Change, so one word is seldom enough.
import ./amounts
import ./cards { Wording, has_card_number }
import ./spelling { is_in_any, is_listed }

const total_words = "TOTAL TTL DUE BALANCE PAY PAYABLE"
const total_qualifiers = "GRAND AMOUNT TO YOUR SALE SALES PURCHASE ORDER REFUND ITEMS INC INCL"
const subtotal_words = "SUBTOTAL SUBTTL SUBTOT SUB"
const tax_words = "TAX TAXES TAXABLE VAT GST HST PST QST"
const charge_words = "NET GROSS ROUNDING TIP GRATUITY SERVICE CHARGE SURCHARGE FEE"
pub const payment_words = "CASH CARD CREDIT CHEQUE CHECK CHANGE TENDER TENDERED TEND PAID PAYMENT"
const voucher_words = "GIFT CERTIFICATE VOUCHER STORE"

pub const slip_words =
  "AUTH AUTHORIZATION AUTHORISATION APPROVED APPROVAL CARDHOLDER AID MID TID PAN"

const detail_words = "REDEEMED APPLIED USED SPENT AMOUNT VALUE NO NUMBER DEVICE ACCOUNT REF"
const void_words = "VOID VOIDED"
const void_fillers = "ITEM LINE"

const discount_words =
  "DISCOUNT DISCOUNTS COUPON PROMO PROMOTION MARKDOWN REBATE MULTIBUY {void_words}"

const saving_words = "DISC SAVE SAVED SAVING SAVINGS OFFER OFF WAS PRICE"
const saving_qualifiers = "YOU MEMBER MEMBERS STAFF STUDENT REG REGULAR LIST UNIT SPECIAL"
const summary_fillers = "GOODS MERCHANDISE SAVINGS DEPOSIT VOUCHER GIFT BY WITH IN VALUE RUNNING"
const tally_words = "BALANCE TOTAL SAVED SAVING SAVINGS"
const tally_fillers = "RUNNING CURRENT SO FAR YOU YOUR HAVE VE TODAY THIS VISIT"
const tax_fillers = "INCLUDED INCLUDES OF AT"
const payment_fillers = "BANK RECEIVED NO"
const field_words = "CASHIER CLERK OPERATOR SERVED TILL REGISTER CUSTOMER"
const column_words = "QTY QUANTITY ITEM ITEMS DESCRIPTION UNIT PRICE EACH AMOUNT AMT TOTAL"

const voucher_phrases: List<Text> = [
  " GIFT CARD ", " GIFT CERTIFICATE ", " VOUCHER ", " STORE CREDIT ",
]

pub fn mentions(text: [u8], lists: [Str]) -> Bool {
  spelling.has_word(text, word => is_in_any(word, lists))
}

fn has_only(text: [u8], lists: [Str]) -> Bool {
  has_only_such(text, word => is_in_any(word, lists))
}

// Single letters and currencies are set aside, and there has to be some other word.
pub fn has_only_such(text: [u8], is_wanted: fn([u8]) -> Bool) -> Bool {
  words = spelling.words(text).filter(word => word.size > 1 and not amounts.is_currency(word))
  not words.is_empty() and words.all(word => is_wanted(word))
}

fn starts_with_word(text: [u8], lists: [Str]) -> Bool {
  spelling.words(text).first() is some(word) and is_in_any(word, lists)
}

fn ends_with_word(text: [u8], lists: [Str]) -> Bool {
  spelling.words(text).last() is some(word) and is_in_any(word, lists)
}

// The titles over the columns, as in "Qty  Item  Price".
pub fn is_column_titles(text: [u8]) -> Bool {
  has_only(text, [column_words]) and not spelling.has_digit(text)
}

// As in "Served by Ann" or "Customer: J Smith".
pub fn is_header_field(text: [u8]) -> Bool { starts_with_word(text, [field_words]) }

pub fn is_subtotal(label: [u8]) -> Bool { mentions(label, [subtotal_words]) and is_summary(label) }

// The total to pay, after which there are no more items.
pub fn is_final_total(label: [u8]) -> Bool {
  mentions(label, [total_words]) and has_only(label, [total_words, total_qualifiers, tax_words])
}

pub fn may_be_final_total(label: [u8]) -> Bool {
  is_final_total(label) or (mentions(label, ["TOTAL"]) and not mentions(label, [subtotal_words]))
}

// A total, a subtotal, a tax or a payment, wherever it stands.
pub fn is_summary(label: [u8]) -> Bool {
  if is_greeting_card(label) { return false }
  wording = Wording(label)
  is_tax = ends_with_word(label, [tax_words])
    or (mentions(label, [tax_words])
      and (label.has('%') or has_only(label, [tax_words, tax_fillers])))
  (is_tax and not mentions(label, ["INC INCL"]))
    or ends_with_word(label, ["TOTAL SUBTOTAL"])
    or label.starts_with("SUBTOTAL")
    or has_card_number(label)
    or (mentions(label, ["TOTAL PAID PAYMENT"])
      and wording.has_only_brands_or([summary_fillers, "TOTAL", payment_words]))
    or wording.has_only_brands_or([
      total_words,
      total_qualifiers,
      subtotal_words,
      tax_words,
      charge_words,
      payment_words,
    ])
}

// Whether a name has a word for a total, a tax or a payment, and only such others as go with one.
pub fn is_only_summary_words(name: [u8]) -> Bool {
  wording = Wording(name)
  lists = [total_words, subtotal_words, tax_words, payment_words, "NET GROSS AMOUNT"]
  fillers = [
    total_qualifiers,
    charge_words,
    summary_fillers,
    tax_fillers,
    payment_fillers,
    voucher_words,
  ]

  (wording.has_brand_or(lists) or is_payment(name))
    and wording.words(byte => byte != ' ').all(word => {
      word.brand() is not none
        or is_in_any(word.text, lists)
        or is_in_any(word.text, fillers)
        or amounts.is_currency(word.text)
    })
}

// A sum so far, such as "Running balance" or "You saved today", which doesn't end the items.
pub fn is_tally(label: [u8]) -> Bool {
  mentions(label, [tally_words])
    and has_only(label, [tally_words, tally_fillers])
    and not is_summary(label)
    and not is_discount(label)
}

// CARD by itself, or with only a size, a count or a unit price, as in "2 x A5 card".
fn is_greeting_card(label: [u8]) -> Bool {
  (before, some(after)) = label.cut_bytes("CARD") else return false
  is_counted = amounts.has_price_mark(after) or (after.starts_with(" X") and after.size <= 4)
  (after.is_empty() or is_counted)
    and before.words().all(word => is_size_or_count(word))
    and has_only(label, ["CARD"])
    and not has_card_number(label)
}

fn is_size_or_count(word: [u8]) -> Bool {
  (word.size <= 3 and (word == "X".bytes or spelling.has_digit(word)))
    or spelling.is_x_of_size(word, word.find_or_end('X'))
}

// Whether any word suggests a total, a tax or a payment. This errs toward yes.
pub fn hints_at_summary(text: [u8]) -> Bool {
  hints_at_payment(text) or mentions(text, [total_words, subtotal_words, tax_words, charge_words])
}

// Whether any word but VOID suggests something other than goods.
pub fn has_tills_word(text: [u8]) -> Bool {
  others = without_void_words(text)
  hints_at_summary(others) or is_payment(others) or mentions(others, [discount_words, saving_words])
}

pub fn hints_at_payment(text: [u8]) -> Bool {
  has_card_number(text) or Wording(text).has_brand_or([payment_words, slip_words])
}

// A means of payment, wherever it stands, or the void of one. Words can't say whether a gift card
// was sold or spent, so it always counts.
pub fn is_payment(label: [u8]) -> Bool {
  wording = Wording(label)
  words = wording.words(byte => byte.is_letter()).filter(word => not is_void_word(word.text))
  padded = cards.padded(words)
  voucher_phrases.any(phrase => padded.contains(phrase))
    or padded.ends_with(" PAY ")
    or has_card_number(label)
    or (words.first()?.brand() is some(brand) and brand.place is :first | :alone)
    or (wording.has_brand_or([payment_words])
      and (is_summary(cards.padded(words.filter(word => word.text.size > 1)).trim())
        or (mentions(label, [payment_fillers])
          and has_only(padded, [payment_words, payment_fillers]))))
}

// Whether a name such as "gift card" starts on one line and ends on the next.
pub fn splits_payment(above: [u8], below: [u8]) -> Bool {
  words = spelling.ascii_words(above)
  first = words.last() else return false
  second = spelling.ascii_words(below).first() else return false
  padded = concat([" ", first, " ", second, " "])
  voucher_phrases.any(phrase => phrase.bytes == padded)
    or (words.size == 1 and cards.Brand.all.any(brand => brand.printed.bytes == padded.trim()))
}

// What may follow a payment's name, such as "Redeemed" or a number, and names no goods.
pub fn is_payment_detail(label: [u8]) -> Bool {
  spelling.words(label).all(word => is_listed(word, detail_words))
}

// As in "500 points redeemed" or "Remaining balance". This errs toward yes.
pub fn hints_at_payment_detail(label: [u8]) -> Bool { mentions(label, [detail_words, "BALANCE"]) }

// As in "Auth code 0042" or "MID 5512", but not "Mid century vase".
pub fn is_card_slip(text: [u8]) -> Bool {
  first = spelling.words(text).first() else return false
  is_listed(first, slip_words) and (first.size > 3 or has_only(text, [slip_words]))
}

// A discount that's known by its words, whatever its sign.
pub fn is_discount(label: [u8]) -> Bool { mentions(label, [discount_words]) or is_saving(label) }

fn is_saving(label: [u8]) -> Bool {
  ((label.has('%') or label.has('$')) and mentions(label, ["OFF DISC SAVE"]))
    or (mentions(label, [saving_words]) and has_only(label, [saving_words, saving_qualifiers]))
}

// On a line that may be goods, such as "Promo mug", a word only counts in its usual place. This and
// the next take a spelling without marks.
pub fn is_plainly_discount(label: [u8]) -> Bool {
  (_, last) = outer_words(label)
  is_listed(last, discount_words) or is_plainly_void(label) or is_saving(label)
}

pub fn is_plainly_void(label: [u8]) -> Bool {
  (first, last) = outer_words(label)
  is_void_word(first) or is_void_word(last)
}

// The first and last words, apart from numbers such as "2 x 4.00 EUR". One that isn't ASCII is
// empty, or just its ASCII end.
fn outer_words(label: [u8]) -> (List<u8>, List<u8>) {
  sized = spelling.with_sizes_as_words(label)
  words = spelling.words(sized).filter(word => word != "X".bytes and not amounts.is_currency(word))
  first = words.first() else return ([], [])
  last = words[words.size - 1]
  (first.cut('?').0, last.cut_last('?').1 else last)
}

pub fn is_void_word(word: [u8]) -> Bool { is_listed(word, void_words) }

pub fn is_usual_in_void(word: [u8]) -> Bool { is_void_word(word) or is_listed(word, void_fillers) }

pub fn has_void_word(text: [u8]) -> Bool {
  spelling.ascii_words(text).any(word => is_void_word(word))
}

// A line such as "VOID TOTAL" only sums the voids up.
pub fn is_void(label: [u8]) -> Bool {
  has_void_word(label) and (is_payment(label) or not is_summary(label))
}

fn without_void_words(text: [u8]) -> List<u8> { text.replace("VOIDED", "").replace("VOID", "") }

// Whether a void's other words are a discount's.
pub fn is_discount_void(label: [u8], may_be_goods: Bool) -> Bool {
  others = without_void_words(label)
  if may_be_goods { is_plainly_discount(others) } else { is_discount(others) }
}

pub fn is_void_banner(text: [u8]) -> Bool {
  spelling.ascii_words(text) is [word] and is_void_word(word)
}

test "totals, taxes and payments" {
  expect is_summary(
    each(
      "SUB-TOTAL",
      "SUBTOTAL (3 ITEMS)",
      "NY STATE TAX",
      "TAX NYC 8.875%",
      "VAT A 20%",
      "BOOKS TOTAL",
      "TOTAL SAVINGS",
      "PAID BY VISA",
      "DEPOSIT PAID",
      "CASH",
      "CREDIT CARD",
      "CHANGE DUE",
      "CHASE ****1234",
      "4111 1111 1111 1111",
      "CHASE 3782-822463-10005",
      "CHASE 4111111111111111 12/29",
      "CARD 4242",
      "CARD X4242",
    )
  )
}

test "items with misleading names" {
  label = each(
    "TOTAL ECLIPSE POSTER",
    "CLIMATE CHANGE BOOK",
    "GIFT CARD",
    "MERCHANDISE",
    "CARD",
    "THE TAX COLLECTOR",
    "PHAISTOS DISC",
    "SAVE THE WHALES",
    "100% SILK",
    "MUG INCL VAT",
    "9780714150284 2027 DIARY",
    "XXL 1234",
  )
  expect not is_summary(label) and not is_discount(label) and not is_final_total(label)
}

expect is_final_total(each("TOTAL", "** GRAND TOTAL **", "AMOUNT DUE:", "TOTAL (3 ITEMS) GBP"))
expect not is_final_total(each("SUB TOTAL", "BOOKS TOTAL", "TOTAL SAVINGS", "SALES TAX"))
expect is_discount(each("MEMBER DISCOUNT", "10% OFF", "YOU SAVED", "REG PRICE", "DISC."))
expect is_payment(each("GIFT-CARD #12", "E-VOUCHER", "PAY", "APPLE PAY 1234", "** VOID ** CASH"))
expect not is_payment(each("GIFT CARDIGAN", "VOUCHERS", "PAY DAY GAME", "REPAY", "VOID A5 CARD"))
