// These tests read sales with a shop file. A slash parts their lines.
import ../helpers { lines_of, listed, run_gift, unslashed }

// How the buyer's receipt has each line.
fn outline(sale: Str, shop_file: Str = "") -> List<(Kind, Bool)> {
  lines_of(unslashed(sale), shop_file).map(line => (line.kind, line.is_indented))
}

// Without a shop file, each of these would pass for something other than goods.
table Title      | start: Str        | end: Str {
  tax            | "Death and"       | "Taxes"
  card           | "Greeting"        | "card"
  total          | "Total Eclipse"   | "poster"
  voucher        | "Gift card"       | "holder"
  split_voucher  | "Gift"            | "card holder"
  brand          | "Visa"            | "poster"
  discount       | "Summer"          | "promo"
  discount_first | "Promo"           | "mug"
  void           | "Enter the"       | "Void"
  tally          | "Running balance" | "bike"
  final_total    | "Hanging in the"  | "Balance"
  slip           | "Approved"        | "stamp"
}

fn Title.name(self) -> Text { "{@start} {@end}" }

type Form = one_line | counted | amount_below | by_quantity | quantity_below | wrapped | indented

fn Form.write(self, start: Str, end: Str, amount: Str = "9.00") -> Text {
  match self {
    :one_line => "{start} {end}  {amount}"
    :counted => "{start} {end} 3 @ 3.00  {amount}"
    :amount_below => "{start} {end}/      {amount}"
    :by_quantity => "{start} {end}/  3 @ 3.00  {amount}"
    :quantity_below => "{start} {end}  {amount}/  3 @ 3.00"
    :wrapped => "{start}/{end}  {amount}"
    :indented => "{start}/  {end}  {amount}"
  }
}

table Neighbor | lines: Str {
  item         | "Pen  1.00/"
  noted        | "Scarf  30.00/  Blue/"
  wrapped      | "Rosetta Stone/bookends  45.00/"
  discount     | "Member discount  -0.90/"
  subtotal     | "SUBTOTAL  5.00/"
  payment      | "VISA ****4242  5.00/"
  balance      | "Voucher  5.00/  Remaining balance  2.00/"
  rule         | "----------/"
}

fn around(before: [Neighbor], middle: Str, after: [Neighbor]) -> Text {
  before.map(each => each.lines).join("") + "{middle}/" + after.map(each => each.lines).join("")
}

test "named goods are read as any item is" (
  title: Title,
  form: Form,
  before: List<Neighbor>,
  after: List<Neighbor>,
) {
  file = "goods: {title.name()}"
  sale = "Shop//" + around(before, form.write(title.start, title.end), after)
  usual = "Shop//" + around(before, form.write("Plain", "thing"), after)
  expect outline(sale, file).map(line => line.1) == outline(usual).map(line => line.1)

  // A name of the shop's is always whole, where another may need an indent to show that it wraps.
  whole = listed(usual.replace("/thing", "/  thing"))
  expect listed(sale, file) == whole.replace("Plain", title.start).replace("thing", title.end)
}

test "a name fits by its words, in order" {
  fits = each(
    "GREETING CARD",
    "2 x Greeting card",
    "2x Greeting-card",
    "Greeting card x2",
    "★ Greeting card #12",
    "2 × Greeting card",
  )

  differs = each("Greeting card set", "Card, greeting", "A5 Greeting card", "Greeting X card")
  expect listed("Mug  1.00/SUBTOTAL  1.00/{fits}  6.00/{differs}  3.00", "goods: Greeting card")
    == "Mug/{fits}"
}

expect listed("1 X-ray tax  1.00", "goods: X-ray tax") == "1 X-ray tax"

test "a name fits in a code page, and in UTF-8 that's counted in bytes" {
  line = each(concat(["CAF", [0x90], " tax ", [0x9C], "5"]), concat(["CAFÉ tax £5"]))
  receipt = concat([line, "  5.00\n", [0xFF]])
  expect lines_of(receipt, "goods: {each("Café", "Cafe\u{301}")} tax")[0].is_named_goods()
  expect not lines_of(receipt, "goods: Cafe tax")[0].is_named_goods()
}

test "a name is matched whole, over up to four lines and a quantity" {
  file = "goods: Life, Death and Taxes"
  expect listed("Mug  1.00/Life/Death/And/Taxes/  2 @ 1.00  2.00/VOID Mug  -1.00", file)
    == "Life/  Death/  And/  Taxes/  Qty 2"
  expect listed("Shop/Life, Death/and Taxes  2.00", file)
    == "Shop//          GIFT RECEIPT//Life, Death/  and Taxes"
}

test "the end of a name only fits alone if it could start one" {
  file = "goods: Window tax"
  expect listed("Mug  1.00/The/Window tax  2.00", file) == "Mug/The/  Window tax"

  end = each("  Window", "window", "  old/  Window", "old/window")
  sale = "{each("Mug  1.00", "Shop/---")}/The/{end} tax  2.00/Pen  1.00"
  expect listed(sale, file) == listed(sale)
}

test "a line that's indented or in lower case fits, if no name starts above it" {
  above = each("Mug  1.00", "Mug  1.00/  Blue", "Shop/07.01.2027", "Shop/Item   Price", "Shop/---")
  name = each("death and taxes", "  Death and Taxes")
  expect listed("{above}/{name}  9.00", "goods: Death and Taxes").ends_with(name.trim())
}

test "a name isn't goods with a minus, a card's number, or under a payment or the total" {
  name = each(Title.all).name()
  sale = "Mug  1.00/SUBTOTAL  1.00/" + each(
    "{name}  -9.00",
    "{name} ****4242  9.00",
    "{name}/4111 1111 1111 1111  9.00",
    "CASH  5.00/  {name}  9.00",
    "Gift card/  {name}  9.00",
    "Chase card  5.00/  Chip read/  {name}  9.00",
    "TOTAL  1.00/{name}  9.00",
  )

  expect listed(sale, "goods: {name}") == listed(sale)
  expect outline(sale, "goods: {name}") == outline(sale)
}

test "a gift card's balance isn't the total that ends the goods" {
  payment = each("", "  ") + "Gift card  5.00/  Balance  2.00"
  expect listed("Mug  1.00/{payment}/Visa poster  9.00", "goods: Visa poster") == "Mug/Visa poster"
}

test "named goods under a payment keep their whole name, and not the cardholder's" (
  title: Title,
  form: Form,
) {
  (file, item) = ("goods: {title.name()}", form.write(title.start, title.end))
  expect listed("Mug  1.00/VISA  1.00/J SMITH/{item}", file) == listed("Mug  1.00/{item}", file)
}

test "a quantity above named goods moves below them" {
  expect listed("Mug  1.00/2 @ 4.50/Death and Taxes  9.00", "goods: Death and Taxes")
    == "Mug/Death and Taxes/  Qty 2"
}

table Voiding | before: Str     | after: Str {
  first       | "VOID "         | ""
  last        | ""              | " (voided)"
  wordy       | "VOID ITEM "    | ""
  banner      | "*** VOID ***/" | ""
}

fn Voiding.write(self, form: Form, start: Str, end: Str, amount: Str) -> Text {
  form.write(@before + start, end + @after, amount)
}

test "named goods are voided as any item is" (
  title: Title,
  form: Form,
  between: List<Neighbor>,
  voiding: Voiding,
  void_form: Form,
) {
  // All of it, a unit, what it cost after a discount, and an amount that fits nothing.
  amount = each("-9.00", "-3.00", "-8.10", "-7.00")
  file = "goods: {title.name()}"
  [sale, usual] = [(title.start, title.end), ("Plain", "thing")].map(((start, end)) => {
    void = voiding.write(void_form, start, end, amount)
    "Mug  9.00/{form.write(start, end)}/" + around(between, void, [:discount, :item])
  }) else panic("not two sales")

  expect listed(sale, file)
    == listed(usual).replace("Plain", title.start).replace("thing", title.end)
  expect outline(sale, file).map(line => line.1) == outline(usual).map(line => line.1)
}

test "the void of named goods needs no minus sign, and may follow the total" {
  name = each(Title.all).name()
  void = each("", "TOTAL  18.00/", "CASH  5.00/  ") + each("VOID", "VOID ITEM")
  expect listed("{name}  9.00/Mug  9.00/{void} {name}  9.00", "goods: {name}") == "Mug"
}

test "a wrapped void may end in its item's own word VOID" {
  sale = "Enter the Void  9.00/Mug  9.00/VOID ITEM Enter the/  Void  -9.00"
  expect listed(sale, "goods: Enter the Void") == "Mug"
}

test "a name among other words doesn't make a void of goods" {
  sale = "Apple  3.00/Pen  3.00/" + each(
    "Apple discount  -3.00/VOID Apple discount  3.00",
    "Apple 10% off  -3.00/VOID Apple 10% off  3.00",
    "Apple Pay  3.00/VOID Apple Pay  -3.00",
    "The Void apple  3.00",
    "Void if opened/Apple  3.00",
    "Avoid apple  3.00",
  )

  expect listed(sale, "goods: Apple") == listed(sale)
}

test "the shop's payment is read as a gift card is" (
  form: Form,
  before: List<Neighbor>,
  after: List<Neighbor>,
  voiding: Voiding?,
) {
  under = each("", "/J SMITH", "/  Balance  2.00", "/  Member discount  -1.00")
  [sale, usual] = [("Loyalty", "points"), ("Gift", "card")].map(((start, end)) => {
    void = if voiding is some(way) { "/" + way.write(:one_line, start, end, "-9.00") } else { "" }
    "Mug  9.00/" + around(before, form.write(start, end) + void + under, after)
  }) else panic("not two sales")

  expect listed(sale, "payment: Loyalty points") == listed(usual)
  expect outline(sale, "payment: Loyalty points") == outline(usual)
}

test "a payment's amount needn't stand in the column of the others" {
  sale = "Mug                          12.00/Points 5.00{each("", " T")}/J SMITH/Pen  1.00"
  expect listed(sale, "payment: Points") == "Mug/Pen"
}

expect listed("Mug  1.00/Blue/            Points  1.00", "payment: Points") == "Mug/  Blue"

test "a payment with no amount, or its void, is left off with the lines under it" {
  lines = each(
    "Points/  Chip read/store credit used  5.00",
    "Points/  500 pts  -5.00",
    "Points/  500 redeemed  5.00",
    "Points 8812/  J SMITH  5.00",
    "Points  5.00/VOID ITEM Points  -5.00/J SMITH",
  )

  expect listed("Mug  1.00/{lines}/Pen  1.00", "payment: Points") == "Mug/Pen"
}

test "a payment's name doesn't hide a longer one, or a note" {
  lines = each(
    "Points of View  9.00",
    "Points/of View  9.00",
    "Points/  Of View  9.00",
    "Turning/points  9.00",
    "Turning/  Points  9.00",
    "Turning/points/  2 @ 4.50  9.00",
    "Points of View  9.00/VOID Points of View  -9.00",
    "Points of View  9.00/VOID Points/of View  -9.00",
    "Points of View  9.00/VOID/Points/of View  -9.00",
    "  Points/Pen  1.00",
  )

  expect listed("Mug  1.00/{lines}", "payment: Points") == listed("Mug  1.00/{lines}")
}

test "the longest fit counts" {
  file = "payment: Points\ngoods: Turning Points"
  expect listed("Mug  1.00/Turning/Points  9.00/Points  9.00", file) == "Mug/Turning/  Points"
}

test "the shop's total is read as TOTAL is" (before: List<Neighbor>, after: List<Neighbor>) {
  total =
    each("TOTAL  9.00", "TOTAL 9.00", "  TOTAL  9.00", "          TOTAL  9.00", "TOTAL/  9.00")
  void = each("", "VOID TOTAL  9.00/")
  usual = "Mug                    9.00/{void}" + around(before, total, after)
  sale = usual.replace("/TOTAL", "/T O T A L").replace(" TOTAL", " T O T A L")
  expect run_gift(unslashed(sale), "total: T.O.T.A.L") == run_gift(unslashed(usual))
  expect outline(sale, "total: T.O.T.A.L") == outline(usual)
}

expect listed("Mug  1.00/Sum to/settle  1.00/Points  1.00", "total: Sum to settle") == "Mug"
expect listed("Mug  1.00/Sum  1.00/Visa poster  1.00", "total: Sum\ngoods: Visa poster") == "Mug"

test "omitted goods are left off with their notes and quantity" (
  title: Title,
  form: Form,
  before: List<Neighbor>,
  after: List<Neighbor>,
) {
  file = "omit: {title.name()}"
  item = form.write(title.start, title.end) + "/  Roof appeal"
  expect listed("Mug  1.00/" + around(before, "{item}/Pin  1.00", after), file)
    == listed("Mug  1.00/" + around(before, "Pin  1.00", after))
  expect listed("{item}/VOID Mug  -1.00", file) == ""
  expect run_gift(unslashed(item), file).warnings.is_empty()
}

test "omitted goods are still items to a void" (title: Title) {
  (file, name) = ("omit: {title.name()}", title.name())
  item = each(Form.by_quantity, Form.quantity_below).write(title.start, title.end)
  sale = "Mug  9.00/{item}/  Member discount  -0.90"
  void = each("VOID  -9.00", "VOID {name}  -9.00", "VOID {name}  -3.00", "VOID {name}  -8.10")
  expect listed("{sale}/{void}", file) == "Mug"
  expect listed("{sale}/VOID {name}  -7.00", file) == "Mug/!unfit_void"
}

test "omitting a gift card doesn't show the details of one that was spent" {
  under = each("  Balance  2.00", "  Left on it  2.00", "J SMITH", "  Exp 1229/J SMITH")
  card = each(Form.all).write("Gift", "card")
  expect listed("Mug  1.00/{card}/{under}/Pen  1.00", "omit: Gift card") == "Mug/Pen"
}

test "a date above named goods doesn't start their name" {
  sale = "Shop\n07/01/2027 14:32\nMug  5.00\nTOTAL  5.00\n"
  expect run_gift(sale, "goods: Mug") == run_gift(sale)
}
