// These tests ring goods up and void them as a cashier would, keep track of what's in the bag, and
// expect the gift copy to list just that.
import unicode
import ./helpers { listed, money, priced, run_gift, unslashed }

// The names overlap, and the prices are multiples of each other, so a void can easily go astray.
table Product | label: Str               | price: Int {
  postcard    | "Postcard"               | 150
  set         | "Postcard set"           | 450
  card        | "Card"                   | 150
  pen         | "Pen"                    | 300
  pencil      | "Pencil"                 | 150
  cafe        | "Café mug"               | 300
  bowl        | "茶碗"                   | 450
  fan         | "扇子"                   | 450
  bookends    | "Rosetta Stone bookends" | 300
}

table Banner | line: Str {
  bare       | "VOID"
  indented   | "  Void:"
  centered   | "                   VOID"
  starred    | "               *** VOID ***"
  framed     | "*                  void                  *"
  ornate     | "★VOID☆"
}

// Some of these have a product's name in them, and some have no word that says what they are.
table Adjustment | label: Str              | is_discount: Bool {
  member         | "Member discount"       | true
  friends        | "Friends of the Museum" | true
  percent        | "10% off"               | true
  postcards      | "Postcard promo"        | true
  pens           | "Pen 50% off"           | true
  service        | "Service charge"        | false
}

type Count = Int where 1 <= it <= 4
type Wording = void_first | void_last | capitals | under(Banner)

// How a line is set out. A wrapped name has its last word on the line with the amount.
type Form = one_line | amount_below | amount_by_quantity | wrapped(is_indented: Bool)

type Step =
  | ring_up(Product, Count, Form)
  | void_some(pick: u8, Count, Wording, Form)  // of an earlier line, or all that's left of it
  | void_as_charged(pick: u8, Wording, Form)   // for what a line costs after its discounts
  | void_by_amount(pick: u8, Banner?)
  | void_wrongly(pick: u8, Wording, Form)  // for more than any line came to
  | adjust(Adjustment, Count)              // by as much as some of the goods cost
  | void_adjustment(pick: u8, Wording, Form)

data Bought { product: Product, count: Int, shows_count: Bool, is_wrapped: Bool }

// `item` is the place in the bag of what a discount is under.
data Adjusted { adjustment: Adjustment, cents: Int, item: Size? }

data Till {
  printed: Text = "",
  bag: List<Bought> = [],
  adjustments: List<Adjusted> = [],
  last_item: Size? = none,  // none once a charge has come after it
  has_wrong_void: Bool = false,
}

fn Bought.cost(self) -> Int { @count * @product.price }

// `count` units come to `cents`.
fn Form.write(self, label: Str, count: Int, cents: Int) -> Text {
  match self {
    :one_line => priced(label, cents)
    :amount_below => "{label}\n" + priced("", cents)
    :amount_by_quantity => "{label}\n" + priced("  {count} @ {money(cents.abs() / count)}", cents)
    :wrapped(is_indented) => {
      // By itself on a line, the word VOID would be a banner.
      (start, some(end)) = label.cut_last(' ') else return priced(label, cents)
      if start.trim_suffix(":") == "VOID" { return priced(label, cents) }
      "{start}\n" + priced(if is_indented { "  {end}" } else { end }, cents)
    }
  }
}

fn Wording.void(self, label: Str, count: Int, cents: Int, form: Form) -> Text {
  match self {
    :void_first => form.write("VOID {label}", count, cents)
    :void_last => form.write("  {label} (void)", count, cents)
    :capitals => form.write("VOID: {unicode.upper(label)}", count, cents)
    :under(banner) => "{banner.line}\n" + form.write(label, count, cents)
  }
}

fn Till.perform(edit self, step: Step) {
  match step {
    :ring_up(product, count, form) => {
      @printed.add(form.write(product.label, count, count * product.price))
      has_quantity = form == :amount_by_quantity
      if count > 1 and not has_quantity { @printed.add("  {count} @ {money(product.price)}\n") }
      @last_item = @bag.size
      @bag.push(Bought {
        product,
        count,
        shows_count: count > 1 or has_quantity,
        is_wrapped: form is :wrapped(_),
      })
    }
    :void_some(pick, most, wording, form) => {
      picked = @picked(pick)
      count = if picked.count == 0 { most } else { min(most, picked.count) }
      @void(picked.product, count, wording, form)
    }
    :void_as_charged(pick, wording, form) => {
      product = @picked(pick).product
      cents = @charged(Int(pick) % @bag.size)
      if cents > 0 {
        @printed.add(wording.void(product.label, 1, -cents, form))
        @take_back(product, cents)
      }
    }
    :void_wrongly(pick, wording, form) => @void(@picked(pick).product, 6, wording, form)
    :void_by_amount(pick, banner) => {
      cost = max(@picked(pick).cost(), 150)
      @printed.add(match banner {
        some(above) => "{above.line}\n" + priced("", -cost)
        none => priced("VOID", -cost)
      })

      match @bag.find_last_where(bought => bought.cost() == cost) {
        some(at) => @bag[at].count = 0
        none => @has_wrong_void = true
      }
    }
    :adjust(adjustment, count) => {
      cents = count * if adjustment.is_discount { -150 } else { 150 }
      @printed.add(priced(adjustment.label, cents))
      if not adjustment.is_discount { @last_item = none }
      @adjustments.push(Adjusted { adjustment, cents, item: @last_item })
    }
    :void_adjustment(pick, wording, form) => if not @adjustments.is_empty() {
      // Of two that are printed alike, a void undoes the later.
      Adjusted { adjustment, cents, .. } = @adjustments[Int(pick) % @adjustments.size]
      at = @adjustments.find_last_where(
        each => each.adjustment == adjustment and each.cents == cents
      )
      _ = @adjustments.remove(at else panic("it was just picked"))
      @printed.add(wording.void(adjustment.label, 1, -cents, form))
    }
  }
}

fn Till.picked(self, pick: u8) -> Bought { @bag[Int(pick) % @bag.size] }

fn Till.void(edit self, product: Product, count: Int, wording: Wording, form: Form) {
  @printed.add(wording.void(product.label, count, -count * product.price, form))
  @take_back(product, count * product.price)
}

fn Till.charged(self, at: Size) -> Int {
  @bag[at].cost() + @adjustments.filter(each => each.item == at).sum(each => each.cents)
}

fn Till.take_back(edit self, product: Product, cents: Int) {
  all_of = @bag.find_last_where(bought => bought.product == product and bought.cost() == cents)
  some_of = @bag.find_last_where(bought => bought.product == product and bought.cost() > cents)
  if cents % product.price == 0 and (all_of else some_of) is some(at) {
    @bag[at].count -= cents / product.price
    return
  }

  for at in reverse 0..@bag.size {
    if @bag[at].product == product and @charged(at) == cents {
      @bag[at].count = 0
      return
    }
  }

  @has_wrong_void = true
}

fn in_past_tense(printed: Str) -> Text {
  printed.replace("VOID", "VOIDED").replace("Void", "Voided").replace("void", "voided")
}

test "VOIDED counts wherever VOID does" (first: Product, steps: List<Step>) {
  var till = Till {}
  till.perform(:ring_up(first, 2, :one_line))
  for step in steps { till.perform(step) }
  other = each("Apple Pay  3.00\nApple Pay VOID  -3.00", "Offer  -3.00\nVOID Offer  3.00")
  receipt = "{till.printed}Pin  3.00\n{other}\nThe Void DVD  3.00\nTOTAL  1.00\n"
  run = run_gift(receipt)
  expect run_gift(in_past_tense(receipt)) == run.map_rows(row => in_past_tense(row))
}

test "a gift copy lists what the buyer took home" (
  first: Product,
  count: Count,
  form: Form,
  steps: List<Step>,
) {
  var till = Till {}
  till.perform(:ring_up(first, count, form))
  for step in steps { till.perform(step) }

  var expected: List<Text> = ["          GIFT RECEIPT", "", "Scarf"]
  for bought in till.bag.filter(bought => bought.count > 0) {
    match bought.product.label.cut_last(' ') {
      (start, some(end)) if bought.is_wrapped => expected.append([start, "  {end}"])
      else => expected.push(bought.product.label)
    }

    if bought.shows_count { expected.push("  Qty {bought.count}") }
  }

  total = 2999 + till.bag.sum(bought => bought.cost()) + till.adjustments.sum(each => each.cents)
  run = run_gift(priced("Scarf", 2999) + till.printed + priced("TOTAL", total))
  expect run.rows() == expected
  expect run.warnings.size == if till.has_wrong_void { 1 } else { 0 }
  expect run.warnings.all(warning => warning == :unfit_void)
}

test "a name counts in whole words, and in part only if nothing has it in full" {
  expect listed("Pen  1.00/Pin  1.00/VOID Pendant  -1.00") == "Pen"
  expect listed("Mug  5.00/Pen  5.00/VOID Mug  -5.00/VOID Mug  -5.00") == "Pen/!unfit_void"
  expect listed("Mug  5.00/  Blue/Mug  5.00/  Red/VOID Mug, blue  -5.00") == "Mug/  Red"
  expect listed("Pen  5.00/Mug  5.00/  Blue/VOID Blue pen  -5.00") == "Mug/  Blue"
  expect listed("Pin  1.00/Mug with/a lid  5.00/Pen  5.00/VOID Mug with  -5.00") == "Pin/Pen"
  expect listed("2 x Mug  5.00/Pen  5.00/VOID Mug  -5.00") == "Pen"
  expect listed("Diary  5.00/Diary 2027  5.00/VOID Diary  -5.00") == "Diary 2027"
}

test "a count is lowered by whole units, however its quantity is written" {
  expect listed("Pen  4.50/Qty 3/VOID Pen  -1.50") == "Pen/  Qty 2"
  expect listed("Pen  4.50/3 for 4.50/VOID Pen  -3.00") == "Pen/  Qty 1"
  expect listed("Pen  4.00/3 @ 1.50/VOID Pen  -1.50") == "Pen/  Qty 2"
  expect listed("Pen/  3 pcs @ 1.50  4.50/VOID Pen  1.50-") == "Pen/  Qty 2 pcs"
  expect listed("Pen 3 @ 1.50  4.50/VOID Pen 2 @ 1.50  3.00") == "Pen/  Qty 1"
  expect listed("Pen  4.50/3 @ 1.50/VOID Pen  -{each("0.00", "2.00", "6.00")}")
    == "Pen/  Qty 3/!unfit_void"
  expect listed("Pen  4.50/3 @ 1.50/VOID  -1.50") == "Pen/  Qty 3/!unfit_void"
  expect listed("Tea  5.00/2.5 kg @ 2.00/VOID Tea  -2.00") == "Tea/  Qty 2.5 kg/!unfit_void"
  expect listed("Map  0.00/3 @ 0.00/VOID Map  -1.00") == "Map/  Qty 3/!unfit_void"
}

type Units = Int where 2 <= it <= 99
type Price = Int where 1 <= it <= 99_999
type Writing = price_first | times_sign | unspaced | dollars | brackets | padded_brackets

fn Writing.quantity(self, count: Int, price: Price) -> Text {
  match self {
    :price_first => "{money(price)} x {count}"
    :times_sign => "{money(price)} × {count}"
    :unspaced => "{money(price)}x{count}"
    :dollars => "${money(price)} X {count}"
    :brackets => "({count} @ {money(price)})"
    :padded_brackets => "( {count} @ ${money(price)} )"
  }
}

test "a quantity in another form counts just if it comes to its item's amount" (
  writing: Writing,
  count: Units,
  price: Price,
  wrong_count: Units,
) {
  cost = money(count * price)
  item = "Pen{each("  ", " ".repeat(30), "/  ")}{cost}"
  between = each("", "/Offer  -0.01", "/Offer  -0.01/Coupon  0.02")
  indent = each("", "  ")
  sale = "{item}{between}/{indent}{writing.quantity(count, price)}/Mug  {cost}"
  expect listed(sale) == "Pen/  Qty {count}/Mug"
  expect listed("{sale}/VOID Pen  -{money(price)}") == "Pen/  Qty {count - 1}/Mug"

  wrong = "{indent}{writing.quantity(wrong_count, price)}"
  if wrong_count != count {
    expect not listed("{item}{between}/{wrong}/Mug  {money(wrong_count * price)}").contains("Qty")
  }
}

test "such a quantity may have the item's amount beside it, or a note above it" {
  quantity = each(Writing.all).quantity(2, 450)
  expect listed("Pen/  {quantity}  9.00/Mug  1.00") == "Pen/  Qty 2/Mug"
  expect listed("Pen  9.00/  Blue/  {each("4.50 x 2", "(2 @ 4.50)")}") == "Pen/  Blue/  Qty 2"
}

test "a size isn't a count, and such a quantity never moves or replaces one" {
  expect listed("Print  93.50/  2 @ 46.75/  8.50 x 11") == "Print/  Qty 2"
  expect listed("Print 2 @ 46.75  93.50/  8.50 x 11") == "Print/  Qty 2"
  expect listed("2 @ 1.00/Pin  2.00/Pen  9.00/4.50 x 2/Mug  9.00") == "Pin/  Qty 2/Pen/  Qty 2/Mug"
  expect listed("Pen  9.00/Gift card  9.00/4.50 x 2") == "Pen"
}

table Sized   | name: Str {
  last        | "Print A2"
  first       | "A2 print"
  inside      | "Print (A2), oak"
  wrapped     | "Print/A2"
  indented    | "Print/  A2"
  card        | "A2 card"
  tills_word  | "Vintage promo A2"
  brands_word | "Discover A2"
}

// What follows the name of an item, or of a void.
table Ending | item: Str             | void: Str {
  amount     | "  36.00"             | "  -36.00"
  dollars    | "  $36"               | "  $36"
  at_price   | "  3 @ 12.00  36.00"  | "  1 @ 12.00  -12.00"
  times      | " 3x12.00  36.00"     | " 2x12.00  -24.00"
  in_columns | "  3  12.00  36.00"   | "  3  12.00  -36.00"
  price_only | "  12.00  36.00"      | "  12.00  -12.00"
  below      | "  36.00/  3 @ 12.00" | "  -12.00"
  by_count   | "/  3 @ 12.00  36.00" | "/  1 @ 12.00  -12.00"
}

type Side = Int where 1 <= it <= 2000

test "a line with a size is read as one with A2 is" (
  sides: (Side, Side),
  sized: Sized,
  item: Ending,
  void: Ending?,
) {
  size = "{sides.0}{each("x", "X")}{sides.1}"
  voided = if void is some(ending) { "VOID {sized.name}{ending.void}/" } else { "" }
  sale = unslashed("Mug  36.00/{sized.name}{item.item}/Pen  12.00/{voided}TOTAL  1.00/")
  shop_file = each("", "omit: Print", "omit: Print A2", "omit: Print 9999x1")
  run = run_gift(sale, shop_file)
  expect run_gift(sale.replace("A2", size), shop_file.replace("A2", size))
    == run.map_rows(row => row.replace("A2", size))
}

test "a count that's joined to its price is no size" {
  quantity = each("3x2.00", "3x2,00", "3x$2", "3x2€")
  expect listed("Pen {quantity}  €6") == "Pen/  Qty 3"
  expect listed("Pen  6 €/{each(quantity, "3x2 €", "$2x3")}") == "Pen/  Qty 3"
}

test "a void's own quantity isn't given to another item" {
  expect listed("3 @ 1.50/Pen  4.50/Mug  5.00/2 @ 1.50/VOID Pen  -3.00") == "Pen/  Qty 1/Mug"
  expect listed("3 @ 1.50/Pen  4.50/Mug  5.00/2 @ 1.50/*** VOID ***/Pen  -3.00")
    == "Pen/  Qty 1/Mug"
  expect listed("Pen  4.50/3 @ 1.50/Mug  5.00/VOID Pen  -3.00/2 @ 1.50") == "Pen/  Qty 1/Mug"
}

test "a quantity of any form is known by its cost, past a discount or above a void" {
  (quantity, count) = each(
    ("0.5 kg @ 12.00", "0.5 kg"),
    ("3 for 6.00", "3"),
    ("2.000 @ 3.00", "2.000"),
    ("3 @ $2", "3"),
  )

  expect listed("Tea  6.00/Offer  -1.00/{quantity}") == "Tea/  Qty {count}"
  expect listed("{quantity}/Tea  6.00/Mug  5.00/{quantity}/VOID Tea  -6.00") == "Mug"
}

test "an amount is the same with or without its decimals" {
  (cost, price, void) = (each("$6", "$6.00"), each("$2", "$2.00"), each("-$2", "-$2.00"))
  expect listed("Mug  $5/3 @ {price}/Pen  {cost}/VOID Pen  {void}") == "Mug/Pen/  Qty 2"
}

test "a void applies under a payment, and after the total if it names an item" {
  expect listed("Mug  5.00/Pen  1.00/Voucher  2.00/  VOID Mug  -5.00") == "Pen"
  expect listed("Mug  5.00/Pen  1.00/TOTAL  6.00/VOID Mug  -5.00") == "Pen"
  expect listed("Mug  5.00/TOTAL  5.00/Chase  5.00/VOID Chase  -5.00") == "Mug"
}

expect listed("Mug  5.00/Apple Pay  9.00/VOID Apple Pay failed  -5.00") == "Mug"
expect listed("Map  FREE/Pen  1.00/VOID Map  FREE") == "Pen"

test "VOIDED is a void too" {
  expect listed("Mug  12.00/Pen  3.00/VOIDED Mug  -12.00") == "Pen"
}

test "a banner only makes a void of a negative amount directly under it" {
  banner = each(Banner.all).line
  expect listed("Mug  5.00/{banner}/Pen  1.00/Offer  -1.00") == "Mug/Pen"
  expect listed("Mug  5.00/Pen  1.00/{banner}//Offer  -1.00") == "Mug/Pen"
  expect listed("Mug  5.00/Pen  1.00/Void if opened/Offer  -1.00") == "Mug/Pen"
}

expect listed("{each("", "Receipt/---/")}{each(Banner.all).line}/Mug  5.00") == "Mug"

test "voiding a discount or a charge takes off no item" {
  expect listed("Pen  3.00/Scarf  30.00/Member discount  -3.00/VOID Member discount  3.00")
    == "Pen/Scarf"
  expect listed("Scarf  30.00/Friends  -3.00/Pen  3.00/VOID Friends  3.00") == "Scarf/Pen"
  expect listed("Coupon  -3.00/Pen  3.00/VOID Coupon  3.00") == "Pen"
  expect listed("Pen  3.00/SUBTOTAL  3.00/Staff  -3.00/VOID Staff  3.00") == "Pen"
  expect listed("Mug  5.00/10% off  3.00/Pen  3.00/VOID 10% off  -3.00") == "Mug/Pen"
  expect listed("Pen  3.00/Service charge  3.00/VOID Service charge  -3.00") == "Pen"
}

table Cut  | line: Str                       | cents: Int {
  signed   | "  Member discount  -3.00"      | 300
  bare     | "Coupon  1.00"                  | 100
  nameless | "Friends  -0.50"                | 50
  undone   | "Offer  -2.00/VOID Offer  2.00" | 0
  payment  | "CASH  5.00"                    | 0
}

test "only the discounts that still stand under an item lower its void" (cuts: List<Cut>) {
  under = cuts.first_items(6)
  var lines = ""
  for at, cut in under {
    // What's indented under a payment is the payment's.
    lines.add("/" + if at > 0 and under[at - 1] == :payment { cut.line.trim() } else { cut.line })
  }

  next = each("Pen  3.00", "SUBTOTAL  30.00")
  sale = "Pin  9.00/Offer  -0.25/Scarf  30.00{lines}/{next}/Offer  -0.25/Pen  3.00"
  charged = 3000 - under.sum(cut => cut.cents)
  all = listed(sale)
  expect listed("{sale}/VOID Scarf  -{money(charged)}") == all.replace("/Scarf", "")
  expect listed("{sale}/VOID Scarf  -{money(charged - 25)}") == "{all}/!unfit_void"
  expect listed("{sale}/VOID Pin  -{money(charged)}") == "{all}/!unfit_void"
}

test "a discounted price is tried last, and only for a void with a name" {
  expect listed("Pen  2.00/  Red/Pen  3.00/Offer  -1.00/VOID Pen  -2.00") == "Pen"
  expect listed("Pen  3.00/3 @ 1.00/Offer  -1.00/VOID Pen  -2.00") == "Pen/  Qty 1"
  expect listed("Pen  3.00/Offer  -1.00/VOID  -2.00") == "Pen/!unfit_void"
}

test "a void that speaks of a discount needn't give its name" {
  expect listed("Mug  5.00/Friends  -3.00/Pen  3.00/VOID discount  3.00") == "Mug/Pen"
  expect listed("Pen  4.50/3 @ 1.50/Friends  -1.50/VOID Pen discount  1.50") == "Pen/  Qty 3"
  expect listed("Pen  3.00/VOID Member discount  {each("", "-")}3.00") == "Pen/!unfit_void"
  expect listed("Mug  5.00/Pen  3.00/VOID Pen promo  -3.00") == "Mug"
}

test "a void with no name only undoes a discount if it isn't negative" {
  expect listed("Pen  3.00/Mug  5.00/Offer  -3.00/VOID  3.00") == "Pen/Mug"
  expect listed("Pen  3.00/Mug  5.00/Offer  {each("", "-")}3.00/VOID  -3.00") == "Mug"
  expect listed("Mug  5.00/Offer  -3.00/Pen  3.00/VOID  3.00") == "Mug"
  expect listed("Mug  5.00/SUBTOTAL  5.00/VOID  {each("", "-")}5.00/Pen  1.00") == "Pen"
}

expect listed("2 x Mug  5.00/Mug 10% off  -0.50/Pen  5.00/VOID Mug  -5.00") == "Pen"

test "each of two discounts for the same amount can be voided" {
  discount = each("Pen promo", "10% off")
  expect listed(
    "Pen  3.00/{discount}  -1.50/Friends  -1.50/VOID {discount}  1.50/VOID Friends  1.50"
  ) == "Pen"
}

test "a void may take several lines, as an item does" {
  sale = "Mug  12.00/Postcard/  3 @ 1.50  4.50"
  void = each(
    "VOID Postcard/  1 @ 1.50  -1.50",
    "VOID Postcard/  1 @ 1.50  1.50",
    "VOID Postcard/  -1 @ 1.50  -1.50",
    "VOID ITEM Postcard/1 x 1.50  1.50-",
    "Postcard/  VOID  -1.50",
    "*** VOID ***/Postcard/  1 @ 1.50  -1.50",
    "*** VOID ***/1 @ 1.50/Postcard  -1.50",
  )

  expect listed("{sale}/{void}") == "Mug/Postcard/  Qty 2"
}

test "a line that only has the word VOID in it doesn't start a void" {
  expect listed("Pen  1.00/Mug  5.00/Void if opened/Pen  1.00") == "Pen/Mug/Pen"
  expect listed("Pen  1.00/Mug  5.00/Void if opened/  Friends  -1.00") == "Pen/Mug/!unfit_void"
  expect listed("Poster  5.00/SUBTOTAL  5.00/The Void poster/  1 @ 5.00  5.00")
    == "Poster/The Void poster/  Qty 1"
}

test "a void leaves the notes above it to their item" {
  expect listed("Pen  1.00/  Blue/Mug  5.00/Cup  2.00/  Blue/VOID Mug  -5.00")
    == "Pen/  Blue/Cup/  Blue"
}

expect listed("Pen  4.50/Friends/  3 @ 0.50  -1.50/Pin  1.50/VOID Friends  1.50") == "Pen/Pin"
expect listed("扇子  4.50/茶碗  4.50/VOID 扇子/  1 @ 4.50  -4.50") == "茶碗"

expect listed("Pen  3.00/10% off  -3.00/10% off  -1.50/VOID/10%/off  3.00/VOID 10%/off  1.50")
  == "Pen"

// Which words of a name a register keeps, before and after it breaks the line.
data Shortened { first_line: List<Bool>, second_line: List<Bool> }

fn kept_words(words: Str, kept: [Bool]) -> Text {
  var line = ""
  for at, word in words.words().list() {
    if kept.get(at) == true { line.add(" {word}") }
  }

  line
}

test "a wrapped void takes its item off or is reported, however it's shortened" (name: Shortened) {
  start = each("VOID", "Voided:", "** VOID **") + kept_words("ITEM Rosetta Stone", name.first_line)
  end = each("", "  ") + kept_words("bookends resin", name.second_line).trim()
  between = each("", "/CASH  5.00", "/SUBTOTAL  57.00")
  after = listed("Mug  12.00/Rosetta Stone bookends  45.00{between}/{start}/{end}  -45.00")
  expect after is "Mug" | "Mug/Rosetta Stone bookends/!unfit_void"
}

test "a line with VOID isn't reported if it's a note, a payment's or above a discount" {
  lines = each(
    "  Void if opened/Friends  -1.00",
    "Void if opened/Member discount  -1.00",
    "Void if opened//Friends  -1.00",
    "Avoid heat/Friends  -1.00",
    "VOID Gift card/  No. 6035  -1.00",
    "VOID Gift/card  -1.00",
  )

  expect not listed("Pen  1.00/Mug  5.00/{lines}").contains("!")
}

test "a wrapped void may say more than its item's name" {
  expect listed("Pen  3.00/Stone bookends  45.00/VOID ITEM Stone/  bookends  -45.00") == "Pen"
  expect listed("Mug  5.00/  Blue/Mug  5.00/  Red/VOID Mug/  Blue  -5.00") == "Mug/  Red"
  expect listed("Ticket  1.00/Void if ticket is torn/Member discount  -1.00") == "Ticket"
}

table TillWord | text: Str {
  discount     | "Discount"
  coupon       | "COUPON"
  promo        | "promo"
  markdown     | "Markdown"
  rebate       | "Rebate"
  void         | "Void"
  voided       | "VOIDED"
}

table Noun | text: Str {
  film     | "DVD"
  map      | "A4 map"
  bowl     | "茶碗"
}

// The line under test comes after a mug of its price, so one that's taken for a void shows.
fn after_mug(line: Str) -> Text { listed("Mug  8.00/{line}/Pen  1.00") }

fn is_indented_for_buyer(line: Str) -> Bool { helpers.lines_of("Mug  8.00\n{line}")[1].is_indented }

test "a till's word inside a name is only a word" (word: TillWord, before: Noun?, after: Noun) {
  start = before?.text else if word is :void | :voided { "The" } else { "" }
  name = "{start} {word.text} {after.text}{each("", " 2027")}".trim()
  expect after_mug("{name}  8.00") == "Mug/{name}/Pen"
  expect not is_indented_for_buyer("{name}  8.00")
  expect after_mug("{name}  8.00/{name}  8.00/VOID {name}  {each("", "-")}8.00") == "Mug/{name}/Pen"
}

test "a till's word counts if it's last, indented or beside a minus" (word: TillWord, noun: Noun) {
  line = each(
    "{noun.text} {word.text}{each("", " #12", " 10%", " 2 x 4.00", " ★")}  8.00",
    "  {noun.text} {word.text} {noun.text}  8.00",
    "{noun.text} {word.text} {noun.text}  -8.00",
  )

  expect after_mug(line) == if word is :void | :voided { "Pen" } else { "Mug/Pen" }
  expect is_indented_for_buyer(line)
}

expect after_mug("{each("VOID", "** VOID **", "★VOID☆", "• Void", "2 x VOID")} Mug  8.00") == "Pen"
expect after_mug("Friends  -8.00/Discount VOID  8.00") == "Mug/Pen"
expect listed("Mug                   8.00/Promo ends 17.30/Pen  1.00") == "Mug/Pen"

table Tally | label: Str {
  running   | "Running balance"
  current   | "CURRENT BALANCE:"
  so_far    | "Balance so far"
  saved     | "You saved today"
  indented  | "  You have saved today"
  today     | "** TODAY YOU SAVED **"
  savings   | "Your savings this visit"
}

test "a running tally changes nothing on a gift copy" (
  first: Product,
  steps: List<(Step, Tally?, Count)>,
) {
  var till = Till {}, tallied = Till {}
  till.perform(:ring_up(first, 2, :one_line))
  tallied.perform(:ring_up(first, 2, :one_line))
  for (step, tally, count) in steps {
    if tally is some(line) { tallied.printed.add(priced(line.label, count * 150)) }
    till.perform(step)
    tallied.perform(step)
  }

  total = priced("TOTAL", 100)
  expect run_gift(tallied.printed + total) == run_gift(till.printed + total)
}

test "a tally doesn't part an item from its quantity or its note" {
  tally = "{each(Tally.all).label}  9.00"
  expect listed("Pen  9.00/{tally}/  {each("3 @ 3.00", "(3 @ 3.00)")}") == "Pen/  Qty 3"
  expect listed("Pen  9.00/Blue/{tally}/Mug  5.00") == "Pen/  Blue/Mug"
}

test "goods with a tally's word are still listed" {
  name = each("Balance bike", "Running shoes", "Saved by the Bell", "Today", "So far")
  expect after_mug("{name}  8.00") == "Mug/{name}/Pen"
}
