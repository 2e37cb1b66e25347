import ./helpers { run_gift, unslashed }

const keys = "gift item: Gift slip\ngift sale: Gift slip all\nomit: Wrapping"

// Each copy's items, and then the warnings. A slash parts the lines.
fn with_keys(sale: Str) -> List<Text> { run_gift(unslashed(sale), keys).summary() }

test "a key asks for the sale's copy from anywhere among the items" {
  var lines: List<Str> = ["Mug  5.00", "Pen  1.00", "SUBTOTAL  6.00", "CASH  1.00", "TOTAL  5.00"]
  at = each(0..=5)
  lines.insert(at, each("Gift slip all  0.00", "GIFT SLIP (ALL)  FREE", "Gift slip/  all  0.50"))
  expect with_keys(lines.join("/")).join("|") == if at < 5 { "Mug/Pen" } else { "" }
  expect run_gift(lines.join("\n"), keys, wants_gift_copy: false).summary().is_empty()
}

test "a voided key asks for nothing" {
  void = each(
    "VOID Gift slip all  0.00",
    "VOID  0.00",
    "VOID Gift slip/all  0.00",
    "*** VOID ***/Gift slip all  -0.00",
    "*** VOID ***/Gift slip all  0.00",
  )

  sale = "Mug  5.00/Gift slip all  0.00/{void}/TOTAL  5.00"
  expect with_keys(sale).is_empty()
  expect with_keys("Gift slip all  0.00/{sale}") == ["Mug"]
}

test "only a sale that asks for a copy is warned about it" {
  expect with_keys(each("Mug  5.00", "Mug  5.00/VOID Mug  -1.00/TOTAL  4.00")).is_empty()
  expect with_keys("Gift slip all  0.00/Mug  5.00") == ["!no_gift_copy"]
  expect with_keys("Gift slip all  0.00/Mug  5.00/VOID Mug  -1.00/TOTAL  4.00")
    == ["Mug", "!unfit_void"]
  expect with_keys("Gift slip all  0.00/Wrapping  2.00/TOTAL  2.00").is_empty()
}

test "a note above a key stays with its item" {
  lines = each("Blue/Gift slip all  0.00", "  Blue/  Gift slip all  0.00")
  expect with_keys("Mug  5.00/{lines}/TOTAL  5.00") == ["Mug/  Blue"]
}

table Product | label: Str {
  mug         | "Mug"
  pen         | "Pen"
  wrapping    | "Wrapping"
  item_key    | "Gift slip"
  sale_key    | "Gift slip all"
}

type Count = Int where 1 <= it <= 3
type Step = ring_up(Product, Count) | void_one(Product) | discount | pay | subtotal

// The note tells two lines of one product apart.
data Bought { product: Product, count: Int, note: Text }
data Till { printed: Text = "", bag: List<Bought> = [] }

fn Product.is_key(self) -> Bool { self is :item_key | :sale_key }

fn Bought.is_gift(self) -> Bool { @product is :mug | :pen }

fn Bought.listing(self) -> Text { "{@product.label}/  {@note}/  Qty {@count}" }

fn Till.perform(edit self, step: Step) {
  match step {
    :ring_up(product, count) => {
      (price, note) = (@bag.size + 1, "Design {@bag.size}")
      rest = if product.is_key() {
        "0.00"
      } else {
        "{count * price}.00/  {note}/  {count} @ {price}.00"
      }

      @printed.add("{product.label}  {rest}/")
      @bag.push(Bought { product, count: if product.is_key() { 1 } else { count }, note })
    }
    :void_one(product) => {
      at = @bag.find_last_where(bought => bought.product == product and bought.count > 0)
        else return
      amount = if product.is_key() { "0.00" } else { "-{at + 1}.00" }
      @printed.add("VOID {product.label}  {amount}/")

      // A void takes off a whole line of its amount before it lowers a count.
      for other in reverse 0..=at {
        if @bag[other].product == product and @bag[other].count * (other + 1) == at + 1 {
          @bag[other].count = 0
          return
        }
      }

      @bag[at].count -= 1
    }
    :discount => @printed.add("Member discount  -0.10/")
    :pay => @printed.add("Gift card  5.00/  Balance  2.00/J SMITH/")
    :subtotal => @printed.add("SUBTOTAL  1.00/")
  }
}

// The copies that the keys ask for, worked out from the bag: each item's, and then the sale's.
fn Till.expected(self) -> List<Text> {
  var asked = Set<Int>(), has_stray_key = false
  for at, key in @bag {
    if key.product != :item_key or key.count == 0 { continue }
    match @bag[..at].find_last_where(bought => bought.is_gift()) {
      some(item) => if @bag[item].count > 0 { asked.add(item) }
      none => has_stray_key = true
    }
  }

  var all = asked.keys().map(at => @bag[at].listing())
  gifts = @bag.filter(bought => bought.is_gift() and bought.count > 0)
  if not gifts.is_empty() and @bag.any(key => key.product == :sale_key and key.count > 0) {
    all.push(gifts.map(gift => gift.listing()).join("/"))
  }

  if has_stray_key { all.push("!stray_key") }
  all
}

test "the copies are those that the cashier asked for" (steps: List<Step>) {
  var till = Till {}
  for step in steps { till.perform(step) }
  expect with_keys("{till.printed}TOTAL  1.00") == till.expected()
}

expect with_keys("Mug  5.00/Gift slip  0.00") == ["!no_gift_copy"]
expect with_keys("Gift slip  0.00/Gift slip  0.00/Mug  5.00") == ["!stray_key"]
expect with_keys("Mug  5.00/Gift slip  0.00/VOID  -1.00/TOTAL  4.00") == ["Mug", "!unfit_void"]
