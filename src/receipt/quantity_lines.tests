import ../helpers { lines_of, money, priced, text_of }

fn texts(receipt: Str) -> List<Text> { lines_of(receipt).map(line => text_of(line.text)) }

test "a quantity that's printed above its item moves below it" {
  expect texts("Mug  9.00\n2 @ 4.50\nPen  9.00\n3 @ 1.00\nPin  3.00\n0.2 kg @ 5.00\nTea  1.00")
    == ["Mug", "Pen", "2 @ 4.50", "Pin", "3 @ 1.00", "Tea", "0.2 kg @ 5.00"]
}

test "a quantity that would suit either item stays where it is" {
  expect texts("Mug  9.00\n2 @ 4.50\nPen  9.00") == ["Mug", "2 @ 4.50", "Pen"]
}

test "a quantity moves below the whole of a wrapped name" {
  expect texts("Mug  1.00\n2 @ 4.50\nRosetta Stone\nbookends  9.00")
    == ["Mug", "Rosetta Stone", "bookends", "2 @ 4.50"]
}

test "a quantity stays with its item, past a note or a discount" {
  between = each("  Blue", "Offer  -0.45")
  after = each("Mug", "SUBTOTAL", "TOTAL")
  expect texts("Pen  4.50\n{between}\n  3 @ 1.50\n{after}  4.50")[2..] == ["3 @ 1.50", after]
}

test "a quantity with a price for the lot moves below its item too" {
  expect texts("2 @ 1.00\nPin  2.00\n3 for 4.50\nCap  4.50")
    == ["Pin", "2 @ 1.00", "Cap", "3 for 4.50"]
}

type Few = Int where 1 <= it <= 3

type Detail =
  | unit_price
  | lot_price
  | count_only
  | decimal_count
  | whole_price
  | whole_lot_price
  | kilos
  | decimal_comma
  | grams
  | per_100_grams
  | ounces

// There are few prices, so a quantity often suits its neighbor's amount too.
data Bought { count: Few, price: Few, detail: Detail?, has_note: Bool, has_discount: Bool }

fn Bought.cost(self) -> Int { @count * @price * 100 }

fn Bought.quantity(self) -> Text? {
  match try @detail {
    :unit_price => "{@count} @ {@price}.00"
    :lot_price => "{@count} for {money(@cost())}"
    :count_only => "Qty {@count}"
    :decimal_count => "{@count}.000 @ {@price}.00"
    :whole_price => "{@count} @ ${@price}"
    :whole_lot_price => "{@count} for £{@count * @price}"
    :kilos => "0.{@count} kg @ {@price}0.00/kg"
    :decimal_comma => "0,{@count}00 kg x {@price}0,00 €/kg"
    :grams => "{@count}00 g @ {@price}0.00 per kg"
    :per_100_grams => "0.{@count} kg @ {@price}.00/100g"
    :ounces => "{@count * 4} oz @ {@price * 4}.00/lb"
  }
}

// For each item or total, the quantities between it and the next one.
fn quantities_by_item(receipt: Str) -> List<List<Text>> {
  var found = List<List<Text>>()
  for line in lines_of(receipt) {
    if line.kind is :item | :total { found.push([]) }
    if line.kind == :quantity and edit found.last() is some(under) {
      under.push(text_of(line.text))
    }
  }

  found
}

test "each quantity ends up under its own item" (
  shown: Detail,
  sale: List<Bought>,
  is_above: Bool,
) {
  // Nothing comes before the first item, so its quantity shows where this register prints them.
  detail: Detail = if shown == :count_only { :unit_price } else { shown }
  first = Bought { count: 2, price: 2, detail, has_note: true, has_discount: false }
  all = [first] + sale
  var receipt = ""
  for bought in all {
    quantity = if bought.quantity() is some(text) { "  {text}\n" } else { "" }
    if is_above { receipt.add(quantity) }
    receipt.add(priced("Mug", bought.cost()))
    if bought.has_note { receipt.add("  Blue\n") }
    if bought.has_discount { receipt.add(priced("Offer", -50)) }
    if not is_above { receipt.add(quantity) }
  }

  receipt.add(priced("SUBTOTAL", all.sum(bought => bought.cost())))
  expected = all.map(bought => [bought.quantity()].filter_map(text => text))
  expect quantities_by_item(receipt) == expected + [[]]
}

test "a quantity of any form that suits both items shows nothing" (bought: Bought) {
  quantity = bought.quantity() else return
  item = priced("Mug", bought.cost())
  expect quantities_by_item("{item}{quantity}\n{item}") == [[quantity], []]
}

test "an offer suits the item above even under its count" {
  expect quantities_by_item("Pin  4.00\n3 @ 1.50\n3 for 4.00\nPen  4.00")
    == [["3 @ 1.50", "3 for 4.00"], []]
}

type Grams = Int where 1 <= it <= 99_999
type KiloPrice = Int where 1 <= it <= 99_999

test "a weight moves just if its cost is off by less than 0.01" (grams: Grams, price: KiloPrice) {
  weight = "{grams / 1000}.{(grams % 1000).zero_pad(3)} kg @ {money(price)}/kg"
  cents = max(grams * price / 1000 + each(-1..3), 0)
  found = quantities_by_item("Mug  999999.00\n{weight}\nFudge  {money(cents)}")
  is_near = (cents * 1000 - grams * price).abs() < 1000
  expect found[if is_near { 1 } else { 0 }] == [weight]
}

test "a weight or an offer that suits neither item only follows a whole count" {
  odd = each("0.5 kg @ 12.00/kg", "3 for 6.00")
  expect quantities_by_item("2 @ 1.00\nPin  2.00\n{odd}\nTea  12.00")[1] == [odd]
  expect quantities_by_item("2 for 2.00\nPin  2.00\n{odd}\nTea  12.00")[1].is_empty()
}

test "a register may print its counts above, and its weights and offers below" {
  below = each("0.5 kg @ 12.00/kg", "3 for 6.00")
  expect quantities_by_item("2 @ 1.00\nPin  2.00\nTea  6.00\n{below}\nTOTAL  8.00")
    == [["2 @ 1.00"], [below], []]
}

test "a quantity that's too large to work out stays where it is" {
  huge = "9".repeat(each(17, 18, 19, 40))
  quantity = each(
    "{huge}.5 kg @ 9.99/g",
    "0.{huge} kg @ 99.99",
    "3 for ${huge}",
    "1 g @ 9.99/{huge}kg",
    "1 kg @ 9.99/0g",
  )

  expect quantities_by_item("Mug  1.00\n{quantity}\nTea  2.00") == [[quantity], []]
}
