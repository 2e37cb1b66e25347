// These tests ring goods up and void them as a cashier would, keep track of what's in the bag, and
// expect the gift copy to list just that.
import unicode
import ./helpers { money, priced, run_gift }

// The names overlap, and the prices are multiples of each other, so a void can easily go astray.
table Product | label: Str     | price: Int {
  postcard    | "Postcard"     | 150
  set         | "Postcard set" | 450
  card        | "Card"         | 150
  pen         | "Pen"          | 300
  pencil      | "Pencil"       | 150
  cafe        | "Café mug"     | 300
  bowl        | "茶碗"         | 450
  fan         | "扇子"         | 450
}

type Count = Int where 1 <= it <= 4
type Wording = void_first | void_last | capitals

type Step =
  | ring_up(Product, Count)
  | void_some(pick: u8, Count, Wording)  // of an earlier line, or all that's left of it
  | void_by_amount(pick: u8)
  | void_wrongly(pick: u8, Wording)  // for more than any line came to

data Rung { product: Product, count: Int, shows_count: Bool }

data Till { printed: Text = "", bag: List<Rung> = [], has_wrong_void: Bool = false }

fn Rung.cost(self) -> Int { @count * @product.price }

fn Wording.void(self, product: Product, count: Int) -> Text {
  cents = -count * product.price
  match self {
    :void_first => priced("VOID {product.label}", cents)
    :void_last => priced("  {product.label} (void)", cents)
    :capitals => priced("VOID: {unicode.upper(product.label)}", cents)
  }
}

fn Till.perform(edit self, step: Step) {
  match step {
    :ring_up(product, count) => {
      @printed.add(priced(product.label, count * product.price))
      if count > 1 { @printed.add("  {count} @ {money(product.price)}\n") }
      @bag.push(Rung { product, count, shows_count: count > 1 })
    }
    :void_some(pick, most, wording) => {
      picked = @picked(pick)
      count = if picked.count == 0 { most } else { min(most, picked.count) }
      @void(picked.product, count, wording)
    }
    :void_wrongly(pick, wording) => @void(@picked(pick).product, 6, wording)
    :void_by_amount(pick) => {
      cost = max(@picked(pick).cost(), 150)
      @printed.add(priced("VOID", -cost))
      match @bag.find_last_where(rung => rung.cost() == cost) {
        some(at) => @bag[at].count = 0
        none => @has_wrong_void = true
      }
    }
  }
}

fn Till.picked(self, pick: u8) -> Rung { @bag[Int(pick) % @bag.size] }

fn Till.void(edit self, product: Product, count: Int, wording: Wording) {
  @printed.add(wording.void(product, count))
  all_of = @bag.find_last_where(rung => rung.product == product and rung.count == count)
  some_of = @bag.find_last_where(rung => rung.product == product and rung.count > count)
  match all_of else some_of {
    some(at) => @bag[at].count -= count
    none => @has_wrong_void = true
  }
}

test "a gift copy lists what the buyer took home" (
  first: Product,
  count: Count,
  steps: List<Step>,
) {
  var till = Till {}
  till.perform(:ring_up(first, count))
  for step in steps { till.perform(step) }

  var expected: List<Text> = ["          GIFT RECEIPT", "", "Scarf"]
  for rung in till.bag.filter(rung => rung.count > 0) {
    expected.push(rung.product.label)
    if rung.shows_count { expected.push("  Qty {rung.count}") }
  }

  total = 2999 + till.bag.sum(rung => rung.cost())
  run = run_gift(priced("Scarf", 2999) + till.printed + priced("TOTAL", total))
  expect run.rows == expected
  expect run.warnings.size == if till.has_wrong_void { 1 } else { 0 }
  expect run.warnings.all(warning => warning.contains("void"))
}
