// Applies a sale's voids, to leave what the buyer took home.
import ./cells { Cell }
import ./goods { Entry }
import ./names { Name }
import ./spelling

pub data Item { entry: Entry, is_voided: Bool = false }

pub fn Item.is_listed(self) -> Bool {
  not @is_voided and not @entry.is_omitted() and not @entry.description.is_empty()
}

// Every item that was rung up, as the voids left it.
pub data Outcome { items: List<Item>, has_unfit_void: Bool = false }

pub fn apply(take entries: List<Entry>) -> Outcome {
  // Most sales have no voids, and so no need of names.
  if not entries.any(entry => entry.role == :void) {
    var items = List<Item>()
    for entry in take entries {
      if entry.role == :item { items.push(Item { entry }) }
    }

    return Outcome { items }
  }

  var sale = Sale {}, has_unfit_void = false
  for entry in take entries {
    match entry.role {
      :item | :discount | :charge | :payment => sale.ring_up(entry)
      :void => {
        said = sale.index.longest_in(name_of(entry.description))
        if not sale.void(entry, said) { has_unfit_void = true }
      }
      :payment_void => sale.void_payment(entry)
    }
  }

  items = sale.rung.filter_map(rung => {
    if rung.entry.role == :item {
      Item { entry: rung.entry, is_voided: rung.is_voided }
    } else {
      none
    }
  })

  Outcome { items, has_unfit_void }
}

// Anything that a void may undo. It stays once it's voided, so that a second void still names it.
data Rung {
  entry: Entry,
  full_names: List<Name>,
  short_names: List<Name>,  // each line of a wrapped name, and the name without a count or a code
  unit_price: Int?,
  is_voided: Bool = false,
}

data Sale {
  rung: List<Rung> = [],
  index: names.Index = names.Index(),
  full_names: Set<Name> = Set(),
}

fn Sale.ring_up(edit self, take entry: Entry) {
  lines = entry.description[..entry.name_size]
  is_adjustment = entry.role is :discount | :charge
  full_names: List<Name> = [name_of(lines), name_of(entry.description)]
  short_names = lines.map(line => names.of(line)) + [names.without_numbers(full_names[0])]
  for name in full_names + short_names { @index.add(name) }

  // "Mug 10% off" is called "Mug", which mustn't hide the item "2 x Mug".
  if not is_adjustment { @full_names.extend(full_names) }
  price = if is_adjustment { none } else { unit_price(entry) }
  @rung.push(Rung { full_names, short_names, unit_price: price, entry })
}

fn name_of(lines: [List<Cell>]) -> Name { names.of(lines.join([cells.space])) }

spec fn changes_at_most_one(before: [Rung], after: [Rung]) -> Bool {
  after.size == before.size and every first in 0..after.size {
    every second in 0..first {
      after[first] == before[first] or after[second] == before[second]
    }
  }
}

// `said` is the names that the void has. Returns false if it may be of an item, but fits none.
fn Sale.void(edit self, void: Entry, said: [Name]) -> Bool {
  claim changes_at_most_one(old @rung, @rung)
  claim result or @rung == old @rung
  claim every at, rung in old @rung {
    if rung.entry.role == :item and @rung[at] != rung {
      // A void that names something only changes an item of that name.
      (said.is_empty()
          or any name in said { rung.full_names.has(name) or rung.short_names.has(name) })
        // One that speaks of a discount changes no item, unless it names it and is negative.
        and (not void.speaks_of_discount or (void.is_negative and not said.is_empty()))
    }
  }

  // After the total, a void that names nothing is taken to be about a payment.
  if said.is_empty() and void.follows_total { return true }

  // "VOID Pen promo -3.00" can only be of the pen, since undoing a discount adds to the total.
  if void.speaks_of_discount and (said.is_empty() or not void.is_negative) {
    return void_discount(edit @rung, void, said) or void.follows_total
  }

  if said.is_empty() {
    return take_off(edit @rung, void, rung => match rung.entry.role {
      :discount => not void.is_negative
      :charge => false
      else => true
    })
  }

  is_full = said.any(name => @full_names.has(name))
  take_off(edit @rung, void, rung => rung.is_called(said, is_full))
    or lower_count(edit @rung, void, rung => rung.is_called(said, is_full))
    or take_off_discounted(edit @rung, void, rung => rung.is_called(said, is_full))
    or @rung.any(rung => rung.entry.role == :payment and rung.is_called(said, is_full))
}

fn Sale.void_payment(edit self, void: Entry) {
  claim @rung.size == (old @rung).size
    and every at, rung in old @rung { rung.entry.role == :payment or @rung[at] == rung }

  _ = take_off(edit @rung, void, rung => rung.entry.role == :payment)
}

// Any discount of the right amount will do, but the one that it names is tried first. A discount
// such as "10% off" has no name, once its price is gone.
fn void_discount(edit all: [Rung], void: Entry, said: [Name]) -> Bool {
  take_off(edit all, void, rung => {
    rung.entry.role == :discount
      and if said.is_empty() {
        rung.entry.description.is_empty()
      } else {
        rung.is_called(said, false)
      }
  }) or take_off(edit all, void, rung => rung.entry.role == :discount)
}

// A short name only counts if nothing has it as its full name.
fn Rung.is_called(self, said: [Name], is_full: Bool) -> Bool {
  (if is_full { @full_names } else { @short_names }).any(name => said.has(name))
}

// Takes off the latest one whose remaining amount is the void's, and returns whether there was one.
fn take_off(edit all: [Rung], void: Entry, is_meant: fn(Rung) -> Bool) -> Bool {
  at = all.find_last_where(rung => {
    not rung.is_voided
      and rung.entry.value == void.value
      and not (rung.entry.is_negative and void.is_negative)
      and is_meant(rung)
  }) else return false

  all[at].is_voided = true
  true
}

// Lowers the count of the latest one that can spare the void's amount, if there is one.
fn lower_count(edit all: [Rung], void: Entry, is_meant: fn(Rung) -> Bool) -> Bool {
  cents = void.cents() else return false
  for at in reverse 0..all.size {
    if not all[at].is_voided
        and all[at].unit_price is not none
        and is_meant(all[at])
        and all[at].lose_units(cents) {
      return true
    }
  }

  false
}

// Takes off the latest item whose remaining amount, less the discounts under it, is the void's.
fn take_off_discounted(edit all: [Rung], void: Entry, is_meant: fn(Rung) -> Bool) -> Bool {
  cents = void.cents() else return false
  var full_amount = i128(cents)  // what the next item up would have to cost
  for at in reverse 0..all.size {
    amount = if all[at].is_voided { none } else { all[at].entry.cents() }
    match all[at].entry.role {
      :discount => if amount is some(off) { full_amount += off }
      :item if amount is some(left) and left == full_amount and is_meant(all[at]) => {
        all[at].is_voided = true
        return true
      }
      :item | :charge => full_amount = cents
      :payment | :void | :payment_void => {}
    }
  }

  false
}

// Returns false, and changes nothing, unless that's a whole number of units and fewer than remain.
fn Rung.lose_units(edit self, cents: Int) -> Bool {
  price = @unit_price else return false
  count = @entry.count else return false
  (number, end) = whole_number(count) else return false
  amount = @entry.cents() else return false
  units = cents / price
  if cents % price != 0 or not (0 < units < number) { return false }

  @entry.count = cells.from_ascii("{number - units}", count[0].style) + count[end..]
  @entry.value = goods.Value.cents(amount - cents)
  true
}

// Reads a count such as "3 pcs", and returns its number and where that ends.
fn whole_number(count: [Cell]) -> (Int, Size)? {
  spelled = spelling.of(count)
  end = spelled.skip(0, ascii_set("0123456789.,"))
  (try spelled[..end].to_int(), end)
}

// The price that's printed, or else an equal share of the amount, as for "Qty 3" or "3 for 4.50".
fn unit_price(item: Entry) -> Int? {
  (number, _) = try whole_number(try item.count)
  amount = item.cents() else return none
  if number < 2 or amount == 0 { return none }
  if item.cost is some(cost) and 0 < cost / number < amount { return cost / number }
  if amount % number == 0 { amount / number } else { none }
}
