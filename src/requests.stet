// Works out which gift copies the cashier asked for, by the keys among a sale's items.
import ./shop
import ./voids { Item }

pub data Request {
  items: List<Size> = [],  // the positions of those that get a copy of their own
  is_for_sale: Bool = false,
  has_stray_key: Bool = false,  // one for an item, with no item above it
}

// Whether only omitted goods come between `start` and a key for one item that wasn't voided.
spec fn reaches_key(items: [Item], start: Int) -> Bool {
  any key in max(start, 0)..items.size {
    items[key].entry.shop_kind == :gift_item
      and not items[key].is_voided
      and every between in max(start, 0)..key {
        items[between].entry.shop_kind is some(:omit | :gift_sale | :gift_item)
      }
  }
}

pub fn Request.of(items: [Item]) -> Request {
  // An item has its own copy just if it's listed and a key asks for it.
  claim every at in result.items { at < items.size }
  claim every at, item in items {
    result.items.has(at) == (item.is_listed() and reaches_key(items, at + 1))
  }

  // They're in the items' order, and asking twice gives one copy.
  claim every at in 1..result.items.size { result.items[at - 1] < result.items[at] }

  // No paper is used, and no warning given, unless there's a key that wasn't voided.
  claim result == Request {} or any item in items {
    item.entry.shop_kind is some(:gift_item | :gift_sale) and not item.is_voided
  }

  var chosen = List<Size>()
  for at, item in items {
    if item.is_listed() and has_key_from(items, at + 1) { chosen.push(at) }
  }

  Request {
    items: chosen,
    is_for_sale: items.any(item => asks(item, :gift_sale)),
    has_stray_key: has_key_from(items, 0),
  }
}

// Whether a key for one item comes before the next item that isn't omitted, even a voided one.
fn has_key_from(items: [Item], start: Size) -> Bool {
  claim result == reaches_key(items, start)

  for at in start..items.size {
    if asks(items[at], :gift_item) { return true }
    if not items[at].entry.is_omitted() { break }
  }

  false
}

fn asks(item: Item, key: shop.Kind) -> Bool { item.entry.shop_kind == key and not item.is_voided }
