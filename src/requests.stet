// Works out which gift copies the cashier asked for, by the keys among a sale's items.
import ./shop
import ./voids { Item }

pub data Request {
  items: List<Size> = [],  // the positions of those that get a copy of their own
  is_for_sale: Bool = false,
  has_stray_key: Bool = false,  // one for an item, with no item above it
}

pub fn Request.of(items: [Item]) -> Request {
  var chosen = List<Size>()
  for at, item in items {
    if item.is_listed() and has_key_from(items, at + 1) { chosen.push(at) }
  }

  Request {
    items: chosen,
    is_for_sale: items.any(item => asks(item, :gift_sale)),
    has_stray_key: has_key_from(items, 0),
  }
}

// Whether a key for one item comes before the next item that isn't omitted, even a voided one.
fn has_key_from(items: [Item], start: Size) -> Bool {
  for at in start..items.size {
    if asks(items[at], :gift_item) { return true }
    if not items[at].entry.is_omitted() { break }
  }

  false
}

fn asks(item: Item, key: shop.Kind) -> Bool { item.entry.shop_kind == key and not item.is_voided }
