// Works out which gift copies the cashier asked for, by the keys among a sale's items.
import ./shop
import ./voids { Item }

pub data Request { is_for_sale: Bool = false }

pub fn Request.of(items: [Item]) -> Request {
  Request { is_for_sale: items.any(item => asks(item, :gift_sale)) }
}

fn asks(item: Item, key: shop.Kind) -> Bool { item.entry.shop_kind == key and not item.is_voided }
