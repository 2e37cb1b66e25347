// Each test here shows one way that the two walks differ. A slash parts the lines.
import ../helpers { listed, run_gift, unslashed }

const shop_file = "goods: Visa poster\ngoods: Death and Taxes\nomit: Gift card"

test "only the gift copy knows the items' column above the first item" {
  sale = "  CASH  1.00/  Balance  0.00/Mug  5.00/CASH  1.00/  TOTAL  3.00"
  expect run_gift(unslashed(sale)).summary() == ["Mug"]
  expect listed("  CASH  1.00/  Death and Taxes  9.00/Mug  5.00", shop_file)
    == "Death and Taxes/Mug"
}

test "a second payment that's set to the right is only its own to the gift copy" {
  expect listed("Mug  5.00/  CASH  1.00/  Voucher  5.00/VOID  -5.00") == "Mug"
  expect listed("Mug  5.00/  CASH  1.00/  Visa poster  9.00", shop_file) == "Mug"
}

test "an indented subtotal only ends a payment's lines for the gift copy" {
  sale = "Mug  5.00/CASH  1.00/  SUBTOTAL  4.00"
  expect listed("{sale}/  Pen  9.00") == "Mug/Pen"
  expect listed("{sale}/  Death and Taxes  9.00", shop_file) == "Mug"
}

test "an omitted gift card is only a payment to the gift copy" {
  sale = "Mug  5.00/Gift card  5.00"
  expect listed("{sale}/  Pen  9.00", shop_file) == "Mug"
  expect listed("{sale}/  Visa poster  9.00", shop_file) == "Mug/Visa poster"
}

test "a subtotal above the first item only counts for the shop's names" {
  sale = "SUBTOTAL  0.00/Greeting card  1.00"
  expect listed("{sale}/  Pen  9.00") == "Greeting card/Pen"
  expect listed("{sale}/  Death and Taxes  9.00", shop_file) == "Greeting card"
}

test "a total above the first item only counts for the gift copy" {
  expect run_gift(unslashed("Balance  0.00/Mug  5.00/CASH  1.00/  TOTAL  4.00")).summary()
    == ["!no_gift_copy"]
  expect listed("Balance  0.00/Visa poster  9.00", shop_file) == "Visa poster"
}
