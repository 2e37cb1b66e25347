fn brands_in(spelled: Str) -> List<Brand> {
  wording = Wording(spelled)
  wording.words(byte => byte.is_letter()).filter_map(word => word.brand())
}

test "each brand is read as one word, and only if it's whole" (brand: Brand) {
  printed = brand.printed.replace(" ", each(" ", "", " - "))
  expect brands_in("VOID {printed} 1005") == [brand]
  expect brands_in(each("{printed}S", "RE{printed}")).is_empty()
}

test "a brand makes a payment of its line in its own place" (brand: Brand) {
  expect labels.is_payment(brand.printed)
  expect labels.is_payment("PAID BY {brand.printed}") == (brand != :discover)
  expect labels.is_payment("{brand.printed} POSTER") == (brand is not :maestro | :jcb | :discover)
}
