#!/bin/sh
# Large inputs lose no amount, fit the paper and keep their prices off the gift copies.
set -e

refit() {
  "$PROGRAM" --gift --plain "$@" > printed
  test "$(awk 'length > 32' printed | wc -l)" -eq 0
}

count() { grep -c -- "$1" printed; }

# A year's journal, with a cut after each receipt.
awk 'BEGIN {
  for (n = 0; n < 20000; n++) {
    printf "Rosetta Stone bookends, resin, pair  %9d.25\n", n
    printf "TOTAL                                %9d.25\n\035V\001", n
  }
}' | refit
test "$(count 'GIFT RECEIPT')" -eq 20000
test "$(count '\.25$')" -eq 40000
awk '/^Rosetta.*\.25$/ && $NF != n++ ".25" { exit 1 }' printed

# One receipt with very many items.
awk 'BEGIN {
  for (n = 0; n < 10000; n++) print "Mug      5.00\n  2 @ 2.50\nOffer   -1.00"
  print "TOTAL    40000.00"
}' | refit
test "$(count '^Mug  *5\.00$')" -eq 10000
test "$(count '^  Offer  *-1\.00$')" -eq 10000
test "$(count '^  Qty 2$')" -eq 10000

# One item with a very long description, which is printed twice.
awk 'BEGIN { for (n = 0; n < 50000; n++) printf "word "; print " 5.00\nTOTAL  5.00" }' | refit
test "$(tr ' ' '\n' < printed | grep -c '^word$')" -eq 100000
test "$(count '5\.00$')" -eq 2

# One receipt with very many voids and payments.
awk 'BEGIN {
  for (n = 0; n < 5000; n++) printf "Print %d   4.50\n  3 @ 1.50\nVoucher   1.50\n  Balance  9.00\n", n
  for (n = 0; n < 5000; n++) printf "VOID Print %d   -1.50\n", n
  print "TOTAL    15000.00"
}' | refit
test "$(count '^  Qty 2$')" -eq 5000
test "$(count 'Voucher')" -eq 5000

# One receipt with very many voids that take two lines, and voided discounts.
awk 'BEGIN {
  for (n = 0; n < 3000; n++) printf "Print %d\n  3 @ 1.50   4.50\nFriends   -4.50\n", n
  for (n = 0; n < 3000; n++) printf "VOID Print %d\n  1 @ 1.50   -1.50\nVOID Friends   4.50\n", n
  print "TOTAL    9000.00"
}' | refit
test "$(count '^  Qty 2$')" -eq 3000

# One receipt with very many cardholders, tallies and sizes, and voids at a discounted price.
awk 'BEGIN {
  for (n = 0; n < 3000; n++) {
    printf "Promo print %d   9.00 T 20%%\n  8.50 x 11\n  4.50 x 2\nOffer   -1.00\n", n
    print "Running balance   8.00\nVISA ****4242   8.00\nJ SMITH"
  }
  print "Mug   5.00"
  for (n = 0; n < 2000; n++) printf "VOIDED Promo print %d   -8.00\n", n
  print "TOTAL    5.00"
}' | refit
test "$(count '^  Qty 2$')" -eq 1000
test "$(count 'SMITH')" -eq 3000
test "$(count 'Running')" -eq 3000

# A long shop file, and one receipt with a copy for each of very many items.
awk 'BEGIN {
  for (n = 0; n < 50000; n++) printf "goods: Print N%d and Taxes\n", n
  print "omit: Wrapping\npayment: Points\ntotal: Sum\ngift item: Slip\ngift sale: Slip all"
}' > shop
awk 'BEGIN {
  for (n = 0; n < 3000; n++) {
    printf "Print N%d and\nTaxes   4.50\n  3 @ 1.50\n", n
    print "Wrapping   1.00\nPoints   1.00\nJ SMITH\nSlip   0.00"
  }
  for (n = 0; n < 1000; n++) printf "VOID Print N%d and Taxes   -4.50\n", n
  print "Slip all   0.00\nSum    5.00"
}' | refit --shop shop
test "$(count 'GIFT RECEIPT')" -eq 2001
test "$(count '^  Qty 3$')" -eq 4000
test "$(count 'Wrapping')" -eq 3000
test "$(count 'SMITH')" -eq 3000

# One item with very many lines under it that have a payment's name.
awk 'BEGIN {
  print "Slip all   0.00\nMug   5.00"
  for (n = 0; n < 50000; n++) print "  Points 8812"
  print "Sum   5.00"
}' | refit --shop shop
test "$(count 'Points')" -eq 50000

# A policy on the copies of very many items, from among very many other lines.
awk 'BEGIN {
  for (n = 0; n < 3000; n++) printf "Print %d   4.50\nSlip   0.00\n", n
  printf "Sum%39s\n", "5.00"
  for (n = 0; n < 5000; n++) print "VISA   1.00\n  No refunds\nJ SMITH\n\nReturns cost 2.50 each"
  print "Exchanges until 31.01.2027"
}' | refit --shop shop
test "$(count '^Exchanges until 31\.01\.2027$')" -eq 3001
test "$(count 'No refunds')" -eq 5000
test "$(count 'Returns cost')" -eq 5000

# A policy with one very long passage, and very many short ones.
awk 'BEGIN {
  print "Mug   5.00\nTOTAL   5.00\nKeep this receipt for"
  for (n = 0; n < 20000; n++) print "returns to any one of our shops, and for"
  for (n = 0; n < 20000; n++) print "No cash refunds"
}' | refit
test "$(tr ' ' '\n' < printed | grep -c '^returns$')" -eq 40000
test "$(count '^No cash refunds$')" -eq 40000

# Very many weights and offers above their items, and a policy of very many linked lines.
awk 'BEGIN {
  for (n = 0; n < 5000; n++) {
    print "0.355 kg @ 9.99/kg\nToffee   3.55\n3 for 4.50\nPrint 8x10   4.50\nMaster Card 4242   8.05"
  }
  print "TOTAL   0.00\nRETURNS BY CARD"
  for (n = 0; n < 20000; n++) print "OR UNTIL 31 JANUARY 2027"
}' | refit
test "$(count '^  Qty 0\.355 kg$')" -eq 5000
test "$(count '^  Qty 3$')" -eq 5000
test "$(count '4242')" -eq 5000
test "$(count 'JANUARY')" -eq 40000
