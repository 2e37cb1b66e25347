# Notes

## Rules that must always hold
The known limits in README.md are where the program still falls short of rules 2, 3, 5 to 8 and 10,
or of the other rules below. No change may add to them.

1. No line is wider than the paper.
2. Every amount keeps its exact digits, beside the item that it belongs to. The amounts of one line
   are read in the register's order, at any width.
3. A discount stays under the item that it follows.
4. Wrapping loses no text, and what was bold is still bold.
5. A gift copy shows no price, total or payment detail.
6. A gift copy is the same however the sale was paid for, by any known means, before or after the
   total. Rule 5 outranks this, where a payment costs the wrapped name under it its first line.
7. Where every void fits, a sale's copy lists the goods and counts that the buyer took home. A void
   of one named item never changes another. Goods that the shop omits are never listed. A size in a
   name never changes how many are listed.
8. A copy for one item lists that item and no other, just as the whole sale's copy would list it.
9. A shop file never adds, drops or alters a word or an amount on the buyer's receipt.
10. All the copies of one sale carry the same policy, from after the total of their own receipt. It's
    word for word, and laid out as the buyer's is. Rules 5 and 6 outrank this.

## Other rules
These are the rules that neither SPEC.md nor README.md gives.

### The stream
- Without a cut or `--ends-with`, a receipt starts where the opening lines last come again between two
  totals. Nothing is then printed until the input ends.
- A receipt is read as UTF-8 if all of it is valid and no code page was chosen. Otherwise each byte
  is a column. A byte-order mark in UTF-8 is left out.
- A move of the print position is read as a tab. At a line's start, one to the left edge or by no
  distance changes nothing.
- Barcodes, QR codes, cuts and the cash drawer are passed on. Pictures, fonts and margins are left
  out, since they were meant for the old printer. So is an unknown command, with a warning.

### Amounts and words
- An amount ends its line, and has two decimals or a currency sign. It may have a sign, brackets or a
  tax flag of one or two characters. After the flag, or in its place, may come a space and one more
  letter or a rate such as 5.5%, which is laid out as a flag is and is never on the gift copy. "FREE"
  is an amount, and so is a time such as 14.32 at the right margin.
- $2 and 2.00 are the same amount, to a quantity and to a void.
- A space may part an amount's thousands if it has a decimal comma, or a gap, a sign or a currency
  before it. So "Set of 2 150.00" costs 150.00, but with two spaces before the 2 it costs 2 150.00.
- Where a word has to be first or last, marks such as ★, a currency and the x of "2 x" are set aside
  with the numbers.
- An indent is two columns or more. The spaces before a count of one or two digits aren't one.

### Quantities
- A receipt's quantities are judged together. They're moved below their items if more of them, or more
  of its whole counts, come only to the amount below than only to the one above, past that item's
  notes and discounts. Each that comes to the amount below then moves, and so does a plain "Qty 3". A
  weight or an offer that suits neither item only moves if the whole counts show it.
- A weight, "3 for 4.50", "2.000 @ 1.50" and "3 @ $2" each come to an amount. A weight's may be off by
  less than 0.01, and it may be priced by another unit, as in "500 g @ 12.00/kg".
- A quantity under an item's discounts counts that item, if it comes to its amount.
- A line such as "4.50 x 2" or "(3 @ 3.00)" is the quantity of the item above, if that has none yet
  and a whole count comes to its amount. So "8.50 x 11" under "Print 12.00" is none. The amount may
  stand beside it, under the item's name. It's never the next item's, and isn't read inside a name.
- A size such as 8x10 is read as "A2" in a void too. With a currency, as in "3x2€", it's a count and
  its price.

### Layout
- An amount goes on the first row of its item that has room, or else on its own row just below. If
  its line has an earlier amount, only the last row is tried. A size such as 8.50 or a weight such as
  0.35 kg passes for one, but a date or a percentage doesn't.
- An amount that has to be split gets a warning.
- Double-width text goes back to its normal width if it doesn't fit on one row, or if its tax flag or
  rate would leave no room to line the amounts up.
- Outside the items, a long line and a next one that starts with a to z wrap as one sentence.

### Gift copies
- One has the shop's name and centered address, the date, the receipt's number, and the items with
  their quantities. The name and address stop at a line with a payment's word, even "The Card Shop".
- The date and number may be taken from under a payment, above or below the items. So an unindented
  "Order 5512" there counts, though it may be the card's. The date's dots become slashes.
- Anything in a description that looks like a price is left off, even a size such as 8.50 or a weight
  such as 0.35 kg.
- A running balance, or a sum such as "You saved today", isn't a subtotal, and is a discount only if
  it's negative. The notes under it are left off with it.
- A slip with no items, such as a card slip or a refund in negative amounts, gets no gift copy. Nor
  does a receipt with items whose total wasn't recognized, and that's a warning.
- A missing total or an unfit void is only reported if a copy would have been printed, or was. A
  receipt gets one warning however many of its voids fit nothing, and none for them if it has no copy.
- With no cut, a line to tear along comes before the first copy and after each one.

### Wrapped names
- An unindented line just above an item starts its name. Lines further up only do if those below them
  start with a to z. Any other is a note on the item before. So the end of a name that runs on
  below its amount, unindented, goes to the next item.
- The first item's wrapped name is taken for the header, unless its second line is indented or a
  rule, a blank line or the columns' titles come before it. So is a date, a receipt's number or a
  line such as "Cashier: Ann", unless the next line starts with a to z or is a quantity.
- A line with no amount and a discount's word, such as "promo" or "void", is left off if it follows an
  item, even when it starts the next one's name. So is one such as "Greeting card" that hints at a
  payment, unless the next line starts with a to z, or the line with its amount is indented or a
  quantity.

### Payments
- "Card" is a greeting card if it has at most a size, a count or a unit price. With a longer number
  it's a payment, and so is any line with a card's whole or masked number.
- "Discover" is still a line's one word beside VOID, a currency, a mark such as ® or a number's mask.
  So it's a card even where it's one line of a wrapped name.
- A payment whose amount is on a line below its name is left off if that line is indented, ends the
  name, or says only such words as "Redeemed" or "Device 4242". Any other is listed as an item, without
  the payment's line, as a pen is that's rung up after "Gift card declined".
- The lines under cash, a card or a payment's void are left off, as those under a gift card are. A
  void, a subtotal, the sale's total or a centered line there is still read. A blank line or a rule
  doesn't end them. The next line with an amount does, and so does the start of the shop's goods.
- A line with no amount that names a payment, or starts like "Auth code", is left off with what's
  indented under it, and ends the notes of the item above. An indented "Voucher inside" stays, and so
  do the unindented lines under a header's "VISA accepted".

### Voids
- A void may name an item together with the notes under it, as in "VOID Mug, blue", if they come
  before the void's amount. It may also give one line of a wrapped name, or the name without any of its
  numbers, unless that's another item's full name.
- A void after the total applies if it names an item. Otherwise it's about a payment, and gets no
  warning.
- A void undoes a discount of its amount if it has a word such as "discount" or "10% off", unless it's
  negative and names something else. If it's unindented and not negative, a word such as "promo" has
  to be last but for VOID, so "VOID Promo mug" is the mug's. A void with no name only undoes a discount
  if it has no minus sign, and that's the latest line with its amount. A void of only part of a
  discount fits nothing, and so does one that has the discount's minus sign.
- The discounts under an item run to the next item, subtotal, tax or fee, past any payments and voids.
  One that's indented under a payment isn't among them. "You saved 3.00" and "Was 35.00" are, so if one
  only repeats a real discount, a void at the discounted price fits nothing and is reported.
- A wrapped void with no minus sign has to give an earlier name and no other word. A wrapped void that
  isn't read as one is a discount. It gets no warning if it names a payment, is indented, or has more
  than two lines.
- A unit costs the price that's printed, or else an equal share of the amount, as in "3 for 4.50".
  A weight such as 2.5 kg is never lowered.

### The policy
- A blank line ends a passage and starts none. Nor does a payment or a tax with an amount, or a line
  that's indented under a payment, so a line in lower case under those starts its own. Any other line
  may start one, even a rule of dashes. A passage never runs on to a payment that has an amount or
  one of the shop's names, even if that's in lower case.
- Punctuation parts words, and digits don't. So "Need a refund?" counts, but "RETURN10" doesn't. A
  number counts as a first or last word, so "Returns within 30" doesn't run on to "Days".
- What would look like a price in a description is one here, even "3 for 2". A date such as 31.01.2027,
  "50% off", "now 60 days" and an e-mail address aren't.
- A number after a word such as "voucher" or "auth" is a payment detail too, as is a phrase such as
  "this card", or "Paid" at a passage's start. "Exchange or store credit" has none.
- For a long number after it to count, "card" has to be a whole word, so not "cards" or "postcard".
  A date's year is from 1900 to 2099, and needs its day, since "January 2027" may be a card's expiry.
- The lines of a known payment aren't policy, even if it's called "Exchange voucher". With no amount
  and no number, that takes a `payment` name in the shop file.
- A passage's first line may be a cardholder's or a payment's name if it has no policy word and under
  three more words in lower case, and names a payment or is among the lines directly under one. A
  blank line, a rule or a passage of the policy ends those.

### The shop file
- A kind may be in any case. Spaces around a line or a kind, and a byte-order mark, are ignored.
- Punctuation parts words, but an apostrophe doesn't, so `Artist's print` fits "ARTISTS PRINT". An x
  is only a count's if it's beside a number.
- On a receipt in a code page, any letter outside ASCII stands for any other. If two names then look
  alike, the earlier counts.
- A name may take up to four lines, and one more for its amount. A line of only numbers doesn't
  start one.
- An unindented line just above a name that fits alone, as "Roof appeal" is above "Donation 5.00",
  starts that item's name, so it's omitted too. Above a key, a payment or a total, it's a note on the
  item before.
- A `payment` name fits a line with no amount, as "Gift card" does, unless the line plainly starts a
  longer name, or is an indented note with no number last.
- A `payment` or `total` name fits alone under a line with no amount if it's indented by more than six
  columns.
- `goods: Card` and `goods: Discover` are refused, as a payment's words. A fee such as `Service charge`
  isn't, nor is `Gift`.
- The exceptions for `goods` hold for `omit` and the keys too, so a key after the total asks nothing.
- A void of the shop's goods may have other words, as in "VOID Death and Taxes, torn", unless they're
  a till's. A payment's may only add ITEM or LINE. A key at 0.00 is also voided by repeating it under
  a VOID banner.
- Omitted goods that are named like a payment, as with `omit: Gift card`, may be one. So what's under
  them is left off as a payment's is.
- A key is an item, so the notes, quantity and discounts under it are its own.
- A `gift item` key passes over a gift card, which is a payment. With only omitted goods above it, it
  gets a warning, even if the sale has nothing else. If its item has no name to list, there's no copy.
