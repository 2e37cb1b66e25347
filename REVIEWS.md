# Reviews

## 2027-01-08, of 06a2ea8

Tried on the built program: about 90 footers, 14 ways of paying against 9 layouts of the policy,
voids, goods with misleading names, lines with two amounts, and journals with no cuts. No panic and
no overwide row came of 144,000 random receipts at widths of 8 to 100, with and without a shop file,
and random bytes caused no panic. A journal of 30,000 receipts takes about 3 s.

Unless it says otherwise, each input is 42 columns wide with its amounts at the right margin, and is
run with `--gift` at the default width. "The sale" is a header, `Mug 12.00` and `TOTAL 12.00`. Every
case exits with 0 and gives no warning.

### Bugs, worst first

**1. A card's last four digits reach the gift copy.** The sale, and then:

    VISA ****4242                        12.00

    Refunds go to the card ending with 4242

- Right: the passage is left off, as it is with "ending in 4242". SPEC.md and rule 5 allow no payment
  detail, and README.md says that a passage with a card's number or brand is left off.
- Seen: the copy ends with "Refunds go to the card ending with 4242". These are printed too: "Refunds
  go to your card, last 4 digits 4242", "Refunds go to American Express 1005", "Refund to Discover
  4242" and "Refunds go to acct 4242".

**2. On the buyer's receipt, an amount lands beside the wrong label** if its line has two, and wraps.
After `Mug 94.00` and `TOTAL 94.00`, with no options:

    Amount tendered 100.00    Change due  6.00

- Right: 6.00 is beside or after "Change due". SPEC.md and rule 2 keep each amount beside its item.
- Seen:

      Amount tendered 100.00      6.00
        Change due

  With `-w 24`, `Cash tendered  100.00     Change      6.00` gives "Cash tendered 6.00" above "100.00
  Change". A tax table's columns change places in the same way. Under "Rate Net VAT Gross", the row
  `Standard rate 20%   120.00   24.00  144.00` reads 120.00, 144.00 and then 24.00 at 32 columns.

**3. A gift copy gets another customer's lines as its policy,** in a journal with no cuts. The sale,
its payment and "Exchanges within 30 days." are followed by this, and then by another sale:

                 CITY MUSEUM SHOP
    07/01/2027 14:32                 Receipt 2
    ------------------------------------------
    Earrings                             30.00
      Final sale - no returns
    SALE CANCELLED

- Right: the mug's copy has only "Exchanges within 30 days." The ticket and rule 10 give a copy the
  policy of its own receipt, and the opening lines do come again here between two totals.
- Seen: the mug's copy also says "Final sale - no returns". A refund slip with no TOTAL in that place
  adds "*** REFUND ***", "Refund authorised by A. Jones" and "Reason for return: faulty". A NO SALE
  slip with the usual footer makes the policy appear twice.

**4. A policy with no price or payment detail is lost, or loses its first line.** The sale,
`CASH 12.00`, a blank line, and then one of the following. By the ticket, a passage with a policy word
is printed word for word. By NOTES.md, one with a price is left off whole.

| Footer | Right | Seen |
|-|-|-|
| "GIFT CARD TERMS" above an indented "No refunds or exchanges" | The second line, as under "MEMBER TERMS". README.md says that a blank line above the policy is enough. | No policy |
| "Gift card purchases are final." above an indented "Returns within 30 days." | The second line, since the first is no payment | No policy |
| "Returns now 30 calendar days", or "now 28 working days" | Printed, as "Returns now 30 days" is | No policy |
| "Orders that total $50.00" above "or more have no right of return." | Left off whole | "or more have no right of return." |

**5. A void that repeats its item's note takes off the other item.**

    Mug                                  12.00
      Blue
    Mug                                  12.00
      Red
    VOID Mug                            -12.00
      Blue
    TOTAL                                12.00

- Right: the copy lists the red mug, which the buyer took home (rule 7). NOTES.md lets a void name an
  item together with a note such as a color.
- Seen: it lists "Mug" and "Blue".

**6. A payment's name is printed as policy** if it wraps. The sale, and then:

    Exchange credit note
      No. 5512                           12.00

- Right: no policy, by rules 5 and 6. NOTES.md asks for a shop file only if the payment has no amount
  and no number, and this has both.
- Seen: the copy ends with "Exchange credit note". So it does with "Exchange credit" above an indented
  "Redeemed 12.00". A `payment` name in the shop file avoids the first.

### Known gaps, for the owner to decide

Each follows from a limit that README.md or NOTES.md gives, but could hurt a user.

- A foreign card's "Exchange rate 1.1734" and "Exchange rate mark-up 3.5%", unindented under the
  payment, are printed as policy. So is "Refunds go to J SMITH".
- A policy that's left off gets no warning, so the cashier doesn't know to write it on. That happens
  to "Keep this card with your gift for returns" and "Returns: see terms, section 4.12". An indented
  policy directly under the payment is lost after `CASH`, but kept after `Loyalty points`.
- With `--single-byte`, a UTF-8 "Returns over €50 need ID" is printed on the gift copy.
- If each receipt of a journal with no cuts starts with its own number, they're all one receipt. Of
  three sales, only the first gets a copy, and that has the policy three times.
- `VOID Scarf -12.00`, where no scarf was rung up, silently takes off a pen of that price.
- "Euro 2024 scarf" is listed as "scarf", and "Now 100 CD" as "CD".
- `American Express 12.00` or `Discover 12.00` above the total is listed as an item.
- A price that isn't read as an amount is mishandled: `Pen 50p` is missing from the copy, and
  `Pen 3.-` is listed with its price.

## 2027-01-08, second review, of f3a526b

The code is the same as above, so those six bugs are still open, and the numbers here follow on.

Tried on the built program: about 150 receipts, with quantities above, below and beside their items,
numbers in names, gift keys, cancelled sales in a journal, `--ends-with`, code pages, fonts, tabs, bare
CRs and a customer display's commands. These went well:

- An ESC/POS receipt that's cut short at any of its 650 bytes causes no panic, and one that's sent a
  byte at a time comes out the same.
- Piping the example's output back in changes no word.
- 5,000 gift keys, a 4.7 MB picture and 100,000 drawer commands each take under a second.

The inputs are set out and run as above, each under a header. Every case exits with 0 and gives no
warning.

### Bugs, worst first

**7. One coincidence moves quantities to the wrong items, on the buyer's receipt too.** The register
prints each quantity indented below its item, and the postcards are on offer:

    Postcard                              4.00
      3 @ 1.50
    Pen                                   4.50
    Badge                                 6.00
      Qty 4
    Scarf                                30.00
    TOTAL                                44.50

- Right: 3 postcards and 4 badges (rules 2 and 7). NOTES.md moves a quantity only if the arithmetic
  shows that it's above its item, and no arithmetic ties "Qty 4" to the scarf.
- Seen: both copies show 3 pens and 4 scarves. If the last item is `Fudge 6.00` above an indented
  `0.5 kg @ 12.00/kg`, that line is printed under TOTAL.

**8. A weight or an offer above its item is given to the item before,** on both copies.

    Mug                                  12.00
    0.5 kg @ 12.00/kg
    Fudge                                 6.00
    TOTAL                                18.00

- Right: the weight is the fudge's, since it comes to 6.00 (rules 2 and 7, and NOTES.md's rule for
  moving a quantity). It does go there if the sale also has `2 @ 1.50` above `Pen 3.00`.
- Seen: it's indented under the mug, and the copy lists "Mug", "Qty 0.5 kg". So it is with `3 for 4.50`
  above `Postcard 4.50`, `2.000 @ 1.50` above `Postcard 3.00`, and `3 @ $2` above `Postcard $6.00`.

**9. A void takes off the other item if their names differ by a number,** and it leaves out the code.

    50123 Ring size 6                    12.00
    50124 Ring size 8                    12.00
    VOID Ring size 6                    -12.00
    TOTAL                                12.00

- Right: the copy lists size 8, as it does with no codes. By rule 7 a void of one named item never
  changes another, and NOTES.md lets it leave out a count or a code.
- Seen: it lists "50123 Ring size 6". Likewise `VOID Calendar 2026` takes off `1 Calendar 2027`, and
  leaves `1 Calendar 2026`.

**10. A size in a name is read as the count,** if the line also has a unit price.

    Print 8x10  2 @ 12.00                24.00
    TOTAL                                24.00

- Right: "Print 8x10", "Qty 2" (rule 7).
- Seen: "Print", "Qty 8". After `VOID Print 8x10 -12.00` it's "Qty 4". With columns for the count and
  price, `Poster 50x70  1  12.00  12.00` gives "Poster", "Qty 50".

**11. A cancelled sale at the start of a journal goes on the next customer's copy.** With no cuts,
receipt 1 has the header, `Earrings 30.00` and "SALE CANCELLED". Receipt 2 has the header, `Pen 3.00`
and `TOTAL 3.00`.

- Right: the copy is headed "Receipt 2" and lists the pen (rule 7), as it does later in a journal.
- Seen: it's headed "Receipt 1", and lists "Earrings", "SALE CANCELLED", "07/01/2027 14:32 Receipt 2"
  and "Pen". If the day starts with a NO SALE slip, the first sale's copy gets that slip's number.

**12. One line in the small font makes an item with a long name disappear.** The last line is 56
columns wide, between `ESC M 1` and `ESC M 0`, which is the same width on the old paper.

    Mug                                  12.00
    Rosetta Stone bookends, resin, large 45.00
    TOTAL                                57.00
    VAT included at 20%                                 9.50

- Right: 45.00 lines up with the other amounts, and the copy lists both items (SPEC.md and rule 7), as
  it does without the last line.
- Seen: "large 45.00" is wrapped as text, and the copy lists only the mug. A `gift item` key under the
  bookends prints a copy for the mug.

**13. A UTF-8 currency sign is torn from its amount, with the minus,** under `--single-byte` or after
`ESC t 0`. The sale is `Mug €12.00`, `Member -€1.20` and `TOTAL €10.80`.

- Right: each amount stays whole, and the discount stays one (rules 2 and 3). README.md says that the
  option only counts each byte as a column.
- Seen: the row is "Member  -€", with a plain 1.20 at the right, which reads as a charge. The copy
  lists "Mug €" and "Member -€". With `--single-byte`, the two bytes of a £ are parted by the gap, and a
  sale with amounts such as `12,00 €` gets no copy.

**14. Text for the customer display is printed on the receipt.** A register with a display on the
printer's cable sends `ESC = 2`, `Mug  12.00` and `ESC = 1`, between its lines `Mug 12.00` and
`Pen 3.00`.

- Right: that text is left out, as the old printer left it out, or else there's a warning.
- Seen: the buyer's row is "Mug  12.00Pen  3.00", and the copy lists "Mug" twice and no pen.

**15. A price that's printed before its name, with a bare CR, goes to the item above.** Each item's
line is spaces, the amount, CR, the name and CR LF, which is one row on a printer that doesn't feed at
a CR. The items are `Mug 12.00` and `Pen 3.00`.

- Right: each amount is beside its item (rule 2), as it is if the name comes first.
- Seen: the rows are "12.00", "Mug  3.00" and "Pen". A line that's struck twice with a CR, for bold, is
  printed twice and listed twice.

**16. A count is replaced by an offer's, or lost to a tax flag** (rule 7).

| Item and the lines indented under it | Right | Seen |
|-|-|-|
| `Postcard 8.00`, `6 @ 1.50`, `3 for 4.00` | Qty 6 | Qty 3 |
| `Postcard 4.50`, `3 @ 1.50 T` | Qty 3 | No count |

**17. The start of a wrapped return or discount is listed with the item above.**

    Mug                                  12.00
    RETURN Rosetta Stone bookends,
      resin, pair                       -45.00
    Scarf                                50.00
    TOTAL                                17.00

- Right: the copy lists only the mug and the scarf (rule 7).
- Seen: "RETURN Rosetta Stone bookends," is a note under the mug, on its own copy too. So is "Member
  5512 J SMITH" above an indented `Member discount -1.20`.

### Known gaps, for the owner to decide

- Above the total, with no subtotal, `Master Card 4242 5.00` is listed as an item, with the indented
  "J SMITH" and "Exp 12/29" under it. Spelled "MasterCard", all three are left off.
- "Total before savings", "Sales tax NY" and "Cash given" above the total are listed as items.
- A `gift item` key under goods that are missed prints a copy for the item above them. That happens
  with "Visa poster", and with "Tea service" after a subtotal.
- An indented key under an unindented note, such as "Blue glaze", asks for nothing.
- `Bookmark N/C` becomes the start of the next item's name, so that item's own copy lists both.
- An item loses a note such as "Blue, large", or a plain "Qty 3", that's under its discount.
- A journal is one receipt if it starts with a title, or ends with its only form feed. Only its first
  sale gets a copy.
- A refund with positive amounts gets a gift copy. So does a sale with "TRANSACTION VOID" after its
  total.
