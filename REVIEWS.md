# Reviews

## 2027-01-08, of 06a2ea8

Tried on the built program: about 90 footers, 14 ways of paying against 9 layouts of the policy,
voids, goods with misleading names, lines with two amounts, and journals with no cuts. No panic and
no overwide row came of 144,000 random receipts at widths of 8 to 100, with and without a shop file,
and random bytes caused no panic. A journal of 30,000 receipts takes about 3 s.

Unless it says otherwise, each input is 42 columns wide with its amounts at the right margin, and is
run with `--gift` at the default width. "The sale" is a header, `Mug 12.00` and `TOTAL 12.00`. Every
case exits with 0 and gives no warning.

### Bugs, worst first

**1. A card's last four digits reach the gift copy.** The sale, and then:

    VISA ****4242                        12.00

    Refunds go to the card ending with 4242

- Right: the passage is left off, as it is with "ending in 4242". SPEC.md and rule 5 allow no payment
  detail, and README.md says that a passage with a card's number or brand is left off.
- Seen: the copy ends with "Refunds go to the card ending with 4242". These are printed too: "Refunds
  go to your card, last 4 digits 4242", "Refunds go to American Express 1005", "Refund to Discover
  4242" and "Refunds go to acct 4242".

**2. On the buyer's receipt, an amount lands beside the wrong label** if its line has two, and wraps.
After `Mug 94.00` and `TOTAL 94.00`, with no options:

    Amount tendered 100.00    Change due  6.00

- Right: 6.00 is beside or after "Change due". SPEC.md and rule 2 keep each amount beside its item.
- Seen:

      Amount tendered 100.00      6.00
        Change due

  With `-w 24`, `Cash tendered  100.00     Change      6.00` gives "Cash tendered 6.00" above "100.00
  Change". A tax table's columns change places in the same way. Under "Rate Net VAT Gross", the row
  `Standard rate 20%   120.00   24.00  144.00` reads 120.00, 144.00 and then 24.00 at 32 columns.

**3. A gift copy gets another customer's lines as its policy,** in a journal with no cuts. The sale,
its payment and "Exchanges within 30 days." are followed by this, and then by another sale:

                 CITY MUSEUM SHOP
    07/01/2027 14:32                 Receipt 2
    ------------------------------------------
    Earrings                             30.00
      Final sale - no returns
    SALE CANCELLED

- Right: the mug's copy has only "Exchanges within 30 days." The ticket and rule 10 give a copy the
  policy of its own receipt, and the opening lines do come again here between two totals.
- Seen: the mug's copy also says "Final sale - no returns". A refund slip with no TOTAL in that place
  adds "*** REFUND ***", "Refund authorised by A. Jones" and "Reason for return: faulty". A NO SALE
  slip with the usual footer makes the policy appear twice.

**4. A policy with no price or payment detail is lost, or loses its first line.** The sale,
`CASH 12.00`, a blank line, and then one of the following. By the ticket, a passage with a policy word
is printed word for word. By NOTES.md, one with a price is left off whole.

| Footer | Right | Seen |
|-|-|-|
| "GIFT CARD TERMS" above an indented "No refunds or exchanges" | The second line, as under "MEMBER TERMS". README.md says that a blank line above the policy is enough. | No policy |
| "Gift card purchases are final." above an indented "Returns within 30 days." | The second line, since the first is no payment | No policy |
| "Returns now 30 calendar days", or "now 28 working days" | Printed, as "Returns now 30 days" is | No policy |
| "Orders that total $50.00" above "or more have no right of return." | Left off whole | "or more have no right of return." |

**5. A void that repeats its item's note takes off the other item.**

    Mug                                  12.00
      Blue
    Mug                                  12.00
      Red
    VOID Mug                            -12.00
      Blue
    TOTAL                                12.00

- Right: the copy lists the red mug, which the buyer took home (rule 7). NOTES.md lets a void name an
  item together with a note such as a color.
- Seen: it lists "Mug" and "Blue".

**6. A payment's name is printed as policy** if it wraps. The sale, and then:

    Exchange credit note
      No. 5512                           12.00

- Right: no policy, by rules 5 and 6. NOTES.md asks for a shop file only if the payment has no amount
  and no number, and this has both.
- Seen: the copy ends with "Exchange credit note". So it does with "Exchange credit" above an indented
  "Redeemed 12.00". A `payment` name in the shop file avoids the first.

### Known gaps, for the owner to decide

Each follows from a limit that README.md or NOTES.md gives, but could hurt a user.

- A foreign card's "Exchange rate 1.1734" and "Exchange rate mark-up 3.5%", unindented under the
  payment, are printed as policy. So is "Refunds go to J SMITH".
- A policy that's left off gets no warning, so the cashier doesn't know to write it on. That happens
  to "Keep this card with your gift for returns" and "Returns: see terms, section 4.12". An indented
  policy directly under the payment is lost after `CASH`, but kept after `Loyalty points`.
- With `--single-byte`, a UTF-8 "Returns over €50 need ID" is printed on the gift copy.
- If each receipt of a journal with no cuts starts with its own number, they're all one receipt. Of
  three sales, only the first gets a copy, and that has the policy three times.
- `VOID Scarf -12.00`, where no scarf was rung up, silently takes off a pen of that price.
- "Euro 2024 scarf" is listed as "scarf", and "Now 100 CD" as "CD".
- `American Express 12.00` or `Discover 12.00` above the total is listed as an item.
- A price that isn't read as an amount is mishandled: `Pen 50p` is missing from the copy, and
  `Pen 3.-` is listed with its price.
