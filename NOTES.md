# Notes

## Open questions
- **What does the register send?** SPEC.md doesn't say. We take it to be ESC/POS, which most
  receipt printers speak, or plain text, and we send the same to the new printer.
- **How wide is the new paper?** We assume 32 columns, the usual for 58 mm paper. `--width` sets it.
- **Which language are the receipts in?** Totals, discounts and payments are known by English words.

## Rules that must always hold
1. No line is wider than the paper.
2. Every amount keeps its exact digits, beside the item that it belongs to.
3. A discount stays under the item that it follows.
4. Wrapping loses no text, and what was bold is still bold.
5. A gift copy shows no price, total or payment detail.
