# Notes

## Open questions
- SPEC.md gives no format for the listing. This program reads one cell on each line.
- SPEC.md merges cells "only when their formulas match", but a column of typed inputs has no
  formulas. It's shown as one input block, and never as a copied one.

## Rules that must always hold
1. Two cells are shown as copies only if copying one's formula onto the other gives the other's
   formula, allowing for relative and fixed references.
2. Every formula is in exactly one block.
3. Every reference is an arrow or a loop on its block, and no arrow is made up.
4. My running balance is never called circular unless actual cells depend on themselves, and cells
   that do are always called circular.
5. A number typed over one of a block's copies is called out, and never counted as a copy.
6. The picture can be read: no card hides another, no arrow runs through a card, and nothing in my
   workbook's text can break it.
7. My listing is never overwritten.
