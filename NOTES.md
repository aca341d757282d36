# Notes

## Open questions about the spec
- **Does the binder's maximum include the cover?** Taken as yes, the safer reading. A bindery that
  limits only the paper can give its covers a thickness of 0.
- **What if one chapter alone is too thick?** The spec only divides a book between chapters, so the
  quote is refused, and names that chapter's pages.
- **Is a rush fee a percentage or a flat amount?** A rush service may have either, or both.
- **Can the copies in an order differ?** Taken as no. Hard and soft copies are two quotes, and don't
  count toward each other's discount.

## Rules that must always hold
1. Every page of my thesis is in each copy exactly once, in order.
2. Each chapter opens on the right, a foldout has a sheet to itself, and I pay for no other blanks.
3. I pay the color rate only for a sheet that has color on one of its sides.
4. No volume that I'm quoted is thicker than the binder can bind.
5. My thesis is divided only between chapters, and into no more volumes than it needs.
6. The quote adds up to the cent, and ordering more copies never makes a copy dearer.
