# Notes

## Open questions about the spec
- **Does the binder's maximum include the cover?** Taken as yes, the safer reading. A bindery that
  limits only the paper can give its covers a thickness of 0.
- **What if one chapter alone is too thick?** The spec only divides a book between chapters, so the
  quote is refused, and names that chapter's pages.
- **Is a rush fee a percentage or a flat amount?** A rush service may have either, or both.
- **Can the copies in an order differ?** Taken as no. Hard and soft copies are two quotes, and don't
  count toward each other's discount.
- **Is the end of the front matter a break "between chapters"?** Taken as yes, so the pages before the
  first chapter may be a volume of their own, even where a later break would also fit. On the example's
  bond and cloth, `1-20`, `21-490 chapter` and `491-506 chapter` are bound as 1-20 and 21-506, which is
  a little thinner than 1-490 and 491-506. The alternative is to break there last, or never.
- **Does a spine have a limit on its lettering?** Taken as no, since the price list gives none, so even
  500 characters are quoted. The alternative is a maximum in the price list.
- **Should a quote say when more copies would cost less in total?** It doesn't. If 3 copies earn 5% off
  and 6 earn 25%, then 6 cost less than 5, and a student who orders 5 isn't told.

## Rules that must always hold
1. Every page of my thesis is in each copy exactly once, in order.
2. Each chapter opens on the right, a foldout has a sheet to itself, and I pay for no other blanks.
3. I pay the color rate only for a sheet that has color on one of its sides.
4. No volume that I'm quoted is thicker than the binder can bind.
5. My thesis is divided only between chapters, and into no more volumes than it needs.
6. The quote adds up to the cent, and ordering more copies never makes a copy dearer.

## Other rules that a user would notice
- A line of the page list, and so a comment, ends at any of Unicode's line breaks: LF, CR LF, a bare CR,
  a vertical tab, a form feed, U+0085, U+2028 or U+2029.
- Printing is always on both sides, and a sheet with a blank back costs the same as a full one.
- A foldout is printed on the front of its sheet, so the page before it may get a blank back.
- Pages before the first chapter stay together.
- A later volume gets no extra title page.
- A spine is left bare if no wording is given. Otherwise each of several volumes gets "Vol. N" after
  the wording, and that's charged for too.
- Each run of spaces or line breaks in the wording is lettered as one space, and none at either end.
  The report shows a control character or a direction mark in it as U+FFFD, though it's free.
- A character is what a person sees as one, so an accent isn't extra. Spaces, the braille blank,
  control characters and those that Unicode marks as invisible are free. Any other is charged for,
  even one that's for private use or that Unicode hasn't assigned yet.
- The discount covers a copy's whole price, and the rush percentage is taken after it. Each is rounded
  to the cent on one copy, with half a cent rounded up. A flat rush fee isn't discounted.
- A rush service with neither a percentage nor a fee is free.
- Prices and percentages have at most two decimal places, and thicknesses three. More are refused and
  not rounded. There's no currency sign or tax.
- The pages that a caller builds are bound in the order given, and their numbers aren't checked.
- Both files and the spine's wording have to be UTF-8, and are refused if they aren't.
- An unknown field in the price list is refused.
- A page list has at most 1,000,000 pages, so that a mistyped range can't use up the memory. A
  thickness is at most 10,000 mm, so that sums can't overflow, and paper's is more than 0.
