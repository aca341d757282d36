# Notes

## Open questions about the spec
None.

## Rules that must always hold
1. Every page of my thesis is in each copy exactly once, in order.
2. Each chapter opens on the right, a foldout has a sheet to itself, and I pay for no other blanks,
   except that a one-sided copy has every back blank, and a title sheet's back is blank.
3. I pay a color rate only for a sheet that has color on one of its sides, and so never for a title
   sheet, or in a copy without color.
4. When I order title sheets, each volume after the first has exactly one, at its front, and I pay for
   it once per copy. No other volume ever has one.
5. No volume that I'm quoted is thicker than the binder can bind.
6. My thesis is divided only between chapters, and into no more volumes than it needs. No division
   with as few volumes, and as thin a thickest volume, has a thicker thinnest volume than mine.
7. The quote adds up to the cent, and ordering more copies never makes a copy dearer.
8. A set has the same sheets, volumes and subtotal as it would alone, and every rule for a copy holds
   for it. An order's total is its sets' lines plus one flat fee, and is never more than the sets would
   cost apart, with the same rush.
9. How I type an accent, or whether I paste a direction mark into a spine, never changes my price or
   whether I'm quoted.
10. A refusal never blames my chapters when the cover alone leaves no room.

## Other rules that a user would notice
### Input
- All the files and the spine's wording have to be UTF-8, and are refused if they aren't.
- If several files have mistakes, only the first is reported: the page list, then the price list, and
  then the order.
- A line of the page list ends at LF, CR LF, a bare CR, a vertical tab, a form feed, U+0085, U+2028 or
  U+2029.
- An unknown field in the price list or the order is refused.
- Prices and percentages have at most two decimal places, and thicknesses three. More are refused and
  not rounded. There's no currency sign or tax.
- A thickness is at most 10,000 mm, so that sums can't overflow. Paper's is more than 0, but a cover's
  may be 0, for a bindery that limits only the paper.
- `--help` prints the help even if it, or another option, is given twice.
- The pages that a caller builds are bound in the order given, and their numbers aren't checked.

### Sheets and volumes
- A foldout is printed on the front of its sheet, so the page before it may get a blank back.
- A one-sided copy's backs count as blank sides. A copy without color has no color in its sheet plan.
- A title sheet counts in its volume's sheets and blank sides, but not in its range of pages.
- Pages before the first chapter stay together. They may be a volume of their own, even where a later
  break would also fit.
- A chapter that's too thick is measured with any title sheet, and the message says so, unless its
  pages open the thesis.
- A cover that's thinner than the maximum isn't blamed, even if it leaves less room than one sheet needs.

### Spines and names
- Each run of spaces or line breaks in a spine's wording is lettered as one space, and none at either
  end. The report shows a control character in it as U+FFFD.
- The direction marks are U+061C, U+200E, U+200F, U+202A to U+202E, and U+2066 to U+2069. They're left
  out before anything else is done with a wording.
- A character is what a person sees as one, so an accent isn't extra. Spaces, the braille blank,
  control characters and those that Unicode marks as invisible are free. Any other is charged for,
  even one that's for private use or that Unicode hasn't assigned yet.
- A set's name is shown as a spine's wording is. It's blank if a spine would be left bare for it.
- A set's heading, and a refusal, show the name of a paper or a cover as it was typed in the order.

### Prices
- In a two-sided copy, a sheet with a blank back costs the same as a full one.
- The discount covers a copy's whole price, and the rush percentage is taken after it. Each is rounded
  to the cent on one copy, with half a cent rounded up. A flat rush fee isn't discounted.
- A rush service with neither a percentage nor a fee is free.
- A price that's too large blames no set, even if one copy's alone is too large.
