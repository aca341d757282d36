# Notes

## Open questions about the spec
None.

## Rules that must always hold
1. Every page of my thesis is in each copy exactly once, in order.
2. Each chapter opens on the right, a foldout has a sheet to itself, and I pay for no other blanks,
   except that a one-sided copy has every back blank, and a title sheet's back is blank.
3. I pay the color rate only for a sheet that has color on one of its sides.
4. No volume that I'm quoted is thicker than the binder can bind.
5. My thesis is divided only between chapters, and into no more volumes than it needs.
6. The quote adds up to the cent, and ordering more copies never makes a copy dearer.
7. Ordering sets together never costs more than ordering each by itself with the same rush, and the
   total is the sets' lines plus one flat fee, to the cent.
8. A set has the same sheets, volumes and subtotal as it would alone, and every rule for a copy holds
   for it.
9. A copy without color never pays a color rate.
10. When I order title sheets, each volume after the first has exactly one, at its front. No other
    volume ever has one.
11. I pay for each title sheet once per copy, and never at a color rate.
12. How I type an accent, or whether I paste a direction mark into a spine, never changes my price or
    whether I'm quoted.
13. A refusal never blames my chapters when the cover alone leaves no room.
14. No division with as few volumes, and as thin a thickest volume, has a thicker thinnest volume than
    mine.

## Other rules that a user would notice
- A line of the page list, and so a comment, ends at any of Unicode's line breaks: LF, CR LF, a bare CR,
  a vertical tab, a form feed, U+0085, U+2028 or U+2029.
- In a two-sided copy, a sheet with a blank back costs the same as a full one.
- A one-sided copy has each page on the front of its own sheet, and its backs count as blank sides.
  It pays the paper's one-sided prices if it has any, and else the usual ones. Foldouts keep theirs.
- A copy without color has the same layout, pays the black rate for every sheet and foldout, and has
  no color in its sheet plan.
- A foldout is printed on the front of its sheet, so the page before it may get a blank back.
- The binder's maximum includes the cover. A bindery that limits only the paper can give its covers a
  thickness of 0.
- If one chapter alone is too thick, the quote is refused, and names that chapter's pages. But if the
  cover is as thick as the maximum, or thicker, it blames the cover and names no pages. A thinner cover
  isn't blamed, even if it leaves less room than one sheet needs.
- A book gets the fewest volumes, then the thinnest thickest volume, and then the thickest thinnest one,
  counting any title sheet. Of such divisions, it gets the one with the latest first break, then the
  latest second, and so on.
- Pages before the first chapter stay together. They may be a volume of their own, even where a later
  break would also fit.
- A title sheet counts in its volume's sheets, blank sides and thickness, but not in its range of pages.
  So ordering title sheets can move a break, or take another volume. A set's heading doesn't mention them.
- A chapter that fits neither in the first volume nor behind a title sheet is refused as too thick. The
  thickness that's reported includes the title sheet, and the message says so, unless those pages open
  the thesis.
- A spine is left bare if no wording is given. Otherwise each of several volumes gets "Vol. N" after
  the wording, and that's charged for too.
- A spine has no limit on its lettering.
- Each run of spaces or line breaks in the wording is lettered as one space, and none at either end.
  The report shows a control character in it as U+FFFD, though it's free.
- Direction marks (U+061C, U+200E, U+200F, U+202A to U+202E, and U+2066 to U+2069) are left out of the
  wording before anything else is done with it, so a volume's spine never has one.
- A character is what a person sees as one, so an accent isn't extra. Spaces, the braille blank,
  control characters and those that Unicode marks as invisible are free. Any other is charged for,
  even one that's for private use or that Unicode hasn't assigned yet.
- The discount covers a copy's whole price, and the rush percentage is taken after it. Each is rounded
  to the cent on one copy, with half a cent rounded up. A flat rush fee isn't discounted.
- A quote doesn't say when more copies would cost less in total.
- A set's heading, and a refusal, show the name of a paper or a cover as it was typed in the order.
- A rush service with neither a percentage nor a fee is free.
- An order has 1 to 20 sets of like copies. The discount tier goes by all their copies together, and
  applies to every set. A rush adds its percentage to every copy, and its flat fee once.
- A set's name is shown as a spine's wording is. It's blank if a spine would be left bare for it. Two
  names are the same if they're shown alike, leaving aside invisible characters and how an accent was
  typed. Capitals count, so "Mine" and "mine" differ.
- If a set can't be quoted, nothing is, and the first such set is named. An empty page list, and then
  a rush that isn't offered, are refused before any set is looked at. A price that's too large blames
  no set, even if one copy's alone is too large.
- Prices and percentages have at most two decimal places, and thicknesses three. More are refused and
  not rounded. There's no currency sign or tax.
- The pages that a caller builds are bound in the order given, and their numbers aren't checked.
- `--help` prints the help even if it, or another option, is given twice.
- All the files and the spine's wording have to be UTF-8, and are refused if they aren't.
- An unknown field in the price list or the order is refused, and so is `one_sided` on the foldout.
- A page list has at most 1,000,000 pages, so that a mistyped range can't use up the memory. A
  thickness is at most 10,000 mm, so that sums can't overflow, and paper's is more than 0.
