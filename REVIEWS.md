# Reviews
The owner has settled all twelve points below. Points 1, 6 and 8 to 11 have been mended, and the
others are accepted as they are.

## 2027-01-07, at adf7dee (after title sheets)
**No bug found.**

### What was tried
- 20,000 random quotes and orders, against a separate model that tries every division. They had title
  sheets, one-sided copies, foldouts thinner than the paper, ties, and volumes at exactly the maximum.
  The printed volumes, sheet plans and totals all agreed with it, and so did which ones were refused.
- Odd numbers, repeated names, unknown fields and nulls in the JSON, malformed page lists, and mistaken
  options. Files that were doubled, cut short, in UTF-16, or given by a link or a pipe.
- Spines in Persian, Hebrew, Hindi, Thai, Korean and emoji, and set names that resemble the bill's rows.
- The library from another project, with pages, sets and thicknesses built by hand.
- The largest inputs. A million pages with title sheets took 0.6 to 1.5 s, and 20 such sets took 8 s,
  all in under 700 MB. Spines and names of 100,000 characters or more took 0.1 s.

### For the owner to decide
These look deliberate, but could hurt a user. All use the example price list, and 1 and 2 use cotton
and cloth. The questions that the owner has already settled aren't repeated.

1. **A refusal doesn't say that a title sheet caused it.** `1-312`, `313-624 chapter` is quoted at
   169.60. With `--title-sheets` it's refused: "pages 313-624 have no chapter break, and would make a
   volume 30.120 mm thick". The student isn't told that dropping the option would do, and may divide
   the chapter instead. Should the message mention the sheet?
2. **A title sheet can cost a whole volume, and the quote doesn't say why.** `1-310`, `311-620 chapter`,
   `621-622 chapter` is two volumes, for 169.30. With `--title-sheets` it's three, for 207.90, and the
   third has just two pages of the thesis. The binder's maximum requires it. Should the quote warn of it?
3. **A page list that's cut short is quoted as a shorter thesis.** Without its last line, the example
   is 44.18 on bond and card, and not 45.86. The only sign is `pages 1-344` in the volume's line. Should
   a student be able to state the page count?
4. **`report.summary` trusts the order that it's given.** A quote for 4 copies, printed with an order
   for 1, ends with `Each copy 36.67` and `Total for 1 copy 146.68`. README.md says to pass the quote's
   own order. Should a quote carry its number of copies?
5. **A rush service with no prices is free.** With `"3-day": {}`, `--rush 3-day` prints an ordinary
   quote, with no row for the rush. Should such a price list be refused?
6. **A direction mark on a spine is shown as U+FFFD.** Hebrew that's pasted with a U+200F is charged
   rightly, but its `Spine:` line looks garbled. Should the mark be left out of the report?
7. **Set names can look alike.** README.md says that they can't, but `Mine` is accepted beside `Mine`
   followed by a braille blank (U+2800), and beside one that ends in a Cyrillic e (U+0435). Each set is
   billed rightly. Is NOTES.md's narrower rule enough?

## 2027-01-07, at ebdeef8 (where the review above didn't look)
**No bug found.**

### What was tried
- 10,000 prices with exponents, trailing zeros or quotation marks, or near 2^53, 2^63 and 2^64, against
  exact fractions. Each was read exactly or refused, and none was rounded.
- 20,000 orders with random damage to one of the three files. None panicked, printed part of a quote,
  accepted broken JSON or sent a control character to the terminal.
- Every Unicode character that has a composed and a decomposed form. The two cost the same on a spine,
  and count as the same set name. And no character shows differently in a set's heading and its row.
- Options that are repeated, abbreviated, negated or missing their value, and output that's closed,
  read-only or over a limit on its size.
- A price list and sets saved with `json.encode` and read back, and `volumes.divide` with no sheets or
  no thickness, from another project.
- Other kinds of large input. 200,000 papers, 500,000 discount tiers, JSON nested a million deep, a
  line of 3 million marks and a name with 400,000 accents each took at most 0.5 s. A million volumes
  with `--sheets` took 5.5 s. The slowest was 20 one-sided sets of a million pages with `--sheets`,
  which took 27 s and 2 GB, and printed 790 MB.

### For the owner to decide
These break no written rule, but could hurt a user. They use the example files unless they say
otherwise, and are numbered on from the seven above.

8. **A repeated option silently replaces the earlier one.** `--order example/order.json --order mine.json`,
   where the second has one copy on bond and card, is quoted at 45.86, and the first file's six copies
   are left out. `--spine "A. Roy" --spine "PhD 2027"` letters only "PhD 2027". The quote shows what was
   priced, and many commands work this way, but a student may mean both. Should a repeat be a mistake?
9. **The last volume can be a single sheet when it needn't be.** On cotton and cloth, `1-312`,
   `313-468 chapter`, `469-624 chapter`, `625-626 chapter` is bound as 156, 156 and 1 sheets. Breaking at
   page 469 would give 156, 78 and 79, for the same 207.90 and the same thickest volume. README.md
   promises only that the thickest is as thin as it can be. Should the others be evened out too?
10. **A cover that's too thick by itself is blamed on the thesis.** With `max_thickness_mm` at 4, bond
    and the 5 mm cloth are refused with "pages 1-13 have no chapter break, and would make a volume
    5.700 mm thick". That's true, but no chapter break would help. Should the message name the cover?
11. **A paper's name has to be typed with the same kind of accent.** If the price list has `vergé` with
    U+00E9, and the student gives it with U+0301, the refusal reads `the bindery has no paper named
    "vergé" (it offers vergé)`. Set names and spines treat the two alike. Should the price list's names?
12. **Discount tiers that contradict each other are accepted.** If 3 copies earn 50% by a slip for 5%,
    then 6 copies get 50% too, and the 10% tier for 6 never applies. Two tiers for 3 copies, at 5% and
    8%, give 8%. That's "the best one reached", but the bindery isn't warned. Should it be refused?
