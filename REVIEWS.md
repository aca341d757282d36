# Reviews

## 2027-01-07, at adf7dee (after title sheets)
**No bug found.**

### What was tried
- 20,000 random quotes and orders, against a separate model that tries every division. They had title
  sheets, one-sided copies, foldouts thinner than the paper, ties, and volumes at exactly the maximum.
  The printed volumes, sheet plans and totals all agreed with it, and so did which ones were refused.
- Odd numbers, repeated names, unknown fields and nulls in the JSON, malformed page lists, and mistaken
  options. Files that were doubled, cut short, in UTF-16, or given by a link or a pipe.
- Spines in Persian, Hebrew, Hindi, Thai, Korean and emoji, and set names that resemble the bill's rows.
- The library from another project, with pages, sets and thicknesses built by hand.
- The largest inputs. A million pages with title sheets took 0.6 to 1.5 s, and 20 such sets took 8 s,
  all in under 700 MB. Spines and names of 100,000 characters or more took 0.1 s.

### For the owner to decide
These look deliberate, but could hurt a user. All use the example price list, and 1 and 2 use cotton
and cloth. The questions that the owner has already settled aren't repeated.

1. **A refusal doesn't say that a title sheet caused it.** `1-312`, `313-624 chapter` is quoted at
   169.60. With `--title-sheets` it's refused: "pages 313-624 have no chapter break, and would make a
   volume 30.120 mm thick". The student isn't told that dropping the option would do, and may divide
   the chapter instead. Should the message mention the sheet?
2. **A title sheet can cost a whole volume, and the quote doesn't say why.** `1-310`, `311-620 chapter`,
   `621-622 chapter` is two volumes, for 169.30. With `--title-sheets` it's three, for 207.90, and the
   third has just two pages of the thesis. The binder's maximum requires it. Should the quote warn of it?
3. **A page list that's cut short is quoted as a shorter thesis.** Without its last line, the example
   is 44.18 on bond and card, and not 45.86. The only sign is `pages 1-344` in the volume's line. Should
   a student be able to state the page count?
4. **`report.summary` trusts the order that it's given.** A quote for 4 copies, printed with an order
   for 1, ends with `Each copy 36.67` and `Total for 1 copy 146.68`. README.md says to pass the quote's
   own order. Should a quote carry its number of copies?
5. **A rush service with no prices is free.** With `"3-day": {}`, `--rush 3-day` prints an ordinary
   quote, with no row for the rush. Should such a price list be refused?
6. **A direction mark on a spine is shown as U+FFFD.** Hebrew that's pasted with a U+200F is charged
   rightly, but its `Spine:` line looks garbled. Should the mark be left out of the report?
7. **Set names can look alike.** README.md says that they can't, but `Mine` is accepted beside `Mine`
   followed by a braille blank (U+2800), and beside one that ends in a Cyrillic e (U+0435). Each set is
   billed rightly. Is NOTES.md's narrower rule enough?
