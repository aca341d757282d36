# Thesis printing and binding

A library that turns a thesis's page list into sheets and bound volumes, and quotes each copy, with
a small command that drives it. It inserts blanks so that chapters open on the right, gives each
foldout its own sheet, and divides a book that's too thick into as few volumes as it can, as evenly
as its chapters allow.

## The command
Build it with `stet build`, and then run:

```console
$ tmp/main example/thesis.txt example/bindery.json --paper cotton --cover cloth \
    --copies 4 --spine Roy --rush next-day
Volume 1: pages 1-140, 72 sheets, 4 blank sides, 16.81 mm thick
  Spine: Roy Vol. 1
Volume 2: pages 141-371, 117 sheets, 3 blank sides, 24.3 mm thick
  Spine: Roy Vol. 2

Black-and-white sheets    178 x 0.30   53.40
Color sheets                8 x 1.10    8.80
Black-and-white foldouts    2 x 2.50    5.00
Color foldouts              1 x 4.00    4.00
Covers                     2 x 38.00   76.00
Spine characters           16 x 0.35    5.60
Subtotal                              152.80
Quantity discount                 5%   -7.64
Rush fee                         50%   72.58
Each copy                             217.74
Rush fee for the order                 15.00
Total for 4 copies                    885.96
```

Add `--one-sided` to print each page on the front of its own sheet, and `--no-color` to print color
pages in black and white.

Direction marks, which often come with pasted Hebrew or Arabic, are left out of a spine and of a set's
name as it's shown. They cost nothing.

Add `--title-sheets` to open each volume after the first with a title sheet. That's one sheet of the
copy's paper with a blank back, and is billed with the black-and-white sheets.

Add `--sheets` to see what's on each sheet. The exit code is 1 if the order can't be quoted, 2 for a
mistake in a file or an option, and 3 if the quote couldn't be written. If it's piped to a program
that stops reading, such as `head`, it ends quietly with 141. Giving an option twice is a mistake,
even with the same value.

**The page list** ([example](example/thesis.txt)) has a page or a range on each line, followed by any
of `chapter`, `color` and `foldout`. It lists every page from 1 on, by its position in the PDF. On a
range, `chapter` marks just the first page. `#` starts a comment, which ends with its line.

**The price list** ([example](example/bindery.json)) is JSON, with thicknesses in millimeters.

| Field | What it holds |
|-|-|
| `max_thickness_mm` | The thickest volume that the binder takes, with its cover |
| `papers` | By name, one sheet's `thickness_mm` and its `black` and `color` prices. An optional `one_sided`, such as `{"black": 0.08, "color": 0.5}`, replaces both prices in a one-sided copy |
| `foldout` | The same for a foldout, measured folded, but with no `one_sided`. Its price replaces the paper's |
| `covers` | By name, the `thickness_mm` of both boards, and the `price` for each volume |
| `lettering_per_character` | The price of each character on a spine, apart from spaces |
| `discounts` (optional) | Tiers, each with `min_copies` and `percent`. The best one reached applies |
| `rush` (optional) | By name, a `percent` added to each copy, a flat `per_order` fee, or both |

The name of a paper, a cover or a rush service matches however its accents were typed, but capitals
count. Two names of one kind that differ only in how an accent was typed are a mistake.

**An order of unlike copies** ([example](example/order.json)) is a JSON list of 1 to 20 sets of like
copies. Give it with `--order FILE`, in place of `--paper`, `--cover`, `--copies`, `--spine`,
`--one-sided`, `--no-color` and `--title-sheets`.

| Field | What it holds |
|-|-|
| `name` | The set's heading. It can't be blank, or look the same as another set's |
| `paper`, `cover` | Names in the price list |
| `copies` (optional) | How many, 1 by default |
| `spine` (optional) | The wording to letter |
| `one_sided`, `no_color`, `title_sheets` (optional) | `true` or `false`, and false by default |

Each set is laid out and divided on its own, and printed with its bill for one copy. A closing table
adds them up. All the copies count toward one discount, and `--rush` charges its flat fee once. If a
set can't be quoted, nothing is, and the message names the first such set.

## The library
`quotes.quote` does the whole job, and reads and writes nothing. You can also build its `Page`s and
`Bindery` yourself. Add it to your project with `stet add THIS_FOLDER/src thesis/quotes`, and then:

```stet
import thesis/quotes { Order }
import thesis/quotes/bindery
import thesis/quotes/pages

const price_list: [u8] = embed "bindery.json"

fn main() {
  thesis = pages.parse("1-9\n10-80 chapter\n81 foldout color\n82-120 chapter")
  prices = bindery.parse(price_list.utf8_lossy())
  quoted = quotes.quote(thesis, prices, Order { paper: "bond", cover: "cloth", copies: 2 })
  Console.print("{quoted.totals.per_copy} each")  // 49.32 each
}
```

It fails with `NoPages`, `NotOffered` for a name that the bindery doesn't list, `ChapterTooThick`,
`CoverTooThick` if the cover alone leaves no room, or `TooLarge` for a price that overflows. For a
layout with no prices, call `sheets.impose` and `volumes.divide`. To print a quote, pass it to
`report.summary` with the order that it was made for.

An `Order` may also say `one_sided`, `no_color` or `title_sheets`. A `Volume`'s `has_title_sheet` says
whether it opens with one. Its `thickness` includes that sheet, but its `contents` has only the
thesis's own. To leave room for title sheets in `volumes.divide`, set `title` in its `Thicknesses`.

For unlike copies, call `orders.quote(thesis, prices, copy_sets, rush)`, and print its answer with
`report.order_summary`. Read the sets with `sets.parse`, or build each `CopySet` yourself. Built sets
have the file's rules, and breaking one is a panic, so test a user's with `Name.of` and `CopySets.of`.
The call fails with `SetRefused`, which has the set's name and the reason, or else with `NoPages`,
`NotOffered` for the rush, or `TooLarge`.

## What's proved, and what's tested
The proofs cover `pages.parse`, `quotes.quote` and `orders.quote`. They take the price list and the
order as they're given, and don't cover running out of memory.

**Proved of reading a page list:**
- Every page that a line lists is returned, with that line's marks, and no other page is. They're
  numbered from 1, in order. A comment ends at the next line break, of whatever kind.
- A list is read if every line is well formed and starts at the next page, up to page 1,000,000. Any
  other list is refused. Reading always ends, and never panics.

**Proved of every quote that the library returns:**
- Every page that it was given appears once, in order, and without its color if none was ordered.
- Chapters open on the right, and a foldout is alone on its sheet.
- A two-sided copy has a blank side only for a chapter, a foldout, a title sheet or the end of the
  book. A one-sided copy has every back blank.
- If title sheets are ordered, each volume after the first has one, and no other volume ever does.
  That the report puts it at the front, with a blank back, is only tested.
- Volumes break only where a chapter starts, and none is thicker, with its cover and any title sheet,
  than the maximum.
- No other division between chapters fits in fewer volumes. None with as many volumes makes the
  thickest one thinner. Of those that tie with it, none makes the thinnest one thicker, counting any
  title sheet. And of those that tie in that too, none has any of its breaks later.
- The bill has lines for black and color sheets, black and color foldouts, covers and lettering. Each
  has the number in one copy, the price list's price for one, and their product.
- A sheet takes the color rate just when one of its sides has color, so a copy with no color has no
  color charge. A paper's one-sided prices are used in a one-sided copy, and only there.
- Each title sheet is billed once in a copy, as one of its black-and-white sheets. Title sheets never
  change what's paid for color sheets or foldouts. But they take up room, so they can add a volume,
  with its cover and lettering.
- The lettering that's charged for is what's on each volume's own spine. With no wording the spines
  are bare. Otherwise, if there are several volumes, each spine ends in its volume's number. Counting a
  spine's characters is only tested, and so is that it has the wording that was ordered.
- The total follows from those charges, the best discount reached and the rush that was ordered.
  The discount is never more than the price, and ordering more copies never makes a copy dearer.

**Proved of refusing like copies (`quotes.quote`):**
- They're quoted if the thesis has a page, the bindery offers the paper, cover and any rush in some
  spelling of their accents, and some division between chapters is thin enough. Otherwise they're
  refused. The one exception is `TooLarge`, which is possible only if they would cost over 92
  quadrillion with no discount.
- The reason given is true. `NoPages` means that the thesis is empty. `NotOffered` names something that
  was ordered and isn't offered, however its accents are typed, and lists the choices.
- `ChapterTooThick` gives the pages of a chapter, or of the front matter, that no volume has room for.
  It also gives their thickness as a volume, which is over the maximum, and how much of that is a title
  sheet. It's given only if the cover is thinner than the maximum, and `CoverTooThick` only if it isn't.
- A book is too thick just when one such part fits neither in the first volume, after all that comes
  before it, nor in a later volume of its own. That holds for `volumes.divide` too.
- Quoting always ends. It never panics, apart from the code that adds up thicknesses and spine
  characters, which is only tested for that.

**Proved of an order of sets (`orders.quote`):**
- A quote has every set, in order, with the sheets, volumes, charges and subtotal that it would have
  alone.
- Each set gets the best discount that all the copies reach together, and the rush's percentage.
- The total is the sets' lines plus one flat fee. It's never more than the sets would cost apart, with
  the same rush.
- An empty thesis is refused with `NoPages`, and otherwise a rush that isn't offered with `NotOffered`.
  Neither is given for any other reason.
- A set that's blamed is the first that can't be made, and the reason given is true of it.

**Checked at run time:** that prices, percentages, thicknesses and numbers of copies are in range, and
that the price list has no name in two spellings. A file or an option that breaks such a rule is
refused. In a `Bindery` or an `Order` that you build yourself, it's a panic, so test a user's values
first, as with `Copies.of` and `Offers.of`.

**Only tested:**
- That an order of sets gets a quote whenever each set can be made and the price isn't too large.
  Nothing is proved about when `orders.quote` fails with `TooLarge`, or that it ends without a panic.
- That leaving out color moves no page.
- Reading the price list, the order and the command's options. On generated ones, the command has
  to print the library's quote.
- The printed report and the `--sheets` plan. On generated orders, they're read back and compared with
  the quote, and the printed bill has to add up by itself.
- Which characters are charged for, on every one in Unicode, and that a spine has all of its wording,
  on generated text.
- That a spine costs the same however its accents were typed, and that direction marks in a spine or a
  set's name change nothing that's printed or paid, on generated text.
- The line that a page list's mistake is reported at, on generated lists.
- The wording of errors, and the exit codes, on fixed examples. The wording for a book that's too
  thick is also tried on generated orders, and repeating an option on each one in the help.

Generated orders are also priced by a plain model that shares no code with the library or its claims.
