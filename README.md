# Thesis printing and binding

A library that turns a thesis's page list into sheets and bound volumes, and quotes each copy, with
a small command that drives it. It inserts blanks so that chapters open on the right, gives each
foldout its own sheet, and divides a book that's too thick into as few volumes as it can.

## The command
Build it with `stet build`, and then run:

```console
$ tmp/main example/thesis.txt example/bindery.json --paper cotton --cover cloth \
    --copies 4 --spine Roy --rush next-day
Volume 1: pages 1-140, 72 sheets, 4 blank sides, 16.81 mm thick
  Spine: Roy Vol. 1
Volume 2: pages 141-371, 117 sheets, 3 blank sides, 24.3 mm thick
  Spine: Roy Vol. 2

Black-and-white sheets    178 x 0.30   53.40
Color sheets                8 x 1.10    8.80
Black-and-white foldouts    2 x 2.50    5.00
Color foldouts              1 x 4.00    4.00
Covers                     2 x 38.00   76.00
Spine characters           16 x 0.35    5.60
Subtotal                              152.80
Quantity discount                 5%   -7.64
Rush fee                         50%   72.58
Each copy                             217.74
Rush fee for the order                 15.00
Total for 4 copies                    885.96
```

Add `--sheets` to see what's on each sheet. The exit code is 1 if the order can't be quoted, 2 for a
mistake in a file or an option, and 3 if output was lost.

**The page list** ([example](example/thesis.txt)) has a page or a range on each line, followed by any
of `chapter`, `color` and `foldout`. It lists every page from 1 on, by its position in the PDF. On a
range, `chapter` marks just the first page. `#` starts a comment.

**The price list** ([example](example/bindery.json)) is JSON, with thicknesses in millimeters.

| Field | What it holds |
|-|-|
| `max_thickness_mm` | The thickest volume that the binder takes, with its cover |
| `papers` | By name, one sheet's `thickness_mm` and its `black` and `color` prices |
| `foldout` | The same for a foldout, measured folded. Its price replaces the paper's |
| `covers` | By name, the `thickness_mm` of both boards, and the `price` for each volume |
| `lettering_per_character` | The price of each character on a spine, apart from spaces |
| `discounts` (optional) | Tiers, each with `min_copies` and `percent`. The best one reached applies |
| `rush` (optional) | By name, a `percent` added to each copy, a flat `per_order` fee, or both |

## The library
`quotes.quote` does the whole job, and reads and writes nothing. You can also build its `Page`s and
`Bindery` yourself. From a file beside src/:

```stet
import ./src/bindery
import ./src/pages
import ./src/quotes { Order }

const price_list: [u8] = embed "example/bindery.json"

fn main() {
  thesis = pages.parse("1-9\n10-80 chapter\n81 foldout color\n82-120 chapter")
  prices = bindery.parse(price_list.utf8_lossy())
  quoted = quotes.quote(thesis, prices, Order { paper: "bond", cover: "cloth", copies: 2 })
  Console.print("{quoted.totals.per_copy} each")  // 49.32 each
}
```

It fails with `NoPages`, `NotOffered` for a name that the bindery doesn't list, `ChapterTooThick`,
or `TooLarge` for a price that overflows. For a layout with no prices, call `sheets.impose` and
`volumes.divide`.

## What's proved, and what's tested
These are proved of every quote that the library returns:
- Every page that it was given appears once, in order.
- Chapters open on the right, and a foldout is alone on its sheet. A side is blank only for one of
  those reasons, or because it ends the book.
- Volumes break only where a chapter starts, and none is thicker, with its cover, than the maximum.
- A copy's charges add up to each sheet at its own rate, a cover for each volume, and the characters
  counted on the spines. A sheet's rate is the color one just when one of its sides has color, and a
  thesis with no color has no color charge.
- The total follows from those charges, the best discount reached and the rush that was ordered.
  The discount is never more than the price, and ordering more copies never makes a copy dearer.

It's also proved that `volumes.divide` refuses a book just when one chapter, or the front matter,
is too thick by itself.

These are only tested: that the volumes are the fewest possible and the thickest is as thin as it can
be (against a search of every division), the quantity and unit price on each line of the bill, the
spine's wording and the count of its characters, the other refusals, reading the two files, and the
printed report. The ranges of prices and thicknesses, and overflow, are checked at run time.
