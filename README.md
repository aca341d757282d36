# Thesis printing and binding

This tells a graduate student what bound copies of a thesis will cost, before they're ordered. You give
it a list of the thesis's pages and the bindery's prices. It lays the pages out on sheets, divides a
book that's too thick into volumes, and prices the color, the foldouts, the covers and the lettering on
the spines. It's a library, with a small command that drives it.

## Getting a quote
First list the thesis's pages, and mark the chapters, the color and the foldouts:

```console
$ cat example/thesis.txt
# Pages are numbered by their position in the PDF.
1-13                     # Title, abstract and contents
14-58    chapter         # 1. Introduction
59-101   chapter         # 2. Field sites
102      foldout color   # Map of the estuary
103-140
141-188  chapter         # 3. Results
189-204  color
205-262
263-310  chapter         # 4. Discussion
311-342  chapter         # Appendix
343-344  foldout
345-371  chapter         # Bibliography
```

Build the command with `stet build`. Then give it the page list and the bindery's
[price list](example/bindery.json), and choose a paper and a cover:

```console
$ tmp/main example/thesis.txt example/bindery.json --paper cotton --cover cloth \
    --copies 4 --spine Roy --rush next-day
Volume 1: pages 1-140, 72 sheets, 4 blank sides, 16.81 mm thick
  Spine: Roy Vol. 1
Volume 2: pages 141-371, 117 sheets, 3 blank sides, 24.3 mm thick
  Spine: Roy Vol. 2

Black-and-white sheets    178 x 0.30   53.40
Color sheets                8 x 1.10    8.80
Black-and-white foldouts    2 x 2.50    5.00
Color foldouts              1 x 4.00    4.00
Covers                     2 x 38.00   76.00
Spine characters           16 x 0.35    5.60
Subtotal                              152.80
Quantity discount                 5%   -7.64
Rush fee                         50%   72.58
Each copy                             217.74
Rush fee for the order                 15.00
Total for 4 copies                    885.96
```

Blanks are inserted so that chapters open on the right, and each foldout has a sheet of its own. On
cotton paper this thesis is too thick for one volume, so it's divided between chapters, into as few
volumes as it can be, and as evenly as its chapters allow.

| Option | What it does |
|-|-|
| `--paper NAME`, `--cover NAME` | Choose from the price list. Both are required, unless you give `--order` |
| `--copies N` | Orders that many copies, and not just one |
| `--spine TEXT` | Letters each spine with this wording, and then "Vol. N" if there are several. Without it, the spines are bare |
| `--one-sided` | Prints each page on the front of its own sheet |
| `--no-color` | Prints color pages in black and white |
| `--title-sheets` | Opens each volume after the first with a title sheet, which is a sheet of the copy's paper with a blank back. It takes up room, so it can move a break or add a volume |
| `--rush NAME` | Orders one of the bindery's rush services |
| `--sheets` | Shows what's on each sheet, before the quote |
| `--order FILE` | Quotes copies that aren't all alike, as the next section shows |

The exit code is 1 if the order can't be quoted, 2 for a mistake in a file or an option, and 3 if the
quote couldn't be written. Giving an option twice is a mistake, even with the same value. If the command
is piped to a program that stops reading, such as `head`, it ends quietly with 141.

## Ordering unlike copies
To order copies that differ, list them as sets of like copies. Give that file with `--order`, in place of
`--paper`, `--cover`, `--copies`, `--spine`, `--one-sided`, `--no-color` and `--title-sheets`:

```console
$ cat example/order.json
[
  { "name": "Archive", "paper": "cotton", "cover": "cloth", "copies": 2, "spine": "Roy", "one_sided": true },
  { "name": "Committee", "paper": "bond", "cover": "card", "copies": 4, "no_color": true }
]
$ tmp/main example/thesis.txt example/bindery.json --order example/order.json
Archive: 2 copies, cotton, cloth, one-sided
Volume 1: pages 1-140, 140 sheets, 140 blank sides, 27.69 mm thick
  Spine: Roy Vol. 1
Volume 2: pages 141-262, 122 sheets, 122 blank sides, 24.52 mm thick
  Spine: Roy Vol. 2
Volume 3: pages 263-371, 109 sheets, 109 blank sides, 23.02 mm thick
  Spine: Roy Vol. 3

Black-and-white sheets    352 x 0.30  105.60
Color sheets               16 x 1.10   17.60
Black-and-white foldouts    2 x 2.50    5.00
Color foldouts              1 x 4.00    4.00
Covers                     3 x 38.00  114.00
Spine characters           24 x 0.35    8.40
Subtotal                              254.60
Quantity discount                10%  -25.46
Each copy                             229.14

Committee: 4 copies, bond, card, two-sided, no color
Volume 1: pages 1-371, 189 sheets, 7 blank sides, 20.75 mm thick

Black-and-white sheets    186 x 0.12  22.32
Black-and-white foldouts    3 x 2.50   7.50
Covers                      1 x 9.50   9.50
Subtotal                              39.32
Quantity discount                10%  -3.93
Each copy                             35.39

Archive             2 x 229.14  458.28
Committee            4 x 35.39  141.56
Total for 6 copies              599.84
```

Each set is laid out and divided on its own. All the copies count toward one discount, and `--rush`
charges its flat fee once. If a set can't be quoted, nothing is, and the message names the first such set.

## The files
**The page list** has a page or a range on each line, followed by any of `chapter`, `color` and
`foldout`. It lists every page from 1 on, by its position in the PDF, and may have up to 1,000,000. On a
range, `chapter` marks just the first page. `#` starts a comment, which ends with its line.

**The price list** is JSON, with thicknesses in millimeters.

| Field | What it holds |
|-|-|
| `max_thickness_mm` | The thickest volume that the binder takes, with its cover |
| `papers` | By name, one sheet's `thickness_mm` and its `black` and `color` prices. An optional `one_sided`, such as `{"black": 0.08, "color": 0.5}`, replaces both prices in a one-sided copy |
| `foldout` | The same for a foldout, measured folded, but with no `one_sided`. Its price replaces the paper's |
| `covers` | By name, the `thickness_mm` of both boards, and the `price` for each volume |
| `lettering_per_character` | The price of each character on a spine, apart from spaces |
| `discounts` (optional) | Tiers, each with `min_copies` and `percent`. The best one reached applies |
| `rush` (optional) | By name, a `percent` added to each copy, a flat `per_order` fee, or both |

**An order** is a JSON list of 1 to 20 sets.

| Field | What it holds |
|-|-|
| `name` | The set's heading. It can't be blank, or the same as another set's |
| `paper`, `cover` | Names in the price list |
| `copies` (optional) | How many, 1 by default |
| `spine` (optional) | The wording to letter |
| `one_sided`, `no_color`, `title_sheets` (optional) | `true` or `false`, and false by default |

### Accents and invisible characters
The name of a paper, a cover or a rush service matches however its accents were typed, but capitals
count. Two names of one kind that differ only in how an accent was typed are a mistake.

Two sets' names are the same if they're shown alike, leaving aside invisible characters and how an accent
was typed. Capitals count, so "Mine" and "mine" differ. So do names whose characters only look alike,
such as a Latin and a Cyrillic e, and a braille blank counts as a character of the name.

Direction marks, which often come with pasted Hebrew or Arabic, are left out of a spine and of a set's
name as it's shown. They cost nothing.

## The library
`quotes.quote` does the whole job, and reads and writes nothing. You can also build its `Page`s and
`Bindery` yourself. Add it to your project with `stet add THIS_FOLDER/src thesis/quotes`, and then:

```stet
import thesis/quotes { Order }
import thesis/quotes/bindery
import thesis/quotes/pages

const price_list: [u8] = embed "bindery.json"

fn main() {
  thesis = pages.parse("1-9\n10-80 chapter\n81 foldout color\n82-120 chapter")
  prices = bindery.parse(price_list.utf8_lossy())
  quoted = quotes.quote(thesis, prices, Order { paper: "bond", cover: "cloth", copies: 2 })
  Console.print("{quoted.totals.per_copy} each")  // 49.32 each
}
```

It fails with `NoPages`, `NotOffered` for a name that the bindery doesn't list, `ChapterTooThick`,
`CoverTooThick` if the cover alone leaves no room, or `TooLarge` for a price that overflows. For a
layout with no prices, call `sheets.impose` and `volumes.divide`. To print a quote, pass it to
`report.summary` or `report.summary_with_sheets`, with the order that it was made for.

An `Order` may also say `one_sided`, `no_color` or `title_sheets`. A `Volume`'s `has_title_sheet` says
whether it opens with one. Its `thickness` includes that sheet, but its `contents` has only the
thesis's own. To leave room for title sheets in `volumes.divide`, set `title` in its `Thicknesses`.

For unlike copies, call `orders.quote(thesis, prices, copy_sets, rush)`, and print its answer with
`report.order_summary`. Read the sets with `sets.parse`, or build each `CopySet` yourself. Built sets
have the file's rules, and breaking one is a panic, so test a user's with `Name.of` and `CopySets.of`.
The call fails with `SetRefused`, which has the set's name and the reason, or else with `NoPages`,
`NotOffered` for the rush, or `TooLarge`.

## What's proved, and what's tested
In short, the rules for reading a page list, laying it out, dividing it and pricing it are proved.
Reading the other files and the options, counting a spine's characters and printing the quote are only
tested. The proofs cover `pages.parse`, `quotes.quote` and `orders.quote`. They take the price list and
the order as they're given, and don't cover running out of memory.

### Proved
**The page list.** A list is read just when every line is well formed and starts at the next page, up to
page 1,000,000. The answer has just the pages that are listed, with their marks, numbered from 1. A
comment ends at a line break of any kind. Reading always ends, and never panics.

**The layout.**
- Every page appears once, in order, and without its color if none was ordered.
- Chapters open on the right, and a foldout is alone on its sheet.
- A two-sided copy has a blank side only for a chapter, a foldout, a title sheet or the end of the book.
  A one-sided copy has every back blank.
- If title sheets are ordered, each volume after the first has one. No other volume ever does.

**The volumes.** They break only where a chapter starts, and none is thicker than the maximum, counting
its cover and any title sheet. Of all such divisions, the book gets the one with the fewest volumes, then
the thinnest thickest volume, then the thickest thinnest volume, and then the latest breaks.

**The bill.**
- It has lines for black and color sheets, black and color foldouts, covers and lettering. Each has the
  number in one copy, the price list's price for one, and their product.
- A sheet takes the color rate just when one of its sides has color. A paper's one-sided prices are used
  in a one-sided copy, and only there.
- Each title sheet is billed once in a copy, as a black-and-white sheet. Title sheets never change
  what's paid for color sheets or foldouts.
- The lettering that's charged for is what's on each volume's own spine. With no wording the spines are
  bare, and otherwise each of several ends in its volume's number.
- The total follows from those lines, the best discount reached and the rush that was ordered. The
  discount is never more than the price, and ordering more copies never makes a copy dearer.

**Refusing like copies.**
- They're quoted just when the thesis has a page, the bindery offers the paper, the cover and any rush
  in some spelling of their accents, and some division is thin enough. The one exception is `TooLarge`,
  which is possible only if they would cost over 92 quadrillion with no discount.
- A book is too thick just when a chapter, or the front matter, fits neither in the first volume, after
  all that comes before it, nor in a later one of its own. That holds for `volumes.divide` too.
- `NoPages` means that the thesis is empty. `NotOffered` names something that was ordered and isn't
  offered, and lists the choices. `CoverTooThick` means that the cover is at least as thick as the maximum.
- `ChapterTooThick` is given only if the cover is thinner. It has the pages of a part that doesn't fit,
  their thickness as a volume, which is over the maximum, and how much of that is a title sheet.
- Quoting always ends, and never panics outside the code that adds up thicknesses and spine characters.

**An order of sets.**
- It has every set, in order, with the sheets, volumes, charges and subtotal that it would have alone.
- Each set gets the best discount that all the copies reach together, and the rush's percentage. The
  total is the sets' lines plus one flat fee, and is never more than they'd cost apart with that rush.
- An empty thesis is refused with `NoPages`, and otherwise a rush that isn't offered with `NotOffered`.
  Neither is given for any other reason.
- A set that's blamed is the first that can't be made, and the reason is true of it.

### Checked at run time
Prices, percentages, thicknesses and numbers of copies have to be in range, and the price list can't have
a name in two spellings. A file or an option that breaks such a rule is refused. In a `Bindery` or an
`Order` that you build yourself, it's a panic, so test a user's values first, as with `Copies.of` and
`Offers.of`.

### Only tested
| What is tested | On what |
|-|-|
| The command reads its files and options, and prints the library's quote for them | Generated orders |
| The report and the `--sheets` plan match the quote, show a title sheet in front with a blank back, and add up | Generated orders |
| Quotes agree with a plain model that shares no code with the library or its claims | Generated orders |
| Leaving out color moves no page, and adding up thicknesses and characters doesn't panic | Generated orders |
| An order of sets ends in a quote, with no panic, whenever each set can be made and the price isn't too large | Generated orders, and fixed examples for `TooLarge` |
| The right characters are charged for | Every one in Unicode |
| A spine has all of its wording, and costs the same however its accents were typed | Generated text |
| Direction marks in a spine or a set's name change nothing that's printed or paid | Generated text |
| A page list's mistake is reported at its own line | Generated lists |
| Sets with the same name are refused, and errors have the right wording and exit code | Fixed examples. Also generated books that are too thick, and a repeat of each option in the help |
