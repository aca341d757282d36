#!/bin/sh
# Adds the library to a new project, and uses it from there. It runs in an empty folder.
set -eu

library=$(dirname "$0")/..

stet new . tool empty > /dev/null
stet add "$library/src" thesis/quotes
cp "$library/example/bindery.json" src/

expect_printed() {
  printed=$(stet run src/main.stet)
  [ "$printed" = "$1" ] || { echo "expected '$1', but got '$printed'"; exit 1; }
}

awk '/^```/ { is_code = ($0 == "```stet"); next } is_code' "$library/README.md" > src/main.stet
expect_printed '49.32 each'

# A caller can make each call that README.md offers, and name each part of a quote and each refusal.
cat > src/main.stet <<'END'
import thesis/quotes { NoPages, Order }
import thesis/quotes/bindery { NotOffered }
import thesis/quotes/charges { Charge }
import thesis/quotes/money { TooLarge }
import thesis/quotes/pages { Page }
import thesis/quotes/report
import thesis/quotes/sheets
import thesis/quotes/totals { Totals }
import thesis/quotes/volumes { ChapterTooThick, CoverTooThick, Thicknesses }

const price_list: [u8] = embed "bindery.json"

fn main() {
  thesis = [Page { number: 1 }, Page { number: 2, starts_chapter: true }]
  sizes = Thicknesses { sheet: 1, foldout: 1, cover: 0, max: 1 }
  layout = volumes.divide(sheets.impose(thesis), sizes)

  order = Order { paper: "bond", cover: "card" }
  prices = bindery.parse(price_list.utf8_lossy())
  quoted = quotes.quote(thesis, prices, order) catch e {
    match e {
      NoPages(_) | NotOffered(_) | TooLarge(_) => panic("it can be made")
      ChapterTooThick(_) | CoverTooThick(_) => panic("it's thin enough")
    }
  }

  printing: Charge = quoted.charges[0]
  amounts: Totals = quoted.totals
  is_printed = report.summary(quoted, order).contains("{amounts.total}")
  Console.print("{layout.size} {printing.amount} {amounts.total} {is_printed}")
}
END
expect_printed '2 0.24 9.74 true'

# A caller can read sets or build them, quote them together, and tell which one was refused.
cat > src/main.stet <<'END'
import thesis/quotes/bindery
import thesis/quotes/orders { SetRefused }
import thesis/quotes/pages
import thesis/quotes/report
import thesis/quotes/sets { CopySet, CopySets, Name }

const price_list: [u8] = embed "bindery.json"

fn main() {
  thesis = pages.parse("1-4 color\n5-204 chapter")
  prices = bindery.parse(price_list.utf8_lossy())
  listed = sets.parse(`[{"name": "Mine", "paper": "cotton", "cover": "cloth", "no_color": true}]`)
  quoted = orders.quote(thesis, prices, listed, "next-day")
  is_printed = report.order_summary(quoted).contains("{quoted.total}")
  Console.print("{quoted.total} {is_printed}")

  name = Name.of("Archive") else panic("it isn't blank")
  archive = CopySet { name, paper: "cotton", cover: "cloth", one_sided: true }
  built = CopySets.of([listed[0], archive]) else panic("the names differ")
  _ = orders.quote(thesis, prices, built) catch SetRefused(refusal) { Console.print(refusal.name) }
}
END
expect_printed '117.90 true
Archive'

# A caller can order title sheets, alone or in a set, and tell which volumes have one.
cat > src/main.stet <<'END'
import thesis/quotes { Order }
import thesis/quotes/bindery
import thesis/quotes/orders
import thesis/quotes/pages
import thesis/quotes/sets { CopySet }

const price_list: [u8] = embed "bindery.json"

fn main() {
  thesis = pages.parse("1-200 color\n201-400 chapter color")
  prices = bindery.parse(price_list.utf8_lossy())
  alone = quotes.quote(thesis, prices, Order { paper: "cotton", cover: "cloth", title_sheets: true })
  set = CopySet { name: "Mine", paper: "cotton", cover: "cloth", title_sheets: true }
  for quoted in [alone, orders.quote(thesis, prices, [set]).sets[0].quote] {
    Console.print("{quoted.volumes.map(volume => volume.has_title_sheet)} {quoted.totals.total}")
  }
}
END
expect_printed '[false, true] 296.30
[false, true] 296.30'

# A caller gets volumes that are as even as the chapters allow.
cat > src/main.stet <<'END'
import thesis/quotes { Order }
import thesis/quotes/bindery
import thesis/quotes/pages

const price_list: [u8] = embed "bindery.json"

fn main() {
  thesis = pages.parse("1-312\n313-468 chapter\n469-624 chapter\n625-626 chapter")
  prices = bindery.parse(price_list.utf8_lossy())
  bound = quotes.quote(thesis, prices, Order { paper: "cotton", cover: "cloth" }).volumes
  Console.print("{bound.map(volume => volume.contents.sheets.size)}")
}
END
expect_printed '[156, 78, 79]'

# A caller can order a paper in any spelling of its accents, but can't offer it in two.
cat > src/main.stet <<'END'
import thesis/quotes { Order }
import thesis/quotes/bindery { Offers, Paper }
import thesis/quotes/pages

const price_list: [u8] = embed "bindery.json"

fn main() {
  var prices = bindery.parse(price_list.utf8_lossy())
  cotton = prices.paper("cotton")
  prices.papers["verg\u{e9}"] = cotton
  quoted = quotes.quote(pages.parse("1-2"), prices, Order { paper: "verge\u{301}", cover: "cloth" })

  both = Map<Text, Paper>.of_pairs([("verg\u{e9}", cotton), ("verge\u{301}", cotton)])
  Console.print("{quoted.totals.total} {Offers<Paper>.of(both) is none}")
}
END
expect_printed '38.30 true'

# A caller gets spines with no direction marks.
cat > src/main.stet <<'END'
import thesis/quotes { Order }
import thesis/quotes/bindery
import thesis/quotes/pages

const price_list: [u8] = embed "bindery.json"

fn main() {
  thesis = pages.parse("1-312\n313-468 chapter")
  prices = bindery.parse(price_list.utf8_lossy())
  order = Order { paper: "cotton", cover: "cloth", spine: "Roy \u{200f} 2027" }
  Console.print(quotes.quote(thesis, prices, order).volumes[0].spine)
}
END
expect_printed 'Roy 2027 Vol. 1'

# A caller can tell that a cover leaves no room.
cat > src/main.stet <<'END'
import thesis/quotes { Order }
import thesis/quotes/bindery
import thesis/quotes/pages
import thesis/quotes/volumes { CoverTooThick }

const price_list: [u8] = embed "bindery.json"

fn main() {
  thesis = pages.parse("1-2")
  var prices = bindery.parse(price_list.utf8_lossy())
  prices.max_thickness_mm = 4
  order = Order { paper: "cotton", cover: "cloth" }
  _ = quotes.quote(thesis, prices, order) catch CoverTooThick(e) { Console.print("{e.thickness}") }
}
END
expect_printed '5.000'
