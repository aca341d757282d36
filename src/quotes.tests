import ./bindery as price_list { NotOffered }
import ./charges { Item }
import ./money
import ./pages
import ./volumes { ChapterTooThick }

const example: [u8] = embed "../example/bindery.json"
const cloth = Order { paper: "bond", cover: "cloth" }

fn quote_for(page_list: Str, order: Order) -> Quote {
  quote(pages.parse(page_list), price_list.parse(example.utf8_lossy()), order)
}

fn quantity_of(quoted: Quote, item: Item) -> Int {
  quoted.charges.filter(line => line.item == item).sum(line => line.quantity)
}

test "each kind of sheet is charged at its own rate" {
  quoted = quote_for("1-7\n8-9 color\n10 foldout\n11-13 foldout color\n14", cloth)
  expect quoted.charges[..5] == [
    Charge { item: :black_sheet, quantity: 4, unit_price: 0.12, amount: 0.48 },
    Charge { item: :color_sheet, quantity: 2, unit_price: 0.75, amount: 1.50 },
    Charge { item: :black_foldout, quantity: 1, unit_price: 2.50, amount: 2.50 },
    Charge { item: :color_foldout, quantity: 3, unit_price: 4, amount: 12 },
    Charge { item: :cover, quantity: 1, unit_price: 38, amount: 38 },
  ]
  expect quoted.totals.per_copy == 54.48
}

test "an inserted blank can move two color pages onto one sheet" {
  expect quantity_of(quote_for("1-3\n4-5 color", cloth), :color_sheet) == 2
  expect quantity_of(quote_for("1-3\n4-5 color chapter", cloth), :color_sheet) == 1
}

test "thicker paper or a thicker cover can take a second volume, with its own cover" {
  thesis = "1-200 chapter\n201-360 chapter"
  expect quote_for(thesis, cloth).volumes.map(volume => volume.thickness) == [23]
  expect quote_for(thesis, Order { paper: "cotton", cover: "card" }).volumes.size == 1

  quoted = quote_for(thesis, Order { paper: "cotton", cover: "cloth", copies: 3 })
  expect quoted.volumes.map(volume => volume.thickness) == [21, 17.8]
  expect quantity_of(quoted, :cover) == 2
  expect quoted.totals.subtotal == 130 and quoted.totals.total == 370.50
}

test "every volume's spine is lettered and charged for, with its number" {
  order = Order { ..cloth, spine: "A. Roy" }
  expect quote_for("1-2", order).totals.per_copy == 39.87

  quoted = quote_for("1-400 chapter\n401-800 chapter", order)
  expect quoted.volumes.map(volume => volume.spine) == ["A. Roy Vol. 1", "A. Roy Vol. 2"]
  expect quoted.charges.last()
    == Charge { item: :lettering, quantity: 20, unit_price: 0.35, amount: 7 }
}

test "an order that can't be made is refused" {
  expect quote_for("", cloth) fails NoPages {}
  expect quote_for("1", Order { ..cloth, paper: "silk" }) fails NotOffered { kind: "paper", .. }
  expect quote_for("1", Order { ..cloth, cover: "silk" }) fails NotOffered { kind: "cover", .. }
  expect quote_for("1", Order { ..cloth, rush: "now" }) fails NotOffered {
    kind: "rush service",
    ..,
  }

  expect quote_for("1-501", cloth) fails ChapterTooThick { thickness: 30.1, .. }
  expect quote_for("1", Order { ..cloth, copies: Int.max_value() }) fails money.TooLarge {}
}
