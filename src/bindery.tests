import ./examples
import ./orders
import ./pages
import ./quotes
import ./sets { CopySet }

fn parse_with(piece: Str, replacement: Str) -> Bindery {
  parse(examples.price_list_with(piece, replacement))
}

test "papers and covers are found by name" {
  bindery = examples.prices()
  expect bindery.paper("cotton") == Paper { thickness_mm: 0.16, black: 0.30, color: 1.10 }
  expect bindery.cover("card") == Cover { thickness_mm: 0.8, price: 9.50 }
  expect bindery.paper("silk") fails NotOffered {
    kind: "paper",
    name: "silk",
    offered: ["bond", "cotton"],
  }

  expect bindery.cover("bond") fails NotOffered { kind: "cover", .. }
}

test "a price is refused if it's negative or has part of a cent" {
  expect parse_with("0.12", each("-0.12", "0.125")) fails json.Error {
    path: "papers.bond.black",
    ..,
  }
}

test "a thickness is refused if it's impossible or would have to be rounded" {
  expect parse_with("0.45", each("0", "-1", "10001", "0.4505")) fails json.Error {
    path: "foldout.thickness_mm",
    ..,
  }
}

test "a discount is refused if it's negative or more than the price" {
  expect parse_with(`"percent": 10`, each(`"percent": -1`, `"percent": 100.01`)) fails json.Error {
    path: "discounts[1].percent",
    ..,
  }
}

test "a misspelled field or a repeated name is refused" {
  expect parse_with(`"price": 38`, `"price": 38, "prise": 40`) fails json.Error { .. }
  expect parse_with("cotton", "bond") fails json.Error { .. }
}

test "a paper's one-sided prices are read, and both are required" {
  priced = parse_with("0.75", `0.75, "one_sided": {"black": 0.08, "color": 0.5}`)
  expect priced.paper("bond").one_sided == OneSidedPrices { black: 0.08, color: 0.50 }

  prices = each(
    `{"black": 0.08}`,
    `{"color": 0.5}`,
    `{"black": -1, "color": 0.5}`,
    `{"black": 0.08, "color": 0.5, "thickness_mm": 1}`,
    "null",
  )
  expect parse_with("0.75", `0.75, "one_sided": ` + prices) fails json.Error { .. }
}

test "one-sided prices on the foldout are refused" {
  prices = each(`{"black": 1, "color": 2}`, "null")
  expect parse_with("2.5", `2.5, "one_sided": ` + prices) fails json.Error { .. }
}

// Three ways to type each letter, written out by hand. The accents may come in either order.
table Letter | spellings: [Str; 3] {
  plain      | ["e", "e", "e"]
  acute      | ["\u{e9}", "e\u{301}", "e\u{341}"]
  capital    | ["\u{c9}", "E\u{301}", "E\u{341}"]
  vietnamese | ["\u{1ec7}", "e\u{323}\u{302}", "\u{ea}\u{323}"]
  korean     | ["\u{d55c}", "\u{1112}\u{1161}\u{11ab}", "\u{d558}\u{11ab}"]
}

type Way = Int where 0 <= it < 3
type Word = List<(Letter, Way)> where 1 <= it.size <= 2

fn typed(word: Word, shift: Way = 0) -> Text {
  word.map(((letter, way)) => letter.spellings[(way + shift) % 3]).join("")
}

fn is_same_word(a: Word, b: Word) -> Bool { a.map(key => key.0) == b.map(key => key.0) }

// The example price list's two names of each kind.
table Offer | example: Str | neighbor: Str {
  paper     | "cotton"     | "bond"
  cover     | "cloth"      | "card"
  rush      | "next-day"   | "3-day"
}

// Returns what one copy costs alone and as a set, with this name for the offer, or none if refused.
fn totals_with(prices: Bindery, offer: Offer, name: Str) -> (Price?, Price?) {
  set = CopySet {
    name: "Mine",
    paper: if offer is :paper { name } else { "cotton" },
    cover: if offer is :cover { name } else { "cloth" },
    spine: name,
  }

  rush: Text = if offer is :rush { name } else { "next-day" }
  thesis = pages.parse("1-9")
  by_itself: Price? = quotes.quote(thesis, prices, orders.alone(set, rush)).totals.total catch _ {
    none
  }

  as_set: Price? = orders.quote(thesis, prices, [set], rush).total catch _ { none }
  (by_itself, as_set)
}

test "a name is offered just when it has the same letters, and any spelling costs the same" (
  offer: Offer,
  listed: Word,
  other: Word,
  shift: Way,
) {
  prices = parse_with(offer.example, typed(listed))
  (by_itself, as_set) = totals_with(prices, offer, typed(listed))
  expect by_itself is not none and as_set == by_itself
  expect totals_with(prices, offer, typed(listed, shift)) == (by_itself, as_set)
  expect totals_with(prices, offer, typed(other))
    == if is_same_word(listed, other) { (by_itself, as_set) } else { (none, none) }
}

fn parse_with_names(offer: Offer, first: Str, second: Str) -> Bindery {
  parse(examples.price_list_with(offer.neighbor, first).replace(offer.example, second))
}

test "a price list is refused just when two names of one kind have the same letters" (
  offer: Offer,
  first: Word,
  second: Word,
  shift: Way,
) {
  expect parse_with_names(offer, typed(first), typed(first, shift)) fails json.Error { .. }
  if not is_same_word(first, second) {
    expect parse_with_names(offer, typed(first), typed(second)) succeeds
  }
}
