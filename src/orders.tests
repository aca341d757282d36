import json
import ./bindery as price_list
import ./pages
import ./samples { OrderSample }

const example_thesis: [u8] = embed "../example/thesis.txt"
const example_bindery: [u8] = embed "../example/bindery.json"
const mine = CopySet { name: "Mine", paper: "cotton", cover: "cloth" }
const archive = CopySet { ..mine, name: "Archive", one_sided: true }
const long_chapter = "1-4\n5-204 chapter"

fn example_prices() -> Bindery { price_list.parse(example_bindery.utf8_lossy()) }

fn quote_for(page_list: Str, sets: CopySets, rush: Text? = none) -> OrderQuote {
  quote(pages.parse(page_list), example_prices(), sets, rush)
}

test "sets are divided on their own, and earn a discount together" {
  committee = CopySet { name: "Committee", paper: "bond", cover: "card", copies: 4 }
  sets = [CopySet { ..archive, copies: 2, spine: "Roy" }, committee]
  quoted = quote_for(example_thesis.utf8_lossy(), sets, "next-day")
  [first, second] = quoted.sets.map(line => line.quote) else panic("there are two sets")

  expect first.volumes.map(volume => (volume.contents.last_page(), volume.thickness))
    == [(140, 27.69), (262, 24.52), (371, 23.02)]
  expect first.volumes.sum(volume => volume.characters) == 24
  expect second.volumes.map(volume => volume.thickness) == [20.75]
  expect (first.totals.subtotal, second.totals.subtotal) == (254.60, 45.86)
  expect (first.totals.discount_percent, second.totals.discount_percent) == (10, 10)
  expect (first.totals.per_copy, second.totals.per_copy) == (343.71, 61.91)
  expect (quoted.copies, quoted.rush_per_order, quoted.total) == (6, 15, 950.06)
}

test "the discount goes by copies, and not by volumes" {
  quoted = quote_for(example_thesis.utf8_lossy(), [archive, mine])
  expect quoted.sets.map(line => line.quote.volumes.size) == [3, 2]
  expect quoted.sets.all(line => line.quote.totals.discount == 0)
}

test "the first set that can't be quoted is named, with its reason" {
  silk = CopySet { ..mine, name: "Silk", cover: "silk" }
  expect quote_for(long_chapter, [mine]).total == 68.60
  expect quote_for(long_chapter, [mine, archive, silk]) fails SetRefused {
    name: "Archive",
    reason: :too_thick(ChapterTooThick {
      first_page: 5,
      last_page: 204,
      thickness: 37,
      max: 30,
      title: 0,
    }),
  }

  expect quote_for(long_chapter, [
    CopySet { ..mine, copies: Int.max_value() },
    silk,
    archive,
  ]) fails SetRefused { name: "Silk", reason: :not_offered(NotOffered { kind: "cover", .. }) }
}

test "no set is blamed for an empty thesis, a missing rush or too large a price" {
  expect quote_for("", [CopySet { ..mine, paper: "silk" }]) fails NoPages {}
  expect quote_for(long_chapter, [archive], "now") fails NotOffered { kind: "rush service", .. }

  // In turn, the number of copies, each line, and only the sum of the lines is too large.
  copies = each(Int.max_value(), Int.max_value() / 2, 2_000_000_000_000_000)
  expect quote_for("1", [
    CopySet { ..mine, copies },
    CopySet { ..archive, copies },
  ]) fails TooLarge {}
}

test "a set that's too dear alone is quoted if the order's discount brings it within reach" {
  many = CopySet { ..mine, copies: Int.max_value() - 1 }
  var prices = example_prices()
  prices.discounts = [price_list.Discount { min_copies: Int.max_value(), percent: 100 }]
  thesis = pages.parse("1")
  expect quotes.quote(thesis, prices, alone(many)) fails TooLarge {}
  expect quote(thesis, prices, [many, archive]).total == 0
}

test "any sets cost what a plain model works out, and no more than they would apart" (
  order: OrderSample,
) {
  quoted = quote(order.base.thesis(), order.bindery(), order.sets(), order.base.order().rush)
  copies = order.choices.sum(choice => choice.copies)
  (_, fee) = order.base.rush else (0, 0)
  expect quoted.sets.map(line => line.set) == order.sets() and quoted.copies == copies

  var lines = 0, apart = 0
  for index, sample in order.samples() {
    together = quoted.sets[index].quote
    by_itself = quotes.quote(sample.thesis(), order.bindery(), sample.order())
    expect together.volumes == by_itself.volumes and together.charges == by_itself.charges
    expect together.totals.subtotal == by_itself.totals.subtotal

    per_copy = sample.cents_per_copy(by_itself.totals.subtotal.units, copies)
    expect together.totals.per_copy.units == per_copy
    expect together.totals.total.units == per_copy * sample.copies
    lines += per_copy * sample.copies
    apart += by_itself.totals.total.units
  }

  expect quoted.total.units == lines + fee and quoted.total.units <= apart
}

// Three ways to type each letter, written out by hand. The accents may come in either order.
table Letter | spellings: [Str; 3] {
  plain      | ["e", "e", "e"]
  acute      | ["\u{e9}", "e\u{301}", "e\u{341}"]
  capital    | ["\u{c9}", "E\u{301}", "E\u{341}"]
  vietnamese | ["\u{1ec7}", "e\u{323}\u{302}", "\u{ea}\u{323}"]
  korean     | ["\u{d55c}", "\u{1112}\u{1161}\u{11ab}", "\u{d558}\u{11ab}"]
}

type Way = Int where 0 <= it < 3
type Word = List<(Letter, Way)> where 1 <= it.size <= 2

fn typed(word: Word, shift: Way = 0) -> Text {
  word.map(((letter, way)) => letter.spellings[(way + shift) % 3]).join("")
}

fn is_same_word(a: Word, b: Word) -> Bool { a.map(key => key.0) == b.map(key => key.0) }

// The example price list's two names of each kind.
table Offer | example: Str | neighbor: Str {
  paper     | "cotton"     | "bond"
  cover     | "cloth"      | "card"
  rush      | "next-day"   | "3-day"
}

// Returns what one copy costs alone and as a set, with this name for the offer, or none if refused.
fn totals_with(prices: Bindery, offer: Offer, name: Str) -> (Price?, Price?) {
  set = CopySet {
    ..mine,
    paper: if offer is :paper { name } else { "cotton" },
    cover: if offer is :cover { name } else { "cloth" },
    spine: name,
  }

  rush: Text = if offer is :rush { name } else { "next-day" }
  thesis = pages.parse("1-9")
  by_itself: Price? = quotes.quote(thesis, prices, alone(set, rush)).totals.total catch _ { none }
  as_set: Price? = quote(thesis, prices, [set], rush).total catch _ { none }
  (by_itself, as_set)
}

test "a name is offered just when it has the same letters, and any spelling costs the same" (
  offer: Offer,
  listed: Word,
  other: Word,
  shift: Way,
) {
  prices = price_list.parse(example_bindery.utf8_lossy().replace(offer.example, typed(listed)))
  (by_itself, as_set) = totals_with(prices, offer, typed(listed))
  expect by_itself is not none and as_set == by_itself
  expect totals_with(prices, offer, typed(listed, shift)) == (by_itself, as_set)
  expect totals_with(prices, offer, typed(other))
    == if is_same_word(listed, other) { (by_itself, as_set) } else { (none, none) }
}

fn parse_with_names(offer: Offer, first: Str, second: Str) -> Bindery {
  text = example_bindery.utf8_lossy()
  price_list.parse(text.replace(offer.neighbor, first).replace(offer.example, second))
}

test "a price list is refused just when two names of one kind have the same letters" (
  offer: Offer,
  first: Word,
  second: Word,
  shift: Way,
) {
  expect parse_with_names(offer, typed(first), typed(first, shift)) fails json.Error { .. }
  if not is_same_word(first, second) {
    expect parse_with_names(offer, typed(first), typed(second)) succeeds
  }
}
