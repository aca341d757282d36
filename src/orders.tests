import ./examples
import ./pages
import ./samples { OrderSample }

const mine = CopySet { name: "Mine", paper: "cotton", cover: "cloth" }
const archive = CopySet { ..mine, name: "Archive", one_sided: true }
const long_chapter = "1-4\n5-204 chapter"

fn quote_for(page_list: Str, sets: CopySets, rush: Text? = none) -> OrderQuote {
  quote(pages.parse(page_list), examples.prices(), sets, rush)
}

test "sets are divided on their own, and earn a discount together" {
  committee = CopySet { name: "Committee", paper: "bond", cover: "card", copies: 4 }
  sets = [CopySet { ..archive, copies: 2, spine: "Roy" }, committee]
  quoted = quote_for(examples.page_list(), sets, "next-day")
  [first, second] = quoted.sets.map(line => line.quote) else panic("there are two sets")

  expect first.volumes.map(volume => (volume.contents.last_page(), volume.thickness))
    == [(140, 27.69), (262, 24.52), (371, 23.02)]
  expect first.volumes.sum(volume => volume.characters) == 24
  expect second.volumes.map(volume => volume.thickness) == [20.75]
  expect (first.totals.subtotal, second.totals.subtotal) == (254.60, 45.86)
  expect (first.totals.discount_percent, second.totals.discount_percent) == (10, 10)
  expect (first.totals.per_copy, second.totals.per_copy) == (343.71, 61.91)
  expect (quoted.copies, quoted.rush_per_order, quoted.total) == (6, 15, 950.06)
}

test "the discount goes by copies, and not by volumes" {
  quoted = quote_for(examples.page_list(), [archive, mine])
  expect quoted.sets.map(line => line.quote.volumes.size) == [3, 2]
  expect quoted.sets.all(line => line.quote.totals.discount == 0)
}

test "the first set that can't be quoted is named, with its reason" {
  silk = CopySet { ..mine, name: "Silk", cover: "silk" }
  expect quote_for(long_chapter, [mine]).total == 68.60
  expect quote_for(long_chapter, [mine, archive, silk]) fails SetRefused {
    name: "Archive",
    reason: :too_thick(ChapterTooThick {
      first_page: 5,
      last_page: 204,
      thickness: 37,
      max: 30,
      title: 0,
    }),
  }

  expect quote_for(long_chapter, [
    CopySet { ..mine, copies: Int.max_value() },
    silk,
    archive,
  ]) fails SetRefused { name: "Silk", reason: :not_offered(NotOffered { kind: "cover", .. }) }
}

test "no set is blamed for an empty thesis, a missing rush or too large a price" {
  expect quote_for("", [CopySet { ..mine, paper: "silk" }]) fails NoPages {}
  expect quote_for(long_chapter, [archive], "now") fails NotOffered { kind: "rush service", .. }

  // In turn, the number of copies, each line, and only the sum of the lines is too large.
  copies = each(Int.max_value(), Int.max_value() / 2, 2_000_000_000_000_000)
  expect quote_for("1", [
    CopySet { ..mine, copies },
    CopySet { ..archive, copies },
  ]) fails TooLarge {}
}

test "a set that's too dear alone is quoted if the order's discount brings it within reach" {
  many = CopySet { ..mine, copies: Int.max_value() - 1 }
  var prices = examples.prices()
  prices.discounts = [Discount { min_copies: Int.max_value(), percent: 100 }]
  thesis = pages.parse("1")
  expect quotes.quote(thesis, prices, alone(many)) fails TooLarge {}
  expect quote(thesis, prices, [many, archive]).total == 0
}

test "any sets cost what a plain model works out, and no more than they would apart" (
  order: OrderSample,
) {
  quoted = quote(order.base.thesis(), order.bindery(), order.sets(), order.base.order().rush)
  copies = order.choices.sum(choice => choice.copies)
  (_, fee) = order.base.rush else (0, 0)
  expect quoted.sets.map(line => line.set) == order.sets() and quoted.copies == copies

  var lines = 0, apart = 0
  for index, sample in order.samples() {
    together = quoted.sets[index].quote
    by_itself = quotes.quote(sample.thesis(), order.bindery(), sample.order())
    expect together.volumes == by_itself.volumes and together.charges == by_itself.charges
    expect together.totals.subtotal == by_itself.totals.subtotal

    per_copy = sample.cents_per_copy(by_itself.totals.subtotal.units, copies)
    expect together.totals.per_copy.units == per_copy
    expect together.totals.total.units == per_copy * sample.copies
    lines += per_copy * sample.copies
    apart += by_itself.totals.total.units
  }

  expect quoted.total.units == lines + fee and quoted.total.units <= apart
}
