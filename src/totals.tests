// The tiers are out of order, with a tie, and the one for the most copies isn't the best.
const tiers: List<Discount> = [
  Discount { min_copies: 10, percent: 15 },
  Discount { min_copies: 20, percent: 12 },
  Discount { min_copies: 3, percent: 5 },
  Discount { min_copies: 3, percent: 7.5 },
]

test "an order gets the best discount that it reaches" {
  expect [1, 2, 3, 9, 10, 20].map(copies => discount_for(copies, tiers)) == [0, 0, 7.5, 7.5, 15, 15]
  expect discount_for(100, []) == 0
}

test "a rush is charged on the discounted price, and its flat fee only once" {
  expect work_out(40, 10, discount_for(10, tiers), Rush { percent: 150, per_order: 20 }) == Totals {
    subtotal: 40,
    discount_percent: 15,
    discount: 6,
    rush_percent: 150,
    rush_per_copy: 51,
    per_copy: 85,
    rush_per_order: 20,
    total: 870,
  }
}

test "half a cent is rounded up, on each copy" {
  totals = work_out(0.30, 10, discount_for(10, tiers), Rush { percent: 10 })
  expect (totals.discount, totals.rush_per_copy, totals.total) == (0.05, 0.03, 2.80)
  expect work_out(0.29, 10, discount_for(10, tiers), Rush {}).discount == 0.04
}

test "a full discount leaves only the flat fee" {
  free = [Discount { min_copies: 1, percent: 100 }]
  expect work_out(33.33, 4, discount_for(4, free), Rush { percent: 50, per_order: 5 }).total == 5
}

test "any prices give a total or are refused, without a panic" (
  subtotal: Price,
  copies: Copies,
  offered: List<Discount>,
  rush: Rush,
) {
  totals = work_out(subtotal, copies, discount_for(copies, offered), rush) catch money.TooLarge {} {
    return
  }

  expect totals.total >= totals.per_copy
}
