// Takes one copy's charges to the order's total, by way of the discount and the rush fees.

pub module

import ./bindery { Copies, Discount, DiscountPercent, Rush }
import ./money { Percent, Price, fits, share_in_cents }

// The discount and the percentage for a rush are worked out on one copy, so that every copy has the
// same price in whole cents.
pub data Totals {
  subtotal: Price,
  discount_percent: DiscountPercent,
  discount: Price,
  rush_percent: Percent,
  rush_per_copy: Price,
  per_copy: Price,
  rush_per_order: Price,
  total: Price,
}

// Returns the best discount that this many copies earn. The tiers may be in any order.
pub fn discount_for(copies: Copies, tiers: [Discount]) -> DiscountPercent {
  claim is_best_discount(result, copies, tiers)

  var best: DiscountPercent = 0
  for tier in tiers {
    if copies >= tier.min_copies { best = max(best, tier.percent) }
  }

  best
}

// Prices `copies` like copies. The discount is given, since all of an order's copies earn it.
pub fn work_out(
  subtotal: Price,
  copies: Copies,
  discount_percent: DiscountPercent,
  rush: Rush,
) -> Totals fails money.TooLarge {
  claim if fits(undiscounted_cents(subtotal.units, copies, rush)) { succeeds }
  claim if succeeds {
    result.subtotal == subtotal
      and result.discount_percent == discount_percent
      and adds_up(result, copies, rush)
  }

  // A discount never pays the student to take a copy, and nobody pays for a rush they didn't order.
  claim if succeeds { result.discount <= subtotal }
  claim if succeeds and rush.percent == 0 and rush.per_order == 0 {
    result.total.units <= subtotal.units * copies
  }

  discount = money.share(subtotal, discount_percent)
  discounted: Price = subtotal - discount
  rush_per_copy = money.share(discounted, rush.percent)
  per_copy = money.add(discounted, rush_per_copy)

  Totals {
    subtotal,
    discount_percent,
    discount,
    rush_percent: rush.percent,
    rush_per_copy,
    per_copy,
    rush_per_order: rush.per_order,
    total: money.add(money.times(per_copy, copies), rush.per_order),
  }
}

pub spec fn is_best_discount(percent: Percent, copies: Int, tiers: [Discount]) -> Bool {
  (every tier in tiers { copies < tier.min_copies or tier.percent <= percent })
    and (percent == 0
      or any tier in tiers { copies >= tier.min_copies and tier.percent == percent })
}

// What the whole order would cost with no discount.
pub spec fn undiscounted_cents(subtotal: Int, copies: Int, rush: Rush) -> Int {
  (subtotal + share_in_cents(subtotal, rush.percent)) * copies + rush.per_order.units
}

pub spec fn adds_up(totals: Totals, copies: Int, rush: Rush) -> Bool {
  discounted = totals.subtotal.units - totals.discount.units
  totals.discount.units == share_in_cents(totals.subtotal.units, totals.discount_percent)
    and totals.rush_percent == rush.percent
    and totals.rush_per_copy.units == share_in_cents(discounted, rush.percent)
    and totals.per_copy.units == discounted + totals.rush_per_copy.units
    and totals.rush_per_order == rush.per_order
    and totals.total.units == totals.per_copy.units * copies + rush.per_order.units
}
