// Exact amounts of money, in the bindery's currency.

pub module

pub type Money = Decimal(2)
pub type Price = Money where 0 <= it, "can't be negative"
pub type Percent = Decimal(2) where 0 <= it, "can't be negative"

pub data TooLarge {}

pub TooLarge is Shown {
  fn text(self) -> Text { "the price is too large to work out" }
}

pub fn add(a: Price, b: Price) -> Price fails TooLarge {
  claim if succeeds { result.units == a.units + b.units }
  claim succeeds == fits(a.units + b.units)

  Money.units(a.units.checked_add(b.units) else fail TooLarge {})
}

pub fn times(price: Price, quantity: Int) -> Price fails TooLarge {
  require quantity >= 0
  claim if succeeds { result.units == price.units * quantity }
  claim succeeds == fits(price.units * quantity)

  Money.units(price.units.checked_mul(quantity) else fail TooLarge {})
}

// Returns that percentage of the price, to the nearest cent, with half a cent rounded up.
pub fn share(price: Price, percent: Percent) -> Price fails TooLarge {
  claim if succeeds { result.units == share_in_cents(price.units, percent) }
  claim succeeds == fits(share_in_cents(price.units, percent))

  price.mul_div(percent.units, 10_000, :half_up) else fail TooLarge {}
}

// The most that a price can be is about 92 quadrillion.
pub spec fn fits(cents: Int) -> Bool { cents < 1 << 63 }

pub spec fn share_in_cents(cents: Int, percent: Percent) -> Int {
  (cents * percent.units + 5_000) / 10_000
}

test "an amount that doesn't fit is refused" {
  most = Money.units(Int.max_value())
  expect add(most, 0) == most and times(most, 1) == most
  expect add(most, 0.01) fails TooLarge {}
  expect share(most, 100) == most
  expect share(most, 100.01) fails TooLarge {}
  expect times(most, 2) fails TooLarge {}
}
