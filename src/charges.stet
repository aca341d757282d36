// The lines of the bill for one copy.

pub module

import ./bindery { Paper }
import ./money { Price, fits }
import ./sheets { Sheet, pages_in, pages_on }

pub table Item  | label: Str {
  black_sheet   | "Black-and-white sheets"
  color_sheet   | "Color sheets"
  black_foldout | "Black-and-white foldouts"
  color_foldout | "Color foldouts"
  cover         | "Covers"
  lettering     | "Spine characters"
}

pub data Charge { item: Item, quantity: Int, unit_price: Price, amount: Price }

pub fn charge(item: Item, quantity: Int, unit_price: Price) -> Charge fails money.TooLarge {
  require quantity >= 0

  Charge { item, quantity, unit_price, amount: money.times(unit_price, quantity) }
}

fn item_for(sheet: Sheet) -> Item {
  if sheet.is_foldout() {
    if sheet.has_color() { :color_foldout } else { :black_foldout }
  } else {
    if sheet.has_color() { :color_sheet } else { :black_sheet }
  }
}

fn count_of(sheets: [Sheet], item: Item) -> Int { sheets.count(sheet => item_for(sheet) == item) }

// Returns a charge for each of the four kinds of sheet, even if there are none of that kind. The
// `title_sheets` are in addition to `sheets`, and are billed with the black-and-white ones.
pub fn for_printing(
  sheets: [Sheet],
  paper: Paper,
  foldout: Paper,
  title_sheets: Size = 0,
) -> List<Charge> fails money.TooLarge {
  spec cents = printing_cents(sheets, paper, foldout) + title_sheets * paper.black.units
  claim if fits(cents) { succeeds }
  claim if succeeds {
    itemizes_printing(result, sheets, paper, foldout, title_sheets)
  }

  claim if succeeds { cents_in(result) == cents }
  claim if succeeds and pages_in(sheets).all(page => not page.is_color) {
    has_no_color_charge(result)
  }

  proof counting_by_kind_prices_each_sheet(sheets, paper, foldout)
  [
    charge(:black_sheet, count_of(sheets, :black_sheet) + title_sheets, paper.black),
    charge(:color_sheet, count_of(sheets, :color_sheet), paper.color),
    charge(:black_foldout, count_of(sheets, :black_foldout), foldout.black),
    charge(:color_foldout, count_of(sheets, :color_foldout), foldout.color),
  ]
}

pub fn total(charges: [Charge]) -> Price fails money.TooLarge {
  claim if succeeds { result.units == cents_in(charges) }
  claim succeeds == fits(cents_in(charges))

  var sum: Price = 0
  for line in charges { sum = money.add(sum, line.amount) }
  sum
}

pub spec fn cents_in(charges: [Charge]) -> Int { charges.sum(line => line.amount.units) }

pub spec fn bills_for(line: Charge, item: Item, quantity: Int, unit_price: Price) -> Bool {
  line.item == item
    and line.quantity == quantity
    and line.unit_price == unit_price
    and line.amount.units == quantity * unit_price.units
}

// There's a line for each kind of sheet, with the number of those and the price of one.
pub spec fn itemizes_printing(
  lines: [Charge],
  sheets: [Sheet],
  paper: Paper,
  foldout: Paper,
  title_sheets: Int,
) -> Bool {
  [black, color, black_foldout, color_foldout] = lines else return false
  bills_for(black, :black_sheet, tally(sheets, false, false) + title_sheets, paper.black)
    and bills_for(color, :color_sheet, tally(sheets, false, true), paper.color)
    and bills_for(black_foldout, :black_foldout, tally(sheets, true, false), foldout.black)
    and bills_for(color_foldout, :color_foldout, tally(sheets, true, true), foldout.color)
}

spec fn tally(sheets: [Sheet], is_foldout: Bool, has_color: Bool) -> Int {
  sheets.count(sheet => {
    sheet.front.is_foldout == is_foldout and pages_on(sheet).any(page => page.is_color) == has_color
  })
}

pub spec fn has_no_color_charge(charges: [Charge]) -> Bool {
  every line in charges {
    if line.item is :color_sheet | :color_foldout { line.amount == 0 }
  }
}

// What printing costs, one sheet at a time.
pub spec fn printing_cents(sheets: [Sheet], paper: Paper, foldout: Paper) -> Int {
  sheets.sum(sheet => {
    stock = if sheet.front.is_foldout { foldout } else { paper }
    if pages_on(sheet).any(page => page.is_color) { stock.color.units } else { stock.black.units }
  })
}

proof fn counting_by_kind_prices_each_sheet(sheets: [Sheet], paper: Paper, foldout: Paper) {
  claim printing_cents(sheets, paper, foldout)
    == count_of(sheets, :black_sheet) * paper.black.units
      + count_of(sheets, :color_sheet) * paper.color.units
      + count_of(sheets, :black_foldout) * foldout.black.units
      + count_of(sheets, :color_foldout) * foldout.color.units
}
