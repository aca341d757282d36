// Quotes several sets of unlike copies as one order, which shares a discount and a rush.

pub module

import ./bindery { Bindery, Copies, Discount, NotOffered, Rush }
import ./charges { has_no_color_charge }
import ./money { Price, TooLarge }
import ./pages { Page }
import ./quotes { NoPages, Order, Quote, can_make, is_not_offered, lay_out, rush_for, sizes_for }
import ./sets { CopySet, CopySets }
import ./totals { adds_up, is_best_discount }
import ./typed_text { shown_name }
import ./volumes { ChapterTooThick, CoverTooThick, names_thick_chapter, names_thick_cover }

// The quote's total is this set's line in the order, and so has no flat rush fee.
pub data SetQuote { set: CopySet, quote: Quote }

// `copies` is how many there are in all the sets.
pub data OrderQuote { sets: List<SetQuote>, copies: Copies, rush_per_order: Price, total: Price }

pub type Reason =
  | not_offered(NotOffered)
  | too_thick(ChapterTooThick)
  | cover_too_thick(CoverTooThick)

pub data SetRefused { name: Text, reason: Reason }

pub SetRefused is Shown {
  fn text(self) -> Text { "{shown_name(@name)}: {@reason.message()}" }
}

fn Reason.message(self) -> Text {
  match self {
    :not_offered(refusal) => "{refusal}"
    :too_thick(refusal) => "{refusal}"
    :cover_too_thick(refusal) => "{refusal}"
  }
}

// `rush` names one of the bindery's rush services, and covers the whole order.
pub fn quote(thesis: [Page], bindery: Bindery, sets: CopySets, rush: Text? = none) -> OrderQuote
    fails NoPages | NotOffered | SetRefused | TooLarge {
  // An empty thesis, or a rush that isn't offered, is refused without blaming a set.
  claim (fails NoPages {}) == thesis.is_empty()
  claim (fails NotOffered(_)) == (not thesis.is_empty() and rush_for(bindery, rush) is none)

  // The set that's blamed is the first that can't be made, and the reason is true of it.
  claim if fails SetRefused(refusal) {
    any at in 0..sets.size {
      refusal.name == sets[at].name
        and is_true_of(refusal.reason, thesis, bindery, sets[at])
        and every i in 0..at { can_make_set(thesis, bindery, sets[i]) }
    }
  }

  // Every set is quoted, in order, with the volumes and charges of one such copy ordered alone. So
  // all that `quotes.quote` claims of those holds here too.
  claim if succeeds { result.sets.size == sets.size }
  claim if succeeds {
    every i, line in result.sets {
      line.set == sets[i]
        and quotes.quote(thesis, bindery, one_copy_of(sets[i])) returns one
        and is_same_copy(line.quote, one)
    }
  }

  // Each set gets the discount that all the copies earn, and the rush's percentage but not its fee.
  claim if succeeds { result.copies == sets.sum(set => set.copies) }
  claim if succeeds {
    rush_for(bindery, rush) is some(ordered)
      and result.rush_per_order == ordered.per_order
      and every line in result.sets { is_priced(line, result.copies, bindery.discounts, ordered) }
  }

  // The total is the sets' lines and one flat fee.
  claim if succeeds {
    result.total.units == cents_in(result.sets) + result.rush_per_order.units
  }

  // A copy without color never pays a color rate.
  claim if succeeds {
    every line in result.sets {
      if line.set.no_color { has_no_color_charge(line.quote.charges) }
    }
  }

  if thesis.is_empty() { fail NoPages {} }
  service = if rush is some(name) { bindery.rush_service(name) } else { Rush {} }

  // Every set is tried before any is priced, so that a set's refusal comes before a total that's
  // too large.
  var singles = List<Quote>()
  for at, set in sets {
    invariant every i in 0..at { can_make_set(thesis, bindery, sets[i]) }

    // Each quote so far is that of one copy of its set, ordered alone.
    invariant singles.size == at and every i, single in singles {
      quotes.quote(thesis, bindery, one_copy_of(sets[i])) returns one and is_same_copy(single, one)
    }

    // Those of sets without color have no color charge.
    invariant every i, single in singles {
      if sets[i].no_color { has_no_color_charge(single.charges) }
    }

    singles.push(quote_one_copy(thesis, bindery, set))
  }

  add_up(sets, singles, bindery.discounts, service)
}

// Prices each set at the discount that all the copies earn, and adds the flat fee once. `singles`
// has a quote for one copy of each set.
fn add_up(sets: CopySets, take singles: List<Quote>, tiers: [Discount], rush: Rush) -> OrderQuote {
  proved require singles.size == sets.size
  claim if succeeds {
    result.sets.size == sets.size and every i, line in result.sets {
      line.set == sets[i] and is_same_copy(line.quote, (old singles)[i])
    }
  }

  claim if succeeds {
    result.copies == sets.sum(set => set.copies) and result.rush_per_order == rush.per_order
  }

  claim if succeeds {
    result.total.units == cents_in(result.sets) + rush.per_order.units
  }

  claim if succeeds {
    every line in result.sets { is_priced(line, result.copies, tiers, rush) }
  }

  copies = count_copies(sets)
  discount = totals.discount_for(copies, tiers)
  var lines = List<SetQuote>(), total = rush.per_order
  for at, single in take singles {
    set = sets[at]
    amounts = totals.work_out(single.totals.subtotal, set.copies, discount, rush.without_flat_fee())
    lines.push(SetQuote { set, quote: Quote { ..single, totals: amounts } })
    total = money.add(total, amounts.total)
  }

  OrderQuote { sets: lines, copies, rush_per_order: rush.per_order, total }
}

// What would be ordered if the set were ordered by itself.
pub fn alone(set: CopySet, rush: Text? = none) -> Order {
  Order {
    paper: set.paper,
    cover: set.cover,
    copies: set.copies,
    spine: set.spine,
    rush,
    one_sided: set.one_sided,
    no_color: set.no_color,
    title_sheets: set.title_sheets,
  }
}

// Just one copy is quoted, since the whole set could be too dear without the order's discount.
fn quote_one_copy(thesis: [Page], bindery: Bindery, set: CopySet) -> Quote {
  claim if succeeds { can_make_set(thesis, bindery, set) }
  claim if succeeds {
    quotes.quote(thesis, bindery, one_copy_of(set)) returns one and is_same_copy(result, one)
  }

  claim if succeeds and set.no_color { has_no_color_charge(result.charges) }
  claim if fails SetRefused(refusal) {
    refusal.name == set.name and is_true_of(refusal.reason, thesis, bindery, set)
  }

  quotes.quote(thesis, bindery, Order { ..alone(set), copies: 1 }) catch e {
    match e {
      NotOffered(refusal) => fail SetRefused { name: set.name, reason: :not_offered(refusal) }
      ChapterTooThick(refusal) => fail SetRefused { name: set.name, reason: :too_thick(refusal) }
      CoverTooThick(refusal) => fail SetRefused {
        name: set.name,
        reason: :cover_too_thick(refusal),
      }
      NoPages(refusal) => fail refusal
      TooLarge(refusal) => fail refusal
    }
  }
}

fn count_copies(sets: CopySets) -> Copies {
  claim if succeeds { result == sets.sum(set => set.copies) }

  var count = 0
  for set in sets { count = count.checked_add(set.copies) else fail TooLarge {} }

  count
}

// A set has the sheets, volumes and subtotal that it would have alone, and costs no more.
pub proof fn set_is_as_it_would_be_alone(
  thesis: [Page],
  bindery: Bindery,
  sets: CopySets,
  rush: Text?,
  at: Int,
) {
  require 0 <= at < sets.size
  claim if quote(thesis, bindery, sets, rush) returns together
      and quotes.quote(thesis, bindery, order_for(sets[at], sets[at].copies, rush)) returns apart {
    is_same_copy(together.sets[at].quote, apart)
      and together.sets[at].quote.totals.total.units + together.rush_per_order.units
        <= apart.totals.total.units
  }

  if quote(thesis, bindery, sets, rush) returns together
      and quotes.quote(thesis, bindery, order_for(sets[at], sets[at].copies, rush)) returns apart {
    // The order has at least as many copies as the set, so its discount is at least as good.
    prove sets[at].copies <= together.copies by { sum_without(sets, at, set => set.copies) }
    amounts = together.sets[at].quote.totals
    prove amounts.subtotal == apart.totals.subtotal
    prove amounts.discount_percent >= apart.totals.discount_percent
    prove amounts.discount >= apart.totals.discount
    prove amounts.per_copy <= apart.totals.per_copy
  }
}

pub proof fn together_is_no_dearer_than_apart(
  thesis: [Page],
  bindery: Bindery,
  sets: CopySets,
  rush: Text?,
  apart: [Quote],
) {
  require apart.size == sets.size

  spec are_quoted_apart = every i, set in sets {
    quotes.quote(thesis, bindery, order_for(set, set.copies, rush)) returns own and own == apart[i]
  }

  claim if are_quoted_apart and quote(thesis, bindery, sets, rush) returns together {
    together.total.units <= apart.sum(own => own.totals.total.units)
  }

  if are_quoted_apart and quote(thesis, bindery, sets, rush) returns together {
    // Apart, each set would pay at least its line, and the whole flat fee too.
    fee = together.rush_per_order.units
    prove every i in 0..sets.size {
      together.sets[i].quote.totals.total.units + fee <= apart[i].totals.total.units
    } by {
      set_is_as_it_would_be_alone(thesis, bindery, sets, rush, i)
    }
  }
}

spec fn order_for(set: CopySet, copies: Copies, rush: Text?) -> Order {
  CopySet { paper, cover, spine, one_sided, no_color, title_sheets, .. } = set
  Order { paper, cover, copies, spine, rush, one_sided, no_color, title_sheets }
}

spec fn one_copy_of(set: CopySet) -> Order { order_for(set, 1, none) }

spec fn can_make_set(thesis: [Page], bindery: Bindery, set: CopySet) -> Bool {
  can_make(lay_out(thesis, one_copy_of(set)), bindery, one_copy_of(set))
}

spec fn is_true_of(reason: Reason, thesis: [Page], bindery: Bindery, set: CopySet) -> Bool {
  order = one_copy_of(set)
  book = lay_out(thesis, order)
  not can_make(book, bindery, order) and match reason {
    :not_offered(refusal) => is_not_offered(refusal, bindery, order)
    :too_thick(refusal) =>
      sizes_for(bindery, order) is some(sizes) and names_thick_chapter(refusal, book, sizes)
    :cover_too_thick(refusal) =>
      sizes_for(bindery, order) is some(sizes) and names_thick_cover(refusal, sizes)
  }
}

// The line has the discount that the order's copies earn, and the rush's percentage but not its
// fee.
spec fn is_priced(line: SetQuote, order_copies: Int, tiers: [Discount], rush: Rush) -> Bool {
  is_best_discount(line.quote.totals.discount_percent, order_copies, tiers)
    and adds_up(line.quote.totals, line.set.copies, Rush { ..rush, per_order: 0 })
}

spec fn is_same_copy(a: Quote, b: Quote) -> Bool {
  a.volumes == b.volumes and a.charges == b.charges and a.totals.subtotal == b.totals.subtotal
}

spec fn cents_in(lines: [SetQuote]) -> Int { lines.sum(line => line.quote.totals.total.units) }
