// Quotes several sets of unlike copies as one order, which shares a discount and a rush.

pub module

import ./bindery { Bindery, Copies, NotOffered, Rush }
import ./money { Percent, Price, TooLarge }
import ./pages { Page }
import ./quotes { NoPages, Order, Quote }
import ./sets { CopySet, CopySets, shown }
import ./totals
import ./volumes { ChapterTooThick }

// The quote's total is this set's line in the order, and so has no flat rush fee.
pub data SetQuote { set: CopySet, quote: Quote }

// `copies` is how many there are in all the sets.
pub data OrderQuote { sets: List<SetQuote>, copies: Copies, rush_per_order: Price, total: Price }

pub type Reason = not_offered(NotOffered) | too_thick(ChapterTooThick)

pub data SetRefused { name: Text, reason: Reason }

pub SetRefused is Shown {
  fn text(self) -> Text {
    match @reason {
      :not_offered(refusal) => "{shown(@name)}: {refusal}"
      :too_thick(refusal) => "{shown(@name)}: {refusal}"
    }
  }
}

// `rush` names one of the bindery's rush services, and covers the whole order.
pub fn quote(thesis: [Page], bindery: Bindery, sets: CopySets, rush: Text? = none) -> OrderQuote
    fails NoPages | NotOffered | SetRefused | TooLarge {
  if thesis.is_empty() { fail NoPages {} }
  service = if rush is some(name) { bindery.rush_service(name) } else { Rush {} }

  var quoted = List<SetQuote>()
  for set in sets {
    quoted.push(SetQuote { set, quote: quote_one_copy(thesis, bindery, set) })
  }

  copies = count_copies(sets)
  var total = service.per_order
  for edit line in quoted {
    line.quote.totals = totals.work_out_part(
      line.quote.totals.subtotal,
      line.set.copies,
      copies,
      bindery.discounts,
      Rush { percent: service.percent },
    )
    total = money.add(total, line.quote.totals.total)
  }

  OrderQuote { sets: quoted, copies, rush_per_order: service.per_order, total }
}

// What would be ordered if the set were ordered by itself.
pub fn alone(set: CopySet, rush: Text? = none) -> Order {
  Order {
    paper: set.paper,
    cover: set.cover,
    copies: set.copies,
    spine: set.spine,
    rush,
    one_sided: set.one_sided,
    no_color: set.no_color,
  }
}

// Just one copy is quoted, since the whole set could be too dear without the order's discount.
fn quote_one_copy(thesis: [Page], bindery: Bindery, set: CopySet) -> Quote {
  quotes.quote(thesis, bindery, Order { ..alone(set), copies: 1 }) catch e {
    match e {
      NotOffered(refusal) => fail SetRefused { name: set.name, reason: :not_offered(refusal) }
      ChapterTooThick(refusal) => fail SetRefused { name: set.name, reason: :too_thick(refusal) }
      NoPages(refusal) => fail refusal
      TooLarge(refusal) => fail refusal
    }
  }
}

fn count_copies(sets: CopySets) -> Copies {
  var count = 0
  for set in sets { count = count.checked_add(set.copies) else fail TooLarge {} }
  count
}
