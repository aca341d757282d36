// The library's main call, which lays out a thesis and prices its copies.

pub module

import ./bindery { Bindery, Copies, NotOffered, Paper, Rush, named }
import ./charges {
  Charge, bills_for, cents_in, has_no_color_charge, itemizes_printing, printing_cents,
}
import ./lettering
import ./money { TooLarge, fits }
import ./pages { Page }
import ./sheets { Sheet, has_every_back_blank, has_no_needless_blank, is_laid_out_well, pages_in }
import ./totals { Totals, adds_up, is_best_discount, undiscounted_cents }
import ./typed_text
import ./volumes {
  Block, ChapterTooThick, CoverTooThick, Millimeters, Thicknesses, breaks_at_chapters,
  breaks_latest, has_no_division, maximizes_thinnest, microns, minimizes_count, minimizes_thickest,
  names_thick_chapter, names_thick_cover, sheets_in,
}

// `paper`, `cover` and `rush` are names in the price list, and `spine` is the wording to letter.
pub data Order {
  paper: Text,
  cover: Text,
  copies: Copies = 1,
  spine: Text = "",
  rush: Text? = none,
  one_sided: Bool = false,
  no_color: Bool = false,
  title_sheets: Bool = false,
}

// A title sheet comes before `contents`, which has only the thesis's own sheets. `thickness`
// includes it and the cover, and `characters` is how many of the spine's are charged for.
pub data Volume {
  contents: Block,
  thickness: Millimeters,
  spine: Text,
  characters: Size,
  has_title_sheet: Bool = false,
}

// The volumes and charges are those of one copy, since the copies are alike.
pub data Quote { volumes: List<Volume>, charges: List<Charge>, totals: Totals }

pub data NoPages {}

pub NoPages is Shown {
  fn text(self) -> Text { "the page list has no pages" }
}

pub fn quote(thesis: [Page], bindery: Bindery, order: Order) -> Quote
    fails NoPages | NotOffered | ChapterTooThick | CoverTooThick | TooLarge {
  // An order that the bindery can make is quoted, unless its price is too large to work out.
  claim can_make(lay_out(thesis, order), bindery, order) == (succeeds or fails TooLarge {})
  claim if fails TooLarge {}
      and sizes_for(bindery, order) is some(sizes)
      and volumes.divide(lay_out(thesis, order), sizes) returns blocks
      and bind(blocks, sizes, order) returns bound {
    is_too_dear(bound, bindery, order)
  }

  // A refusal's reason is true, so the student isn't sent to mend the wrong thing.
  claim (fails NoPages {}) == thesis.is_empty()
  claim if fails NotOffered(refusal) { is_not_offered(refusal, bindery, order) }
  claim if fails ChapterTooThick(refusal) {
    sizes_for(bindery, order) is some(sizes)
      and names_thick_chapter(refusal, lay_out(thesis, order), sizes)
  }

  claim if fails CoverTooThick(refusal) {
    sizes_for(bindery, order) is some(sizes) and names_thick_cover(refusal, sizes)
  }

  // These add up thicknesses and characters, which would overflow only far beyond any real book.
  claim never panics except [prelude.Slice.sum, Block.bound_thickness]
  claim terminates

  // Every page appears once, in order, and as it was given unless its color is left out.
  claim if succeeds { pages_in(sheets_of(result)) == as_printed(thesis, order) }

  // Chapters open on the right, foldouts have their own sheets, and there are no other blanks,
  // except that a one-sided copy has every back blank.
  claim if succeeds {
    every sheet in sheets_of(result) { is_laid_out_well(sheet) }
  }

  claim if succeeds and not order.one_sided { has_no_needless_blank(sheets_of(result)) }
  claim if succeeds and order.one_sided { has_every_back_blank(sheets_of(result)) }

  // If title sheets are ordered, each volume after the first has one. No other volume ever does.
  claim if succeeds {
    every i, volume in result.volumes { volume.has_title_sheet == (order.title_sheets and i > 0) }
  }

  // The book is divided only between chapters, and no volume is too thick for the binder.
  claim if succeeds { breaks_at_chapters(blocks_of(result)) }
  claim if succeeds {
    every volume in result.volumes { is_bindable(volume, bindery, order) }
  }

  // No way of dividing it that the binder can take has fewer volumes, and so fewer covers.
  // Nor does any with as many volumes make the thickest one thinner.
  claim if succeeds {
    sizes_for(bindery, order) is some(sizes)
      and minimizes_count(blocks_of(result), sheets_of(result), sizes)
      and minimizes_thickest(blocks_of(result), sheets_of(result), sizes)
  }

  // Of the divisions that are as good in both ways, none has a thicker thinnest volume, and none
  // that ties with it has a later break.
  claim if succeeds {
    sizes_for(bindery, order) is some(sizes)
      and maximizes_thinnest(blocks_of(result), sheets_of(result), sizes)
      and breaks_latest(blocks_of(result), sheets_of(result), sizes)
  }

  // The bill is for just what's in those volumes, and it adds up.
  claim if succeeds {
    cents_for(result.volumes, bindery, order) == cents_in(result.charges)
  }

  claim if succeeds { result.totals.subtotal.units == cents_in(result.charges) }
  claim if succeeds { applies_discount_and_rush(result.totals, bindery, order) }

  // Each line has the right quantity and unit price, and each spine is counted as it's lettered.
  claim if succeeds { itemizes_contents(result, bindery, order) }
  claim if succeeds {
    every i, volume in result.volumes {
      volume.spine == lettering.spine_for(order.spine, i + 1, result.volumes.size)
        and volume.characters == typed_text.count_characters(volume.spine)
    }
  }

  // A student whose thesis has no color, or who asks for none, is never charged for any.
  claim if succeeds and (order.no_color or thesis.all(page => not page.is_color)) {
    has_no_color_charge(result.charges)
  }

  if thesis.is_empty() { fail NoPages {} }
  paper = bindery.paper(order.paper)
  cover = bindery.cover(order.cover)
  rush = if order.rush is some(name) { bindery.rush_service(name) } else { Rush {} }
  sizes = Thicknesses {
    sheet: paper.thickness_mm,
    foldout: bindery.foldout.thickness_mm,
    cover: cover.thickness_mm,
    max: bindery.max_thickness_mm,
    title: if order.title_sheets { paper.thickness_mm } else { 0 },
  }

  book = lay_out(thesis, order)
  bound = bind(volumes.divide(book, sizes), sizes, order)

  priced_paper = if order.one_sided { paper.for_one_side() } else { paper }
  title_sheets = bound.count(volume => volume.has_title_sheet)
  var bill = charges.for_printing(book, priced_paper, bindery.foldout, title_sheets)
  bill.push(charges.charge(:cover, bound.size, cover.price))
  characters = bound.sum(volume => volume.characters)
  bill.push(charges.charge(:lettering, characters, bindery.lettering_per_character))
  subtotal = charges.total(bill)
  discount = totals.discount_for(order.copies, bindery.discounts)

  Quote {
    volumes: bound,
    charges: bill,
    totals: totals.work_out(subtotal, order.copies, discount, rush),
  }
}

// Returns the sheets of one copy, before they're divided into volumes.
pub fn lay_out(thesis: [Page], order: Order) -> List<Sheet> {
  if not order.no_color { return sheets.impose(thesis, order.one_sided) }
  sheets.impose(thesis.map(page => Page { ..page, is_color: false }), order.one_sided)
}

fn bind(blocks: [Block], sizes: Thicknesses, order: Order) -> List<Volume> {
  claim result.map(volume => volume.contents) == blocks
  claim every i, volume in result {
    volume.thickness.units == microns(volume.contents.sheets, sizes, i > 0)
      and volume.has_title_sheet == (order.title_sheets and i > 0)
  }

  claim every i, volume in result {
    volume.spine == lettering.spine_for(order.spine, i + 1, result.size)
      and volume.characters == typed_text.count_characters(volume.spine)
  }

  List.filled_by(blocks.size, index => {
    spine = lettering.spine_for(order.spine, index + 1, blocks.size)
    Volume {
      contents: blocks[index],
      thickness: blocks[index].bound_thickness(sizes, is_later: index > 0),
      spine,
      characters: typed_text.count_characters(spine),
      has_title_sheet: order.title_sheets and index > 0,
    }
  })
}

pub proof fn larger_order_is_no_dearer_per_copy(
  thesis: [Page],
  bindery: Bindery,
  order: Order,
  more: Copies,
) {
  require order.copies <= more
  claim if quote(thesis, bindery, order) returns small
      and quote(thesis, bindery, Order { ..order, copies: more }) returns large {
    large.totals.per_copy <= small.totals.per_copy
  }

  if quote(thesis, bindery, order) returns small
      and quote(thesis, bindery, Order { ..order, copies: more }) returns large {
    prove small.totals.subtotal == large.totals.subtotal
    prove small.totals.discount <= large.totals.discount
  }
}

// Title sheets never add to what's paid for color, or move any of the thesis to another rate.
pub proof fn title_sheets_add_only_black_sheets(thesis: [Page], bindery: Bindery, order: Order) {
  claim if quote(thesis, bindery, Order { ..order, title_sheets: false }) returns plain
      and quote(thesis, bindery, Order { ..order, title_sheets: true }) returns titled {
    titled.charges[0].item is :black_sheet
      and titled.charges[0].unit_price == plain.charges[0].unit_price
      and titled.charges[0].quantity == plain.charges[0].quantity + titled.volumes.size - 1
      and every i in 1..4 { titled.charges[i] == plain.charges[i] }
  }

  if quote(thesis, bindery, Order { ..order, title_sheets: false }) returns plain
      and quote(thesis, bindery, Order { ..order, title_sheets: true }) returns titled {
    prove sheets_of(titled) == sheets_of(plain)
    prove title_sheets_in(plain.volumes) == 0
    prove titled.volumes == [titled.volumes[0]] + titled.volumes[1..]
    prove title_sheets_in(titled.volumes[1..]) == titled.volumes.size - 1
  }
}

spec fn as_printed(thesis: [Page], order: Order) -> [Page] {
  if order.no_color { thesis.map(page => Page { ..page, is_color: false }) } else { thesis }
}

spec fn blocks_of(quoted: Quote) -> [Block] { quoted.volumes.map(volume => volume.contents) }
spec fn sheets_of(quoted: Quote) -> [Sheet] { sheets_in(blocks_of(quoted)) }
spec fn title_sheets_in(bound: [Volume]) -> Int { bound.count(volume => volume.has_title_sheet) }

pub spec fn sizes_for(bindery: Bindery, order: Order) -> Thicknesses? {
  paper = try named(bindery.papers, order.paper)
  Thicknesses {
    sheet: paper.thickness_mm,
    foldout: bindery.foldout.thickness_mm,
    cover: (try named(bindery.covers, order.cover)).thickness_mm,
    max: bindery.max_thickness_mm,
    title: if order.title_sheets { paper.thickness_mm } else { 0 },
  }
}

// A paper's one-sided prices replace its usual ones in a one-sided copy, and only there.
spec fn priced_paper_for(bindery: Bindery, order: Order) -> Paper? {
  paper = try named(bindery.papers, order.paper)
  if order.one_sided and paper.one_sided is some(prices) {
    Paper { ..paper, black: prices.black, color: prices.color }
  } else {
    paper
  }
}

pub spec fn rush_for(bindery: Bindery, rush: Text?) -> Rush? {
  name = rush else return Rush { percent: 0, per_order: 0 }
  named(bindery.rush, name)
}

// There's something to bind, the bindery offers what's ordered, and some division is thin enough.
pub spec fn can_make(book: [Sheet], bindery: Bindery, order: Order) -> Bool {
  sizes = sizes_for(bindery, order) else return false
  book.size > 0 and rush_for(bindery, order.rush) is not none and not has_no_division(book, sizes)
}

// It names something that was ordered, and lists the bindery's choices of that kind, which lack it.
pub spec fn is_not_offered(refusal: NotOffered, bindery: Bindery, order: Order) -> Bool {
  NotOffered { kind, name, offered } = refusal
  match kind {
    "paper" => name == order.paper
      and named(bindery.papers, name) is none
      and offered == bindery.papers.keys()
    "cover" => name == order.cover
      and named(bindery.covers, name) is none
      and offered == bindery.covers.keys()
    "rush service" =>
      name == order.rush and named(bindery.rush, name) is none and offered == bindery.rush.keys()
    else => false
  }
}

spec fn is_too_dear(bound: [Volume], bindery: Bindery, order: Order) -> Bool {
  subtotal = cents_for(bound, bindery, order) else return false
  rush = rush_for(bindery, order.rush) else return false
  not fits(undiscounted_cents(subtotal, order.copies, rush))
}

// The stated thickness is what the price list's own figures add up to, and is within its maximum.
spec fn is_bindable(volume: Volume, bindery: Bindery, order: Order) -> Bool {
  paper = named(bindery.papers, order.paper) else return false
  cover = named(bindery.covers, order.cover) else return false
  leaves = volume.contents.sheets.sum(sheet => {
    if sheet.front.is_foldout {
      bindery.foldout.thickness_mm.units
    } else {
      paper.thickness_mm.units
    }
  })

  title = if volume.has_title_sheet { paper.thickness_mm.units } else { 0 }
  volume.thickness.units == cover.thickness_mm.units + title + leaves
    and volume.thickness <= bindery.max_thickness_mm
}

spec fn applies_discount_and_rush(amounts: Totals, bindery: Bindery, order: Order) -> Bool {
  rush_for(bindery, order.rush) is some(rush)
    and is_best_discount(amounts.discount_percent, order.copies, bindery.discounts)
    and adds_up(amounts, order.copies, rush)
}

// What one copy of these volumes costs, before any discount or rush.
spec fn cents_for(bound: [Volume], bindery: Bindery, order: Order) -> Int? {
  paper = try priced_paper_for(bindery, order)
  cover = try named(bindery.covers, order.cover)
  printing_cents(sheets_in(bound.map(volume => volume.contents)), paper, bindery.foldout)
    + title_sheets_in(bound) * paper.black.units
    + bound.size * cover.price.units
    + bound.sum(volume => volume.characters) * bindery.lettering_per_character.units
}

spec fn itemizes_contents(quoted: Quote, bindery: Bindery, order: Order) -> Bool {
  paper = priced_paper_for(bindery, order) else return false
  cover = named(bindery.covers, order.cover) else return false
  lines = quoted.charges
  characters = quoted.volumes.sum(volume => volume.characters)
  titles = title_sheets_in(quoted.volumes)
  lines.size == 6
    and itemizes_printing(lines[..4], sheets_of(quoted), paper, bindery.foldout, titles)
    and bills_for(lines[4], :cover, quoted.volumes.size, cover.price)
    and bills_for(lines[5], :lettering, characters, bindery.lettering_per_character)
}
