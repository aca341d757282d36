// Divides a book's sheets into volumes that the binder can take.
//
// A place in the book is given as a position, which is the number of sheets before it. So a chapter
// or a volume is the sheets between two positions, and only the answer is copied into blocks.

pub module

import ./sheets { Sheet, pages_on }

part search, proofs/division_is_best, proofs/only_thick_chapters_are_refused

pub type Millimeters = Decimal(3)

// Ten meters is beyond any binder, and keeps a sum of thicknesses from overflowing.
pub type Thickness = Millimeters where 0 <= it <= 10_000

// `foldout` is a foldout's thickness once it's folded, and `cover` is that of both boards. `title`
// is that of the title sheet in each volume after the first, or 0 if they have none.
pub data Thicknesses {
  sheet: Thickness,
  foldout: Thickness,
  cover: Thickness,
  max: Thickness,
  title: Thickness = 0,
}

// Sheets that follow one another, such as the contents of a volume.
pub data Block { sheets: List<Sheet> }

// `thickness` is what a volume of just this chapter would measure. `title` is how much of that is a
// title sheet, or 0 if it would have none.
pub data ChapterTooThick {
  first_page: Int,
  last_page: Int,
  thickness: Millimeters,
  max: Thickness,
  title: Thickness = 0,
}

pub ChapterTooThick is Shown {
  fn text(self) -> Text {
    with_title = if @title > 0 { " with its {@title} mm title sheet" } else { "" }
    "pages {@first_page}-{@last_page} have no chapter break, and would make a volume "
      + "{@thickness} mm thick{with_title}, but the binder's maximum is {@max} mm"
  }
}

// The cover alone is as thick as the maximum, or thicker, so no chapter break would help.
pub data CoverTooThick { thickness: Thickness, max: Thickness }

pub CoverTooThick is Shown {
  fn text(self) -> Text {
    "the cover is {@thickness} mm thick, and leaves no room for pages: "
      + "the binder's maximum is {@max} mm"
  }
}

pub fn Block.first_page(self) -> Int {
  require not @sheets.is_empty()

  @sheets[0].front.number
}

pub fn Block.last_page(self) -> Int {
  require not @sheets.is_empty()

  last = @sheets[@sheets.size - 1]
  (last.back else last.front).number
}

fn Thicknesses.of_sheet(self, sheet: Sheet) -> Thickness {
  if sheet.is_foldout() { @foldout } else { @sheet }
}

fn Thicknesses.of_sheets(self, sheets: [Sheet]) -> Millimeters {
  sheets.sum(sheet => Millimeters(@of_sheet(sheet)))
}

// The thickness of these sheets in their cover, and behind any title sheet if it's a later volume.
pub fn Block.bound_thickness(self, sizes: Thicknesses, is_later: Bool = false) -> Millimeters {
  claim result.units == microns(@sheets, sizes, is_later)

  title: Millimeters = if is_later { sizes.title } else { 0 }
  sizes.cover + title + sizes.of_sheets(@sheets)
}

// Returns the fewest volumes that hold the sheets, divided only between chapters. Of such
// divisions, it picks one whose thickest volume is as thin as it can be, then one whose thinnest is
// as thick as it can be, and then the one with the latest breaks.
pub fn divide(sheets: [Sheet], sizes: Thicknesses) -> List<Block>
    fails ChapterTooThick | CoverTooThick {
  claim if succeeds { is_division(result, sheets, sizes, sizes.max.units) }
  claim if succeeds { minimizes_count(result, sheets, sizes) }
  claim if succeeds { minimizes_thickest(result, sheets, sizes) }
  claim if succeeds { maximizes_thinnest(result, sheets, sizes) }
  claim if succeeds { breaks_latest(result, sheets, sizes) }

  // A book is refused only if there's no way to bind it, which is when one chapter is too thick.
  claim if fails { has_no_division(sheets, sizes) }
  claim fails == has_thick_chapter(sheets, sizes)
  claim if fails ChapterTooThick(refusal) { names_thick_chapter(refusal, sheets, sizes) }
  claim if fails CoverTooThick(refusal) { names_thick_cover(refusal, sizes) }

  book = Book { sheets, sizes }
  if find_thick_chapter(sheets, sizes) is some((start, end)) {
    proof thick_chapter_rules_out_division(book, start, end)
    if sizes.cover >= sizes.max {
      fail CoverTooThick { thickness: sizes.cover, max: sizes.max }
    }

    chapter = Block { sheets: copy sheets[start..end] }
    fail ChapterTooThick {
      first_page: chapter.first_page(),
      last_page: chapter.last_page(),
      thickness: chapter.bound_thickness(sizes, is_later: start > 0),
      max: sizes.max,
      title: if start > 0 { sizes.title } else { 0 },
    }
  }

  proof thin_chapters_can_be_divided(book, 0)
  best_division(book)
}

// Returns where the first chapter that no volume can hold starts and ends.
fn find_thick_chapter(sheets: [Sheet], sizes: Thicknesses) -> (Int, Int)? {
  claim if result is some((start, end)) {
    is_too_thick(start, end, sheets, sizes)
  } else {
    not has_thick_chapter(sheets, sizes)
  }

  // A chapter is bound behind a title sheet, or else behind all the sheets before it. Those can be
  // the thinner of the two, if they're foldouts.
  var start = 0, least_in_front: Thickness = 0
  for end in 1..=sheets.size {
    invariant 0 <= start < end and (start == 0 or can_end_at(sheets, start))
    invariant every at in start + 1..end { not can_end_at(sheets, at) }
    invariant sizes.cover.units + least_in_front.units
      == min(microns(sheets[..start], sizes, false), microns([], sizes, true))
    invariant every to in 0..end {
      every from in 0..to { not is_too_thick(from, to, sheets, sizes) }
    }

    if end < sheets.size and not sheets[end].front.starts_chapter { continue }
    paper = sizes.of_sheets(sheets[start..end])
    if paper > sizes.max - sizes.cover - least_in_front { return (start, end) }
    least_in_front = min(least_in_front + paper, sizes.title)
    start = end
  }

  none
}

// These volumes hold just the sheets, break only at chapters, and are each within `limit` microns.
pub spec fn is_division(volumes: [Block], sheets: [Sheet], sizes: Thicknesses, limit: Int) -> Bool {
  sheets_in(volumes) == sheets
    and breaks_at_chapters(volumes)
    and every i, volume in volumes { microns(volume.sheets, sizes, i > 0) <= limit }
}

// No division that the binder can take has fewer volumes.
pub spec fn minimizes_count(volumes: [Block], sheets: [Sheet], sizes: Thicknesses) -> Bool {
  every other: List<Block> {
    if is_division(other, sheets, sizes, sizes.max.units) { volumes.size <= other.size }
  }
}

// If as many volumes, or fewer, can be within some limit, then these are within it too.
pub spec fn minimizes_thickest(volumes: [Block], sheets: [Sheet], sizes: Thicknesses) -> Bool {
  every other: List<Block> {
    every limit: Int {
      if other.size <= volumes.size and is_division(other, sheets, sizes, limit) {
        every i, volume in volumes { microns(volume.sheets, sizes, i > 0) <= limit }
      }
    }
  }
}

// If a rival's volumes are all of some thickness or more, then so are these.
pub spec fn maximizes_thinnest(volumes: [Block], sheets: [Sheet], sizes: Thicknesses) -> Bool {
  every other: List<Block> {
    every least: Int {
      if is_rival(other, volumes, sheets, sizes) and are_at_least(other, sizes, least) {
        are_at_least(volumes, sizes, least)
      }
    }
  }
}

// If a rival has no volume thinner than the thinnest of these, none of its breaks comes later.
pub spec fn breaks_latest(volumes: [Block], sheets: [Sheet], sizes: Thicknesses) -> Bool {
  every other: List<Block> {
    every i, volume in volumes {
      if is_rival(other, volumes, sheets, sizes)
          and are_at_least(other, sizes, microns(volume.sheets, sizes, i > 0)) {
        every n in 0..=other.size { sheets_in(other[..n]).size <= sheets_in(volumes[..n]).size }
      }
    }
  }
}

// `other` is a division with no more volumes than these, and none thicker than the thickest of
// them.
spec fn is_rival(other: [Block], volumes: [Block], sheets: [Sheet], sizes: Thicknesses) -> Bool {
  other.size <= volumes.size and any i, volume in volumes {
    is_division(other, sheets, sizes, microns(volume.sheets, sizes, i > 0))
  }
}

spec fn are_at_least(volumes: [Block], sizes: Thicknesses, least: Int) -> Bool {
  every i, volume in volumes { microns(volume.sheets, sizes, i > 0) >= least }
}

pub spec fn has_no_division(sheets: [Sheet], sizes: Thicknesses) -> Bool {
  every volumes: List<Block> { not is_division(volumes, sheets, sizes, sizes.max.units) }
}

// A volume may end where a chapter starts, or where the book ends.
spec fn can_end_at(sheets: [Sheet], end: Int) -> Bool {
  end == sheets.size or 0 <= end < sheets.size and sheets[end].front.starts_chapter
}

// The sheets between these positions are one whole chapter, or all that comes before the first.
spec fn is_chapter(from: Int, to: Int, sheets: [Sheet]) -> Bool {
  0 <= from < to <= sheets.size
    and (from == 0 or can_end_at(sheets, from))
    and can_end_at(sheets, to)
    and every at in from + 1..to { not can_end_at(sheets, at) }
}

// The chapter is over the maximum at the end of the first volume, and by itself in a later one.
spec fn is_too_thick(from: Int, to: Int, sheets: [Sheet], sizes: Thicknesses) -> Bool {
  is_chapter(from, to, sheets)
    and microns(sheets[..to], sizes, false) > sizes.max.units
    and microns(sheets[from..to], sizes, true) > sizes.max.units
}

spec fn has_thick_chapter(sheets: [Sheet], sizes: Thicknesses) -> Bool {
  any to in 0..=sheets.size {
    any from in 0..to { is_too_thick(from, to, sheets, sizes) }
  }
}

// The refusal gives the pages and the thickness of a chapter that no volume has room for, though
// the cover leaves some.
pub spec fn names_thick_chapter(
  refusal: ChapterTooThick,
  sheets: [Sheet],
  sizes: Thicknesses,
) -> Bool {
  sizes.cover < sizes.max
    and refusal.max == sizes.max
    and refusal.thickness > sizes.max
    and any to in 0..=sheets.size {
      any from in 0..to {
        is_too_thick(from, to, sheets, sizes)
          and describes(refusal, sheets[from..to], from > 0, sizes)
      }
    }
}

spec fn describes(
  refusal: ChapterTooThick,
  chapter: [Sheet],
  is_later: Bool,
  sizes: Thicknesses,
) -> Bool {
  chapter.size > 0
    and refusal.first_page == chapter[0].front.number
    and refusal.last_page == pages_on(chapter[chapter.size - 1]).last()?.number
    and refusal.thickness.units == microns(chapter, sizes, is_later)
    and refusal.thickness.units == microns(chapter, sizes, false) + refusal.title.units
}

pub spec fn names_thick_cover(refusal: CoverTooThick, sizes: Thicknesses) -> Bool {
  refusal.thickness == sizes.cover and refusal.max == sizes.max and sizes.cover >= sizes.max
}

pub spec fn sheets_in(blocks: [Block]) -> [Sheet] { blocks.flat_map(block => block.sheets) }

// No block is empty, and each one after the first opens with a chapter.
pub spec fn breaks_at_chapters(blocks: [Block]) -> Bool {
  every i in 0..blocks.size {
    blocks[i].sheets.size > 0 and (i == 0 or blocks[i].sheets[0].front.starts_chapter)
  }
}

// The thickness of a volume of these sheets, in thousandths of a millimeter.
pub spec fn microns(sheets: [Sheet], sizes: Thicknesses, is_later: Bool) -> Int {
  title = if is_later { sizes.title.units } else { 0 }
  sizes.cover.units + title + sheets.sum(sheet => if sheet.front.is_foldout {
    sizes.foldout.units
  } else {
    sizes.sheet.units
  })
}
