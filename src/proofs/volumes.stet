// Why a chapter that's too thick rules out every division.
part of volumes

// As `is_division`, for the rest of a book. If `is_later`, there are volumes before these.
spec fn divides_rest(
  volumes: [Block],
  is_later: Bool,
  sheets: [Sheet],
  sizes: Thicknesses,
  limit: Int,
) -> Bool {
  sheets_in(volumes) == sheets
    and breaks_at_chapters(volumes)
    and every i, volume in volumes { microns(volume.sheets, sizes, is_later or i > 0) <= limit }
}

spec fn can_end_at(sheets: [Sheet], end: Int) -> Bool {
  end == sheets.size or 0 <= end < sheets.size and sheets[end].front.starts_chapter
}

proof fn first_volume_comes_off(
  volumes: [Block],
  is_later: Bool,
  sheets: [Sheet],
  sizes: Thicknesses,
  limit: Int,
) {
  require divides_rest(volumes, is_later, sheets, sizes, limit), volumes.size > 0

  spec end = volumes[0].sheets.size
  claim 0 < end <= sheets.size and volumes[0].sheets == sheets[..end] and can_end_at(sheets, end)
  claim divides_rest(volumes[1..], true, sheets[end..], sizes, limit)

  prove volumes == [volumes[0]] + volumes[1..]
}

// Sheets with no chapter break among them end up in one volume, however the book is divided. That's
// either the first, with all the sheets before them, or a later one.
proof fn unbroken_sheets_fit(
  volumes: [Block],
  is_later: Bool,
  sheets: [Sheet],
  from: Int,
  to: Int,
  sizes: Thicknesses,
  limit: Int,
) {
  require divides_rest(volumes, is_later, sheets, sizes, limit)
  require 0 <= from < to <= sheets.size, is_unbroken(sheets[from..to])
  decreases volumes.size
  claim microns(sheets[..to], sizes, is_later) <= limit
    or microns(sheets[from..to], sizes, true) <= limit

  first_volume_comes_off(volumes, is_later, sheets, sizes, limit)
  end = volumes[0].sheets.size
  if end <= from {
    unbroken_sheets_fit(volumes[1..], true, sheets[end..], from - end, to - end, sizes, limit)
  }
}

proof fn thick_chapter_rules_out_division(chapters: [Block], sizes: Thicknesses) {
  require breaks_at_chapters(chapters), every chapter in chapters { is_unbroken(chapter.sheets) }
  claim if has_thick_chapter(chapters, sizes) { has_no_division(sheets_in(chapters), sizes) }

  if range_list(0, chapters.size).find_where(i => is_too_thick(chapters, i, sizes)) is some(at) {
    sheets = sheets_in(chapters)
    limit = sizes.max.units
    from = sheets_in(chapters[..at]).size
    to = from + chapters[at].sheets.size
    prove chapters == chapters[..at] + [chapters[at]] + chapters[at + 1..]
    prove every volumes: List<Block> {
      if is_division(volumes, sheets, sizes, limit) {
        microns(sheets[..to], sizes, false) <= limit
          or microns(sheets[from..to], sizes, true) <= limit
      }
    } by {
      unbroken_sheets_fit(volumes, false, sheets, from, to, sizes, limit)
    }
  }
}
