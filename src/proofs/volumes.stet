// Why filling each volume in turn makes the fewest, and why the search for a limit finds the
// lowest.
part of volumes

// As `is_division`, for the rest of a book. If `is_later`, there are volumes before these.
spec fn divides_rest(
  volumes: [Block],
  is_later: Bool,
  sheets: [Sheet],
  sizes: Thicknesses,
  limit: Int,
) -> Bool {
  sheets_in(volumes) == sheets
    and breaks_at_chapters(volumes)
    and every i, volume in volumes { microns(volume.sheets, sizes, is_later or i > 0) <= limit }
}

// No volume has room for the chapter that opens the next one.
spec fn are_full(volumes: [Block], is_later: Bool, sizes: Thicknesses, limit: Int) -> Bool {
  every i in 1..volumes.size {
    has_no_room(volumes[i - 1].sheets, is_later or i > 1, volumes[i].sheets, sizes, limit)
  }
}

spec fn has_no_room(
  volume: [Sheet],
  is_later: Bool,
  next: [Sheet],
  sizes: Thicknesses,
  limit: Int,
) -> Bool {
  every end in 1..=next.size {
    if can_end_at(next, end) { microns(volume + next[..end], sizes, is_later) > limit }
  }
}

spec fn can_end_at(sheets: [Sheet], end: Int) -> Bool {
  end == sheets.size or 0 <= end < sheets.size and sheets[end].front.starts_chapter
}

proof fn part_is_no_thicker(
  sheets: [Sheet],
  from: Int,
  to: Int,
  sizes: Thicknesses,
  is_later: Bool,
) {
  require 0 <= from <= to <= sheets.size
  claim 0 <= microns(sheets[from..to], sizes, is_later) <= microns(sheets, sizes, is_later)
}

proof fn first_volume_comes_off(
  volumes: [Block],
  is_later: Bool,
  sheets: [Sheet],
  sizes: Thicknesses,
  limit: Int,
) {
  require divides_rest(volumes, is_later, sheets, sizes, limit), volumes.size > 0

  spec end = volumes[0].sheets.size
  claim 0 < end <= sheets.size and volumes[0].sheets == sheets[..end] and can_end_at(sheets, end)
  claim divides_rest(volumes[1..], true, sheets[end..], sizes, limit)

  prove volumes == [volumes[0]] + volumes[1..]
}

// The full volumes start `lead` sheets ahead of the others, and never fall behind them.
proof fn full_volumes_are_fewest(
  full: [Block],
  other: [Block],
  is_later: Bool,
  sheets: [Sheet],
  lead: Int,
  sizes: Thicknesses,
  limit: Int,
) {
  require 0 <= lead <= sheets.size
  require divides_rest(full, is_later, sheets[lead..], sizes, limit)
  require are_full(full, is_later, sizes, limit)
  require divides_rest(other, is_later, sheets, sizes, limit)
  decreases full.size
  claim full.size <= other.size

  if full.size > 0 {
    first_volume_comes_off(full, is_later, sheets[lead..], sizes, limit)
    first_volume_comes_off(other, is_later, sheets, sizes, limit)
    full_end = lead + full[0].sheets.size
    other_end = other[0].sheets.size
    if other_end > full_end {
      first_volume_comes_off(full[1..], true, sheets[full_end..], sizes, limit)
      end = min(other_end - full_end, full[1].sheets.size)
      part_is_no_thicker(other[0].sheets, lead, full_end + end, sizes, is_later)
    }

    // Otherwise the other volume would hold the full one and the chapter that it has no room for.
    prove other_end <= full_end
    full_volumes_are_fewest(
      full[1..],
      other[1..],
      true,
      sheets[other_end..],
      full_end - other_end,
      sizes,
      limit,
    )
  }
}

proof fn stays_without_room(
  volume: [Sheet],
  is_later: Bool,
  next: [Sheet],
  more: [Sheet],
  sizes: Thicknesses,
  limit: Int,
) {
  require next.size > 0, has_no_room(volume, is_later, next, sizes, limit)
  claim has_no_room(volume, is_later, next + more, sizes, limit)
}

proof fn no_division_has_fewer(full: [Block], sheets: [Sheet], sizes: Thicknesses, limit: Int) {
  require is_division(full, sheets, sizes, limit), are_full(full, false, sizes, limit)
  claim is_fewest(full, sheets, sizes, limit)

  prove every other: List<Block> {
    if is_division(other, sheets, sizes, limit) { full.size <= other.size }
  } by {
    full_volumes_are_fewest(full, other, false, sheets, 0, sizes, limit)
  }
}

spec fn needs_more_than(count: Int, sheets: [Sheet], sizes: Thicknesses, limit: Int) -> Bool {
  every volumes: List<Block> {
    if is_division(volumes, sheets, sizes, limit) { volumes.size > count }
  }
}

proof fn lowest_limit_is_thinnest(best: [Block], sheets: [Sheet], sizes: Thicknesses, lowest: Int) {
  require is_division(best, sheets, sizes, lowest)
  require lowest == 0 or needs_more_than(best.size, sheets, sizes, lowest - 1)
  claim is_thinnest(best, sheets, sizes)
}

// Sheets with no chapter break among them end up in one volume, however the book is divided. That's
// either the first, with all the sheets before them, or a later one.
proof fn unbroken_sheets_fit(
  volumes: [Block],
  is_later: Bool,
  sheets: [Sheet],
  from: Int,
  to: Int,
  sizes: Thicknesses,
  limit: Int,
) {
  require divides_rest(volumes, is_later, sheets, sizes, limit)
  require 0 <= from < to <= sheets.size, is_unbroken(sheets[from..to])
  decreases volumes.size
  claim microns(sheets[..to], sizes, is_later) <= limit
    or microns(sheets[from..to], sizes, true) <= limit

  first_volume_comes_off(volumes, is_later, sheets, sizes, limit)
  end = volumes[0].sheets.size
  if end <= from {
    unbroken_sheets_fit(volumes[1..], true, sheets[end..], from - end, to - end, sizes, limit)
  }
}

proof fn thick_chapter_rules_out_division(chapters: [Block], sizes: Thicknesses, limit: Int) {
  require breaks_at_chapters(chapters), every chapter in chapters { is_unbroken(chapter.sheets) }
  claim if has_thick_chapter(chapters, sizes, limit) {
    has_no_division(sheets_in(chapters), sizes, limit)
  }

  if range_list(0, chapters.size).find_where(i => is_too_thick(chapters, i, sizes, limit))
      is some(at) {
    sheets = sheets_in(chapters)
    from = sheets_in(chapters[..at]).size
    to = from + chapters[at].sheets.size
    prove chapters == chapters[..at] + [chapters[at]] + chapters[at + 1..]
    prove every volumes: List<Block> {
      if is_division(volumes, sheets, sizes, limit) {
        microns(sheets[..to], sizes, false) <= limit
          or microns(sheets[from..to], sizes, true) <= limit
      }
    } by {
      unbroken_sheets_fit(volumes, false, sheets, from, to, sizes, limit)
    }
  }
}
