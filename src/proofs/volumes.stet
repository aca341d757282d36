// Why filling each volume in turn makes the fewest, and why the search for a limit finds the
// lowest.
part of volumes

// No volume has room for the chapter that opens the next one.
spec fn are_full(volumes: [Block], sizes: Thicknesses, limit: Int) -> Bool {
  every i in 1..volumes.size {
    has_no_room(volumes[i - 1].sheets, volumes[i].sheets, sizes, limit)
  }
}

spec fn has_no_room(volume: [Sheet], next: [Sheet], sizes: Thicknesses, limit: Int) -> Bool {
  every end in 1..=next.size {
    if can_end_at(next, end) { microns(volume + next[..end], sizes) > limit }
  }
}

spec fn can_end_at(sheets: [Sheet], end: Int) -> Bool {
  end == sheets.size or 0 <= end < sheets.size and sheets[end].front.starts_chapter
}

proof fn part_is_no_thicker(sheets: [Sheet], from: Int, to: Int, sizes: Thicknesses) {
  require 0 <= from <= to <= sheets.size
  claim 0 <= microns(sheets[from..to], sizes) <= microns(sheets, sizes)
}

proof fn first_volume_comes_off(volumes: [Block], sheets: [Sheet], sizes: Thicknesses, limit: Int) {
  require is_division(volumes, sheets, sizes, limit), volumes.size > 0

  spec end = volumes[0].sheets.size
  claim 0 < end <= sheets.size and volumes[0].sheets == sheets[..end] and can_end_at(sheets, end)
  claim is_division(volumes[1..], sheets[end..], sizes, limit)

  prove volumes == [volumes[0]] + volumes[1..]
}

// The full volumes start `lead` sheets ahead of the others, and never fall behind them.
proof fn full_volumes_are_fewest(
  full: [Block],
  other: [Block],
  sheets: [Sheet],
  lead: Int,
  sizes: Thicknesses,
  limit: Int,
) {
  require 0 <= lead <= sheets.size
  require is_division(full, sheets[lead..], sizes, limit), are_full(full, sizes, limit)
  require is_division(other, sheets, sizes, limit)
  decreases full.size
  claim full.size <= other.size

  if full.size > 0 {
    first_volume_comes_off(full, sheets[lead..], sizes, limit)
    first_volume_comes_off(other, sheets, sizes, limit)
    full_end = lead + full[0].sheets.size
    other_end = other[0].sheets.size
    if other_end > full_end {
      first_volume_comes_off(full[1..], sheets[full_end..], sizes, limit)
      end = min(other_end - full_end, full[1].sheets.size)
      part_is_no_thicker(other[0].sheets, lead, full_end + end, sizes)
    }

    // Otherwise the other volume would hold the full one and the chapter that it has no room for.
    prove other_end <= full_end
    full_volumes_are_fewest(
      full[1..],
      other[1..],
      sheets[other_end..],
      full_end - other_end,
      sizes,
      limit,
    )
  }
}

proof fn stays_without_room(
  volume: [Sheet],
  next: [Sheet],
  more: [Sheet],
  sizes: Thicknesses,
  limit: Int,
) {
  require next.size > 0, has_no_room(volume, next, sizes, limit)
  claim has_no_room(volume, next + more, sizes, limit)
}

proof fn no_division_has_fewer(full: [Block], sheets: [Sheet], sizes: Thicknesses, limit: Int) {
  require is_division(full, sheets, sizes, limit), are_full(full, sizes, limit)
  claim is_fewest(full, sheets, sizes, limit)

  prove every other: List<Block> {
    if is_division(other, sheets, sizes, limit) { full.size <= other.size }
  } by {
    full_volumes_are_fewest(full, other, sheets, 0, sizes, limit)
  }
}

spec fn needs_more_than(count: Int, sheets: [Sheet], sizes: Thicknesses, limit: Int) -> Bool {
  every volumes: List<Block> {
    if is_division(volumes, sheets, sizes, limit) { volumes.size > count }
  }
}

proof fn lowest_limit_is_thinnest(best: [Block], sheets: [Sheet], sizes: Thicknesses, lowest: Int) {
  require is_division(best, sheets, sizes, lowest)
  require lowest == 0 or needs_more_than(best.size, sheets, sizes, lowest - 1)
  claim is_thinnest(best, sheets, sizes)
}

// Sheets with no chapter break among them end up in one volume, however the book is divided.
proof fn unbroken_sheets_fit(
  volumes: [Block],
  sheets: [Sheet],
  from: Int,
  to: Int,
  sizes: Thicknesses,
  limit: Int,
) {
  require is_division(volumes, sheets, sizes, limit)
  require 0 <= from < to <= sheets.size, is_unbroken(sheets[from..to])
  decreases volumes.size
  claim microns(sheets[from..to], sizes) <= limit

  first_volume_comes_off(volumes, sheets, sizes, limit)
  end = volumes[0].sheets.size
  if end <= from {
    unbroken_sheets_fit(volumes[1..], sheets[end..], from - end, to - end, sizes, limit)
  }
}

proof fn thick_chapter_rules_out_division(chapters: [Block], sizes: Thicknesses, limit: Int) {
  require breaks_at_chapters(chapters), every chapter in chapters { is_unbroken(chapter.sheets) }
  claim if any chapter in chapters { microns(chapter.sheets, sizes) > limit } {
    has_no_division(sheets_in(chapters), sizes, limit)
  }

  if chapters.find_where(chapter => microns(chapter.sheets, sizes) > limit) is some(at) {
    sheets = sheets_in(chapters)
    from = sheets_in(chapters[..at]).size
    to = from + chapters[at].sheets.size
    prove chapters == chapters[..at] + [chapters[at]] + chapters[at + 1..]
    prove every volumes: List<Block> {
      if is_division(volumes, sheets, sizes, limit) { microns(sheets[from..to], sizes) <= limit }
    } by {
      unbroken_sheets_fit(volumes, sheets, from, to, sizes, limit)
    }
  }
}
