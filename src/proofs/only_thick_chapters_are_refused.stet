// Why a book can be divided just when none of its chapters is too thick.
part of volumes

proof fn thick_chapter_rules_out_division(from: Int, to: Int, sheets: [Sheet], sizes: Thicknesses) {
  require is_too_thick(from, to, sheets, sizes)
  claim has_no_division(sheets, sizes)

  thick_chapter_blocks_the_way(0, from, to, sheets, sizes)
  no_division_unless_can_finish(sheets, sizes, 0, sizes.max.units)
}

// A volume that starts at `start` either stops short of the chapter, or has to hold all of it.
proof fn thick_chapter_blocks_the_way(
  start: Int,
  from: Int,
  to: Int,
  sheets: [Sheet],
  sizes: Thicknesses,
) {
  require is_too_thick(from, to, sheets, sizes), 0 <= start <= from
  decreases from - start
  claim not can_finish(start, sheets, sizes, 0, sizes.max.units)

  prove every end in start + 1..=sheets.size {
    not is_step(start, end, sheets, sizes, 0, sizes.max.units)
  } by {
    if end <= from {
      thick_chapter_blocks_the_way(end, from, to, sheets, sizes)
    } else if end >= to {
      wider_is_no_thinner(start, if start == 0 { 0 } else { from }, to, end, sheets, sizes)
    }
  }
}

// The first volume takes the sheets up to `end`, and as many more chapters as it has room for.
proof fn thin_chapters_can_be_divided(end: Int, sheets: [Sheet], sizes: Thicknesses) {
  require not has_thick_chapter(sheets, sizes)
  require end == 0 or is_volume(0, end, sheets, sizes, 0, sizes.max.units)
  decreases sheets.size - end
  claim can_finish(0, sheets, sizes, 0, sizes.max.units)

  next = next_break(end, sheets)
  if end < sheets.size {
    prove is_chapter(end, next, sheets) and not is_too_thick(end, next, sheets, sizes)
  }

  if end < sheets.size and span(0, next, sheets, sizes) <= sizes.max.units {
    thin_chapters_can_be_divided(next, sheets, sizes)
  } else if end > 0 {
    later_chapters_can_finish(end, sheets, sizes)
  }
}

// Once the first volume is full, each chapter that's left fits in a volume of its own.
proof fn later_chapters_can_finish(start: Int, sheets: [Sheet], sizes: Thicknesses) {
  require not has_thick_chapter(sheets, sizes), start > 0, can_end_at(sheets, start)
  require start == sheets.size
    or span(0, next_break(start, sheets), sheets, sizes) > sizes.max.units
  decreases sheets.size - start
  claim can_finish(start, sheets, sizes, 0, sizes.max.units)

  if start < sheets.size {
    end = next_break(start, sheets)
    prove is_chapter(start, end, sheets) and not is_too_thick(start, end, sheets, sizes)
    later_chapters_can_finish(end, sheets, sizes)
  }
}

// The first position after `from` where a volume may end.
spec fn next_break(from: Int, sheets: [Sheet]) -> Int {
  decreases max(sheets.size - from, 0)
  claim if 0 <= from < sheets.size {
    from < result <= sheets.size
      and can_end_at(sheets, result)
      and every at in from + 1..result { not can_end_at(sheets, at) }
  }

  if from >= sheets.size or can_end_at(sheets, from + 1) {
    from + 1
  } else {
    next_break(from + 1, sheets)
  }
}
