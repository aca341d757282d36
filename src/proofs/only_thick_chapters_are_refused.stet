// Why a book can be divided just when none of its chapters is too thick.
part of volumes

proof fn thick_chapter_rules_out_division(book: Book, from: Int, to: Int) {
  require is_too_thick(from, to, book.sheets, book.sizes)
  claim has_no_division(book.sheets, book.sizes)

  thick_chapter_blocks_the_way(book, 0, from, to)
  no_division_unless_can_finish(book, book.full_range())
}

// A volume that starts at `start` either stops short of the chapter, or has to hold all of it.
proof fn thick_chapter_blocks_the_way(book: Book, start: Int, from: Int, to: Int) {
  require is_too_thick(from, to, book.sheets, book.sizes), 0 <= start <= from
  decreases from - start
  claim not can_finish(book, start, book.full_range())

  prove every end in start + 1..=book.sheets.size {
    not is_step(book, start, end, book.full_range())
  } by {
    if end <= from { thick_chapter_blocks_the_way(book, end, from, to) }
  }
}

// The first volume takes the sheets up to `end`, and as many more chapters as it has room for.
proof fn thin_chapters_can_be_divided(book: Book, end: Int) {
  require not has_thick_chapter(book.sheets, book.sizes)
  require end == 0 or is_volume(book, 0, end, book.full_range())
  decreases book.sheets.size - end
  claim can_finish(book, 0, book.full_range())

  Book { sheets, sizes } = book
  next = chapter_end(sheets, end)
  if end < sheets.size and span(book, 0, next) <= sizes.max.units {
    thin_chapters_can_be_divided(book, next)
  } else if end > 0 {
    later_chapters_can_finish(book, end)
  }
}

// Once the first volume is full, each chapter that's left fits in a volume of its own.
proof fn later_chapters_can_finish(book: Book, start: Int) {
  require not has_thick_chapter(book.sheets, book.sizes), start > 0, can_end_at(book.sheets, start)
  require start == book.sheets.size
    or span(book, 0, chapter_end(book.sheets, start)) > book.sizes.max.units
  decreases book.sheets.size - start
  claim can_finish(book, start, book.full_range())

  if start < book.sheets.size {
    later_chapters_can_finish(book, chapter_end(book.sheets, start))
  }
}

// The first position after `from` where a volume may end.
spec fn chapter_end(sheets: [Sheet], from: Int) -> Int {
  decreases max(sheets.size - from, 0)
  claim if 0 <= from < sheets.size {
    from < result <= sheets.size
      and can_end_at(sheets, result)
      and every at in from + 1..result { not can_end_at(sheets, at) }
  }

  if from >= sheets.size or can_end_at(sheets, from + 1) { return from + 1 }
  chapter_end(sheets, from + 1)
}
