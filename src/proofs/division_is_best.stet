// Why ending each volume as late as it can makes the fewest, and why narrowing the range of their
// thicknesses finds the best division.
//
// The claims on `divide` are about blocks, as its callers see them, and the search works on
// positions. So the first lemmas take any other division to positions, where it can be compared,
// and the last ones take the search's answer back to blocks.
part of volumes

// Where the first `count` volumes end.
spec fn end_of(volumes: [Block], count: Int) -> Int {
  if 0 <= count <= volumes.size { sheets_in(volumes[..count]).size } else { 0 }
}

proof fn block_lies_between_ends(blocks: [Block], at: Int, sheets: [Sheet]) {
  require sheets_in(blocks) == sheets, breaks_at_chapters(blocks), 0 <= at < blocks.size

  spec from = end_of(blocks, at)
  spec to = end_of(blocks, at + 1)
  claim 0 <= from < to <= sheets.size and (from == 0) == (at == 0) and can_end_at(sheets, to)
  claim sheets[..from] == sheets_in(blocks[..at]) and sheets[from..to] == blocks[at].sheets
}

proof fn volume_lies_between_ends(book: Book, volumes: [Block], at: Int, range: Range) {
  require is_within(book, volumes, range), 0 <= at < volumes.size
  claim is_volume(book, end_of(volumes, at), end_of(volumes, at + 1), range)
  claim (end_of(volumes, at) == 0) == (at == 0)

  block_lies_between_ends(volumes, at, book.sheets)
}

proof fn division_can_finish(book: Book, volumes: [Block], at: Int, range: Range) {
  require is_within(book, volumes, range), 0 <= at <= volumes.size
  decreases volumes.size - at
  claim can_finish(book, end_of(volumes, at), range)

  if at < volumes.size {
    volume_lies_between_ends(book, volumes, at, range)
    division_can_finish(book, volumes, at + 1, range)
  }
}

proof fn no_division_unless_can_finish(book: Book, range: Range) {
  claim every other: List<Block> {
    if is_within(book, other, range) { can_finish(book, 0, range) }
  } by {
    division_can_finish(book, other, 0, range)
  }
}

proof fn wider_is_no_thinner(book: Book, start: Int, from: Int, to: Int, end: Int) {
  require 0 <= start <= from <= to <= end <= book.sheets.size, (start == 0) == (from == 0)
  claim 0 <= span(book, from, to) <= span(book, start, end)
}

// After any number of volumes, the latest division is at least as far on as another in its range.
proof fn latest_stays_ahead(book: Book, latest: Division, other: [Block], count: Int) {
  require is_latest(book, latest), is_within(book, other, latest.range)
  require 0 <= count <= latest.ends.size
  decreases count
  claim count <= other.size and end_of(other, count) <= start_of(latest.ends, count)

  if count > 0 {
    latest_stays_ahead(book, latest, other, count - 1)
    from = start_of(latest.ends, count - 1)
    prove is_last_end(book, from, latest.ends[count - 1], latest.range)
    volume_lies_between_ends(book, other, count - 1, latest.range)
    division_can_finish(book, other, count, latest.range)
    to = end_of(other, count)
    if to > latest.ends[count - 1] {
      // The other's volume would be a later end for this one too.
      wider_is_no_thinner(book, end_of(other, count - 1), from, to, to)
    }
  }
}

proof fn latest_is_fewest(book: Book, latest: Division) {
  require is_latest(book, latest)
  claim needs_at_least(book, latest.ends.size, latest.range)

  prove every other: List<Block> {
    if is_within(book, other, latest.range) { other.size >= latest.ends.size }
  } by {
    latest_stays_ahead(book, latest, other, latest.ends.size)
  }
}

// These volumes are the book's sheets, cut at those ends.
spec fn is_cut_at(book: Book, ends: [Int], volumes: [Block]) -> Bool {
  ends.size == volumes.size and every i, volume in volumes {
    0 <= start_of(ends, i) < ends[i] <= book.sheets.size
      and volume.sheets == book.sheets[start_of(ends, i)..ends[i]]
  }
}

proof fn cut_holds_the_sheets(book: Book, ends: [Int], volumes: [Block], count: Int) {
  require is_cut_at(book, ends, volumes), 0 <= count <= volumes.size
  decreases count
  claim 0 <= start_of(ends, count) <= book.sheets.size
    and sheets_in(volumes[..count]) == book.sheets[..start_of(ends, count)]

  if count > 0 { cut_holds_the_sheets(book, ends, volumes, count - 1) }
}

proof fn cut_is_within_range(book: Book, latest: Division, volumes: [Block]) {
  require is_latest(book, latest), is_cut_at(book, latest.ends, volumes)
  claim is_within(book, volumes, latest.range)

  ends = latest.ends
  cut_holds_the_sheets(book, ends, volumes, volumes.size)
  prove every i in 0..volumes.size { is_volume(book, start_of(ends, i), ends[i], latest.range) }
  prove every i in 1..volumes.size {
    ends[i - 1] > 0 and book.sheets[ends[i - 1]].front.starts_chapter
  }
}

// No division has fewer volumes, and none with as many is all under `most`, or all over `least`.
spec fn is_narrowest(book: Book, count: Int, range: Range) -> Bool {
  range.least <= range.most <= book.sizes.max
    and needs_at_least(book, count, book.full_range())
    and needs_more_below(book, count, range.most)
    and needs_more_above(book, count, range.least, range.most)
}

proof fn narrowest_range_is_best(book: Book, best: Division, volumes: [Block]) {
  require is_latest(book, best), is_cut_at(book, best.ends, volumes)
  require is_narrowest(book, volumes.size, best.range)
  claim is_division(volumes, book.sheets, book.sizes, book.sizes.max.units)
  claim minimizes_count(volumes, book.sheets, book.sizes)
  claim minimizes_thickest(volumes, book.sheets, book.sizes)
  claim maximizes_thinnest(volumes, book.sheets, book.sizes)
  claim breaks_latest(volumes, book.sheets, book.sizes)

  Book { sheets, sizes } = book
  cut_is_within_range(book, best, volumes)
  prove every other: List<Block> { are_at_least(other, sizes, 0) }
  prove every other: List<Block> {
    if is_rival(other, volumes, sheets, sizes) {
      is_division(other, sheets, sizes, best.range.most.units)
    }
  }

  prove every other: List<Block> {
    if other.size <= volumes.size and is_within(book, other, best.range) {
      every n in 0..=other.size { sheets_in(other[..n]).size <= sheets_in(volumes[..n]).size }
    }
  } by {
    prove every n in 0..=other.size {
      sheets_in(other[..n]).size <= sheets_in(volumes[..n]).size
    } by {
      latest_stays_ahead(book, best, other, n)
      cut_holds_the_sheets(book, best.ends, volumes, n)
    }
  }
}
