// Searches for the best division of a book that has no chapter that's too thick.
part of volumes

data Book { sheets: [Sheet], sizes: Thicknesses }

// The thicknesses that a volume may have, from `least` to `most` inclusive.
data Range { least: Thickness, most: Thickness }

// `ends` has the position where each volume ends, so its size is the number of volumes. They all
// measure within `range`.
data Division { ends: List<Int>, range: Range }

fn Book.full_range(self) -> Range { Range { least: 0, most: @sizes.max } }

// Filling each volume to the maximum takes the fewest, but could leave just the bibliography for
// the last. So this narrows the range from above, and then from below, without adding a volume.
fn best_division(book: Book) -> List<Block> {
  proved require can_finish(book, 0, book.full_range())
  claim is_division(result, book.sheets, book.sizes, book.sizes.max.units)
  claim minimizes_count(result, book.sheets, book.sizes)
    and minimizes_thickest(result, book.sheets, book.sizes)
  claim maximizes_thinnest(result, book.sheets, book.sizes)
    and breaks_latest(result, book.sheets, book.sizes)

  filled = latest_division(book, book.full_range()) else panic("no chapter is too thick")
  best = raise_least(book, lower_most(book, filled))
  volumes = List.filled_by(best.ends.size, i => {
    start = if i == 0 { 0 } else { best.ends[i - 1] }
    Block { sheets: copy book.sheets[start..best.ends[i]] }
  })

  proof narrowest_range_is_best(book, best, volumes)
  volumes
}

// Finds the lowest `most` that takes no more volumes, by bisection.
fn lower_most(book: Book, take filled: Division) -> Division {
  proved require is_latest(book, filled), filled.range.least == 0
  claim is_latest(book, result) and result.ends.size <= (old filled).ends.size
  claim result.range.least == 0 and result.range.most <= (old filled).range.most
  claim needs_more_below(book, result.ends.size, result.range.most)

  var best = filled, lowest_possible: Thickness = 0
  while lowest_possible < best.range.most {
    // Any limit below `lowest_possible` takes more volumes.
    invariant needs_more_below(book, best.ends.size, lowest_possible)
    decreases best.range.most.units - lowest_possible.units

    most = Millimeters.units((lowest_possible.units + best.range.most.units) / 2)
    if latest_division(book, Range { least: 0, most }) is some(found)
        and found.ends.size <= best.ends.size {
      best = found
    } else {
      lowest_possible = most + 0.001
    }
  }

  best
}

// Finds the highest `least` that takes no more volumes, by bisection, and keeps `most` as it is.
fn raise_least(book: Book, take lowered: Division) -> Division {
  proved require is_latest(book, lowered), lowered.range.least == 0
  claim is_latest(book, result) and result.ends.size <= (old lowered).ends.size
  claim result.range.least <= result.range.most and result.range.most == (old lowered).range.most
  claim needs_more_above(book, result.ends.size, result.range.least, result.range.most)

  most = lowered.range.most
  var best = lowered, highest_possible = most
  while best.range.least < highest_possible {
    invariant best.range.least <= highest_possible <= most and best.range.most == most

    // That many volumes can't all be thicker than `highest_possible`.
    invariant needs_more_above(book, best.ends.size, highest_possible, most)
    decreases highest_possible.units - best.range.least.units

    least = Millimeters.units((best.range.least.units + highest_possible.units + 1) / 2)
    if latest_division(book, Range { least, most }) is some(found)
        and found.ends.size <= best.ends.size {
      best = found
    } else {
      highest_possible = least - 0.001
    }
  }

  best
}

// Divides the book into volumes that all measure within the range, if it can. Each ends as late as
// it can, which also makes the fewest.
fn latest_division(book: Book, range: Range) -> Division? {
  claim if result is some(division) {
    division.range == range
      and is_latest(book, division)
      and needs_at_least(book, division.ends.size, range)
  } else {
    not can_finish(book, 0, range)
      and every other: List<Block> { not is_within(book, other, range) }
  }

  proof no_division_unless_can_finish(book, range)
  Book { sheets, sizes } = book
  Range { least, most } = range
  is_usable = usable_ends(book, range)
  var ends = List<Int>(), start = 0
  while start < sheets.size {
    invariant start == start_of(ends, ends.size) and ends.size <= start <= sheets.size

    // Each volume so far ends as late as it can.
    invariant every i, end in ends { is_last_end(book, start_of(ends, i), end, range) }
    decreases sheets.size - start

    var thickness: Millimeters = if start > 0 { sizes.cover + sizes.title } else { sizes.cover }
    var end: Int? = none
    for at in start..sheets.size {
      invariant thickness.units == span(book, start, at)

      // `end` is the last place so far where this volume could end.
      invariant if end is some(found) { found <= at and is_step(book, start, found, range) }
      invariant every to in (end else start) + 1..=at { not is_step(book, start, to, range) }

      thickness += sizes.of_sheet(sheets[at])
      if thickness > most {
        prove every to in at + 1..=sheets.size { span(book, start, to) > most.units }
        break
      }

      if thickness >= least and is_usable[at + 1] { end = at + 1 }
    }

    start = try end
    ends.push(start)
  }

  division = Division { ends, range }
  proof latest_is_fewest(book, division)
  division
}

// Returns whether a volume may end at each position, which it may if that's between chapters, and
// the sheets after it can go in volumes that measure within the range.
fn usable_ends(book: Book, range: Range) -> List<Bool> {
  claim result.size == book.sheets.size + 1
  claim every at in 1..=book.sheets.size {
    result[at] == (can_end_at(book.sheets, at) and can_finish(book, at, range))
  }

  Book { sheets, sizes } = book
  Range { least, most } = range
  var is_usable = List.filled(sheets.size + 1, false)
  is_usable[sheets.size] = true

  // It's enough to try the furthest usable end within `most`, and that only ever moves back.
  var end = sheets.size, thickness: Millimeters = sizes.cover + sizes.title
  for start in reverse 1..sheets.size {
    invariant sheets.size == 0
      or (start <= end <= sheets.size and thickness.units == span(book, start, end))

    // The positions from `start` on are settled.
    invariant every at in start..=sheets.size {
      is_usable[at] == (can_end_at(sheets, at) and can_finish(book, at, range))
    }

    thickness += sizes.of_sheet(sheets[start])
    while end > start and (thickness > most or not is_usable[end]) {
      invariant start <= end <= sheets.size and thickness.units == span(book, start, end)

      // Each end that's passed over is unusable, or out of reach.
      invariant every to in end + 1..=sheets.size {
        not is_usable[to] or span(book, start, to) > most.units
      }

      end -= 1
      thickness -= sizes.of_sheet(sheets[end])
    }

    prove every to in start..=end { span(book, start, to) <= thickness.units }
    is_usable[start] = sheets[start].front.starts_chapter and end > start and thickness >= least
  }

  is_usable
}

// The thickness of a volume of the sheets between two positions.
spec fn span(book: Book, from: Int, to: Int) -> Int {
  if 0 <= from <= to <= book.sheets.size {
    microns(book.sheets[from..to], book.sizes, from > 0)
  } else {
    0
  }
}

spec fn is_volume(book: Book, from: Int, to: Int, range: Range) -> Bool {
  0 <= from < to <= book.sheets.size
    and can_end_at(book.sheets, to)
    and range.least.units <= span(book, from, to) <= range.most.units
}

// The sheets from this position on can go in volumes that measure within the range.
spec fn can_finish(book: Book, from: Int, range: Range) -> Bool {
  decreases max(book.sheets.size - from, 0)

  from == book.sheets.size or any to in from + 1..=book.sheets.size {
    is_volume(book, from, to, range) and can_finish(book, to, range)
  }
}

// These sheets can be a volume, and those after them can be divided too.
spec fn is_step(book: Book, from: Int, to: Int, range: Range) -> Bool {
  is_volume(book, from, to, range) and can_finish(book, to, range)
}

spec fn is_last_end(book: Book, from: Int, to: Int, range: Range) -> Bool {
  is_step(book, from, to, range)
    and every later in to + 1..=book.sheets.size { not is_step(book, from, later, range) }
}

// Where the volume at this index starts, which is where the one before it ends.
spec fn start_of(ends: [Int], index: Int) -> Int {
  if 0 < index <= ends.size { ends[index - 1] } else { 0 }
}

// The volumes cover the book, and each ends as late as it can.
spec fn is_latest(book: Book, division: Division) -> Bool {
  Division { ends, range } = division
  start_of(ends, ends.size) == book.sheets.size
    and every i, end in ends { is_last_end(book, start_of(ends, i), end, range) }
}

spec fn is_within(book: Book, volumes: [Block], range: Range) -> Bool {
  is_division(volumes, book.sheets, book.sizes, range.most.units)
    and are_at_least(volumes, book.sizes, range.least.units)
}

// Every division within the range has at least this many volumes.
spec fn needs_at_least(book: Book, count: Int, range: Range) -> Bool {
  every volumes: List<Block> {
    if is_within(book, volumes, range) { volumes.size >= count }
  }
}

// `count` volumes can't all be thinner than `most`.
spec fn needs_more_below(book: Book, count: Int, most: Thickness) -> Bool {
  most == 0 or needs_at_least(book, count + 1, Range { least: 0, most: most - 0.001 })
}

// `count` volumes that are within `most` can't all be thicker than `least`.
spec fn needs_more_above(book: Book, count: Int, least: Thickness, most: Thickness) -> Bool {
  least >= most or needs_at_least(book, count + 1, Range { least: least + 0.001, most })
}
