// Why ending each volume as late as it can makes the fewest, and why narrowing the range of their
// thicknesses finds the best division.
part of volumes

// The thickness of a volume of the sheets between two positions.
spec fn span(from: Int, to: Int, sheets: [Sheet], sizes: Thicknesses) -> Int {
  if 0 <= from <= to <= sheets.size { microns(sheets[from..to], sizes, from > 0) } else { 0 }
}

spec fn is_volume(
  from: Int,
  to: Int,
  sheets: [Sheet],
  sizes: Thicknesses,
  least: Int,
  most: Int,
) -> Bool {
  0 <= from < to <= sheets.size
    and can_end_at(sheets, to)
    and least <= span(from, to, sheets, sizes) <= most
}

// The sheets from this position on can go in volumes that measure from `least` to `most`.
spec fn can_finish(from: Int, sheets: [Sheet], sizes: Thicknesses, least: Int, most: Int) -> Bool {
  decreases max(sheets.size - from, 0)

  from == sheets.size or any to in from + 1..=sheets.size {
    is_volume(from, to, sheets, sizes, least, most) and can_finish(to, sheets, sizes, least, most)
  }
}

// These sheets can be a volume, and those after them can be divided too.
spec fn is_step(
  from: Int,
  to: Int,
  sheets: [Sheet],
  sizes: Thicknesses,
  least: Int,
  most: Int,
) -> Bool {
  is_volume(from, to, sheets, sizes, least, most) and can_finish(to, sheets, sizes, least, most)
}

spec fn is_last_end(
  from: Int,
  to: Int,
  sheets: [Sheet],
  sizes: Thicknesses,
  least: Int,
  most: Int,
) -> Bool {
  is_step(from, to, sheets, sizes, least, most)
    and every later in to + 1..=sheets.size { not is_step(from, later, sheets, sizes, least, most) }
}

// The bounds cover the book, and each volume ends as late as it can.
spec fn are_latest(
  bounds: [Int],
  sheets: [Sheet],
  sizes: Thicknesses,
  least: Int,
  most: Int,
) -> Bool {
  bounds.size > 0
    and bounds[0] == 0
    and bounds[bounds.size - 1] == sheets.size
    and every i in 1..bounds.size {
      is_last_end(bounds[i - 1], bounds[i], sheets, sizes, least, most)
    }
}

spec fn is_within(
  volumes: [Block],
  sheets: [Sheet],
  sizes: Thicknesses,
  least: Int,
  most: Int,
) -> Bool {
  is_division(volumes, sheets, sizes, most) and are_at_least(volumes, sizes, least)
}

spec fn needs_more_than(
  count: Int,
  sheets: [Sheet],
  sizes: Thicknesses,
  least: Int,
  most: Int,
) -> Bool {
  every volumes: List<Block> {
    if is_within(volumes, sheets, sizes, least, most) { volumes.size > count }
  }
}

// Where the first `count` volumes end.
spec fn end_of(volumes: [Block], count: Int) -> Int {
  if 0 <= count <= volumes.size { sheets_in(volumes[..count]).size } else { 0 }
}

proof fn wider_is_no_thinner(
  start: Int,
  from: Int,
  to: Int,
  end: Int,
  sheets: [Sheet],
  sizes: Thicknesses,
) {
  require 0 <= start <= from <= to <= end <= sheets.size, (start == 0) == (from == 0)
  claim 0 <= span(from, to, sheets, sizes) <= span(start, end, sheets, sizes)
}

proof fn block_lies_between_ends(blocks: [Block], at: Int, sheets: [Sheet]) {
  require sheets_in(blocks) == sheets, breaks_at_chapters(blocks), 0 <= at < blocks.size

  spec from = end_of(blocks, at)
  spec to = end_of(blocks, at + 1)
  claim 0 <= from < to <= sheets.size and (from == 0) == (at == 0) and can_end_at(sheets, to)
  claim sheets[..from] == sheets_in(blocks[..at]) and sheets[from..to] == blocks[at].sheets
}

proof fn volume_lies_between_ends(
  volumes: [Block],
  at: Int,
  sheets: [Sheet],
  sizes: Thicknesses,
  least: Int,
  most: Int,
) {
  require is_within(volumes, sheets, sizes, least, most), 0 <= at < volumes.size
  claim is_volume(end_of(volumes, at), end_of(volumes, at + 1), sheets, sizes, least, most)
  claim (end_of(volumes, at) == 0) == (at == 0)

  block_lies_between_ends(volumes, at, sheets)
}

proof fn division_can_finish(
  volumes: [Block],
  at: Int,
  sheets: [Sheet],
  sizes: Thicknesses,
  least: Int,
  most: Int,
) {
  require is_within(volumes, sheets, sizes, least, most), 0 <= at <= volumes.size
  decreases volumes.size - at
  claim can_finish(end_of(volumes, at), sheets, sizes, least, most)

  if at < volumes.size {
    volume_lies_between_ends(volumes, at, sheets, sizes, least, most)
    division_can_finish(volumes, at + 1, sheets, sizes, least, most)
  }
}

// The latest bounds never fall behind another division's.
proof fn latest_stay_ahead(
  bounds: [Int],
  other: [Block],
  count: Int,
  sheets: [Sheet],
  sizes: Thicknesses,
  least: Int,
  most: Int,
) {
  require are_latest(bounds, sheets, sizes, least, most),
    is_within(other, sheets, sizes, least, most)
  require 0 <= count < bounds.size
  decreases count
  claim count <= other.size and end_of(other, count) <= bounds[count]

  if count > 0 {
    latest_stay_ahead(bounds, other, count - 1, sheets, sizes, least, most)
    from = bounds[count - 1]
    prove is_last_end(from, bounds[count], sheets, sizes, least, most)
    volume_lies_between_ends(other, count - 1, sheets, sizes, least, most)
    division_can_finish(other, count, sheets, sizes, least, most)
    to = end_of(other, count)
    if to > bounds[count] {
      // The other's volume would be a later end for this one too.
      wider_is_no_thinner(end_of(other, count - 1), from, to, to, sheets, sizes)
    }
  }
}

proof fn latest_are_fewest(
  bounds: [Int],
  sheets: [Sheet],
  sizes: Thicknesses,
  least: Int,
  most: Int,
) {
  require are_latest(bounds, sheets, sizes, least, most)
  claim needs_more_than(bounds.size - 2, sheets, sizes, least, most)

  prove every other: List<Block> {
    if is_within(other, sheets, sizes, least, most) { other.size >= bounds.size - 1 }
  } by {
    latest_stay_ahead(bounds, other, bounds.size - 1, sheets, sizes, least, most)
  }
}

proof fn no_division_unless_can_finish(sheets: [Sheet], sizes: Thicknesses, least: Int, most: Int) {
  claim every other: List<Block> {
    if is_within(other, sheets, sizes, least, most) { can_finish(0, sheets, sizes, least, most) }
  } by {
    division_can_finish(other, 0, sheets, sizes, least, most)
  }
}

proof fn cut_holds_the_sheets(volumes: [Block], bounds: [Int], count: Int, sheets: [Sheet]) {
  require is_cut_at(volumes, bounds, sheets), 0 <= count <= volumes.size
  decreases count
  claim 0 <= bounds[count] <= sheets.size and sheets_in(volumes[..count]) == sheets[..bounds[count]]

  if count > 0 { cut_holds_the_sheets(volumes, bounds, count - 1, sheets) }
}

spec fn is_cut_at(volumes: [Block], bounds: [Int], sheets: [Sheet]) -> Bool {
  bounds.size == volumes.size + 1 and bounds[0] == 0 and every i, volume in volumes {
    0 <= bounds[i] < bounds[i + 1] <= sheets.size
      and volume.sheets == sheets[bounds[i]..bounds[i + 1]]
  }
}

// No division has fewer volumes, and none with as many is all under `most`, or all over `least`.
spec fn is_narrowest(
  count: Int,
  sheets: [Sheet],
  sizes: Thicknesses,
  least: Int,
  most: Int,
) -> Bool {
  0 <= least <= most <= sizes.max.units
    and needs_more_than(count - 1, sheets, sizes, 0, sizes.max.units)
    and (most == 0 or needs_more_than(count, sheets, sizes, 0, most - 1))
    and (least == most or needs_more_than(count, sheets, sizes, least + 1, most))
}

proof fn narrowest_range_is_best(
  volumes: [Block],
  bounds: [Int],
  sheets: [Sheet],
  sizes: Thicknesses,
  least: Int,
  most: Int,
) {
  require are_latest(bounds, sheets, sizes, least, most), is_cut_at(volumes, bounds, sheets)
  require is_narrowest(volumes.size, sheets, sizes, least, most)
  claim is_division(volumes, sheets, sizes, sizes.max.units)
  claim minimizes_count(volumes, sheets, sizes)
  claim minimizes_thickest(volumes, sheets, sizes)
  claim maximizes_thinnest(volumes, sheets, sizes)
  claim breaks_latest(volumes, sheets, sizes)

  latest_make_division(volumes, bounds, sheets, sizes, least, most)
  prove every other: List<Block> { are_at_least(other, sizes, 0) }
  prove every other: List<Block> {
    if is_rival(other, volumes, sheets, sizes) { is_division(other, sheets, sizes, most) }
  }

  prove every other: List<Block> {
    if other.size <= volumes.size and is_within(other, sheets, sizes, least, most) {
      every n in 0..=other.size { sheets_in(other[..n]).size <= sheets_in(volumes[..n]).size }
    }
  } by {
    prove every n in 0..=other.size {
      sheets_in(other[..n]).size <= sheets_in(volumes[..n]).size
    } by {
      latest_stay_ahead(bounds, other, n, sheets, sizes, least, most)
      cut_holds_the_sheets(volumes, bounds, n, sheets)
    }
  }
}

proof fn latest_make_division(
  volumes: [Block],
  bounds: [Int],
  sheets: [Sheet],
  sizes: Thicknesses,
  least: Int,
  most: Int,
) {
  require are_latest(bounds, sheets, sizes, least, most), is_cut_at(volumes, bounds, sheets)
  claim is_within(volumes, sheets, sizes, least, most)

  cut_holds_the_sheets(volumes, bounds, volumes.size, sheets)
  prove every i in 0..volumes.size {
    is_volume(bounds[i], bounds[i + 1], sheets, sizes, least, most)
  }

  prove every i in 1..volumes.size { bounds[i] > 0 and sheets[bounds[i]].front.starts_chapter }
}
