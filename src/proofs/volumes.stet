// Why filling each volume in turn makes the fewest.
part of volumes

// No volume has room for the chapter that opens the next one.
spec fn are_full(volumes: [Block], sizes: Thicknesses, limit: Int) -> Bool {
  every i in 1..volumes.size {
    has_no_room(volumes[i - 1].sheets, volumes[i].sheets, sizes, limit)
  }
}

spec fn has_no_room(volume: [Sheet], next: [Sheet], sizes: Thicknesses, limit: Int) -> Bool {
  every end in 1..=next.size {
    if can_end_at(next, end) { microns(volume + next[..end], sizes) > limit }
  }
}

spec fn can_end_at(sheets: [Sheet], end: Int) -> Bool {
  end == sheets.size or 0 <= end < sheets.size and sheets[end].front.starts_chapter
}

proof fn part_is_no_thicker(sheets: [Sheet], from: Int, to: Int, sizes: Thicknesses) {
  require 0 <= from <= to <= sheets.size
  claim 0 <= microns(sheets[from..to], sizes) <= microns(sheets, sizes)

  prove sheets == sheets[..from] + sheets[from..to] + sheets[to..]
}

proof fn first_volume_comes_off(volumes: [Block], sheets: [Sheet], sizes: Thicknesses, limit: Int) {
  require is_division(volumes, sheets, sizes, limit), volumes.size > 0

  spec end = volumes[0].sheets.size
  claim 0 < end <= sheets.size and volumes[0].sheets == sheets[..end] and can_end_at(sheets, end)
  claim is_division(volumes[1..], sheets[end..], sizes, limit)

  prove volumes == [volumes[0]] + volumes[1..]
  prove sheets == volumes[0].sheets + sheets_in(volumes[1..])
  if volumes.size > 1 {
    prove volumes[1..] == [volumes[1]] + volumes[2..]
    prove sheets_in(volumes[1..]) == volumes[1].sheets + sheets_in(volumes[2..])
  }
}

// The full volumes start `lead` sheets ahead of the others, and never fall behind them.
proof fn full_volumes_are_fewest(
  full: [Block],
  other: [Block],
  sheets: [Sheet],
  lead: Int,
  sizes: Thicknesses,
  limit: Int,
) {
  require 0 <= lead <= sheets.size
  require is_division(full, sheets[lead..], sizes, limit), are_full(full, sizes, limit)
  require is_division(other, sheets, sizes, limit)
  decreases full.size
  claim full.size <= other.size

  if full.size > 0 {
    first_volume_comes_off(full, sheets[lead..], sizes, limit)
    prove other.size > 0
    first_volume_comes_off(other, sheets, sizes, limit)
    full_end = lead + full[0].sheets.size
    other_end = other[0].sheets.size
    prove sheets[lead..][full[0].sheets.size..] == sheets[full_end..]
    if other_end > full_end {
      prove full.size > 1
      first_volume_comes_off(full[1..], sheets[full_end..], sizes, limit)
      end = min(other_end - full_end, full[1].sheets.size)
      prove can_end_at(full[1].sheets, end)
      prove has_no_room(full[0].sheets, full[1].sheets, sizes, limit)
      prove full[0].sheets + full[1].sheets[..end] == other[0].sheets[lead..full_end + end]
      part_is_no_thicker(other[0].sheets, lead, full_end + end, sizes)
    }

    prove other_end <= full_end
    prove sheets[other_end..][full_end - other_end..] == sheets[full_end..]
    full_volumes_are_fewest(
      full[1..],
      other[1..],
      sheets[other_end..],
      full_end - other_end,
      sizes,
      limit,
    )
  }
}

proof fn stays_without_room(
  volume: [Sheet],
  next: [Sheet],
  more: [Sheet],
  sizes: Thicknesses,
  limit: Int,
) {
  require next.size > 0, has_no_room(volume, next, sizes, limit)
  claim has_no_room(volume, next + more, sizes, limit)

  prove microns(volume + next[..next.size], sizes) > limit
  prove every end in 1..=next.size { (next + more)[..end] == next[..end] }
  prove every end in next.size..=next.size + more.size {
    microns(volume + (next + more)[..end], sizes) > limit
  } by {
    prove (volume + (next + more)[..end])[0..volume.size + next.size] == volume + next
    part_is_no_thicker(volume + (next + more)[..end], 0, volume.size + next.size, sizes)
  }
}

proof fn no_division_has_fewer(full: [Block], sheets: [Sheet], sizes: Thicknesses, limit: Int) {
  require is_division(full, sheets, sizes, limit), are_full(full, sizes, limit)
  claim is_fewest(full, sheets, sizes, limit)

  prove every other: List<Block> {
    if is_division(other, sheets, sizes, limit) { full.size <= other.size }
  } by {
    full_volumes_are_fewest(full, other, sheets, 0, sizes, limit)
  }
}
