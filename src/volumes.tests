import ./pages { Page }
import ./sheets

// There's room for ten ordinary sheets.
const binder = Thicknesses { sheet: 0.1, foldout: 0.3, cover: 2, max: 3 }
const titled = Thicknesses { ..binder, title: 0.1 }

fn division(page_list: Str, sizes: Thicknesses = binder) -> Text {
  volumes = divide(sheets.impose(pages.parse(page_list)), sizes)
  volumes.map(volume => "{volume.first_page()}-{volume.last_page()}").join(" ")
}

test "a book of exactly the maximum is one volume, and a sheet more makes two" {
  expect division("1-10 chapter\n11-20 chapter") == "1-20"
  expect division("1-10 chapter\n11-21 chapter") == "1-10 11-21"
  expect division("") == ""
}

test "blanks and foldouts add to the thickness" {
  expect division("1-9 chapter\n10-20 chapter") == "1-9 10-20"
  expect division("1-10 chapter\n11-14 chapter\n15 foldout") == "1-15"
  expect division("1-10 chapter\n11-16 chapter\n17 foldout") == "1-10 11-17"
}

test "front matter can be divided from the first chapter" {
  expect division("1-6\n7-26 chapter") == "1-6 7-26"
}

test "the volumes are as even as the chapters allow" {
  expect division("1-12 chapter\n13-20 chapter\n21-22 chapter") == "1-12 13-22"
}

test "a chapter that's too thick by itself is refused" {
  expect division("1-2\n3-23 chapter\n24 chapter") fails ChapterTooThick {
    first_page: 3,
    last_page: 23,
    thickness: 3.1,
    max: 3,
    title: 0,
  }
}

test "a cover that leaves no room is blamed, unless nothing needs any" {
  full = Thicknesses { ..binder, cover: 3 }
  expect division("1", full) fails CoverTooThick { thickness: 3, max: 3 }
  expect division("", full) == ""
  expect division("1-9", Thicknesses { ..full, sheet: 0 }) == "1-9"
}

test "a title sheet takes room in each volume but the first" {
  expect division("1-10 chapter\n11-20 chapter", titled) == "1-20"
  expect division("1-20 chapter\n21-38 chapter", titled) == "1-20 21-38"

  two_full_volumes = "1-20 chapter\n21-30 chapter\n31-40 chapter"
  expect division(two_full_volumes) == "1-20 21-40"
  expect division(two_full_volumes, titled) == "1-20 21-30 31-40"
}

test "title sheets count in making the volumes even" {
  // Without a title sheet these are 2.55 and 2.6 mm, or 2.65 and 2.5 mm.
  with_foldout = "1 foldout\n2-9\n10-11 chapter\n12-21 chapter"
  expect division(with_foldout, Thicknesses { ..binder, foldout: 0.15 }) == "1-9 10-21"
  expect division(with_foldout, Thicknesses { ..titled, foldout: 0.15 }) == "1-11 12-21"
}

test "a chapter with no room for its title sheet is refused, and measured with it" {
  expect division("1-6\n7-26 chapter\n27-60 chapter", titled) fails ChapterTooThick {
    first_page: 7,
    last_page: 26,
    thickness: 3.1,
    max: 3,
    title: 0.1,
  }

  expect division("1-21\n22 chapter", titled) fails ChapterTooThick { thickness: 3.1, title: 0, .. }
}

test "a chapter with no room for a title sheet may fit behind a thin foldout in the first volume" {
  sizes = Thicknesses { ..titled, foldout: 0.05, max: 3.05 }
  expect division("1 foldout\n2-21 chapter", sizes) == "1-21"
  expect division("1 foldout\n2-21 chapter\n22 chapter", sizes) == "1-21 22-22"
  expect division("1 foldout\n2-21 chapter\n22-41 chapter", sizes) fails ChapterTooThick {
    first_page: 22,
    ..,
  }
}

type SheetCount = Int where 1 <= it <= 8
type FoldoutCount = Int where 0 <= it <= 1
type Outline = List<(SheetCount, FoldoutCount)> where 1 <= it.size <= 8

fn sheets_of(outline: Outline) -> List<Sheet> {
  var book = List<Sheet>()
  for (plain, foldouts) in outline {
    for i in 0..plain + foldouts {
      front = Page { number: book.size + 1, starts_chapter: i == 0, is_foldout: i >= plain }
      book.push(Sheet { front })
    }
  }

  book
}

// Tries every choice of chapter breaks, and returns the last page of each volume in the best that
// the binder can take. That has the fewest volumes, then the thinnest thickest, then the thickest
// thinnest, and then the latest breaks.
fn best_by_search(outline: Outline, sizes: Thicknesses) -> List<Int>? {
  var fitting = List<(Int, Int, Int, List<Int>)>()
  for breaks in 0..1 << (outline.size - 1) {
    var volumes: List<Int> = [sizes.cover.units], ends: List<Int> = [0]
    for i, (plain, foldouts) in outline {
      if i > 0 and ((breaks >> (i - 1)) & 1) == 1 {
        volumes.push(sizes.cover.units + sizes.title.units)
        ends.push(ends[ends.size - 1])
      }

      volumes[volumes.size - 1] += sizes.sheet.units * plain + sizes.foldout.units * foldouts
      ends[ends.size - 1] += plain + foldouts
    }

    volumes.sort()
    (thinnest, thickest) = (volumes[0], volumes[volumes.size - 1])
    if thickest <= sizes.max.units { fitting.push((-volumes.size, -thickest, thinnest, ends)) }
  }

  fitting.sorted().last()?.3
}

test "matches a search of every division" (outline: Outline) {
  // The thickest title sheet is thicker than some whole chapters.
  sizes = Thicknesses { ..binder, title: each(0, 0.1, 0.45), max: each(3, 3.7) }
  book = sheets_of(outline)
  if best_by_search(outline, sizes) is some(ends) {
    expect divide(book, sizes).map(volume => volume.last_page()) == ends
  } else {
    expect divide(book, sizes) fails ChapterTooThick { .. }
  }
}
