import ./pages { Page }
import ./sheets

// There's room for ten ordinary sheets.
const binder = Thicknesses { sheet: 0.1, foldout: 0.3, cover: 2, max: 3 }

fn division(page_list: Str) -> Text {
  volumes = divide(sheets.impose(pages.parse(page_list)), binder)
  volumes.map(volume => "{volume.first_page()}-{volume.last_page()}").join(" ")
}

test "a book of exactly the maximum is one volume, and a sheet more makes two" {
  expect division("1-10 chapter\n11-20 chapter") == "1-20"
  expect division("1-10 chapter\n11-21 chapter") == "1-10 11-21"
  expect division("") == ""
}

test "blanks and foldouts add to the thickness" {
  expect division("1-9 chapter\n10-20 chapter") == "1-9 10-20"
  expect division("1-10 chapter\n11-14 chapter\n15 foldout") == "1-15"
  expect division("1-10 chapter\n11-16 chapter\n17 foldout") == "1-10 11-17"
}

test "front matter can be divided from the first chapter" {
  expect division("1-6\n7-26 chapter") == "1-6 7-26"
}

test "the volumes are as even as the chapters allow" {
  expect division("1-12 chapter\n13-20 chapter\n21-22 chapter") == "1-12 13-22"
}

test "a chapter that's too thick by itself is refused" {
  expect division("1-2\n3-23 chapter\n24 chapter") fails ChapterTooThick {
    first_page: 3,
    last_page: 23,
    thickness: 3.1,
    max: 3,
  }
}

type SheetCount = Int where 1 <= it <= 8
type FoldoutCount = Int where 0 <= it <= 1
type Outline = List<(SheetCount, FoldoutCount)> where 1 <= it.size <= 8

fn sheets_of(outline: Outline) -> List<Sheet> {
  var book = List<Sheet>()
  for (plain, foldouts) in outline {
    for i in 0..plain + foldouts {
      front = Page { number: book.size + 1, starts_chapter: i == 0, is_foldout: i >= plain }
      book.push(Sheet { front })
    }
  }

  book
}

// Tries every choice of chapter breaks, and returns the fewest volumes that `binder` can take, with
// the least that the thickest of them can measure.
fn best_by_search(outline: Outline) -> (Int, Int)? {
  var fitting = List<(Int, Int)>()
  for breaks in 0..1 << (outline.size - 1) {
    var volumes: List<Int> = [2000]
    for i, (plain, foldouts) in outline {
      if i > 0 and ((breaks >> (i - 1)) & 1) == 1 { volumes.push(2000) }
      volumes[volumes.size - 1] += 100 * plain + 300 * foldouts
    }

    if volumes.max() is some(thickest) and thickest <= 3000 {
      fitting.push((volumes.size, thickest))
    }
  }

  fitting.min()
}

test "matches a search of every division" (outline: Outline) {
  book = sheets_of(outline)
  if best_by_search(outline) is some((count, thickest)) {
    volumes = divide(book, binder)
    expect volumes.size == count
    expect volumes.map(volume => volume.bound_thickness(binder).units).max() == thickest
  } else {
    expect divide(book, binder) fails ChapterTooThick { .. }
  }
}
