// A thesis's pages, and the text format that lists them.
import ./lines

// `number` is the page's position in the PDF, and not the number that's printed on it.
pub data Page {
  number: Int,
  is_color: Bool = false,
  starts_chapter: Bool = false,
  is_foldout: Bool = false,
}

// Each page of a range is held in memory, so a mistyped range could otherwise use all of it.
pub const max_pages = 1_000_000

pub type Mistake =
  | not_a_page(Text)
  | backward_range
  | too_many_pages
  | out_of_order(expected: Int, found: Int)
  | unknown_mark(Text)

pub data PageListError { line: Int, mistake: Mistake }

pub PageListError is Shown {
  fn text(self) -> Text {
    reason = match @mistake {
      :not_a_page(word) => "expected a page such as 7 or a range such as 7-12, but found \"{word}\""
      :backward_range => "the range ends before it starts"
      :too_many_pages => "a page list can have at most {max_pages.with_commas()} pages"
      :out_of_order(expected, found) => "expected page {expected} next, but found page {found}"
      :unknown_mark(word) => "\"{word}\" isn't a mark (use chapter, color or foldout)"
    }

    "line {@line}: {reason}"
  }
}

// Reads a page list, whose lines look like "7 foldout color" or "8-30 chapter  # Methods". It has
// to list every page from 1 on, so that a forgotten line can't make a quote too low.
pub fn parse(text: Str) -> List<Page> {
  var pages = List<Page>()
  for index, line in lines.split(text) {
    (entry, _) = line.cut('#')
    listed = parse_entry(entry, pages.size + 1) catch mistake {
      fail PageListError { line: index + 1, mistake }
    }

    pages.append(listed)
  }

  pages
}

// Returns the pages of one line, which have to start at page `next`.
fn parse_entry(entry: Str, next: Int) -> List<Page> {
  words = entry.words().list()
  range = words.first() else return []
  (first, last) = parse_range(range)
  if first != next { fail Mistake.out_of_order(expected: next, found: first) }

  var is_color = false, starts_chapter = false, is_foldout = false
  for mark in words[1..] {
    match mark {
      "color" => is_color = true
      "chapter" => starts_chapter = true
      "foldout" => is_foldout = true
      else => fail Mistake.unknown_mark(mark)
    }
  }

  List.filled_by(last - first + 1, offset => {
    Page {
      number: first + offset,
      is_color,
      starts_chapter: starts_chapter and offset == 0,
      is_foldout,
    }
  })
}

fn parse_range(range: Str) -> (Int, Int) {
  (start, end) = range.cut('-')
  first = start.parse_digits(10) else fail Mistake.not_a_page(range)
  last = (end else start).parse_digits(10) else fail Mistake.not_a_page(range)
  if last < first { fail Mistake.backward_range }
  if last > max_pages { fail Mistake.too_many_pages }
  (first, last)
}
