// A thesis's pages, and the text format that lists them.

pub module

import ./lines { lines_in }

// `number` is the page's position in the PDF, and not the number that's printed on it.
pub data Page {
  number: Int,
  is_color: Bool = false,
  starts_chapter: Bool = false,
  is_foldout: Bool = false,
}

// Each page of a range is held in memory, so a mistyped range could otherwise use all of it.
pub const max_pages = 1_000_000

pub type Mistake =
  | not_a_page(Text)
  | backward_range
  | too_many_pages
  | out_of_order(expected: Int, found: Int)
  | unknown_mark(Text)

pub data PageListError { line: Int, mistake: Mistake }

pub PageListError is Shown {
  fn text(self) -> Text {
    reason = match @mistake {
      :not_a_page(word) => "expected a page such as 7 or a range such as 7-12, but found \"{word}\""
      :backward_range => "the range ends before it starts"
      :too_many_pages => "a page list can have at most {max_pages.with_commas()} pages"
      :out_of_order(expected, found) => "expected page {expected} next, but found page {found}"
      :unknown_mark(word) => "\"{word}\" isn't a mark (use chapter, color or foldout)"
    }

    "line {@line}: {reason}"
  }
}

// Reads a page list, whose lines look like "7 foldout color" or "8-30 chapter  # Methods". It has
// to list every page from 1 on, so that a forgotten line can't make a quote too low.
pub fn parse(text: Str) -> List<Page> fails PageListError {
  spec all_lines = lines_in(text)

  // No page that a line lists is dropped or loses a mark, and there are no others.
  claim if succeeds {
    every line in all_lines { has_pages_of(line, result) }
  }

  claim if succeeds { result.size == page_count(all_lines) }
  claim if succeeds {
    every i, page in result { page.number == i + 1 }
  }

  // A list is read if each line is right, and otherwise it's refused. No line is skipped.
  claim succeeds == every i, line in all_lines { is_right(line, page_count(all_lines[..i]) + 1) }
  claim never panics
  claim terminates

  var pages = List<Page>()
  for index, line in lines.split(text) {
    // There are as many pages so far as the lines so far list.
    invariant pages.size == page_count(all_lines[..index])

    // They're the pages of those lines.
    invariant every i in 0..index { has_pages_of(all_lines[i], pages) }

    listed = parse_line(line, pages.size + 1) catch mistake {
      fail PageListError { line: index + 1, mistake }
    }

    pages.append(listed)
  }

  pages
}

// Returns the pages of one line, which have to start at page `next`.
fn parse_line(line: Str, next: Int) -> List<Page> {
  claim succeeds == is_right(line, next)
  claim if succeeds { result.size == count_on(line) }
  claim if succeeds {
    every i, page in result { page.number == next + i and is_marked_as(page, line, i == 0) }
  }

  (entry, _) = line.cut('#')
  words = entry.words().list()
  range = words.first() else return []
  (first, last) = parse_range(range)
  if first != next { fail Mistake.out_of_order(expected: next, found: first) }

  var is_color = false, starts_chapter = false, is_foldout = false
  for at, mark in words[1..] {
    spec seen = marks_on(line)[..at]

    invariant is_color == seen.has("color") and is_foldout == seen.has("foldout")
    invariant starts_chapter == seen.has("chapter")

    match mark {
      "color" => is_color = true
      "chapter" => starts_chapter = true
      "foldout" => is_foldout = true
      else => fail Mistake.unknown_mark(mark)
    }
  }

  List.filled_by(last - first + 1, offset => {
    Page {
      number: first + offset,
      is_color,
      starts_chapter: starts_chapter and offset == 0,
      is_foldout,
    }
  })
}

fn parse_range(range: Str) -> (Int, Int) {
  claim if succeeds { range_in(range) == result } else { range_in(range) is none }

  (start, end) = range.cut('-')
  first = start.parse_digits(10) else fail Mistake.not_a_page(range)
  last = (end else start).parse_digits(10) else fail Mistake.not_a_page(range)
  if last < first { fail Mistake.backward_range }
  if last > max_pages { fail Mistake.too_many_pages }
  (first, last)
}

// Each page in the line's range is in its place, with the line's marks.
spec fn has_pages_of(line: [u8], pages: [Page]) -> Bool {
  (first, last) = range_on(line) else return true
  1 <= first
    and last <= pages.size
    and every i in first - 1..last { is_marked_as(pages[i], line, i == first - 1) }
}

spec fn is_marked_as(page: Page, line: [u8], is_first: Bool) -> Bool {
  page.is_color == marks_on(line).has("color")
    and page.is_foldout == marks_on(line).has("foldout")
    and page.starts_chapter == (is_first and marks_on(line).has("chapter"))
}

// A line has at most a comment, or else it starts at page `next` and has only known marks.
spec fn is_right(line: [u8], next: Int) -> Bool {
  (first, _) = range_on(line) else return words_on(line).is_empty()
  first == next
    and every mark in marks_on(line) { mark == "color" or mark == "chapter" or mark == "foldout" }
}

spec fn page_count(all_lines: [[u8]]) -> Int { all_lines.sum(line => count_on(line)) }

spec fn count_on(line: [u8]) -> Int {
  if range_on(line) is some((first, last)) { last - first + 1 } else { 0 }
}

spec fn words_on(line: [u8]) -> [[u8]] { line.cut('#').0.word_list() }
spec fn range_on(line: [u8]) -> (Int, Int)? { range_in(try words_on(line).first()) }

spec fn marks_on(line: [u8]) -> [[u8]] {
  if words_on(line).is_empty() { [] } else { words_on(line)[1..] }
}

// The first and last page that "7" or "7-12" stands for.
spec fn range_in(word: [u8]) -> (Int, Int)? {
  (start, end) = word.cut('-')
  first = try start.parse_digits(10)
  last = try (end else start).parse_digits(10)
  if first <= last <= 1_000_000 { (first, last) } else { none }
}
