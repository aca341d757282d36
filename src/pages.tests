test "a range's marks cover all its pages, but its chapter starts only once" {
  expect parse("1\n2-3 chapter color\n4-5 foldout\n") == [
    Page { number: 1 },
    Page { number: 2, is_color: true, starts_chapter: true },
    Page { number: 3, is_color: true },
    Page { number: 4, is_foldout: true },
    Page { number: 5, is_foldout: true },
  ]
}

test "comments, blank lines, tabs and a Windows editor's bytes are accepted" {
  expect parse("\u{feff}1\tcolor # foldout\r\n\r\n# 9\r\n  2")
    == [Page { number: 1, is_color: true }, Page { number: 2 }]
  expect parse("# nothing yet").is_empty()
}

fn is_refused(text: Str, line: Int, mistake: Mistake) -> Bool {
  _ = parse(text) catch e { return e == PageListError { line, mistake } }
  false
}

test "a comment ends with its line, whichever line break that has" {
  end = each("\n", "\r\n", "\r", "\u{b}", "\u{c}", "\u{85}", "\u{2028}", "\u{2029}")
  expect parse("1-5 # x{end}6-9 color{end}") == parse("1-5\n6-9 color")
  expect is_refused("1-5 # x{end}{end}7", 3, :out_of_order(expected: 6, found: 7))
}

test "a page that's skipped or repeated is refused" {
  expect is_refused("2-5", 1, :out_of_order(expected: 1, found: 2))
  expect is_refused("0-5", 1, :out_of_order(expected: 1, found: 0))
  expect is_refused("1-5\n\n7", 3, :out_of_order(expected: 6, found: 7))
  expect is_refused("1-5\n5 color", 2, :out_of_order(expected: 6, found: 5))
}

test "a malformed line is refused" {
  word = each("iv", "-1", "1-", "1-2-3", "+1", "1-99999999999999999999")
  expect is_refused(word, 1, :not_a_page(word))
  expect is_refused("1-4\n5-3", 2, :backward_range)
  expect is_refused("1-1000001", 1, :too_many_pages)
  expect is_refused("1 colour", 1, :unknown_mark("colour"))
}

test "a list reads back as it was written" (marks: List<(Bool, Bool, Bool)>) {
  var text = "", expected = List<Page>()
  for index, (is_color, starts_chapter, is_foldout) in marks {
    expected.push(Page { number: index + 1, is_color, starts_chapter, is_foldout })
    text.add("{index + 1}")
    if is_foldout { text.add(" foldout") }
    if is_color { text.add(" color") }
    if starts_chapter { text.add(" chapter") }
    text.add("\n")
  }

  expect parse(text) == expected
}

// The pieces of a page list, in any order. Random text alone almost never has a page in it.
type Piece = next_page | word(Word) | other(Text)

table Word | text: Str {
  dash     | "-"
  space    | " "
  comment  | " # "
  color    | " color"
  chapter  | " chapter"
  lf       | "\n"
  cr       | "\r"
}

test "any text is read or refused, without a panic" (pieces: List<Piece>) {
  var text = "", number = 0
  for piece in pieces {
    match piece {
      :next_page => {
        number += 1
        text.add("\n{number}")
      }
      :word(word) => text.add(word.text)
      :other(other) => text.add(other)
    }
  }

  pages = parse(text) catch _ { return }
  for index, page in pages { expect page.number == index + 1 }
}

test "a mistake is reported at its own line, counting empty lines and comments" (
  has_page: List<Bool>,
) {
  var text = "", next = 1
  for index, is_listed in has_page {
    text.add(if is_listed { "{next}\n" } else if index % 2 == 0 { "\r\n" } else { "# {next}\n" })
    next += Int(is_listed)
  }

  line = has_page.size + 1
  expect is_refused("{text}{next} colour\nx", line, :unknown_mark("colour"))
  expect is_refused("{text}{next + 1}\nx", line, :out_of_order(expected: next, found: next + 1))
}
