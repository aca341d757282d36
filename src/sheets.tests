import ./pages

// Writes each sheet as front/back, with a dash for a blank.
fn layout(page_list: Str, one_sided: Bool = false) -> Text {
  sides = impose(pages.parse(page_list), one_sided).map(sheet => {
    back = if sheet.back is some(page) { "{page.number}" } else { "-" }
    "{sheet.front.number}/{back}"
  })

  sides.join(" ")
}

test "pages are paired, and an odd one at the end has a blank back" {
  expect layout("") == ""
  expect layout("1-4") == "1/2 3/4"
  expect layout("1-5") == "1/2 3/4 5/-"
}

test "a blank is inserted only if a chapter would open on the left" {
  expect layout("1-3 chapter\n4-5 chapter\n6 chapter\n7 chapter") == "1/2 3/- 4/5 6/- 7/-"
}

test "a foldout has its own sheet, wherever it falls" {
  expect layout("1\n2 foldout\n3-4") == "1/- 2/- 3/4"
  expect layout("1-2\n3-4 foldout\n5") == "1/2 3/- 4/- 5/-"
  expect layout("1\n2 foldout chapter\n3 chapter") == "1/- 2/- 3/-"
}

test "a one-sided copy has every back blank, and no extra sheet before a chapter" {
  expect layout("1-3\n4 chapter\n5 foldout\n6", one_sided: true) == "1/- 2/- 3/- 4/- 5/- 6/-"
}

test "a sheet has color if either side does" {
  sheets = impose(pages.parse("1 color\n2-3\n4-6 color\n7-9\n10 chapter color"))
  expect sheets.map(sheet => sheet.has_color()) == [true, true, true, false, false, true]
}

test "matches a model that inserts blanks into a row of sides" (
  thesis: List<Page>,
  one_sided: Bool,
) {
  var sides = List<Page?>()
  for page in thesis {
    if (page.starts_chapter or page.is_foldout) and sides.size % 2 == 1 { sides.push(none) }
    sides.push(page)
    if page.is_foldout or one_sided { sides.push(none) }
  }

  if sides.size % 2 == 1 { sides.push(none) }

  sheets = impose(thesis, one_sided)
  expect sheets.size * 2 == sides.size
  for index, sheet in sheets {
    expect sides[2 * index] == sheet.front and sides[2 * index + 1] == sheet.back
  }
}
