// The names are JSON's own text, so they may have its escapes.
fn parse_named(names: [Text]) -> CopySets {
  sets = names.map(name => "\{\"name\": \"{name}\", \"paper\": \"bond\", \"cover\": \"card\"}")
  parse("[{sets.join(", ")}]")
}

const full = `
  [{"name": "Mine", "paper": "bond", "cover": "card",
    "copies": 2, "spine": "Roy", "one_sided": true, "no_color": true, "title_sheets": true}]
  `

test "each field is read, and the optional ones have defaults" {
  mine = CopySet { name: "Mine", paper: "bond", cover: "card" }
  expect parse(full) == [
    CopySet {
      ..mine,
      copies: 2,
      spine: "Roy",
      one_sided: true,
      no_color: true,
      title_sheets: true,
    },
  ]
  expect parse_named(["Mine"]) == [
    CopySet {
      ..mine,
      copies: 1,
      spine: "",
      one_sided: false,
      no_color: false,
      title_sheets: false,
    },
  ]
}

test "a field that's missing, unknown, repeated or invalid is refused" {
  (piece, replacement) = each(
    (`"name": "Mine",`, ""),
    (`"paper": "bond",`, ""),
    (`"cover": "card",`, ""),
    (`"copies": 2`, `"sides": 1`),
    (`"copies": 2`, `"rush": "next-day"`),
    (`"copies": 2`, `"copies": 2, "copies": 3`),
    (`"copies": 2`, `"copies": 0`),
    (`"copies": 2`, `"copies": 1.5`),
    ("true", `"yes"`),
    (`"Roy"`, "null"),
    ("Roy", `Roy\udceb`),
  )
  expect parse(full.replace(piece, replacement)) fails json.Error { .. }
}

test "an order has 1 to 20 sets" {
  count = each(0..=22)
  names = List.filled_by(count, index => "Set {index}")
  if 1 <= count <= 20 {
    expect parse_named(names).map(set => set.name) == names
  } else {
    expect parse_named(names) fails json.Error { path: "", .. }
  }
}

test "a name with nothing to see is refused" {
  blank: Text = each("", " ", `\t\n`, `\u00a0\u3000`, `\u200b`, `\u0007`)
  expect parse_named(["Mine", blank]) fails json.Error { path: "[1].name", .. }
}

test "two names that are shown alike are refused, wherever they are" {
  (first, second): (Text, Text) = each(
    ("Mine", "Mine"),
    ("Mine", " Mine "),
    ("My copy", `My\n\u00a0copy`),
    (`A\u0001`, `A\u0002`),
    ("A", `A\u202e`),
    ("Mine", `Mi\u200bne \u200b`),
    (`Zo\u00eb`, `Zoe\u0308`),
  )
  expect parse_named([first, "Other", second]) fails json.Error { path: "", .. }
}

test "names that a reader can tell apart are accepted" {
  expect parse_named(["Mine", "mine", "Mi ne", `Mine\u0001`, "Zoe", `Zo\u00eb`]).size == 6
}
