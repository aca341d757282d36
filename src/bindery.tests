const example: [u8] = embed "../example/bindery.json"

// Reads the example with one piece of it replaced.
fn parse_with(piece: Str, replacement: Str) -> Bindery {
  parse(example.utf8_lossy().replace(piece, replacement))
}

test "papers and covers are found by name" {
  bindery = parse(example.utf8_lossy())
  expect bindery.paper("cotton") == Paper { thickness_mm: 0.16, black: 0.30, color: 1.10 }
  expect bindery.cover("card") == Cover { thickness_mm: 0.8, price: 9.50 }
  expect bindery.paper("silk") fails NotOffered {
    kind: "paper",
    name: "silk",
    offered: ["bond", "cotton"],
  }

  expect bindery.cover("bond") fails NotOffered { kind: "cover", .. }
}

test "a price is refused if it's negative or has part of a cent" {
  expect parse_with("0.12", each("-0.12", "0.125")) fails json.Error {
    path: "papers.bond.black",
    ..,
  }
}

test "a thickness is refused if it's impossible or would have to be rounded" {
  expect parse_with("0.45", each("0", "-1", "10001", "0.4505")) fails json.Error {
    path: "foldout.thickness_mm",
    ..,
  }
}

test "a discount is refused if it's negative or more than the price" {
  expect parse_with(`"percent": 10`, each(`"percent": -1`, `"percent": 100.01`)) fails json.Error {
    path: "discounts[1].percent",
    ..,
  }
}

test "a misspelled field or a repeated name is refused" {
  expect parse_with(`"price": 38`, `"price": 38, "prise": 40`) fails json.Error { .. }
  expect parse_with("cotton", "bond") fails json.Error { .. }
}

test "a paper's one-sided prices are read, and both are required" {
  priced = parse_with("0.75", `0.75, "one_sided": {"black": 0.08, "color": 0.5}`)
  expect priced.paper("bond").one_sided == OneSidedPrices { black: 0.08, color: 0.50 }

  prices = each(
    `{"black": 0.08}`,
    `{"color": 0.5}`,
    `{"black": -1, "color": 0.5}`,
    `{"black": 0.08, "color": 0.5, "thickness_mm": 1}`,
    "null",
  )
  expect parse_with("0.75", `0.75, "one_sided": ` + prices) fails json.Error { .. }
}

test "one-sided prices on the foldout are refused" {
  prices = each(`{"black": 1, "color": 2}`, "null")
  expect parse_with("2.5", `2.5, "one_sided": ` + prices) fails json.Error { .. }
}
