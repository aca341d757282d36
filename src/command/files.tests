// Reading the page list, the price list and the order. A mistake in one exits with 2.
import server/scenarios { CommandResult, run_command, write_file }
import ../examples
import ../main { with_tool }
import ./fixtures {
  archive_and_mine, bond_and_card, bond_and_cloth, failure, library_and_committee, mine,
  order_of_sets,
}

test "a page list with bare carriage returns is quoted in full" with scenarios {
  expected = """
    Volume 1: pages 1-9, 5 sheets, 1 blank side, 5.5 mm thick

    Black-and-white sheets   2 x 0.12   0.24
    Color sheets             3 x 0.75   2.25
    Covers                  1 x 38.00  38.00
    Each copy                          40.49
    Total for 1 copy                   40.49
    """
  with_tool(() => {
    write_file("thesis.txt", "1-5 # x\r6-9 color\r")
    expect run_command(bond_and_cloth) == CommandResult { stdout: "{expected}\n" }
  })
}

test "a page list that can't be read exits with 2" with scenarios {
  with_tool(() => {
    expect run_command("x bindery.json --paper bond --cover cloth")
      == failure(2, "x: no such file or folder")
    write_file("thesis.txt", "1-3\n5\n")
    expect run_command(bond_and_cloth)
      == failure(2, "thesis.txt: line 2: expected page 4 next, but found page 5")
  })
}

test "each mistake in a page list is explained" with scenarios {
  (page_list, reason) = each(
    ("iv", `expected a page such as 7 or a range such as 7-12, but found "iv"`),
    ("5-3", "the range ends before it starts"),
    ("1-1000001", "a page list can have at most 1,000,000 pages"),
    ("1 colour", `"colour" isn't a mark (use chapter, color or foldout)`),
  )
  with_tool(() => {
    write_file("thesis.txt", page_list)
    expect run_command(bond_and_cloth) == failure(2, "thesis.txt: line 1: {reason}")
  })
}

test "a mistake in the price list exits with 2" with scenarios {
  with_tool(() => {
    write_file("bindery.json", examples.price_list_with("9.5", "-9.5"))
    expect run_command(bond_and_cloth)
      == failure(2, "bindery.json: covers.card.price: can't be negative")
  })
}

test "one-sided prices on the foldout exit with 2" with scenarios {
  prices = examples.price_list_with("2.5", `2.5, "one_sided": {"black": 0.08, "color": 0.5}`)
  with_tool(() => {
    write_file("bindery.json", prices)
    expect run_command(bond_and_card)
      == failure(2, "bindery.json: foldout: can't have one_sided prices")
  })
}

test "a mistake in the order exits with 2" with scenarios {
  (order, reason): (Text, Text) = each(
    ("[]", "an order must have 1 to 20 sets"),
    ("[{mine}, {mine.replace("Mine", " Mine ")}]", "two sets have the same name"),
    ("[{mine.replace("Mine", " ")}]", "[0].name: can't be blank"),
    (
      library_and_committee.replace(`"copies": 2`, `"sides": 1`),
      "[1].sides: line 3: the name at column 59 isn't allowed here",
    ),
    (library_and_committee.replace("2", "0"), "[1].copies: must be at least 1"),
    (
      archive_and_mine.replace(`"title_sheets": true`, `"title_sheets": "yes"`),
      "[0].title_sheets: must be true or false",
    ),
  )
  with_tool(() => {
    write_file("order.json", order)
    expect run_command(order_of_sets) == failure(2, "order.json: {reason}")
  })
}

test "an order that's missing, or isn't UTF-8, exits with 2" with scenarios {
  with_tool(() => {
    expect run_command(order_of_sets) == failure(2, "order.json: no such file or folder")
    write_file("order.json", "[{mine}]".bytes.replace("Mine", [0x5a, 0x6f, 0xeb]))
    expect run_command(order_of_sets) == failure(2, "order.json: it isn't UTF-8 text")
  })
}

test "only the first file with a mistake is reported" with scenarios {
  with_tool(() => {
    write_file("thesis.txt", "1-3\n5\n")
    write_file("bindery.json", examples.price_list_with("9.5", "-9.5"))
    write_file("order.json", "[]")
    expect run_command(order_of_sets)
      == failure(2, "thesis.txt: line 2: expected page 4 next, but found page 5")

    write_file("thesis.txt", examples.page_list())
    expect run_command(order_of_sets)
      == failure(2, "bindery.json: covers.card.price: can't be negative")

    write_file("bindery.json", examples.price_list())
    expect run_command(order_of_sets) == failure(2, "order.json: an order must have 1 to 20 sets")
  })
}
