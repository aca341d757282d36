// Orders that can't be quoted, which exit with 1.
import server/scenarios { run_command, write_file }
import ../examples
import ../main { with_tool }
import ./fixtures {
  bond_and_cloth, cotton_and_cloth, failure, files, library_and_committee, mine, order_of_sets,
  with_maximum,
}

const no_room = "the cover is 5.000 mm thick, and leaves no room for pages: the binder's maximum is"

test "an order that the bindery can't make exits with 1" with scenarios {
  with_tool(() => {
    expect run_command("{files} --paper silk --cover cloth")
      == failure(1, `the bindery has no paper named "silk" (it offers bond, cotton)`)
    write_file("thesis.txt", "1-501")
    expect run_command(bond_and_cloth) == failure(
      1,
      "pages 1-501 have no chapter break, and would make a volume 30.100 mm thick, but the binder's maximum is 30.000 mm",
    )
  })
}

test "an empty thesis, or a price that's too large, exits with 1" with scenarios {
  with_tool(() => {
    expect run_command("{bond_and_cloth} --copies {Int.max_value()}")
      == failure(1, "the price is too large to work out")
    write_file("thesis.txt", "# nothing yet\n")
    expect run_command(bond_and_cloth) == failure(1, "the page list has no pages")
  })
}

test "a cover as thick as the maximum is blamed, and a thinner one isn't" with scenarios {
  (maximum, message): (Text, Text) = each(
    ("4", "{no_room} 4.000 mm"),
    ("5", "{no_room} 5.000 mm"),
    (
      "5.5",
      "pages 1-13 have no chapter break, and would make a volume 5.700 mm thick, but the binder's maximum is 5.500 mm",
    ),
  )
  with_tool(() => {
    write_file("bindery.json", with_maximum(maximum))
    expect run_command(bond_and_cloth) == failure(1, message)
  })
}

test "a refusal mentions a title sheet just when its thickness includes one" with scenarios {
  with_tool(() => {
    write_file("thesis.txt", "1-312\n313-624 chapter")
    expect run_command("{cotton_and_cloth} --title-sheets") == failure(
      1,
      "pages 313-624 have no chapter break, and would make a volume 30.120 mm thick with its 0.160 mm title sheet, but the binder's maximum is 30.000 mm",
    )

    write_file("thesis.txt", "1-314\n315-320 chapter")
    expect run_command("{cotton_and_cloth} --title-sheets") == failure(
      1,
      "pages 1-314 have no chapter break, and would make a volume 30.120 mm thick, but the binder's maximum is 30.000 mm",
    )
  })
}

test "a set that can't be quoted is named, and nothing is printed" with scenarios {
  archive = `{"name": " Archive\n", "paper": "cotton", "cover": "cloth", "one_sided": true}`
  with_tool(() => {
    write_file("thesis.txt", "1-4\n5-204 chapter\n")
    write_file("order.json", "[{mine}, {archive}]")
    expect run_command(order_of_sets) == failure(
      1,
      "Archive: pages 5-204 have no chapter break, and would make a volume 37.000 mm thick, but the binder's maximum is 30.000 mm",
    )

    write_file("order.json", "[{mine.replace("cotton", "silk")}, {archive}]")
    expect run_command(order_of_sets)
      == failure(1, `Mine: the bindery has no paper named "silk" (it offers bond, cotton)`)
  })
}

test "a set whose cover leaves no room is named before the cover is blamed" with scenarios {
  with_tool(() => {
    write_file("bindery.json", with_maximum("4"))
    write_file("order.json", examples.order())
    expect run_command(order_of_sets) == failure(1, "Archive: {no_room} 4.000 mm")
  })
}

test "a set that's too thick only for its title sheet is named, and so is the sheet"
    with scenarios {
  archive = `{"name": "Archive", "paper": "cotton", "cover": "cloth", "title_sheets": true}`
  with_tool(() => {
    write_file("thesis.txt", "1-312\n313-624 chapter")
    write_file("order.json", "[{mine}, {archive}]")
    expect run_command(order_of_sets) == failure(
      1,
      "Archive: pages 313-624 have no chapter break, and would make a volume 30.120 mm thick with its 0.160 mm title sheet, but the binder's maximum is 30.000 mm",
    )
  })
}

test "a refusal of the whole order names no set" with scenarios {
  with_tool(() => {
    write_file("order.json", library_and_committee.replace("2", "{Int.max_value()}"))
    expect run_command(order_of_sets) == failure(1, "the price is too large to work out")
    expect run_command("{order_of_sets} --rush now")
      == failure(1, `the bindery has no rush service named "now" (it offers 3-day, next-day)`)
    write_file("thesis.txt", "")
    expect run_command(order_of_sets) == failure(1, "the page list has no pages")
  })
}
