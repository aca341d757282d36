// These tests run the real main on a simulated machine.
import shlex
import server/scenarios { CommandResult, run_command, write_file }
import ./command/fixtures {
  archive_and_mine, bond_and_card, bond_and_cloth, cotton_and_cloth, failure, files,
  library_and_committee, mine, order_of_sets, with_maximum,
}
import ./examples
import ./sample_files { order_file_of, page_list_of, price_list_of }
import ./samples { OrderSample, Sample }

// Runs the scene on a machine that has the command, and the example page list and price list.
pub fn with_tool(scene: fn()) {
  thesis = examples.page_list()
  prices = examples.price_list()
  on_disk = [("thesis.txt", thesis.bytes), ("bindery.json", prices.bytes)]
  scenarios.run(main, autostart: false, files: on_disk, scene)
}

test "the example is quoted" with scenarios {
  expected = """
    Volume 1: pages 1-371, 189 sheets, 7 blank sides, 24.95 mm thick
      Spine: Roy

    Black-and-white sheets    178 x 0.12   21.36
    Color sheets                8 x 0.75    6.00
    Black-and-white foldouts    2 x 2.50    5.00
    Color foldouts              1 x 4.00    4.00
    Covers                     1 x 38.00   38.00
    Spine characters            3 x 0.35    1.05
    Each copy                              75.41
    Total for 2 copies                    150.82
    """
  with_tool(() => {
    expect run_command("{bond_and_cloth} --copies 2 --spine Roy")
      == CommandResult { stdout: "{expected}\n" }
  })
}

test "two volumes are quoted with a discount and a rush" with scenarios {
  expected = """
    Volume 1: pages 1-140, 72 sheets, 4 blank sides, 16.81 mm thick
      Spine: Roy Vol. 1
    Volume 2: pages 141-371, 117 sheets, 3 blank sides, 24.3 mm thick
      Spine: Roy Vol. 2

    Black-and-white sheets    178 x 0.30   53.40
    Color sheets                8 x 1.10    8.80
    Black-and-white foldouts    2 x 2.50    5.00
    Color foldouts              1 x 4.00    4.00
    Covers                     2 x 38.00   76.00
    Spine characters           16 x 0.35    5.60
    Subtotal                              152.80
    Quantity discount                 5%   -7.64
    Rush fee                         50%   72.58
    Each copy                             217.74
    Rush fee for the order                 15.00
    Total for 4 copies                    885.96
    """
  with_tool(() => {
    expect run_command("{cotton_and_cloth} --copies 4 --spine Roy --rush next-day")
      == CommandResult { stdout: "{expected}\n" }
  })
}

test "one-sided prices on the foldout exit with 2" with scenarios {
  prices = examples.price_list_with("2.5", `2.5, "one_sided": {"black": 0.08, "color": 0.5}`)
  with_tool(() => {
    write_file("bindery.json", prices)
    expect run_command(bond_and_card)
      == failure(2, "bindery.json: foldout: can't have one_sided prices")
  })
}

test "a page list with bare carriage returns is quoted in full" with scenarios {
  expected = """
    Volume 1: pages 1-9, 5 sheets, 1 blank side, 5.5 mm thick

    Black-and-white sheets   2 x 0.12   0.24
    Color sheets             3 x 0.75   2.25
    Covers                  1 x 38.00  38.00
    Each copy                          40.49
    Total for 1 copy                   40.49
    """
  with_tool(() => {
    write_file("thesis.txt", "1-5 # x\r6-9 color\r")
    expect run_command(bond_and_cloth) == CommandResult { stdout: "{expected}\n" }
  })
}

test "a page list that can't be read exits with 2" with scenarios {
  with_tool(() => {
    expect run_command("x bindery.json --paper bond --cover cloth")
      == failure(2, "x: no such file or folder")
    write_file("thesis.txt", "1-3\n5\n")
    expect run_command(bond_and_cloth)
      == failure(2, "thesis.txt: line 2: expected page 4 next, but found page 5")
  })
}

test "a mistake in the price list or the options exits with 2" with scenarios {
  with_tool(() => {
    expect run_command("{bond_and_cloth} --copies 0").exit_code == 2
    write_file("bindery.json", examples.price_list_with("9.5", "-9.5"))
    expect run_command(bond_and_cloth)
      == failure(2, "bindery.json: covers.card.price: can't be negative")
  })
}

test "an order that the bindery can't make exits with 1" with scenarios {
  with_tool(() => {
    expect run_command("{files} --paper silk --cover cloth")
      == failure(1, `the bindery has no paper named "silk" (it offers bond, cotton)`)
    write_file("thesis.txt", "1-501")
    expect run_command(bond_and_cloth) == failure(
      1,
      "pages 1-501 have no chapter break, and would make a volume 30.100 mm thick, but the binder's maximum is 30.000 mm",
    )
  })
}

const no_room = "the cover is 5.000 mm thick, and leaves no room for pages: the binder's maximum is"

test "a cover as thick as the maximum is blamed, and a thinner one isn't" with scenarios {
  (maximum, message): (Text, Text) = each(
    ("4", "{no_room} 4.000 mm"),
    ("5", "{no_room} 5.000 mm"),
    (
      "5.5",
      "pages 1-13 have no chapter break, and would make a volume 5.700 mm thick, but the binder's maximum is 5.500 mm",
    ),
  )
  with_tool(() => {
    write_file("bindery.json", with_maximum(maximum))
    expect run_command(bond_and_cloth) == failure(1, message)
  })
}

test "a set whose cover leaves no room is named before the cover is blamed" with scenarios {
  with_tool(() => {
    write_file("bindery.json", with_maximum("4"))
    write_file("order.json", examples.order())
    expect run_command(order_of_sets) == failure(1, "Archive: {no_room} 4.000 mm")
  })
}

test "a refusal mentions a title sheet just when its thickness includes one" with scenarios {
  with_tool(() => {
    write_file("thesis.txt", "1-312\n313-624 chapter")
    expect run_command("{cotton_and_cloth} --title-sheets") == failure(
      1,
      "pages 313-624 have no chapter break, and would make a volume 30.120 mm thick with its 0.160 mm title sheet, but the binder's maximum is 30.000 mm",
    )

    write_file("thesis.txt", "1-314\n315-320 chapter")
    expect run_command("{cotton_and_cloth} --title-sheets") == failure(
      1,
      "pages 1-314 have no chapter break, and would make a volume 30.120 mm thick, but the binder's maximum is 30.000 mm",
    )
  })
}

test "each mistake in a page list is explained" with scenarios {
  (page_list, reason) = each(
    ("iv", `expected a page such as 7 or a range such as 7-12, but found "iv"`),
    ("5-3", "the range ends before it starts"),
    ("1-1000001", "a page list can have at most 1,000,000 pages"),
    ("1 colour", `"colour" isn't a mark (use chapter, color or foldout)`),
  )
  with_tool(() => {
    write_file("thesis.txt", page_list)
    expect run_command(bond_and_cloth) == failure(2, "thesis.txt: line 1: {reason}")
  })
}

test "an empty thesis, or a price that's too large, exits with 1" with scenarios {
  with_tool(() => {
    expect run_command("{bond_and_cloth} --copies {Int.max_value()}")
      == failure(1, "the price is too large to work out")
    write_file("thesis.txt", "# nothing yet\n")
    expect run_command(bond_and_cloth) == failure(1, "the page list has no pages")
  })
}

table LineBreak | text: Str {
  unix          | "\n"
  windows       | "\r\n"
  old_mac       | "\r"
}

test "the command prints the library's quote for any files and options" (
  sample: Sample,
  line_break: LineBreak,
) with scenarios {
  order = sample.order()
  quoted = quotes.quote(sample.thesis(), sample.bindery(), order)
  spine = shlex.join(["--spine", order.spine])
  rush = if order.rush is some(name) { "--rush {name}" } else { "" }
  sides = if sample.one_sided { "--one-sided" } else { "" }
  color = if sample.no_color { "--no-color" } else { "" }
  titles = if sample.title_sheets { "--title-sheets" } else { "" }
  options = "--copies {order.copies} {spine} {rush} {sides} {color} {titles}"
  with_tool(() => {
    write_file("thesis.txt", page_list_of(sample, line_break.text))
    write_file("bindery.json", price_list_of(sample))
    expect run_command("{bond_and_cloth} --sheets {options}")
      == CommandResult { stdout: "{report.sheet_plan(quoted)}\n{report.summary(quoted, order)}" }
  })
}

test "a set that can't be quoted is named, and nothing is printed" with scenarios {
  archive = `{"name": " Archive\n", "paper": "cotton", "cover": "cloth", "one_sided": true}`
  with_tool(() => {
    write_file("thesis.txt", "1-4\n5-204 chapter\n")
    write_file("order.json", "[{mine}, {archive}]")
    expect run_command(order_of_sets) == failure(
      1,
      "Archive: pages 5-204 have no chapter break, and would make a volume 37.000 mm thick, but the binder's maximum is 30.000 mm",
    )

    write_file("order.json", "[{mine.replace("cotton", "silk")}, {archive}]")
    expect run_command(order_of_sets)
      == failure(1, `Mine: the bindery has no paper named "silk" (it offers bond, cotton)`)
  })
}

test "a refusal of the whole order names no set" with scenarios {
  with_tool(() => {
    write_file("order.json", library_and_committee.replace("2", "{Int.max_value()}"))
    expect run_command(order_of_sets) == failure(1, "the price is too large to work out")
    expect run_command("{order_of_sets} --rush now")
      == failure(1, `the bindery has no rush service named "now" (it offers 3-day, next-day)`)
    write_file("thesis.txt", "")
    expect run_command(order_of_sets) == failure(1, "the page list has no pages")
  })
}

test "a mistake in the order exits with 2" with scenarios {
  (order, reason): (Text, Text) = each(
    ("[]", "an order must have 1 to 20 sets"),
    ("[{mine}, {mine.replace("Mine", " Mine ")}]", "two sets have the same name"),
    ("[{mine.replace("Mine", " ")}]", "[0].name: can't be blank"),
    (
      library_and_committee.replace(`"copies": 2`, `"sides": 1`),
      "[1].sides: line 3: the name at column 59 isn't allowed here",
    ),
    (library_and_committee.replace("2", "0"), "[1].copies: must be at least 1"),
    (
      archive_and_mine.replace(`"title_sheets": true`, `"title_sheets": "yes"`),
      "[0].title_sheets: must be true or false",
    ),
  )
  with_tool(() => {
    write_file("order.json", order)
    expect run_command(order_of_sets) == failure(2, "order.json: {reason}")
  })
}

test "an order that's missing, or isn't UTF-8, exits with 2" with scenarios {
  with_tool(() => {
    expect run_command(order_of_sets) == failure(2, "order.json: no such file or folder")
    write_file("order.json", "[{mine}]".bytes.replace("Mine", [0x5a, 0x6f, 0xeb]))
    expect run_command(order_of_sets) == failure(2, "order.json: it isn't UTF-8 text")
  })
}

test "--order is refused with any option that a set has, even at its default" with scenarios {
  option =
    each("--paper bond", "--cover card", "--copies 1", "--spine=", "--one-sided", "--no-color")
  with_tool(() => {
    write_file("order.json", library_and_committee)
    expect run_command("{order_of_sets} --rush next-day {option}") == failure(
      2,
      "--order can't be used with --paper, --cover, --copies, --spine, --one-sided or --no-color (see --help)",
    )
  })
}

test "--order is refused with --title-sheets" with scenarios {
  with_tool(() => {
    write_file("order.json", archive_and_mine)
    expect run_command("{order_of_sets} --title-sheets")
      == failure(2, "--order can't be used with --title-sheets (see --help)")
  })
}

test "an option that's given twice exits with 2, even with the same value" with scenarios {
  (command, repeated): (Text, Text) = each(
    ("{order_of_sets} --order mine.json", "--order"),
    ("{bond_and_card} --spine 'A. Roy' --spine 'PhD 2027'", "--spine"),
    ("{bond_and_card} --copies 2 --copies 2", "--copies"),
    ("{bond_and_card} --rush next-day --rush=3-day", "--rush"),
    ("{bond_and_card} --paper cotton", "--paper"),
    ("{bond_and_card} --cover card", "--cover"),
    ("{bond_and_card} --one-sided --one-sided", "--one-sided"),
    ("{bond_and_card} --no-color --sheets --no-color", "--no-color"),
    ("{bond_and_card} --title-sheets --title-sheets", "--title-sheets"),
    ("--sheets {bond_and_card} --sheets", "--sheets"),
  )
  with_tool(() => {
    write_file("order.json", library_and_committee)
    write_file("mine.json", "[{mine}]")
    expect run_command(command) == failure(2, "{repeated} was given twice (see --help)")
  })
}

test "each option that the help lists is refused the second time" with scenarios {
  with_tool(() => {
    write_file("1", "[{mine}]")
    help = run_command("--help").stdout
    listed = help.lines().filter(line => line.starts_with("  --"))
    expect listed.size >= 10
    for line in listed {
      // The help has an option's name, then a word for any value, and then two spaces.
      (name, value) = line.trim().cut_text("  ").0.cut(' ')
      option = if value is none { "{name}" } else { "{name}=1" }
      others = if name == "--order" { "{files}" } else { "{bond_and_card}" }
      expect run_command("{option} {others} {option}")
        == failure(2, "{name} was given twice (see --help)")
    }
  })
}

test "a value or a file's name isn't taken for a repeated option" with scenarios {
  with_tool(() => {
    write_file("--cover", examples.page_list())
    expect run_command("{bond_and_card} --spine=--paper").stdout.contains("  Spine: --paper\n")
    expect run_command("{bond_and_card} --spine card").stdout.contains("  Spine: card\n")
    expect run_command("--paper bond --cover card -- --cover bindery.json")
      == run_command(bond_and_card)
  })
}

test "paper and cover are required without --order" with scenarios {
  (given, missing) = each(("", "--paper"), ("--cover card", "--paper"), ("--paper bond", "--cover"))
  with_tool(() => {
    expect run_command("{files} {given}") == failure(2, "{missing} is needed (see --help)")
  })
}

test "the command prints the library's quote for any order" (order: OrderSample) with scenarios {
  quoted = orders.quote(order.base.thesis(), order.bindery(), order.sets(), order.base.order().rush)
  rush = if order.base.rush is none { "" } else { "--rush fast" }
  with_tool(() => {
    write_file("thesis.txt", page_list_of(order.base, "\n"))
    write_file("bindery.json", price_list_of(order.thickest()))
    write_file("order.json", order_file_of(order))
    expect run_command("{order_of_sets} --sheets {rush}")
      == CommandResult { stdout: report.order_summary(quoted, with_sheets: true) }
  })
}
