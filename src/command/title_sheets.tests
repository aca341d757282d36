// Where title sheets go, and what they cost.
import server/scenarios { CommandResult, run_command, write_file }
import ../examples
import ../main { with_tool }
import ./fixtures { archive_and_mine, bond_and_card, cotton_and_cloth, order_of_sets }

test "--title-sheets adds a sheet and a blank side to volume 2, and bills it" with scenarios {
  expected = """
    Volume 1: pages 1-140, 72 sheets, 4 blank sides, 16.81 mm thick
      Spine: Roy Vol. 1
    Volume 2: pages 141-371, 118 sheets, 4 blank sides, 24.46 mm thick
      Spine: Roy Vol. 2

    Black-and-white sheets    179 x 0.30   53.70
    Color sheets                8 x 1.10    8.80
    Black-and-white foldouts    2 x 2.50    5.00
    Color foldouts              1 x 4.00    4.00
    Covers                     2 x 38.00   76.00
    Spine characters           16 x 0.35    5.60
    Subtotal                              153.10
    Quantity discount                 5%   -7.66
    Rush fee                         50%   72.72
    Each copy                             218.16
    Rush fee for the order                 15.00
    Total for 4 copies                    887.64
    """
  with_tool(() => {
    expect run_command("{cotton_and_cloth} --copies 4 --spine Roy --rush next-day --title-sheets")
      == CommandResult { stdout: "{expected}\n" }
  })
}

test "--sheets lists a title sheet as the first of its volume" with scenarios {
  rows = "     1     72    139    140\n"
    + "     2      1  title  blank\n"
    + "     2      2    141    142  chapter\n"
  with_tool(() => {
    expect run_command("{cotton_and_cloth} --title-sheets --sheets").stdout.contains(rows)
  })
}

test "--title-sheets changes nothing in a copy of one volume" with scenarios {
  options = each("", "--sheets")
  with_tool(() => {
    titled = run_command("{bond_and_card} {options} --title-sheets")
    expect titled == run_command("{bond_and_card} {options}")
    expect titled.stdout.contains("pages 1-371, 189 sheets") and titled.stdout.ends_with(" 45.86\n")
  })
}

test "a title sheet costs what the copy's other black-and-white sheets do" with scenarios {
  expected = """
    Volume 1: pages 1-140, 140 sheets, 140 blank sides, 27.69 mm thick
    Volume 2: pages 141-262, 123 sheets, 123 blank sides, 24.68 mm thick
    Volume 3: pages 263-371, 110 sheets, 110 blank sides, 23.18 mm thick

    Black-and-white sheets    354 x 0.20   70.80
    Color sheets               16 x 0.90   14.40
    Black-and-white foldouts    2 x 2.50    5.00
    Color foldouts              1 x 4.00    4.00
    Covers                     3 x 38.00  114.00
    Each copy                             208.20
    Total for 1 copy                      208.20
    """
  prices = examples.price_list_with("1.1", `1.1, "one_sided": {"black": 0.2, "color": 0.9}`)
  with_tool(() => {
    write_file("bindery.json", prices)
    expect run_command("{cotton_and_cloth} --one-sided --title-sheets")
      == CommandResult { stdout: "{expected}\n" }

    two_sided = run_command("{cotton_and_cloth} --title-sheets").stdout
    expect two_sided.contains(" 179 x 0.30 ") and two_sided.ends_with(" 147.50\n")
  })
}

test "only a set that asks for title sheets has them, and its heading doesn't say" with scenarios {
  expected = """
    Archive: 2 copies, cotton, cloth, one-sided
    Volume 1: pages 1-140, 140 sheets, 140 blank sides, 27.69 mm thick
      Spine: Roy Vol. 1
    Volume 2: pages 141-262, 123 sheets, 123 blank sides, 24.68 mm thick
      Spine: Roy Vol. 2
    Volume 3: pages 263-371, 110 sheets, 110 blank sides, 23.18 mm thick
      Spine: Roy Vol. 3

    Black-and-white sheets    354 x 0.30  106.20
    Color sheets               16 x 1.10   17.60
    Black-and-white foldouts    2 x 2.50    5.00
    Color foldouts              1 x 4.00    4.00
    Covers                     3 x 38.00  114.00
    Spine characters           24 x 0.35    8.40
    Subtotal                              255.20
    Quantity discount                 5%  -12.76
    Each copy                             242.44

    Mine: 1 copy, cotton, cloth, two-sided
    Volume 1: pages 1-140, 72 sheets, 4 blank sides, 16.81 mm thick
    Volume 2: pages 141-371, 117 sheets, 3 blank sides, 24.3 mm thick

    Black-and-white sheets    178 x 0.30   53.40
    Color sheets                8 x 1.10    8.80
    Black-and-white foldouts    2 x 2.50    5.00
    Color foldouts              1 x 4.00    4.00
    Covers                     2 x 38.00   76.00
    Subtotal                              147.20
    Quantity discount                 5%   -7.36
    Each copy                             139.84

    Archive             2 x 242.44  484.88
    Mine                1 x 139.84  139.84
    Total for 3 copies              624.72
    """
  with_tool(() => {
    write_file("order.json", archive_and_mine)
    expect run_command(order_of_sets) == CommandResult { stdout: "{expected}\n" }
  })
}
