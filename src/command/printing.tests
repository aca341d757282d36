// The sheet plan, one-sided copies and copies without color.
import server/scenarios { CommandResult, run_command, write_file }
import ../examples
import ../main { with_tool }
import ./fixtures { bond_and_card, bond_and_cloth, short_thesis, with_maximum }

// The example price list, with one-sided prices for bond.
fn with_one_sided_bond() -> Text {
  examples.price_list_with("0.75", `0.75, "one_sided": {"black": 0.08, "color": 0.5}`)
}

test "--sheets lists each volume's sheets before the quote" with scenarios {
  plan = """
    Volume  Sheet  Front   Back  Notes
         1      1      1      2  chapter color
         1      2      3  blank
         2      1      4  blank  chapter
         2      2      5  blank  foldout
    """
  with_tool(() => {
    write_file("thesis.txt", "1 chapter\n2 color\n3\n4 chapter\n5 foldout\n")
    write_file("bindery.json", with_maximum("5.6"))
    expect run_command("{bond_and_cloth} --sheets")
      == CommandResult { stdout: "{plan}\n\n{run_command(bond_and_cloth).stdout}" }
  })
}

test "--one-sided puts each page on its own sheet" with scenarios {
  expected = """
    Volume 1: pages 1-10, 10 sheets, 10 blank sides, 2.15 mm thick

    Black-and-white sheets  8 x 0.12   0.96
    Color sheets            1 x 0.75   0.75
    Color foldouts          1 x 4.00   4.00
    Covers                  1 x 9.50   9.50
    Each copy                         15.21
    Total for 1 copy                  15.21
    """
  with_tool(() => {
    write_file("thesis.txt", short_thesis)
    expect run_command("{bond_and_card} --one-sided") == CommandResult { stdout: "{expected}\n" }
  })
}

test "one-sided prices are paid by a one-sided copy's paper, and nothing else" with scenarios {
  expected = """
    Volume 1: pages 1-10, 10 sheets, 10 blank sides, 2.15 mm thick

    Black-and-white sheets  8 x 0.08   0.64
    Color sheets            1 x 0.50   0.50
    Color foldouts          1 x 4.00   4.00
    Covers                  1 x 9.50   9.50
    Each copy                         14.64
    Total for 1 copy                  14.64
    """
  with_tool(() => {
    write_file("thesis.txt", short_thesis)
    two_sided = run_command(bond_and_card)
    expect two_sided.stdout.contains("6 sheets, 2 blank sides")
    expect two_sided.stdout.ends_with(" 14.73\n")

    write_file("bindery.json", with_one_sided_bond())
    expect run_command("{bond_and_card} --one-sided") == CommandResult { stdout: "{expected}\n" }
    expect run_command(bond_and_card) == two_sided
  })
}

test "--no-color charges the black rate for every sheet and foldout" with scenarios {
  expected = """
    Volume  Sheet  Front   Back  Notes
         1      1      1      2
         1      2      3  blank
         1      3      4      5  chapter
         1      4      6      7
         1      5      8  blank  foldout
         1      6      9     10  chapter

    Volume 1: pages 1-10, 6 sheets, 2 blank sides, 1.75 mm thick

    Black-and-white sheets    5 x 0.12   0.60
    Black-and-white foldouts  1 x 2.50   2.50
    Covers                    1 x 9.50   9.50
    Each copy                           12.60
    Total for 1 copy                    12.60
    """
  with_tool(() => {
    write_file("thesis.txt", short_thesis)
    expect run_command("{bond_and_card} --no-color --sheets")
      == CommandResult { stdout: "{expected}\n" }
  })
}

test "--no-color with --one-sided charges the one-sided black rate" with scenarios {
  expected = """
    Volume 1: pages 1-10, 10 sheets, 10 blank sides, 2.15 mm thick

    Black-and-white sheets    9 x 0.08   0.72
    Black-and-white foldouts  1 x 2.50   2.50
    Covers                    1 x 9.50   9.50
    Each copy                           12.72
    Total for 1 copy                    12.72
    """
  with_tool(() => {
    write_file("thesis.txt", short_thesis)
    write_file("bindery.json", with_one_sided_bond())
    expect run_command("{bond_and_card} --no-color --one-sided")
      == CommandResult { stdout: "{expected}\n" }
  })
}
