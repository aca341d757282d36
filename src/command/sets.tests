// How an order of sets is printed.
import server/scenarios { CommandResult, run_command, write_file }
import ../main { with_tool }
import ./fixtures { library_and_committee, mine, order_of_sets, short_thesis }

test "--order quotes unlike sets together" with scenarios {
  expected = """
    Library: 1 copy, cotton, cloth, one-sided
    Volume 1: pages 1-10, 10 sheets, 10 blank sides, 6.89 mm thick
      Spine: Roy

    Black-and-white sheets   8 x 0.30   2.40
    Color sheets             1 x 1.10   1.10
    Color foldouts           1 x 4.00   4.00
    Covers                  1 x 38.00  38.00
    Spine characters         3 x 0.35   1.05
    Subtotal                           46.55
    Quantity discount              5%  -2.33
    Rush fee                      50%  22.11
    Each copy                          66.33

    Committee: 2 copies, bond, card, two-sided, no color
    Volume 1: pages 1-10, 6 sheets, 2 blank sides, 1.75 mm thick

    Black-and-white sheets    5 x 0.12   0.60
    Black-and-white foldouts  1 x 2.50   2.50
    Covers                    1 x 9.50   9.50
    Subtotal                            12.60
    Quantity discount               5%  -0.63
    Rush fee                       50%   5.99
    Each copy                           17.96

    Library                 1 x 66.33   66.33
    Committee               2 x 17.96   35.92
    Rush fee for the order              15.00
    Total for 3 copies                 117.25
    """
  with_tool(() => {
    write_file("thesis.txt", short_thesis)
    write_file("order.json", library_and_committee)
    expect run_command("{order_of_sets} --rush next-day")
      == CommandResult { stdout: "{expected}\n" }
  })
}

test "a single set has its heading and closing table too" with scenarios {
  expected = """
    Mine: 1 copy, cotton, cloth, two-sided
    Volume 1: pages 1-204, 102 sheets, 0 blank sides, 21.32 mm thick

    Black-and-white sheets  102 x 0.30  30.60
    Covers                   1 x 38.00  38.00
    Each copy                           68.60

    Mine              1 x 68.60  68.60
    Total for 1 copy             68.60
    """
  with_tool(() => {
    write_file("thesis.txt", "1-4\n5-204 chapter\n")
    write_file("order.json", "[{mine}]")
    expect run_command(order_of_sets) == CommandResult { stdout: "{expected}\n" }
  })
}
