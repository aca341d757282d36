// These tests run the real main on a simulated machine.
import server/scenarios { CommandResult, run_command, write_file }

const example_thesis: [u8] = embed "../example/thesis.txt"
const example_bindery: [u8] = embed "../example/bindery.json"
const cloth = "thesis.txt bindery.json --paper bond --cover cloth"

fn with_tool(scene: fn()) {
  files = [("thesis.txt", example_thesis), ("bindery.json", example_bindery)]
  scenarios.run(main, autostart: false, files: files, scene)
}

fn failure(exit_code: u8, message: Str) -> CommandResult {
  CommandResult { exit_code, stderr: "thesis-quote: {message}\n" }
}

test "the example is quoted" with scenarios {
  expected = """
    Volume 1: pages 1-371, 189 sheets, 7 blank sides, 24.95 mm thick
      Spine: Roy

    Black-and-white sheets    178 x 0.12   21.36
    Color sheets                8 x 0.75    6.00
    Black-and-white foldouts    2 x 2.50    5.00
    Color foldouts              1 x 4.00    4.00
    Covers                     1 x 38.00   38.00
    Spine characters            3 x 0.35    1.05
    Each copy                              75.41
    Total for 2 copies                    150.82
    """
  with_tool(() => {
    expect run_command("{cloth} --copies 2 --spine Roy") == CommandResult { stdout: "{expected}\n" }
  })
}

test "two volumes are quoted with a discount and a rush" with scenarios {
  expected = """
    Volume 1: pages 1-140, 72 sheets, 4 blank sides, 16.81 mm thick
      Spine: Roy Vol. 1
    Volume 2: pages 141-371, 117 sheets, 3 blank sides, 24.3 mm thick
      Spine: Roy Vol. 2

    Black-and-white sheets    178 x 0.30   53.40
    Color sheets                8 x 1.10    8.80
    Black-and-white foldouts    2 x 2.50    5.00
    Color foldouts              1 x 4.00    4.00
    Covers                     2 x 38.00   76.00
    Spine characters           16 x 0.35    5.60
    Subtotal                              152.80
    Quantity discount                 5%   -7.64
    Rush fee                         50%   72.58
    Each copy                             217.74
    Rush fee for the order                 15.00
    Total for 4 copies                    885.96
    """
  with_tool(() => {
    expect run_command("{cloth.replace("bond", "cotton")} --copies 4 --spine Roy --rush next-day")
      == CommandResult { stdout: "{expected}\n" }
  })
}

test "--sheets lists each volume's sheets before the quote" with scenarios {
  plan = """
    Volume  Sheet  Front   Back  Notes
         1      1      1      2  chapter color
         1      2      3  blank
         2      1      4  blank  chapter
         2      2      5  blank  foldout
    """
  with_tool(() => {
    write_file("thesis.txt", "1 chapter\n2 color\n3\n4 chapter\n5 foldout\n")
    write_file("bindery.json", example_bindery.replace(": 30,", ": 5.6,"))
    expect run_command("{cloth} --sheets")
      == CommandResult { stdout: "{plan}\n\n{run_command(cloth).stdout}" }
  })
}

test "a page list with bare carriage returns is quoted in full" with scenarios {
  expected = """
    Volume 1: pages 1-9, 5 sheets, 1 blank side, 5.5 mm thick

    Black-and-white sheets   2 x 0.12   0.24
    Color sheets             3 x 0.75   2.25
    Covers                  1 x 38.00  38.00
    Each copy                          40.49
    Total for 1 copy                   40.49
    """
  with_tool(() => {
    write_file("thesis.txt", "1-5 # x\r6-9 color\r")
    expect run_command(cloth) == CommandResult { stdout: "{expected}\n" }
  })
}

test "a page list that can't be read exits with 2" with scenarios {
  with_tool(() => {
    expect run_command(cloth.replace("thesis.txt", "x")) == failure(2, "x: no such file or folder")
    write_file("thesis.txt", "1-3\n5\n")
    expect run_command(cloth)
      == failure(2, "thesis.txt: line 2: expected page 4 next, but found page 5")
  })
}

test "a mistake in the price list or the options exits with 2" with scenarios {
  with_tool(() => {
    expect run_command("{cloth} --copies 0").exit_code == 2
    write_file("bindery.json", example_bindery.replace("9.5", "-9.5"))
    expect run_command(cloth) == failure(2, "bindery.json: covers.card.price: can't be negative")
  })
}

test "an order that the bindery can't make exits with 1" with scenarios {
  with_tool(() => {
    expect run_command(cloth.replace("bond", "silk"))
      == failure(1, `the bindery has no paper named "silk" (it offers bond, cotton)`)
    write_file("thesis.txt", "1-501")
    expect run_command(cloth) == failure(
      1,
      "pages 1-501 have no chapter break, and would make a volume 30.100 mm thick, but the binder's maximum is 30.000 mm",
    )
  })
}
