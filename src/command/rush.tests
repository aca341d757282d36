// Rush services that lack a percentage or a fee, and a bindery that has none.
import server/scenarios { CommandResult, run_command, write_file }
import ../examples
import ../main { with_tool }
import ./fixtures { bond_and_card, failure }

// The example price list, with these prices for the 3-day service.
fn with_three_day(prices: Str) -> Text { examples.price_list_with(`{ "percent": 20 }`, prices) }

test "a rush with no prices prints just what no rush does" with scenarios {
  with_tool(() => {
    write_file("bindery.json", with_three_day(`{}`))
    rushed = run_command("{bond_and_card} --rush 3-day")
    expect rushed == run_command(bond_and_card) and rushed.stdout.ends_with(" 45.86\n")
  })
}

test "a rush with only a flat fee has no subtotal row" with scenarios {
  expected = """
    Volume 1: pages 1-371, 189 sheets, 7 blank sides, 20.75 mm thick

    Black-and-white sheets    178 x 0.12  21.36
    Color sheets                8 x 0.75   6.00
    Black-and-white foldouts    2 x 2.50   5.00
    Color foldouts              1 x 4.00   4.00
    Covers                      1 x 9.50   9.50
    Each copy                             45.86
    Rush fee for the order                10.00
    Total for 1 copy                      55.86
    """
  with_tool(() => {
    write_file("bindery.json", with_three_day(`{"per_order": 10}`))
    expect run_command("{bond_and_card} --rush 3-day") == CommandResult { stdout: "{expected}\n" }
  })
}

test "a bindery with no rush services says that it offers none" with scenarios {
  // They're the last field of the example.
  prices = examples.price_list().cut_text(",\n  \"rush\"").0 + "}"
  with_tool(() => {
    write_file("bindery.json", prices)
    expect run_command("{bond_and_card} --rush next-day")
      == failure(1, `the bindery has no rush service named "next-day" (it offers none)`)
  })
}
