// These tests run the real main on a simulated machine, and check whole quotes. The command's other
// tests are in command/, by subject.
import shlex
import server/scenarios { CommandResult, run_command, write_file }
import ./command/fixtures { bond_and_cloth, cotton_and_cloth, order_of_sets }
import ./examples
import ./sample_files { LineBreak, order_file_of, page_list_of, price_list_of }
import ./samples { OrderSample, Sample }

// Runs the scene on a machine that has the command, and the example page list and price list.
pub fn with_tool(scene: fn()) {
  thesis = examples.page_list()
  prices = examples.price_list()
  on_disk = [("thesis.txt", thesis.bytes), ("bindery.json", prices.bytes)]
  scenarios.run(main, autostart: false, files: on_disk, scene)
}

test "the example is quoted" with scenarios {
  expected = """
    Volume 1: pages 1-371, 189 sheets, 7 blank sides, 24.95 mm thick
      Spine: Roy

    Black-and-white sheets    178 x 0.12   21.36
    Color sheets                8 x 0.75    6.00
    Black-and-white foldouts    2 x 2.50    5.00
    Color foldouts              1 x 4.00    4.00
    Covers                     1 x 38.00   38.00
    Spine characters            3 x 0.35    1.05
    Each copy                              75.41
    Total for 2 copies                    150.82
    """
  with_tool(() => {
    expect run_command("{bond_and_cloth} --copies 2 --spine Roy")
      == CommandResult { stdout: "{expected}\n" }
  })
}

test "two volumes are quoted with a discount and a rush" with scenarios {
  expected = """
    Volume 1: pages 1-140, 72 sheets, 4 blank sides, 16.81 mm thick
      Spine: Roy Vol. 1
    Volume 2: pages 141-371, 117 sheets, 3 blank sides, 24.3 mm thick
      Spine: Roy Vol. 2

    Black-and-white sheets    178 x 0.30   53.40
    Color sheets                8 x 1.10    8.80
    Black-and-white foldouts    2 x 2.50    5.00
    Color foldouts              1 x 4.00    4.00
    Covers                     2 x 38.00   76.00
    Spine characters           16 x 0.35    5.60
    Subtotal                              152.80
    Quantity discount                 5%   -7.64
    Rush fee                         50%   72.58
    Each copy                             217.74
    Rush fee for the order                 15.00
    Total for 4 copies                    885.96
    """
  with_tool(() => {
    expect run_command("{cotton_and_cloth} --copies 4 --spine Roy --rush next-day")
      == CommandResult { stdout: "{expected}\n" }
  })
}

test "the command prints the library's quote for any files and options" (
  sample: Sample,
  line_break: LineBreak,
) with scenarios {
  order = sample.order()
  quoted = quotes.quote(sample.thesis(), sample.bindery(), order)
  spine = shlex.join(["--spine", order.spine])
  rush = if order.rush is some(name) { "--rush {name}" } else { "" }
  sides = if sample.one_sided { "--one-sided" } else { "" }
  color = if sample.no_color { "--no-color" } else { "" }
  titles = if sample.title_sheets { "--title-sheets" } else { "" }
  options = "--copies {order.copies} {spine} {rush} {sides} {color} {titles}"
  with_tool(() => {
    write_file("thesis.txt", page_list_of(sample, line_break))
    write_file("bindery.json", price_list_of(sample))
    expect run_command("{bond_and_cloth} --sheets {options}")
      == CommandResult { stdout: "{report.sheet_plan(quoted)}\n{report.summary(quoted, order)}" }
  })
}

test "the command prints the library's quote for any order" (order: OrderSample) with scenarios {
  quoted = orders.quote(order.base.thesis(), order.bindery(), order.sets(), order.base.order().rush)
  rush = if order.base.rush is none { "" } else { "--rush fast" }
  with_tool(() => {
    write_file("thesis.txt", page_list_of(order.base, :unix))
    write_file("bindery.json", price_list_of(order.thickest()))
    write_file("order.json", order_file_of(order))
    expect run_command("{order_of_sets} --sheets {rush}")
      == CommandResult { stdout: report.order_summary(quoted, with_sheets: true) }
  })
}
