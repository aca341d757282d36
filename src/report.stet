// Writes a quote for a student to read.
import printf
import unicode
import ./money { Money, Percent }
import ./quotes { Order, Quote, Volume }

// The volumes of one copy, and then the bill.
pub fn summary(quoted: Quote, order: Order) -> Text {
  var text = ""
  for index, volume in quoted.volumes {
    text.add(describe(index + 1, volume))
    if not volume.spine.is_empty() {
      text.add("  Spine: {printf.replace_control_chars(volume.spine)}\n")
    }
  }

  text + "\n" + bill(quoted, order)
}

fn describe(number: Int, volume: Volume) -> Text {
  contents = volume.contents
  blanks = contents.sheets.count(sheet => sheet.back is none)
  "Volume {number}: pages {contents.first_page()}-{contents.last_page()}, "
    + "{contents.sheets.size.with_noun("sheet", "sheets")}, "
    + "{blanks.with_noun("blank side", "blank sides")}, "
    + "{volume.thickness.text().without_trailing_zeros()} mm thick\n"
}

fn bill(quoted: Quote, order: Order) -> Text {
  var rows = List<List<Text>>()
  for charge in quoted.charges {
    if charge.quantity == 0 { continue }
    working = "{charge.quantity.with_commas()} x {charge.unit_price}"
    rows.push(row(charge.item.label, working, charge.amount))
  }

  totals = quoted.totals
  if totals.discount_percent > 0 or totals.rush_percent > 0 {
    rows.push(row("Subtotal", "", totals.subtotal))
  }

  if totals.discount_percent > 0 {
    rows.push(row("Quantity discount", percent(totals.discount_percent), -totals.discount))
  }

  if totals.rush_percent > 0 {
    rows.push(row("Rush fee", percent(totals.rush_percent), totals.rush_per_copy))
  }

  rows.push(row("Each copy", "", totals.per_copy))
  if totals.rush_per_order > 0 {
    rows.push(row("Rush fee for the order", "", totals.rush_per_order))
  }

  rows.push(row("Total for {order.copies.with_noun("copy", "copies")}", "", totals.total))
  unicode.format_table(rows, [:left, :right, :right])
}

fn percent(rate: Percent) -> Text { "{rate.text().without_trailing_zeros()}%" }

fn row(label: Str, working: Str, amount: Money) -> List<Text> {
  [label, working, amount.text().with_commas()]
}
