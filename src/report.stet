// Writes a quote for a student to read.

pub module

import unicode
import ./money { Money, Percent }
import ./orders { OrderQuote, SetQuote }
import ./quotes { Order, Quote, Volume }
import ./sets { CopySet }
import ./sheets { Sheet }
import ./typed_text { safe_to_print, shown_name }

// The volumes of one copy, and then the bill.
pub fn summary(quoted: Quote, order: Order) -> Text {
  totals = quoted.totals
  rows = copy_rows(quoted) + closing_rows(totals.rush_per_order, order.copies, totals.total)
  volume_list(quoted) + "\n" + bill(rows)
}

// The same, after a list of every sheet.
pub fn summary_with_sheets(quoted: Quote, order: Order) -> Text {
  "{sheet_plan(quoted)}\n{summary(quoted, order)}"
}

// Each set with its volumes and the bill for one copy, and then a table that adds up the order.
pub fn order_summary(quoted: OrderQuote, with_sheets: Bool = false) -> Text {
  var text = "", rows = List<List<Text>>()
  for SetQuote { set, quote } in quoted.sets {
    text.add(heading(set))
    if with_sheets { text.add("{sheet_plan(quote)}\n") }
    text.add("{volume_list(quote)}\n{bill(copy_rows(quote))}\n")

    working = "{set.copies.with_commas()} x {quote.totals.per_copy}"
    rows.push(row(shown_name(set.name), working, quote.totals.total))
  }

  text + bill(rows + closing_rows(quoted.rush_per_order, quoted.copies, quoted.total))
}

fn heading(set: CopySet) -> Text {
  stock = safe_to_print("{set.paper}, {set.cover}")
  sides = if set.one_sided { "one-sided" } else { "two-sided" }
  color = if set.no_color { ", no color" } else { "" }
  "{shown_name(set.name)}: {set.copies.with_noun("copy", "copies")}, {stock}, {sides}{color}\n"
}

fn volume_list(quoted: Quote) -> Text {
  var text = ""
  for index, volume in quoted.volumes {
    text.add(describe(index + 1, volume))
    if not volume.spine.is_empty() { text.add("  Spine: {safe_to_print(volume.spine)}\n") }
  }

  text
}

// Every sheet of one copy, so that the student can see where the blanks and the color fall.
pub fn sheet_plan(quoted: Quote) -> Text {
  var rows: List<List<Text>> = [["Volume", "Sheet", "Front", "Back", "Notes"]]
  for volume_index, volume in quoted.volumes {
    if volume.has_title_sheet { rows.push(["{volume_index + 1}", "1", "title", "blank", ""]) }
    for index, sheet in volume.contents.sheets {
      back = if sheet.back is some(page) { "{page.number}" } else { "blank" }
      rows.push([
        "{volume_index + 1}",
        "{Int(volume.has_title_sheet) + index + 1}",
        "{sheet.front.number}",
        back,
        notes_on(sheet),
      ])
    }
  }

  unicode.format_table(rows, [:right, :right, :right, :right, :left])
}

fn notes_on(sheet: Sheet) -> Text {
  var notes = List<Text>()
  if sheet.front.starts_chapter { notes.push("chapter") }
  if sheet.is_foldout() { notes.push("foldout") }
  if sheet.has_color() { notes.push("color") }
  notes.join(" ")
}

fn describe(number: Int, volume: Volume) -> Text {
  contents = volume.contents
  title_sheets = Int(volume.has_title_sheet)
  blanks = title_sheets + contents.sheets.count(sheet => sheet.back is none)
  "Volume {number}: pages {contents.first_page()}-{contents.last_page()}, "
    + "{(title_sheets + contents.sheets.size).with_noun("sheet", "sheets")}, "
    + "{blanks.with_noun("blank side", "blank sides")}, "
    + "{volume.thickness.text().without_trailing_zeros()} mm thick\n"
}

fn copy_rows(quoted: Quote) -> List<List<Text>> {
  var rows = List<List<Text>>()
  for charge in quoted.charges {
    if charge.quantity == 0 { continue }
    working = "{charge.quantity.with_commas()} x {charge.unit_price}"
    rows.push(row(charge.item.label, working, charge.amount))
  }

  totals = quoted.totals
  if totals.discount_percent > 0 or totals.rush_percent > 0 {
    rows.push(row("Subtotal", "", totals.subtotal))
  }

  if totals.discount_percent > 0 {
    rows.push(row("Quantity discount", percent(totals.discount_percent), -totals.discount))
  }

  if totals.rush_percent > 0 {
    rows.push(row("Rush fee", percent(totals.rush_percent), totals.rush_per_copy))
  }

  rows.push(row("Each copy", "", totals.per_copy))
  rows
}

fn closing_rows(rush_fee: Money, copies: Int, total: Money) -> List<List<Text>> {
  var rows = List<List<Text>>()
  if rush_fee > 0 { rows.push(row("Rush fee for the order", "", rush_fee)) }
  rows.push(row("Total for {copies.with_noun("copy", "copies")}", "", total))
  rows
}

fn bill(rows: [List<Text>]) -> Text { unicode.format_table(rows, [:left, :right, :right]) }

fn percent(rate: Percent) -> Text { "{rate.text().without_trailing_zeros()}%" }

fn row(label: Str, working: Str, amount: Money) -> List<Text> {
  [label, working, amount.text().with_commas()]
}
