// Writes a generated order as the files that the command reads. The JSON is written by hand, since
// json.encode would share any mistake with the reader.
import json
import ./samples { Cents, OrderSample, Sample, Stock }

pub table LineBreak | text: Str {
  unix              | "\n"
  windows           | "\r\n"
  old_mac           | "\r"
}

fn hundredths(number: Int) -> Text { "{number / 100}.{(number % 100).zero_pad(2)}" }
pub fn thousandths(number: Int) -> Text { "{number / 1000}.{(number % 1000).zero_pad(3)}" }

// Puts each run of pages with the same marks on one line, as a range.
pub fn page_list_of(sample: Sample, line_break: LineBreak) -> Text {
  var text = "", first = 1
  for index, chapter in sample.chapters {
    for run_index, run in chapter.chunks_by(marks => marks) {
      text.add(if run.size == 1 { "{first}" } else { "{first}-{first + run.size - 1}" })
      if run_index == 0 and (index > 0 or not sample.has_front_matter) { text.add(" chapter") }
      if run[0].is_color { text.add(" color") }
      if run[0].is_foldout { text.add("\tfoldout") }
      text.add("  # not 99 color{line_break.text}")
      first += run.size
    }
  }

  text
}

fn json_of(stock: Stock, one_sided_prices: (Cents, Cents)? = none) -> Text {
  one_sided = if one_sided_prices is some((black, color)) {
    "\"one_sided\": \{\"black\": {hundredths(black)}, \"color\": {hundredths(color)}}, "
  } else {
    ""
  }

  "\{\"thickness_mm\": {thousandths(stock.microns)}, {one_sided}"
    + "\"black\": {hundredths(stock.black)}, \"color\": {hundredths(stock.color)}}"
}

pub fn price_list_of(sample: Sample) -> Text {
  tiers = sample.tiers.map(((copies, off)) => {
    "\{\"min_copies\": {copies}, \"percent\": {hundredths(off)}}"
  })

  (percent, fee) = sample.rush else (5_000, 1_500)
  """
    \{
      "max_thickness_mm": {thousandths(sample.max_microns())},
      "papers": \{ "bond": {json_of(sample.paper, sample.one_sided_prices)} },
      "foldout": {json_of(sample.foldout)},
      "covers": \{ "cloth": \{
        "thickness_mm": {thousandths(sample.cover_microns)},
        "price": {hundredths(sample.cover_price)}
      } },
      "lettering_per_character": {hundredths(sample.character_price)},
      "discounts": [{tiers.join(", ")}],
      "rush": \{ "fast": \{ "percent": {hundredths(percent)}, "per_order": {hundredths(fee)} } }
    }
    """
}

pub fn order_file_of(order: OrderSample) -> Text {
  entries = order.sets().map(set => {
    "\{\"name\": \"{set.name}\", \"paper\": \"bond\", \"cover\": \"cloth\", "
      + "\"copies\": {set.copies}, \"spine\": {json.quote(set.spine)}, "
      + "\"one_sided\": {set.one_sided}, \"no_color\": {set.no_color}, "
      + "\"title_sheets\": {set.title_sheets}}"
  })

  "[{entries.join(", ")}]"
}
