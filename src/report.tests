// These tests read what's printed as a student would, and check it against the quote and the
// thesis.
import ./orders
import ./pages { Page }
import ./quotes
import ./samples { OrderSample, Sample }
import ./sets

fn quote_for(sample: Sample) -> Quote {
  quotes.quote(sample.thesis(), sample.bindery(), sample.order())
}

fn number_in(word: Str) -> Int {
  word.replace(",", "").to_int() else panic("{word} isn't a number")
}

fn cents_in(word: Str) -> Int {
  expect word.cut('.').1?.size == 2
  number_in(word.replace(".", ""))
}

// Reads "7.5" with 2 places as 750.
fn scaled(word: Str, places: Int) -> Int {
  (whole, fraction) = word.cut('.')
  number_in(whole + (fraction else "").pad_end(places, '0'))
}

fn copies_in_words(copies: Int) -> Text {
  if copies == 1 { "1 copy" } else { "{copies} copies" }
}

fn pages_of(volume: Volume) -> List<Page> {
  var found = List<Page>()
  for sheet in volume.contents.sheets {
    found.push(sheet.front)
    if sheet.back is some(back) { found.push(back) }
  }

  found
}

// Returns the lines about the volumes, and those of the bill.
fn printed_for(sample: Sample) -> (List<Text>, List<Text>) {
  text = summary(quote_for(sample), sample.order())
  [top, bottom] = text.split_text("\n\n") else panic("there's one empty line")
  (top.lines().map(line => copy line), bottom.lines().map(line => copy line))
}

test "each volume is printed with its pages, sheets, blanks, thickness and spine" (sample: Sample) {
  (lines, _) = printed_for(sample)
  var at = 0, next_page = 1
  for index, volume in quote_for(sample).volumes {
    page_count = pages_of(volume).size
    titles = Int(sample.title_sheets and index > 0)
    sheet_count = volume.contents.sheets.size + titles
    ["Volume", number, "pages", range, sheets, _, blanks, "blank", _, thickness, "mm", "thick"] =
      lines[at].words().list() else panic("can't read {lines[at]}")
    expect number == "{index + 1}:" and range == "{next_page}-{next_page + page_count - 1},"
    expect number_in(sheets) == sheet_count
      and number_in(blanks) == 2 * sheet_count - page_count - titles
    expect scaled(thickness, 3) == volume.thickness.units
    next_page += page_count
    at += 1

    if volume.characters > 0 {
      expect lines[at] == "  Spine: {volume.spine}"
      at += 1
    }
  }

  expect at == lines.size and next_page == sample.thesis().size + 1
}

data Row { label: Text, working: List<Text> = [], cents: Int }

// The columns are at least two spaces apart, and the middle one may be empty.
fn read_row(line: Str) -> Row {
  cells = line.split_text("  ").map(cell => copy cell.trim()).filter(cell => not cell.is_empty())
  match cells {
    [label, amount] => Row { label, cents: cents_in(amount) }
    [label, working, amount] => Row {
      label,
      working: working.words().map(word => copy word),
      cents: cents_in(amount),
    }
    else => panic("can't read {line}")
  }
}

test "the printed charges are the quote's, apart from those with nothing in them" (sample: Sample) {
  rows = printed_for(sample).1.map(line => read_row(line)).filter(row => row.working.size == 3)
  charged = quote_for(sample).charges.filter(line => line.quantity > 0)
  expect rows.size == charged.size
  for index, line in charged {
    Row { label, working, cents } = rows[index]
    expect label == line.item.label and cents == line.amount.units
    expect number_in(working[0]) == line.quantity and cents_in(working[2]) == line.unit_price.units
  }
}

test "the printed bill adds up, from its first line to the quote's total" (sample: Sample) {
  totals = quote_for(sample).totals
  rows = printed_for(sample).1.map(line => read_row(line))
  var sum = 0
  for row in rows[..rows.size - 1] {
    match (row.label[..], row.working[..]) {
      (_, [quantity, "x", price]) => {
        expect row.cents == number_in(quantity) * cents_in(price)
        sum += row.cents
      }
      ("Subtotal", []) => expect row.cents == sum
      ("Quantity discount", [rate]) => {
        expect scaled(rate.trim_suffix("%"), 2) == totals.discount_percent.units
        expect row.cents == -totals.discount.units
        sum += row.cents
      }
      ("Rush fee", [rate]) => {
        expect scaled(rate.trim_suffix("%"), 2) == totals.rush_percent.units
        sum += row.cents
      }
      ("Each copy", []) => {
        expect row.cents == sum and sum == totals.per_copy.units
        sum *= sample.copies
      }
      ("Rush fee for the order", []) => sum += row.cents
      else => panic("can't read {row}")
    }
  }

  expect rows.last() == Row { label: "Total for {copies_in_words(sample.copies)}", cents: sum }
  expect sum == totals.total.units
}

test "the sheet plan shows each page once, on its sheet, with the right notes" (sample: Sample) {
  quoted = quote_for(sample)
  thesis = sample.thesis()
  plan = sheet_plan(quoted)
  lines = plan.lines()
  var at = 1, shown = List<Int>()
  for volume_index, volume in quoted.volumes {
    var first = 1
    if sample.title_sheets and volume_index > 0 {
      expect lines[at].words().list().join(" ") == "{volume_index + 1} 1 title blank"
      first = 2
      at += 1
    }

    for index, sheet in volume.contents.sheets {
      words = lines[at].words().list()
      expect (number_in(words[0]), number_in(words[1])) == (volume_index + 1, first + index)
      expect number_in(words[2]) == sheet.front.number

      sides = words[2..4].filter(side => side != "blank").map(side => thesis[number_in(side) - 1])
      var notes = List<Str>()
      if sides.any(page => page.starts_chapter) { notes.push("chapter") }
      if sides.any(page => page.is_foldout) { notes.push("foldout") }
      if sides.any(page => page.is_color) and not sample.no_color { notes.push("color") }
      expect words[4..] == notes

      shown.append(sides.map(page => page.number))
      at += 1
    }
  }

  expect at == lines.size and shown == thesis.map(page => page.number)
}

test "a control character on the spine isn't sent to the terminal" (sample: Sample) {
  order = Order { ..sample.order(), spine: "Roy\u{1b}[2J" }
  text = summary(quotes.quote(sample.thesis(), sample.bindery(), order), order)
  expect text.contains("Spine: Roy\u{fffd}[2J") and not text.contains("\u{1b}")
}

fn order_quote_for(order: OrderSample) -> OrderQuote {
  orders.quote(order.base.thesis(), order.bindery(), order.sets(), order.base.order().rush)
}

test "each set is printed in turn, as its own quote is down to the price of a copy" (
  order: OrderSample,
  with_sheets: Bool,
) {
  quoted = order_quote_for(order)
  text = order_summary(quoted, with_sheets)
  parts = text.split_text("\n\n")
  var at = 0
  for index, sample in order.samples() {
    quote = quoted.sets[index].quote
    own = summary(quote, sample.order())
    [volumes, own_bill] = own.split_text("\n\n") else panic("there's one empty line")
    title = "Set {index + 1}: {copies_in_words(sample.copies)}, bond, cloth, "
      + (if sample.one_sided { "one-sided" } else { "two-sided" })
      + (if sample.no_color { ", no color" } else { "" })

    if with_sheets {
      expect "{parts[at]}\n" == "{title}\n{sheet_plan(quote)}" and parts[at + 1] == volumes
      at += 2
    } else {
      expect parts[at] == "{title}\n{volumes}"
      at += 1
    }

    rows = own_bill.lines().map(line => read_row(line))
    expect parts[at].lines().map(line => read_row(line)) == rows[..rows.size - 1]
    at += 1
  }

  expect at == parts.size - 1
}

test "an order's closing table has each set and one flat fee, and adds up" (order: OrderSample) {
  quoted = order_quote_for(order)
  text = order_summary(quoted)
  closing = text.split_text("\n\n").last() else panic("there's a table")

  var expected = List<Row>()
  for index, choice in order.choices {
    per_copy = quoted.sets[index].quote.totals.per_copy
    working: List<Text> = ["{choice.copies}", "x", "{per_copy}"]
    expected.push(Row { label: "Set {index + 1}", working, cents: choice.copies * per_copy.units })
  }

  if order.base.rush is some((_, fee)) and fee > 0 {
    expected.push(Row { label: "Rush fee for the order", cents: fee })
  }

  copies = copies_in_words(order.choices.sum(choice => choice.copies))
  expected.push(Row { label: "Total for {copies}", cents: expected.sum(line => line.cents) })
  expect closing.lines().map(line => read_row(line)) == expected
}

test "a set's name, paper and cover can't break a line or reach the terminal" (sample: Sample) {
  var prices = sample.bindery()
  prices.papers["a\nb"] = prices.paper("bond")
  prices.covers["c\u{1b}"] = prices.cover("cloth")
  set = CopySet { name: " My\n copy\u{1b}[2J", paper: "a\nb", cover: "c\u{1b}" }
  text = order_summary(orders.quote(sample.thesis(), prices, [set]))
  expect text.starts_with("My copy\u{fffd}[2J: 1 copy, a\u{fffd}b, c\u{fffd}, two-sided\n")
  expect text.contains("\n\nMy copy\u{fffd}[2J  ") and not text.contains("\u{1b}")
}

// Each of these is shown or counted differently according to what's next to it.
table Piece | text: Str {
  letter    | "e"
  hebrew    | "כ"
  accent    | "\u{301}"
  space     | " "
  control   | "\u{7}"
  flag_half | "\u{1f1ee}"
  emoji     | "\u{1f469}"
  joiner    | "\u{200d}"
}

const direction_marks = "\u{61c}\u{200e}\u{200f}\u{202a}\u{202b}\u{202c}\u{202d}\u{202e}"
  + "\u{2066}\u{2067}\u{2068}\u{2069}"

type MarkIndex = Int where 0 <= it < 12
type Keystroke = piece(Piece) | mark(MarkIndex)

// Returns the text with its direction marks, and without them.
fn marked_and_plain(typed: [Keystroke]) -> (Text, Text) {
  var marked = "", plain = ""
  for keystroke in typed {
    match keystroke {
      :piece(piece) => {
        marked.add(piece.text)
        plain.add(piece.text)
      }
      :mark(index) => marked.push_char(direction_marks.char_list()[index])
    }
  }

  (marked, plain)
}

fn printed_with_spine(sample: Sample, spine: Str) -> Text {
  order = Order { ..sample.order(), spine }
  summary(quotes.quote(sample.thesis(), sample.bindery(), order), order)
}

test "direction marks anywhere in a spine change nothing that's printed or paid" (
  sample: Sample,
  typed: List<Keystroke>,
) {
  (marked, plain) = marked_and_plain(typed)
  expect printed_with_spine(sample, marked) == printed_with_spine(sample, plain)
}

// Returns the report on a set of this name, or the refusal, or none if the name is blank.
fn printed_with_name(sample: Sample, name: Str, paper: Str) -> Text? {
  set = CopySet { name: try sets.Name.of(name), paper, cover: "cloth" }
  order_summary(orders.quote(sample.thesis(), sample.bindery(), [set])) catch e { "{e}" }
}

test "direction marks anywhere in a set's name change nothing, and don't make it another name" (
  sample: Sample,
  typed: List<Keystroke>,
) {
  (marked, plain) = marked_and_plain(typed)
  for paper in ["bond", "silk"] {
    expect printed_with_name(sample, marked, paper) == printed_with_name(sample, plain, paper)
  }

  pair = [marked, plain].map(name => CopySet { name: "{name}.", paper: "bond", cover: "cloth" })
  expect sets.CopySets.of(pair) is none
}
