import ./bindery { Cover, NotOffered }
import ./charges { Item }
import ./examples
import ./money
import ./pages
import ./sample_files { thousandths }
import ./samples { Marks, Sample }
import ./volumes { ChapterTooThick }

const cloth = Order { paper: "bond", cover: "cloth" }

fn quote_for(page_list: Str, order: Order) -> Quote {
  quote(pages.parse(page_list), examples.prices(), order)
}

fn quantity_of(quoted: Quote, item: Item) -> Int {
  quoted.charges.filter(line => line.item == item).sum(line => line.quantity)
}

test "each kind of sheet is charged at its own rate" {
  quoted = quote_for("1-7\n8-9 color\n10 foldout\n11-13 foldout color\n14", cloth)
  expect quoted.charges[..5] == [
    Charge { item: :black_sheet, quantity: 4, unit_price: 0.12, amount: 0.48 },
    Charge { item: :color_sheet, quantity: 2, unit_price: 0.75, amount: 1.50 },
    Charge { item: :black_foldout, quantity: 1, unit_price: 2.50, amount: 2.50 },
    Charge { item: :color_foldout, quantity: 3, unit_price: 4, amount: 12 },
    Charge { item: :cover, quantity: 1, unit_price: 38, amount: 38 },
  ]
  expect quoted.totals.per_copy == 54.48
}

test "an inserted blank can move two color pages onto one sheet" {
  expect quantity_of(quote_for("1-3\n4-5 color", cloth), :color_sheet) == 2
  expect quantity_of(quote_for("1-3\n4-5 color chapter", cloth), :color_sheet) == 1
}

test "thicker paper or a thicker cover can take a second volume, with its own cover" {
  thesis = "1-200 chapter\n201-360 chapter"
  expect quote_for(thesis, cloth).volumes.map(volume => volume.thickness) == [23]
  expect quote_for(thesis, Order { paper: "cotton", cover: "card" }).volumes.size == 1

  quoted = quote_for(thesis, Order { paper: "cotton", cover: "cloth", copies: 3 })
  expect quoted.volumes.map(volume => volume.thickness) == [21, 17.8]
  expect quantity_of(quoted, :cover) == 2
  expect quoted.totals.subtotal == 130 and quoted.totals.total == 370.50
}

test "a one-sided copy is thicker, so it can take more volumes or be refused" {
  one_sided = Order { ..cloth, one_sided: true }
  quoted = quote_for("1-200 chapter\n201-360 chapter", one_sided)
  expect quoted.volumes.map(volume => volume.thickness) == [25, 21]
  expect quote_for("1-251", one_sided) fails ChapterTooThick { thickness: 30.1, .. }
}

test "each volume after the first has a title sheet, if they're ordered" {
  thesis = "1-400 chapter\n401-800 chapter\n801-1200 chapter"
  titled = Order { ..cloth, title_sheets: true }
  expect quote_for(thesis, titled).volumes.map(volume => (volume.has_title_sheet, volume.thickness))
    == [(false, 25), (true, 25.1), (true, 25.1)]
  expect quote_for(thesis, cloth).volumes.all(volume => not volume.has_title_sheet)
  expect quote_for("1-500", titled) == quote_for("1-500", cloth)
}

test "a title sheet is black, even in a thesis that's all color" {
  order = Order { paper: "cotton", cover: "cloth", title_sheets: true }
  quoted = quote_for("1-200 color\n201-400 chapter color", order)
  expect quoted.charges.filter(line => line.quantity > 0) == [
    Charge { item: :black_sheet, quantity: 1, unit_price: 0.30, amount: 0.30 },
    Charge { item: :color_sheet, quantity: 200, unit_price: 1.10, amount: 220 },
    Charge { item: :cover, quantity: 2, unit_price: 38, amount: 76 },
  ]
  expect quoted.totals.total == 296.30
}

test "a title sheet can take another volume, or make a chapter too thick" {
  titled = Order { ..cloth, title_sheets: true }
  thesis = "1-500\n501-750 chapter\n751-1000 chapter"
  expect quote_for(thesis, cloth).volumes.map(volume => volume.thickness) == [30, 30]
  expect quote_for(thesis, titled).volumes.map(volume => volume.thickness) == [30, 17.6, 17.6]
  expect quote_for("1-500\n501-1000 chapter", titled) fails ChapterTooThick {
    first_page: 501,
    last_page: 1000,
    thickness: 30.1,
    max: 30,
    title: 0.1,
  }
}

test "every volume's spine is lettered and charged for, with its number" {
  order = Order { ..cloth, spine: "A. Roy" }
  expect quote_for("1-2", order).totals.per_copy == 39.87

  quoted = quote_for("1-400 chapter\n401-800 chapter", order)
  expect quoted.volumes.map(volume => volume.spine) == ["A. Roy Vol. 1", "A. Roy Vol. 2"]
  expect quoted.charges.last()
    == Charge { item: :lettering, quantity: 20, unit_price: 0.35, amount: 7 }
}

// Word's Symbol font has its Greek letters in the private use area, as many fonts do a rare kanji.
test "a character of a font's own is lettered and charged for" {
  expect quantity_of(quote_for("1", Order { ..cloth, spine: "TNF-\u{f061}" }), :lettering) == 5
  expect quote_for("1", Order { ..cloth, spine: "\u{e000}" }).volumes[0].spine == "\u{e000}"
}

test "the space between two words of braille is free" {
  expect quantity_of(quote_for("1", Order { ..cloth, spine: "⠁\u{2800}⠗⠕⠽" }), :lettering) == 4
}

// The arrow joins the emoji as one character only if it's typed apart from its stroke.
test "a spine costs the same whether a sign's stroke is typed with it or after it" {
  expect quote_for("1", Order { ..cloth, spine: "\u{21ae}\u{200d}\u{1f469}" }).totals
    == quote_for("1", Order { ..cloth, spine: "\u{2194}\u{338}\u{200d}\u{1f469}" }).totals
}

test "an order that can't be made is refused" {
  expect quote_for("", cloth) fails NoPages {}
  expect quote_for("1", Order { ..cloth, paper: "silk" }) fails NotOffered { kind: "paper", .. }
  expect quote_for("1", Order { ..cloth, cover: "silk" }) fails NotOffered { kind: "cover", .. }
  expect quote_for("1", Order { ..cloth, rush: "now" }) fails NotOffered {
    kind: "rush service",
    ..,
  }

  expect quote_for("1-501", cloth) fails ChapterTooThick { thickness: 30.1, .. }
  expect quote_for("1", Order { ..cloth, copies: Int.max_value() }) fails money.TooLarge {}
}

// Returns the fewest volumes that the sample can have, and the least that the thickest can measure.
// It tries every place where the last volume could start, for each number of volumes in turn.
fn volume_count_and_thickest(sample: Sample) -> (Int, Int) {
  chapters = sample.chapter_microns()
  var thickest =
    List.filled_by(chapters.size + 1, end => sample.cover_microns + chapters[..end].sum())
  var count = 1
  while thickest[chapters.size] > sample.max_microns() {
    count += 1
    for end in reverse 1..=chapters.size {
      for start in 0..end {
        last = sample.cover_microns + sample.title_microns() + chapters[start..end].sum()
        thickest[end] = min(thickest[end], max(thickest[start], last))
      }
    }
  }

  (count, thickest[chapters.size])
}

// The claims are only as right as their spec functions, and this shares nothing with those.
test "any order is quoted as a plain model works it out" (sample: Sample) {
  quoted = quote(sample.thesis(), sample.bindery(), sample.order())
  (count, thickest) = volume_count_and_thickest(sample)
  expect quoted.volumes.size == count
  expect quoted.volumes.map(volume => volume.thickness.units).max() == thickest

  wording = sample.wording
  var characters = 0
  for index, volume in quoted.volumes {
    number = if count > 1 and wording.characters > 0 { " Vol. {index + 1}" } else { "" }
    expect volume.spine == wording.lettered + number
    expect volume.has_title_sheet == (sample.title_sheets and index > 0)
    characters += wording.characters + number.replace(" ", "").size
  }

  printing = sample.chapters.flat_map(chapter => sample.sheets_for(chapter)).sum(sheet => {
    stock = sample.stock(sheet)
    if sheet.is_color and not sample.no_color { stock.color } else { stock.black }
  })

  title_price = sample.stock(Marks { is_color: false, is_foldout: false }).black
  titles = if sample.title_sheets { (count - 1) * title_price } else { 0 }
  subtotal = printing + titles + count * sample.cover_price + characters * sample.character_price
  per_copy = sample.cents_per_copy(subtotal, sample.copies)
  (_, rush_fee) = sample.rush else (0, 0)
  expect quoted.totals.subtotal.units == subtotal
  expect quoted.totals.total.units == per_copy * sample.copies + rush_fee
}

fn layout_of(sample: Sample) -> List<List<(Int, Int?)>> {
  quote(sample.thesis(), sample.bindery(), sample.order()).volumes.map(volume => {
    volume.contents.sheets.map(sheet => (sheet.front.number, sheet.back?.number))
  })
}

test "leaving out the color moves no page to another side or volume" (sample: Sample) {
  expect layout_of(Sample { ..sample, no_color: true })
    == layout_of(Sample { ..sample, no_color: false })
}

test "a chapter that just fits is quoted, and one that's a micron too thick is refused" (
  sample: Sample,
) {
  var prices = Sample { ..sample, spare: 0 }.bindery()
  expect quote(sample.thesis(), prices, sample.order()) succeeds

  prices.max_thickness_mm -= 0.001
  if prices.max_thickness_mm.units > sample.cover_microns {
    expect quote(sample.thesis(), prices, sample.order()) fails ChapterTooThick { .. }
  } else {
    expect quote(sample.thesis(), prices, sample.order()) fails CoverTooThick { .. }
  }
}

// Returns what the student should be told if the binder's maximum is too low for the sample.
fn refusal_for(sample: Sample, maximum: Int) -> Text {
  limit = "the binder's maximum is {thousandths(maximum)} mm"
  cover = sample.cover_microns
  if cover >= maximum {
    return "the cover is {thousandths(cover)} mm thick, and leaves no room for pages: {limit}"
  }

  chapters = sample.chapter_microns()
  for at, paper in chapters {
    title = if at > 0 { sample.title_microns() } else { 0 }
    if cover + chapters[..at].sum() + paper > maximum and cover + title + paper > maximum {
      before = sample.chapters[..at].sum(chapter => chapter.size)
      sheet = if title > 0 { " with its {thousandths(title)} mm title sheet" } else { "" }
      return "pages {before + 1}-{before + sample.chapters[at].size} have no chapter break, and "
        + "would make a volume {thousandths(cover + title + paper)} mm thick{sheet}, but {limit}"
    }
  }

  panic("the sample fits")
}

test "a book that's too thick is refused for what the student would have to change" (
  sample: Sample,
) {
  cover = sample.cover_microns
  needed = Sample { ..sample, spare: 0 }.max_microns()
  for maximum in [
    0,
    cover / 2,
    cover,
    min(cover + 1, needed - 1),
    (cover + needed) / 2,
    needed - 1,
  ] {
    prices = Bindery { ..sample.bindery(), max_thickness_mm: Millimeters.units(maximum) }
    message = "{quote(sample.thesis(), prices, sample.order()).totals.total}" catch e { "{e}" }
    expect message == refusal_for(sample, maximum)
  }
}

test "any pages and prices give a quote or a refusal, without a panic" (
  thesis: List<Page>,
  prices: Bindery,
  paper: Paper,
  cover: Cover,
  copies: Copies,
  spine: Text,
  one_sided: Bool,
  no_color: Bool,
  title_sheets: Bool,
) {
  offering = Bindery {
    ..prices,
    papers: Map.of_pairs([("bond", paper)]),
    covers: Map.of_pairs([("cloth", cover)]),
  }

  order = Order { ..cloth, copies, spine, one_sided, no_color, title_sheets }
  quoted = quote(thesis, offering, order) catch _ { return }
  expect quoted.volumes.all(volume => volume.thickness <= prices.max_thickness_mm)
}
