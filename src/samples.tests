// Generated orders that can always be quoted, for the tests of the quote, the report and the
// command. A Sample holds only plain numbers, so that a test can work out its own answer from them.
import ./bindery { Bindery, Cover, Discount, OneSidedPrices, Paper, Rush }
import ./money { Money, Percent }
import ./pages { Page }
import ./quotes { Order }
import ./sets { CopySet, CopySets }
import ./volumes { Millimeters }

pub type Cents = Int where 0 <= it <= 250_000
pub type Microns = Int where 1 <= it <= 900
pub type Count = Int where 1 <= it <= 12
pub type Hundredths = Int where 0 <= it <= 10_000

pub data Marks { is_color: Bool, is_foldout: Bool }
pub data Stock { microns: Microns, black: Cents, color: Cents }
pub type Chapter = List<Marks> where 1 <= it.size <= 9
pub type Chapters = List<Chapter> where 1 <= it.size <= 24

// What's typed, what's lettered, and its characters as counted by hand.
pub table Wording | typed: Str      | lettered: Str   | characters: Int {
  bare            | ""              | ""              | 0
  spaces          | " \t"           | ""              | 0
  padded          | " A.  Roy "     | "A. Roy"        | 5
  accented        | "Zoe\u{308} 王" | "Zoe\u{308} 王" | 4
}

// `spare` is how much thicker a volume may be than the thickest chapter needs.
pub data Sample {
  chapters: Chapters,
  has_front_matter: Bool,
  paper: Stock,
  one_sided_prices: (Cents, Cents)?,
  foldout: Stock,
  cover_microns: Int where 0 <= it <= 6_000,
  spare: Int where 0 <= it <= 9_000,
  cover_price: Cents,
  character_price: Cents,
  tiers: List<(Count, Hundredths)>,
  rush: (Hundredths, Cents)?,
  copies: Count,
  wording: Wording,
  one_sided: Bool,
  no_color: Bool,
  title_sheets: Bool,
}

// Returns whether each of the chapter's sheets is a foldout, and whether it has color.
pub fn Sample.sheets_for(self, chapter: [Marks]) -> List<Marks> {
  var sheets = List<Marks>(), has_free_back = false
  for page in chapter {
    if has_free_back and not page.is_foldout {
      if page.is_color { sheets[sheets.size - 1].is_color = true }
      has_free_back = false
    } else {
      sheets.push(page)
      has_free_back = not page.is_foldout and not @one_sided
    }
  }

  sheets
}

pub fn Sample.stock(self, sheet: Marks) -> Stock {
  if sheet.is_foldout { return @foldout }
  if @one_sided and @one_sided_prices is some((black, color)) {
    return Stock { ..@paper, black, color }
  }

  @paper
}

pub fn Sample.chapter_microns(self) -> List<Int> {
  @chapters.map(chapter => @sheets_for(chapter).sum(sheet => @stock(sheet).microns))
}

pub fn Sample.title_microns(self) -> Int {
  if @title_sheets { @paper.microns } else { 0 }
}

// A chapter needs room for a title sheet, or else for all that comes before it.
pub fn Sample.max_microns(self) -> Int {
  chapters = @chapter_microns()
  needs =
    List.filled_by(chapters.size, i => chapters[i] + min(@title_microns(), chapters[..i].sum()))
  @cover_microns + (needs.max() else panic("there's a chapter")) + @spare
}

fn nearest_cent(cents: Int, hundredths_of_percent: Int) -> Int {
  exact = cents * hundredths_of_percent
  exact / 10_000 + Int(exact % 10_000 >= 5_000)
}

pub fn Sample.cents_per_copy(self, subtotal: Int, order_copies: Int) -> Int {
  reached = @tiers.filter(tier => tier.0 <= order_copies).map(tier => tier.1)
  discounted = subtotal - nearest_cent(subtotal, reached.max() else 0)
  (rush_percent, _) = @rush else (0, 0)
  discounted + nearest_cent(discounted, rush_percent)
}

pub fn Sample.thesis(self) -> List<Page> {
  var thesis = List<Page>()
  for index, chapter in @chapters {
    for offset, marks in chapter {
      thesis.push(Page {
        number: thesis.size + 1,
        is_color: marks.is_color,
        is_foldout: marks.is_foldout,
        starts_chapter: offset == 0 and (index > 0 or not @has_front_matter),
      })
    }
  }

  thesis
}

fn paper_of(stock: Stock) -> Paper {
  Paper {
    thickness_mm: Millimeters.units(stock.microns),
    black: Money.units(stock.black),
    color: Money.units(stock.color),
  }
}

pub fn Sample.bindery(self) -> Bindery {
  cover = Cover {
    thickness_mm: Millimeters.units(@cover_microns),
    price: Money.units(@cover_price),
  }

  one_sided = @one_sided_prices.map(((black, color)) => OneSidedPrices {
    black: Money.units(black),
    color: Money.units(color),
  })

  // The rush service is on offer even if it isn't ordered.
  (percent, fee) = @rush else (5_000, 1_500)
  Bindery {
    max_thickness_mm: Millimeters.units(@max_microns()),
    papers: Map.of_pairs([("bond", Paper { ..paper_of(@paper), one_sided })]),
    foldout: paper_of(@foldout),
    covers: Map.of_pairs([("cloth", cover)]),
    lettering_per_character: Money.units(@character_price),
    discounts: @tiers.map(((min_copies, off)) => Discount {
      min_copies,
      percent: Percent.units(off),
    }),
    rush: Map.of_pairs([
      ("fast", Rush { percent: Percent.units(percent), per_order: Money.units(fee) }),
    ]),
  }
}

pub fn Sample.order(self) -> Order {
  Order {
    paper: "bond",
    cover: "cloth",
    copies: @copies,
    spine: @wording.typed,
    rush: if @rush is none { none } else { "fast" },
    one_sided: @one_sided,
    no_color: @no_color,
    title_sheets: @title_sheets,
  }
}

// The sets are small, so that it often takes several to reach a tier.
pub data Choice {
  copies: Int where 1 <= it <= 4,
  wording: Wording,
  one_sided: Bool,
  no_color: Bool,
  title_sheets: Bool,
}

pub type Choices = List<Choice> where 1 <= it.size <= 20

// An order with a set for each choice, which takes its thesis, prices and rush from `base`.
pub data OrderSample { base: Sample, choices: Choices }

// Each set as an order of its own.
pub fn OrderSample.samples(self) -> List<Sample> {
  @choices.map(choice => Sample {
    ..@base,
    copies: choice.copies,
    wording: choice.wording,
    one_sided: choice.one_sided,
    no_color: choice.no_color,
    title_sheets: choice.title_sheets,
  })
}

// A binder that can take one-sided copies with title sheets can take any.
pub fn OrderSample.thickest(self) -> Sample {
  Sample { ..@base, one_sided: true, title_sheets: true }
}

pub fn OrderSample.bindery(self) -> Bindery { @thickest().bindery() }

pub fn OrderSample.sets(self) -> CopySets {
  List.filled_by(@choices.size, index => CopySet {
    name: "Set {index + 1}",
    paper: "bond",
    cover: "cloth",
    copies: @choices[index].copies,
    spine: @choices[index].wording.typed,
    one_sided: @choices[index].one_sided,
    no_color: @choices[index].no_color,
    title_sheets: @choices[index].title_sheets,
  })
}
