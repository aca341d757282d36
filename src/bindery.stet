// A bindery's prices and thicknesses, and the JSON that lists them.

pub module

import json { Json }
import unicode
import ./money { Percent, Price }
import ./volumes { Thickness }

// Paper of no thickness would let any book through the binder's limit.
pub type PaperThickness = Thickness where it > 0, "must be more than 0"

pub data OneSidedPrices { black: Price, color: Price }

// The prices are for one sheet, even if its back is blank. Only a copy that's one-sided throughout
// pays the `one_sided` prices.
pub data Paper {
  thickness_mm: PaperThickness,
  black: Price,
  color: Price,
  one_sided: OneSidedPrices? = none,
}

pub Paper is Json { null_is_none = false }

// Returns the paper at the prices that a one-sided copy pays.
pub fn Paper.for_one_side(self) -> Paper {
  prices = @one_sided else return self
  Paper { ..self, black: prices.black, color: prices.color }
}

pub type FoldoutPaper = Paper where it.one_sided is none, "can't have one_sided prices"

// The thickness is that of both boards, and the price is for covering and binding one volume.
pub data Cover { thickness_mm: Thickness, price: Price }

pub type Copies = Int where it >= 1, "must be at least 1"
pub type DiscountPercent = Percent where it <= 100, "can't be more than 100"

pub data Discount { min_copies: Copies, percent: DiscountPercent }

// A faster service, which adds a percentage to each copy, a flat fee to the order, or both.
pub data Rush { percent: Percent = 0, per_order: Price = 0 }

pub fn Rush.without_flat_fee(self) -> Rush { Rush { percent: @percent } }

// The papers, the covers or the rush services, by name.
pub type Offers<T> = Map<Text, T>
  where has_one_spelling_per_name(it), "two names differ only in how an accent was typed"

fn has_one_spelling_per_name<T>(offers: Map<Text, T>) -> Bool {
  Set.of(offers.map((name, _) => unicode.nfc(name))).size == offers.size
}

pub data Bindery {
  max_thickness_mm: Thickness,
  papers: Offers<Paper>,
  foldout: FoldoutPaper,  // Its thickness is measured folded.
  covers: Offers<Cover>,
  lettering_per_character: Price,
  discounts: List<Discount> = [],
  rush: Offers<Rush> = Map(),
}

pub Bindery is Json

// An unknown field is refused, since skipping a misspelled one would change the quote unnoticed.
pub fn parse(text: Str) -> Bindery fails json.Error { json.decode_strict<Bindery>(text) }

// `kind` is what was asked for, such as "paper".
pub data NotOffered { kind: Text, name: Text, offered: List<Text> }

pub NotOffered is Shown {
  fn text(self) -> Text {
    choices = if @offered.is_empty() { "none" } else { @offered.join(", ") }
    "the bindery has no {@kind} named \"{@name}\" (it offers {choices})"
  }
}

pub fn Bindery.paper(self, name: Str) -> Paper fails NotOffered { look_up(@papers, "paper", name) }
pub fn Bindery.cover(self, name: Str) -> Cover fails NotOffered { look_up(@covers, "cover", name) }

pub fn Bindery.rush_service(self, name: Str) -> Rush fails NotOffered {
  look_up(@rush, "rush service", name)
}

// A name matches however its accents were typed. Capitals count.
fn look_up<T: Copy>(offers: Map<Text, T>, kind: Str, name: Str) -> T fails NotOffered {
  claim succeeds == (named(offers, name) is not none)
  claim if succeeds { identical(named(offers, name), some(result)) }
  claim if fails NotOffered(refusal) {
    refusal.kind == kind and refusal.name == name and refusal.offered == offers.keys()
  }

  wanted = unicode.nfc(name)
  for listed, offer in offers {
    if unicode.nfc(listed) == wanted { return offer }
  }

  fail NotOffered { kind, name, offered: offers.keys() }
}

// What's offered under any spelling of the name that Unicode counts as the same.
pub spec fn named<T: Copy>(offers: Map<Text, T>, name: Str) -> T? {
  offers.entry_list()
    .first_where(entry => unicode.nfc_spec(entry.key) == unicode.nfc_spec(name))?.value
}
