// The sets of like copies in an order, and the JSON that lists them.

pub module

import json { Json }
import printf
import unicode
import ./bindery { Copies }
import ./lettering

pub type Name = Text where lettering.count_characters(it) > 0, "can't be blank"

// `paper` and `cover` are names in the price list, and `spine` is the wording to letter.
pub data CopySet {
  name: Name,
  paper: Text,
  cover: Text,
  copies: Copies = 1,
  spine: Text = "",
  one_sided: Bool = false,
  no_color: Bool = false,
  title_sheets: Bool = false,
}

pub CopySet is Json

pub type CopySets = List<CopySet>
  where 1 <= it.size <= 20, "an order must have 1 to 20 sets",
    have_distinct_names(it), "two sets have the same name"

// An unknown field is refused, since skipping a misspelled one would change the quote unnoticed.
pub fn parse(text: Str) -> CopySets fails json.Error { json.decode_strict<CopySets>(text) }

// Returns the name on one line, and safe to print.
pub fn shown(name: Str) -> Text { printf.replace_control_chars(lettering.on_one_line(name)) }

// Names that a reader couldn't tell apart have the same appearance.
fn appearance(name: Str) -> Text {
  var visible = ""
  for c in shown(name).chars {
    if not unicode.is_default_ignorable(c) { visible.push_char(c) }
  }

  unicode.nfc(lettering.on_one_line(visible))
}

fn have_distinct_names(sets: [CopySet]) -> Bool {
  Set.of(sets.map(set => appearance(set.name))).size == sets.size
}
