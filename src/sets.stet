// The sets of like copies in an order, and the JSON that lists them.

pub module

import json { Json }
import ./bindery { Copies }
import ./typed_text

pub type Name = Text where typed_text.count_characters(it) > 0, "can't be blank"

// `paper` and `cover` are names in the price list, and `spine` is the wording to letter.
pub data CopySet {
  name: Name,
  paper: Text,
  cover: Text,
  copies: Copies = 1,
  spine: Text = "",
  one_sided: Bool = false,
  no_color: Bool = false,
  title_sheets: Bool = false,
}

pub CopySet is Json

pub type CopySets = List<CopySet>
  where 1 <= it.size <= 20, "an order must have 1 to 20 sets",
    has_no_repeated_name(it), "two sets have the same name"

// An unknown field is refused, since skipping a misspelled one would change the quote unnoticed.
pub fn parse(text: Str) -> CopySets fails json.Error { json.decode_strict<CopySets>(text) }

fn has_no_repeated_name(sets: [CopySet]) -> Bool {
  Set.of(sets.map(set => typed_text.name_key(set.name))).size == sets.size
}
