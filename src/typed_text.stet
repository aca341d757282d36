// Cleans up the text that a student types, such as a spine's wording or a set's name, so that it
// can be lettered, counted, compared and printed.
import printf
import unicode

const braille_blank: Char = '\u{2800}'

// Returns the text with no direction marks, one space between its words, and none at either end.
pub fn on_one_line(text: Str) -> Text { unicode.words(without_direction_marks(text)).join(" ") }

// Replaces each character that could break a line or reach the terminal with U+FFFD.
pub fn safe_to_print(text: Str) -> Text { printf.replace_control_chars(text) }

// Returns a set's name as it's printed, which is as a spine's wording is.
pub fn shown_name(name: Str) -> Text { safe_to_print(on_one_line(name)) }

// Two names have the same key if they're shown alike, leaving aside invisible characters and how an
// accent was typed. Different characters that only look alike, such as a Latin and a Cyrillic e,
// have different keys.
pub fn name_key(name: Str) -> Text {
  // These go first, so that one between two spaces doesn't keep those apart.
  var visible = ""
  for c in name.chars {
    if not unicode.is_default_ignorable(c) { visible.push_char(c) }
  }

  unicode.nfc(shown_name(visible))
}

// Counts the characters that a person would see, so that a letter with an accent is one, however
// it was typed, and a space is none.
pub fn count_characters(text: Str) -> Size {
  // A direction mark would part a letter from its accent, and a few signs join an emoji in only one
  // of their spellings.
  composed = unicode.nfc(without_direction_marks(text))
  unicode.graphemes(composed).filter(character => character.char_list().any(leaves_a_mark)).size
}

pub fn without_direction_marks(text: Str) -> Text {
  var kept = ""
  for c in text.chars {
    if not is_direction_mark(c) { kept.push_char(c) }
  }

  kept
}

fn is_direction_mark(c: Char) -> Bool {
  c is '\u{61c}' | '\u{200e}' | '\u{200f}' | '\u{202a}'..='\u{202e}' | '\u{2066}'..='\u{2069}'
}

// A character is taken to show unless it's known not to. The bindery's font may have one that's
// for private use, or newer than our tables.
fn leaves_a_mark(c: Char) -> Bool {
  not (c.is_space()
    or c == braille_blank
    or unicode.category(c) is :control
    or unicode.is_default_ignorable(c))
}
