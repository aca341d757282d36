// What's stamped on each spine, and how much of it is charged for.
import unicode

const braille_blank: Char = '\u{2800}'

// Returns the lettering for volume `number` of `count`. If the student asks for none, the spine is
// left bare, without even a volume number.
pub fn spine_for(wording: Str, number: Int, count: Int) -> Text {
  // Nobody pays for lettering they didn't ask for, and each of several volumes bears its number.
  claim if count_characters(wording) == 0 {
    result.is_empty()
  } else if count > 1 {
    result.ends_with(" Vol. {number}")
  }

  if count_characters(wording) == 0 { return "" }
  title = on_one_line(wording)
  if count == 1 { title } else { "{title} Vol. {number}" }
}

// Returns the wording with no direction marks, one space between its words, and none at either end.
pub fn on_one_line(wording: Str) -> Text {
  unicode.words(without_direction_marks(wording)).join(" ")
}

// Counts the characters that a person would see, so that a letter with an accent is one, however
// it was typed, and a space is none.
pub fn count_characters(spine: Str) -> Size {
  // A direction mark would part a letter from its accent, and a few signs join an emoji in only one
  // of their spellings.
  stamped = unicode.nfc(without_direction_marks(spine))
  unicode.graphemes(stamped).filter(character => character.char_list().any(leaves_a_mark)).size
}

fn without_direction_marks(text: Str) -> Text {
  var kept = ""
  for c in text.chars {
    if not is_direction_mark(c) { kept.push_char(c) }
  }

  kept
}

fn is_direction_mark(c: Char) -> Bool {
  c is '\u{61c}' | '\u{200e}' | '\u{200f}' | '\u{202a}'..='\u{202e}' | '\u{2066}'..='\u{2069}'
}

// A character is taken to show unless it's known not to. The bindery's font may have one that's
// for private use, or newer than our tables.
fn leaves_a_mark(c: Char) -> Bool {
  not (c.is_space()
    or c == braille_blank
    or unicode.category(c) is :control
    or unicode.is_default_ignorable(c))
}

test "volumes are numbered only if there are several, and the spine is lettered" {
  expect spine_for(" A. Roy \n 2027 ", 1, 1) == "A. Roy 2027"
  expect spine_for("Roy", 2, 3) == "Roy Vol. 2"
  expect spine_for(each("", "  ", "\u{200b}"), 2, 3) == ""
}

test "letters, digits and punctuation are counted, and spaces aren't" {
  expect count_characters("A. Roy, Ph.D. 2027") == 15
  expect count_characters("a\u{a0}b\u{3000}c\td\u{200b}\u{7}") == 4
}

test "a character is one, however many bytes it takes" {
  expect count_characters(each("Zo\u{eb}", "Zoe\u{308}", "王小明")) == 3
}

// Written out from Unicode's tables, so that it shares nothing with `leaves_a_mark`.
fn is_listed_as_invisible(code: Int) -> Bool {
  match code {
    // Controls and white space
    0..=0x20 | 0x7f..=0xa0 | 0x1680 | 0x2000..=0x200a | 0x2028 | 0x2029 | 0x202f | 0x205f => true
    0x3000 => true
    // Default_Ignorable_Code_Point
    0xad | 0x34f | 0x61c | 0x115f | 0x1160 | 0x17b4 | 0x17b5 | 0x180b..=0x180f => true
    0x200b..=0x200f | 0x202a..=0x202e | 0x2060..=0x206f | 0x3164 | 0xfe00..=0xfe0f => true
    0xfeff | 0xffa0 | 0xfff0..=0xfff8 | 0x1bca0..=0x1bca3 | 0x1d173..=0x1d17a => true
    0xe0000..=0xe0fff => true
    // The blank braille cell
    0x2800 => true
    else => false
  }
}

test "every character is lettered and counted, unless it's invisible" {
  var wrong = List<Int>()
  for code in 0..=0x10ffff {
    wording = "{Char.of(u32(code)) else continue}"
    expected = if is_listed_as_invisible(code) { ("", 0) } else { (wording[..], 1) }
    if (spine_for(wording, 1, 1)[..], count_characters(wording)) != expected { wrong.push(code) }
  }

  expect (wrong.size, wrong.first()) == (0, none)
}

test "only the twelve direction marks are left out of a wording" {
  var left_out = List<Int>()
  for code in 0..=0x10ffff {
    if on_one_line("a{Char.of(u32(code)) else continue}b") == "ab" { left_out.push(code) }
  }

  expect left_out == [
    0x61c, 0x200e, 0x200f, 0x202a, 0x202b, 0x202c, 0x202d, 0x202e, 0x2066, 0x2067, 0x2068, 0x2069,
  ]
}

type VolumeNumber = Int where 1 <= it <= 200

fn without_spaces(text: Str) -> List<Char> { text.char_list().filter(c => not c.is_space()) }

test "any wording is lettered in full, with one space between its words" (
  parts: List<Text>,
  number: VolumeNumber,
  is_only_volume: Bool,
) {
  wording = without_direction_marks(parts.join(" ")) + "."
  suffix = if is_only_volume { "" } else { " Vol. {number}" }
  spine = if is_only_volume { spine_for(wording, 1, 1) } else { spine_for(wording, number, 200) }
  expect without_spaces(spine) == without_spaces(wording + suffix)
  expect spine.split(' ').list() == unicode.words(wording + suffix)
}
