import unicode
import ./typed_text { without_direction_marks }

test "volumes are numbered only if there are several, and the spine is lettered" {
  expect spine_for(" A. Roy \n 2027 ", 1, 1) == "A. Roy 2027"
  expect spine_for("Roy", 2, 3) == "Roy Vol. 2"
  expect spine_for(each("", "  ", "\u{200b}"), 2, 3) == ""
}

// Written out from Unicode's tables, so that it shares nothing with `typed_text.leaves_a_mark`.
fn is_listed_as_invisible(code: Int) -> Bool {
  match code {
    // Controls and white space
    0..=0x20 | 0x7f..=0xa0 | 0x1680 | 0x2000..=0x200a | 0x2028 | 0x2029 | 0x202f | 0x205f => true
    0x3000 => true
    // Default_Ignorable_Code_Point
    0xad | 0x34f | 0x61c | 0x115f | 0x1160 | 0x17b4 | 0x17b5 | 0x180b..=0x180f => true
    0x200b..=0x200f | 0x202a..=0x202e | 0x2060..=0x206f | 0x3164 | 0xfe00..=0xfe0f => true
    0xfeff | 0xffa0 | 0xfff0..=0xfff8 | 0x1bca0..=0x1bca3 | 0x1d173..=0x1d17a => true
    0xe0000..=0xe0fff => true
    // The blank braille cell
    0x2800 => true
    else => false
  }
}

test "every character is lettered and counted, unless it's invisible" {
  var wrong = List<Int>()
  for code in 0..=0x10ffff {
    wording = "{Char.of(u32(code)) else continue}"
    expected = if is_listed_as_invisible(code) { ("", 0) } else { (wording[..], 1) }
    if (spine_for(wording, 1, 1)[..], count_characters(wording)) != expected { wrong.push(code) }
  }

  expect (wrong.size, wrong.first()) == (0, none)
}

type VolumeNumber = Int where 1 <= it <= 200

fn without_spaces(text: Str) -> List<Char> { text.char_list().filter(c => not c.is_space()) }

test "any wording is lettered in full, with one space between its words" (
  parts: List<Text>,
  number: VolumeNumber,
  is_only_volume: Bool,
) {
  wording = without_direction_marks(parts.join(" ")) + "."
  suffix = if is_only_volume { "" } else { " Vol. {number}" }
  spine = if is_only_volume { spine_for(wording, 1, 1) } else { spine_for(wording, number, 200) }
  expect without_spaces(spine) == without_spaces(wording + suffix)
  expect spine.split(' ').list() == unicode.words(wording + suffix)
}
