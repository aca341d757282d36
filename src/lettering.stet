// What's stamped on each spine, and how much of it is charged for.
import unicode

// Returns the lettering for volume `number` of `count`. If the student asks for none, the spine is
// left bare, without even a volume number.
pub fn spine_for(wording: Str, number: Int, count: Int) -> Text {
  // Nobody pays for lettering they didn't ask for, and each of several volumes bears its number.
  claim if count_characters(wording) == 0 {
    result.is_empty()
  } else if count > 1 {
    result.ends_with(" Vol. {number}")
  }

  if count_characters(wording) == 0 { return "" }
  title = unicode.words(wording).join(" ")
  if count == 1 { title } else { "{title} Vol. {number}" }
}

// Counts the characters that a person would see, so that a letter with an accent is one, however
// it was typed, and a space is none.
pub fn count_characters(spine: Str) -> Size {
  unicode.graphemes(spine).filter(character => character.char_list().any(leaves_a_mark)).size
}

fn leaves_a_mark(c: Char) -> Bool {
  unicode.is_printable(c) and not c.is_space() and not unicode.is_default_ignorable(c)
}

test "volumes are numbered only if there are several, and the spine is lettered" {
  expect spine_for(" A. Roy \n 2027 ", 1, 1) == "A. Roy 2027"
  expect spine_for("Roy", 2, 3) == "Roy Vol. 2"
  expect spine_for(each("", "  ", "\u{200b}"), 2, 3) == ""
}

test "letters, digits and punctuation are counted, and spaces aren't" {
  expect count_characters("A. Roy, Ph.D. 2027") == 15
  expect count_characters("a\u{a0}b\u{3000}c\td\u{200b}\u{7}") == 4
}

test "a character is one, however many bytes it takes" {
  expect count_characters(each("Zo\u{eb}", "Zoe\u{308}", "王小明")) == 3
}
