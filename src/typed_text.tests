test "letters, digits and punctuation are counted, and spaces aren't" {
  expect count_characters("A. Roy, Ph.D. 2027") == 15
  expect count_characters("a\u{a0}b\u{3000}c\td\u{200b}\u{7}") == 4
}

test "a character is one, however many bytes it takes" {
  expect count_characters(each("Zo\u{eb}", "Zoe\u{308}", "王小明")) == 3
}

test "only the twelve direction marks are left out of a wording" {
  var left_out = List<Int>()
  for code in 0..=0x10ffff {
    if on_one_line("a{Char.of(u32(code)) else continue}b") == "ab" { left_out.push(code) }
  }

  expect left_out == [
    0x61c, 0x200e, 0x200f, 0x202a, 0x202b, 0x202c, 0x202d, 0x202e, 0x2066, 0x2067, 0x2068, 0x2069,
  ]
}

test "a name is shown safely on one line" {
  expect shown_name(" My\r\n\u{2028}copy\u{1b}[2J ") == "My copy\u{fffd}[2J"
}
