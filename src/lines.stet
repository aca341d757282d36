// Splits text into lines, whichever editor wrote it. Str.lines knows only LF and CR LF, so a page
// list with other line breaks would be one line, and its first comment would hide every later page.

// Returns the lines without their line breaks, or a byte order mark. There's always one after the
// last break, which may be empty.
pub fn split(text: Str) -> List<Str> {
  claim result == lines_in(text)

  var lines = List<Str>(), rest = text.trim_prefix("\u{feff}")
  while next_break(rest) is some((at, size)) {
    invariant lines + between_breaks(rest) == lines_in(text)

    proof utf8_match(rest, rest.bytes[at..at + size], at)
    lines.push(rest[..at])
    rest = rest[at + size..]
  }

  lines.push(rest)
  lines
}

// Returns where the first line break is, and how many bytes it has.
fn next_break(text: [u8]) -> (Size, Size)? {
  claim if result is some((at, size)) {
    first_break(text) == at and size == break_size(text, at) and size > 0 and at + size <= text.size
  } else {
    first_break(text) is none
  }

  for at in 0..text.size {
    invariant every i in 0..at { break_size(text, i) == 0 }

    // Nearly every byte is in this range, and no line break starts with one.
    if '\r' < text[at] < 0xc2 { continue }
    size: Size = match text[at..] {
      ['\r', '\n', ..] => 2
      ['\n' | '\r' | 0x0b | 0x0c, ..] => 1  // The last two are a vertical tab and a form feed.
      [0xc2, 0x85, ..] => 2                 // Next line, U+0085
      [0xe2, 0x80, 0xa8 | 0xa9, ..] => 3    // The line and paragraph separators, U+2028 and U+2029
      else => continue
    }

    return (at, size)
  }

  none
}

pub spec fn lines_in(text: [u8]) -> [[u8]] {
  between_breaks(if text.starts_with("\u{feff}") { text[3..] } else { text })
}

spec fn between_breaks(text: [u8]) -> [[u8]] {
  decreases text.size

  end = first_break(text) else return [text]
  [text[..end]] + between_breaks(text[end + break_size(text, end)..])
}

spec fn first_break(text: [u8]) -> Int? {
  range_list(0, text.size).find_where(at => break_size(text, at) > 0)
}

// The size in bytes of the line break at `at`, or 0 if there's none.
spec fn break_size(text: [u8], at: Int) -> Int {
  if appears_at(text, "\u{2028}", at) or appears_at(text, "\u{2029}", at) { return 3 }
  if appears_at(text, "\r\n", at) or appears_at(text, "\u{85}", at) { return 2 }
  if 0 <= at < text.size and "\n\r\u{b}\u{c}".has(text[at]) { 1 } else { 0 }
}

test "each of Unicode's line breaks ends a line" {
  end = each("\n", "\r\n", "\r", "\u{b}", "\u{c}", "\u{85}", "\u{2028}", "\u{2029}")
  expect split("a{end}{end}b{end}") == ["a", "", "b", ""]
}

test "line breaks can be mixed, and only CR LF counts as one" {
  expect split("a\r\r\nb\n\rc") == ["a", "", "b", "", "c"]
}

test "a character that shares bytes with a line break doesn't end a line" {
  expect split("\u{c5}\u{a0}\u{2026}\u{2027}\u{20a8}") == ["\u{c5}\u{a0}\u{2026}\u{2027}\u{20a8}"]
}

test "a byte order mark is dropped only at the start" {
  expect split("\u{feff}a\n\u{feff}b") == ["a", "\u{feff}b"]
  expect split("") == [""]
}
