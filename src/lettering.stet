// What's stamped on each spine.
import ./typed_text { count_characters, on_one_line }

// Returns the lettering for volume `number` of `count`. If the student asks for none, the spine is
// left bare, without even a volume number.
pub fn spine_for(wording: Str, number: Int, count: Int) -> Text {
  // Nobody pays for lettering they didn't ask for, and each of several volumes bears its number.
  claim if count_characters(wording) == 0 {
    result.is_empty()
  } else if count > 1 {
    result.ends_with(" Vol. {number}")
  }

  if count_characters(wording) == 0 { return "" }
  lettered = on_one_line(wording)
  if count == 1 { lettered } else { "{lettered} Vol. {number}" }
}
