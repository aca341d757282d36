// The wording that's given with --spine.
import shlex
import system
import server/scenarios { CommandResult, run_command }
import ../examples
import ../main { with_tool }
import ../pages
import ../quotes
import ../report
import ./fixtures { bond_and_card, bond_and_cloth, failure }

// Runs the command with these bytes as the wording, as a terminal in any encoding might send them.
fn run_with_spine(typed: [u8]) -> CommandResult {
  run_command("{bond_and_cloth} {shlex.quote("--spine={system.decode_file_name(typed)}")}")
}

test "a wording that's typed in Latin-1 or Shift JIS exits with 2" with scenarios {
  typed: List<u8> = each([0x5a, 0x6f, 0xeb], [0x93, 0x63, 0x92, 0x86])  // Zoë and 田中
  with_tool(() => {
    expect run_with_spine(typed) == failure(2, "--spine: it isn't UTF-8 text")
  })
}

test "the spine is quoted just as it was typed, or else refused as not UTF-8" (
  before: Text,
  stray: u8?,
  after: Text,
) with scenarios {
  // An argument can't have a NUL in it.
  middle: List<u8> = if stray is some(byte) { [byte] } else { [] }
  typed = concat([before, middle, after]).filter(byte => byte != 0)
  expected = if typed.utf8() is some(spine) {
    order = quotes.Order { paper: "bond", cover: "cloth", spine }
    thesis = pages.parse(examples.page_list())
    quoted = quotes.quote(thesis, examples.prices(), order)
    CommandResult { stdout: report.summary(quoted, order) }
  } else {
    failure(2, "--spine: it isn't UTF-8 text")
  }

  with_tool(() => { expect run_with_spine(typed) == expected })
}

test "a spine is printed just as it is without its direction marks" with scenarios {
  with_tool(() => {
    pasted = run_command("{bond_and_card} --spine 'כהן\u{200f} 2027'")
    expect pasted == run_command("{bond_and_card} --spine 'כהן 2027'")
    expect pasted.stdout.contains(" 7 x 0.35 ") and pasted.stdout.ends_with(" 48.31\n")
    expect run_command("{bond_and_card} --spine 'Roy \u{200f} 2027'").stdout
      .contains("Spine: Roy 2027\n")
    expect run_command("{bond_and_card} --spine 'a\u{7}b'").stdout.contains("Spine: a\u{fffd}b\n")
  })
}

test "a direction mark between a letter and its accent adds nothing to the price" with scenarios {
  with_tool(() => {
    expect run_command("{bond_and_card} --spine 'Zoe\u{200e}\u{308}'").stdout.contains(" 3 x 0.35 ")
  })
}
