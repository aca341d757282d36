// These tests run the real main on a simulated machine.
import server/scenarios { CommandResult, run_command }

fn with_tool(scene: fn()) {
  files = [("pages.txt", "1-3 chapter\n4 chapter color\n5 foldout\n6\n"), ("gap.txt", "1-3\n5\n")]
  scenarios.run(main, autostart: false, files: files.map(x => (x.0, x.1.bytes)), scene)
}

fn failure(exit_code: u8, message: Str) -> CommandResult {
  CommandResult { exit_code, stderr: "thesis-quote: {message}\n" }
}

test "the pages are counted" with scenarios {
  with_tool(() => {
    expect run_command("pages.txt") == CommandResult { stdout: "6 pages\n" }
  })
}

test "a page list that can't be read is reported" with scenarios {
  with_tool(() => {
    expect run_command("x") == failure(2, "x: no such file or folder")
    expect run_command("gap.txt")
      == failure(2, "gap.txt: line 2: expected page 4 next, but found page 5")
  })
}
