// Options that are missing, repeated or at odds. A mistake in them exits with 2.
import server/scenarios { run_command, write_file }
import ../examples
import ../main { with_tool }
import ./fixtures {
  archive_and_mine, bond_and_card, bond_and_cloth, failure, files, library_and_committee, mine,
  order_of_sets,
}

const not_with_order = "--order can't be used with --paper, --cover, --copies, --spine, "
  + "--one-sided or --no-color (see --help)"

test "paper and cover are required without --order" with scenarios {
  (given, missing) = each(("", "--paper"), ("--cover card", "--paper"), ("--paper bond", "--cover"))
  with_tool(() => {
    expect run_command("{files} {given}") == failure(2, "{missing} is needed (see --help)")
  })
}

test "there has to be at least one copy" with scenarios {
  with_tool(() => {
    expect run_command("{bond_and_cloth} --copies 0").exit_code == 2
  })
}

test "--order is refused with any option that a set has, even at its default" with scenarios {
  option =
    each("--paper bond", "--cover card", "--copies 1", "--spine=", "--one-sided", "--no-color")
  with_tool(() => {
    write_file("order.json", library_and_committee)
    expect run_command("{order_of_sets} --rush next-day {option}") == failure(2, not_with_order)
  })
}

test "--order is refused with --title-sheets" with scenarios {
  with_tool(() => {
    write_file("order.json", archive_and_mine)
    expect run_command("{order_of_sets} --title-sheets")
      == failure(2, "--order can't be used with --title-sheets (see --help)")
  })
}

test "--order with both --title-sheets and --paper gets the message about --paper" with scenarios {
  with_tool(() => {
    write_file("order.json", archive_and_mine)
    expect run_command("{order_of_sets} --title-sheets --paper bond") == failure(2, not_with_order)
  })
}

test "an option that's given twice exits with 2, even with the same value" with scenarios {
  (command, repeated): (Text, Text) = each(
    ("{order_of_sets} --order mine.json", "--order"),
    ("{bond_and_card} --spine 'A. Roy' --spine 'PhD 2027'", "--spine"),
    ("{bond_and_card} --copies 2 --copies 2", "--copies"),
    ("{bond_and_card} --rush next-day --rush=3-day", "--rush"),
    ("{bond_and_card} --paper cotton", "--paper"),
    ("{bond_and_card} --cover card", "--cover"),
    ("{bond_and_card} --one-sided --one-sided", "--one-sided"),
    ("{bond_and_card} --no-color --sheets --no-color", "--no-color"),
    ("{bond_and_card} --title-sheets --title-sheets", "--title-sheets"),
    ("--sheets {bond_and_card} --sheets", "--sheets"),
  )
  with_tool(() => {
    write_file("order.json", library_and_committee)
    write_file("mine.json", "[{mine}]")
    expect run_command(command) == failure(2, "{repeated} was given twice (see --help)")
  })
}

test "each option that the help lists is refused the second time" with scenarios {
  with_tool(() => {
    write_file("1", "[{mine}]")
    help = run_command("--help").stdout
    listed = help.lines().filter(line => line.starts_with("  --"))
    expect listed.size >= 10
    for line in listed {
      // The help has an option's name, then a word for any value, and then two spaces.
      (name, value) = line.trim().cut_text("  ").0.cut(' ')
      option = if value is none { "{name}" } else { "{name}=1" }
      others = if name == "--order" { "{files}" } else { "{bond_and_card}" }
      expect run_command("{option} {others} {option}")
        == failure(2, "{name} was given twice (see --help)")
    }
  })
}

test "--help prints the help even if it, or another option, is given twice" with scenarios {
  with_tool(() => {
    help = run_command("--help")
    expect help.exit_code == 0 and help.stdout.starts_with("usage: thesis-quote ")
    expect run_command("{bond_and_card} --copies 2 --copies 2 --help --help") == help
  })
}

test "a value or a file's name isn't taken for a repeated option" with scenarios {
  with_tool(() => {
    write_file("--cover", examples.page_list())
    expect run_command("{bond_and_card} --spine=--paper").stdout.contains("  Spine: --paper\n")
    expect run_command("{bond_and_card} --spine card").stdout.contains("  Spine: card\n")
    expect run_command("--paper bond --cover card -- --cover bindery.json")
      == run_command(bond_and_card)
  })
}
