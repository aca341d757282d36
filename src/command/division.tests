// Where the volumes break.
import server/scenarios { run_command, write_file }
import ../main { with_tool }
import ./fixtures { cotton_and_cloth }

const uneven = "1-17\n18-67 chapter\n68-136 chapter\n137-158 chapter\n159-219 chapter\n"
  + "220-271 chapter\n272-298 chapter"

// Returns each volume's pages and sheets, and then the total.
fn outline_for(page_list: Str, options: Str) -> Text {
  write_file("thesis.txt", page_list)
  printed = run_command("{cotton_and_cloth} {options}").stdout
  volumes = printed.lines()
    .filter(line => line.starts_with("Volume"))
    .map(line => { line.words().list()[3..5].join(" ") })

  "{volumes.join("; ")}; {printed.words().last() else "refused"}"
}

// Returns each volume's thickness, as it's printed.
fn thicknesses_for(page_list: Str) -> List<Text> {
  write_file("thesis.txt", page_list)
  run_command(cotton_and_cloth).stdout
    .lines()
    .filter(line => line.starts_with("Volume"))
    .map(line => copy line.words().list()[9])
}

test "no volume is thinner than it has to be" with scenarios {
  with_tool(() => {
    expect outline_for("1-312\n313-468 chapter\n469-624 chapter\n625-626 chapter", "")
      == "1-312, 156; 313-468, 78; 469-626, 79; 207.90"
    expect outline_for(uneven, "--one-sided") == "1-136, 136; 137-219, 83; 220-298, 79; 203.40"
    expect outline_for(uneven, "--one-sided --title-sheets")
      == "1-136, 136; 137-219, 84; 220-298, 80; 204.00"
  })
}

test "of divisions that are as even, the one with the latest breaks is taken" with scenarios {
  tie = "1-150\n151-225 chapter\n226-235 chapter\n236-300 chapter\n301-310 chapter"
  with_tool(() => {
    expect outline_for(tie, "--one-sided") == "1-150, 150; 151-235, 85; 236-310, 75; 207.00"
  })
}

// Breaking at page 473 would give 156, 90 and 90 sheets.
test "volumes are evened by thickness, and not by sheets" with scenarios {
  thesis = "1-312\n313-412 chapter\n413-432 foldout\n433-472 chapter\n473-652 chapter"
  with_tool(() => {
    expect outline_for(thesis, "") == "1-312, 156; 313-432, 70; 433-652, 110; 258.80"
    expect thicknesses_for(thesis) == ["29.96", "22", "22.6"]
  })
}

test "front matter can be a volume of its own, though a later break would fit" with scenarios {
  thesis = "1-250\n251-270 chapter\n271-500 chapter"
  with_tool(() => {
    expect outline_for(thesis, "") == "1-250, 125; 251-500, 125; 151.00"
    expect thicknesses_for(thesis) == ["25", "25"]
  })
}
