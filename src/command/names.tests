// When two names are the same, in the price list and in an order.
import server/scenarios { run_command, write_file }
import ../examples
import ../main { with_tool }
import ./fixtures { cotton_and_cloth, failure, files, mine, order_of_sets }

const composed = "verg\u{e9}"
const decomposed = "verge\u{301}"

// The example price list, with more papers that are just like cotton.
fn with_papers(names: [Str]) -> Text {
  added = names.map(name => "\"{name}\": " + `{"thickness_mm": 0.16, "black": 0.3, "color": 1.1}, `)
  examples.price_list_with(`"cotton"`, added.join("") + `"cotton"`)
}

test "a paper is found however its accent was typed, but not with a capital" with scenarios {
  (listed, typed) = each((composed, decomposed), (decomposed, composed))
  with_tool(() => {
    write_file("bindery.json", with_papers([listed]))
    write_file("order.json", "[{mine.replace("cotton", typed)}]")
    expect run_command("{files} --paper {typed} --cover cloth").stdout.ends_with(" 147.20\n")
    expect run_command(order_of_sets).stdout.ends_with(" 147.20\n")
    expect run_command("{files} --paper Verg\u{e9} --cover cloth") == failure(
      1,
      "the bindery has no paper named \"Verg\u{e9}\" (it offers bond, {listed}, cotton)",
    )
  })
}

test "a set's heading spells a cover as the order does" with scenarios {
  added = "\"reli\u{e9}\": " + `{"thickness_mm": 5, "price": 38}, `
  with_tool(() => {
    write_file("bindery.json", examples.price_list_with(`"cloth"`, added + `"cloth"`))
    write_file("order.json", "[{mine.replace("cloth", "relie\u{301}")}]")
    printed = run_command(order_of_sets).stdout
    expect printed.starts_with("Mine: 1 copy, cotton, relie\u{301}, two-sided\n")
    expect printed.ends_with(" 147.20\n")
  })
}

test "a price list with both spellings of a paper exits with 2" with scenarios {
  with_tool(() => {
    write_file("bindery.json", with_papers([composed, decomposed]))
    expect run_command(cotton_and_cloth)
      == failure(2, "bindery.json: papers: two names differ only in how an accent was typed")
  })
}

test "a set's name is the same name without its direction marks" with scenarios {
  marked = mine.replace("Mine", "Mine\u{200f}")
  with_tool(() => {
    write_file("order.json", "[{mine}, {marked}]")
    expect run_command(order_of_sets) == failure(2, "order.json: two sets have the same name")

    write_file("order.json", "[{marked}]")
    printed = run_command(order_of_sets).stdout
    expect printed.starts_with("Mine: 1 copy, ") and printed.contains("\n\nMine  ")
  })
}

test "sets' names that only look alike are different names" with scenarios {
  // The second ends in a braille blank, and the third in a Cyrillic e.
  names = ["Mine", "Mine\u{2800}", "Min\u{435}"]
  sets = names.map(name => "\{\"name\": \"{name}\", \"paper\": \"bond\", \"cover\": \"card\"}")
  closing = """
    Mine                1 x 43.57   43.57
    Mine\u{2800}               1 x 43.57   43.57
    Min\u{435}                1 x 43.57   43.57
    Total for 3 copies             130.71
    """
  with_tool(() => {
    write_file("order.json", "[{sets.join(", ")}]")
    expect run_command(order_of_sets).stdout.ends_with("\n\n{closing}\n")
  })
}
