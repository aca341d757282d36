// The command lines and the inputs that several of the command's test files use.
import server/scenarios { CommandResult }
import ../examples

// `with_tool` puts the examples in these two files. A test writes its own order.json.
pub const files = "thesis.txt bindery.json"
pub const bond_and_card = files + " --paper bond --cover card"
pub const bond_and_cloth = files + " --paper bond --cover cloth"
pub const cotton_and_cloth = files + " --paper cotton --cover cloth"
pub const order_of_sets = files + " --order order.json"

pub const short_thesis = "1-3\n4-6 chapter\n7 color\n8 foldout color\n9-10 chapter\n"

// One set, and then two whole orders.
pub const mine = `{"name": "Mine", "paper": "cotton", "cover": "cloth"}`
pub const library_and_committee = `
  [
    {"name": "Library", "paper": "cotton", "cover": "cloth", "spine": "Roy", "one_sided": true},
    {"name": "Committee", "paper": "bond", "cover": "card", "copies": 2, "no_color": true}
  ]
  `

pub const archive_and_mine = `
  [
    {"name": "Archive", "paper": "cotton", "cover": "cloth", "copies": 2, "spine": "Roy",
      "one_sided": true, "title_sheets": true},
    {"name": "Mine", "paper": "cotton", "cover": "cloth"}
  ]
  `

// The example price list, with another maximum thickness.
pub fn with_maximum(millimeters: Str) -> Text {
  examples.price_list_with(": 30,", ": {millimeters},")
}

// What the command gives when it stops with this message, and prints no quote.
pub fn failure(exit_code: u8, message: Str) -> CommandResult {
  CommandResult { exit_code, stderr: "thesis-quote: {message}\n" }
}
