// The files in example/, for the tests that use them.
import ./bindery { Bindery }

const thesis_file: [u8] = embed "../example/thesis.txt"
const bindery_file: [u8] = embed "../example/bindery.json"
const order_file: [u8] = embed "../example/order.json"

pub fn page_list() -> Text { thesis_file.utf8_lossy() }
pub fn price_list() -> Text { bindery_file.utf8_lossy() }
pub fn order() -> Text { order_file.utf8_lossy() }

pub fn prices() -> Bindery { bindery.parse(price_list()) }

// Returns the price list with one piece of it replaced.
pub fn price_list_with(piece: Str, replacement: Str) -> Text {
  expect price_list().contains(piece)
  price_list().replace(piece, replacement)
}
