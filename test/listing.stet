// Lists the errors after very many have cleared. It fails if a list is wrong, or takes time for the
// errors that have come and gone.

import json { Tree }
import revalidate { Error, Rule, Validator }
import /tests/support/catalog { lines_in_order, products }
import /tests/support/scripts { insist }

const orders = 100_000
const items = 1_000_000

// The lists take under a millisecond. Going through the cleared errors in each would take seconds.
const lists = 2000
const allowed_time = 100ms

fn time_lists(name: Str, validator: Validator, expected: [Error]) {
  start = Clock.monotonic()
  for _ in 0..lists {
    insist(validator.errors() == expected, "a list was wrong after {name}")
  }

  taken = Clock.monotonic() - start
  Console.print("{lists} lists after {name}: {taken}")
  insist(taken < allowed_time, "listing was slow after {name}")
}

fn load_book() -> Validator {
  book = catalog.book(orders, (order, line) => (lines_in_order * order + line) % products)
  Validator.new([catalog.known_skus()], book)
}

fn cut_and_restore_products(edit validator: Validator, new_errors: Size) {
  cut = validator.get("/products") else panic("the book has products")
  appeared = validator.remove("/products").appeared
  insist(appeared.size == new_errors, "each line loses its product")
  insist(validator.insert("/products", cut).cleared == appeared, "just those errors clear")
}

fn list_in_books() {
  var clean = load_book()
  var flawed = copy clean
  cut_and_restore_products(edit clean, 500_000)
  time_lists("a cut and an undo", clean, [])

  standing = flawed.replace("/orders/5/lines/1/sku", json.from_text("none")).appeared
  insist(standing is [error] and error.path == "/orders/5/lines/1/sku", "one line is wrong")
  cut_and_restore_products(edit flawed, 499_999)
  time_lists("a cut and an undo, with one error standing", flawed, standing)
}

fn list_of(number: Int) -> Tree { :list(List.filled(items, json.from_int(number))) }

fn list_after_duplicates() {
  rule = Rule { name: "unique", check: :unique("/l/*") }
  var validator = Validator.new([rule], json.from_members([("l", list_of(1))]))
  insist(validator.remove("/l").cleared.size == items, "each item was a duplicate")
  time_lists("removing duplicates", validator, [])
}

fn list_after_broken_limits() {
  rule = Rule { name: "limit", each: "/l/*", check: :number("", [:at_least("0")]) }
  var validator = Validator.new([rule], json.from_members([("l", list_of(-1))]))
  insist(validator.replace("/l", list_of(1)).cleared.size == items, "each item was too small")
  time_lists("mending broken limits", validator, [])
}

fn main() {
  list_in_books()
  list_after_duplicates()
  list_after_broken_limits()
}
