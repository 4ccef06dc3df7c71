// Lists the errors after very many have cleared. It fails if a list is wrong, or takes time for the
// errors that have come and gone.

import json { Tree }
import revalidate { Error, Rule, Validator }

const products = 5000
const orders = 100_000
const items = 1_000_000

// The lists take under a millisecond. Going through the cleared errors in each would take seconds.
const lists = 2000
const allowed_time = 100ms

data Wrong { what: Text }

fn insist(is_right: Bool, what: Str) fails Wrong {
  if not is_right { fail Wrong { what } }
}

fn time_lists(name: Str, validator: Validator, expected: [Error]) {
  start = Clock.monotonic()
  for _ in 0..lists {
    insist(validator.errors() == expected, "a list was wrong after {name}")
  }

  taken = Clock.monotonic() - start
  Console.print("{lists} lists after {name}: {taken}")
  insist(taken < allowed_time, "listing was slow after {name}")
}

fn with_sku(product: Int) -> Tree {
  json.from_members([("sku", json.from_text("product {product}"))])
}

fn order(number: Int) -> Tree {
  lines = List.filled_by(5, line => with_sku((5 * number + line) % products))
  json.from_members([("lines", :list(lines))])
}

fn load_book() -> Validator {
  book = json.from_members([
    ("products", :list(List.filled_by(products, product => with_sku(product)))),
    ("orders", :list(List.filled_by(orders, number => order(number)))),
  ])

  rule = Rule { name: "known", check: :refers("/orders/*/lines/*/sku", "/products/*/sku") }
  Validator.new([rule], book)
}

fn cut_and_restore_products(edit validator: Validator, new_errors: Size) {
  catalog = validator.get("/products") else panic("the book has products")
  appeared = validator.remove("/products").appeared
  insist(appeared.size == new_errors, "each line loses its product")
  insist(validator.insert("/products", catalog).cleared == appeared, "just those errors clear")
}

fn list_in_books() {
  var clean = load_book()
  var flawed = copy clean
  cut_and_restore_products(edit clean, 500_000)
  time_lists("a cut and an undo", clean, [])

  standing = flawed.replace("/orders/5/lines/1/sku", json.from_text("none")).appeared
  insist(standing is [error] and error.path == "/orders/5/lines/1/sku", "one line is wrong")
  cut_and_restore_products(edit flawed, 499_999)
  time_lists("a cut and an undo, with one error standing", flawed, standing)
}

fn list_of(number: Int) -> Tree { :list(List.filled(items, json.from_int(number))) }

fn list_after_duplicates() {
  rule = Rule { name: "unique", check: :unique("/l/*") }
  var validator = Validator.new([rule], json.from_members([("l", list_of(1))]))
  insist(validator.remove("/l").cleared.size == items, "each item was a duplicate")
  time_lists("removing duplicates", validator, [])
}

fn list_after_broken_limits() {
  rule = Rule { name: "limit", each: "/l/*", check: :number("", [:at_least("0")]) }
  var validator = Validator.new([rule], json.from_members([("l", list_of(-1))]))
  insist(validator.replace("/l", list_of(1)).cleared.size == items, "each item was too small")
  time_lists("mending broken limits", validator, [])
}

fn main() {
  list_in_books()
  list_after_duplicates()
  list_after_broken_limits()
}
