// Drags products and orders through a large book. It fails if a move reports or evaluates anything,
// or takes time for the size of its item or for how far that goes.
//
// Its one argument is the number of orders.

import json { Tree }
import revalidate { Changes, Rule, Validator }
import /tests/support/catalog { lines_in_order, products }
import /tests/support/scripts { insist, size_argument }

const rounds = 10_000

// The moves take a small part of this.
const allowed_time = 1s

// Each hundredth order's last line names no product.
fn product_for(order: Int, line: Int) -> Int {
  is_unknown = order % 100 == 99 and line == lines_in_order - 1
  if is_unknown { products } else { catalog.popular_first(order, line) }
}

fn move_quietly(edit validator: Validator, path: Str, position: Int) {
  insist(validator.move(path, position) == Changes {}, "a move wasn't quiet")
}

fn stop_clock(name: Str, start: MonotonicTime, allowed: Duration) {
  taken = Clock.monotonic() - start
  Console.print("{name}: {taken}")
  insist(taken < allowed, "it was slow to {name}")
}

fn drag_rows(book: Tree, orders: Size) {
  var validator = Validator.new([catalog.known_skus()], book)
  errors = validator.errors()
  insist(errors.size == orders / 100, "each hundredth order has an error")

  start = Clock.monotonic()
  for _ in 0..rounds {
    move_quietly(edit validator, "/products/0", products - 1)
    move_quietly(edit validator, "/products/{products - 1}", 0)
  }

  for _ in 0..orders { move_quietly(edit validator, "/orders/0", orders - 1) }
  stop_clock("drag product 0 and each order", start, allowed_time * orders.ceil_div(100_000))
  insist(validator.get("") == book and validator.errors() == errors, "all is as it was")
}

fn drag_whole_books(book: Tree) {
  rule = Rule { name: "sku", each: "/*/orders/*/lines/*", check: :kind("/sku", :text) }
  var validator = Validator.new([rule], :list([book, :null]))
  start = Clock.monotonic()
  for _ in 0..rounds { move_quietly(edit validator, "/0", 1) }
  stop_clock("drag the whole book", start, allowed_time)
}

fn main() {
  orders = size_argument(100_000)
  book = catalog.book(orders, product_for)
  drag_rows(book, orders)
  drag_whole_books(book)
}
