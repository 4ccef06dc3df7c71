// Drags products and orders through a large book. It fails if a move reports or evaluates anything,
// or takes time for the size of its item or for how far that goes.
//
// Its one argument is the number of orders.

import json { Tree }
import revalidate { Changes, Rule, Validator }

const products = 5000
const rounds = 10_000

// The moves take a small part of this.
const allowed_time = 1s

data Wrong { what: Text }

fn with_sku(product: Int) -> Tree {
  json.from_members([("sku", json.from_text("product {product}"))])
}

// Every first line names product 0, and each hundredth order's last line names no product.
fn order(number: Int) -> Tree {
  var others = List.filled_by(4, line => with_sku(1 + (4 * number + line) % (products - 1)))
  if number % 100 == 99 { others[3] = with_sku(products) }
  json.from_members([("lines", :list([with_sku(0)] + others))])
}

fn insist(is_right: Bool, what: Str) fails Wrong {
  if not is_right { fail Wrong { what } }
}

fn move_quietly(edit validator: Validator, path: Str, position: Int) {
  insist(validator.move(path, position) == Changes {}, "a move wasn't quiet")
}

fn stop_clock(name: Str, start: MonotonicTime, allowed: Duration) {
  taken = Clock.monotonic() - start
  Console.print("{name}: {taken}")
  insist(taken < allowed, "it was slow to {name}")
}

fn drag_rows(book: Tree, orders: Size) {
  rule = Rule { name: "known", check: :refers("/orders/*/lines/*/sku", "/products/*/sku") }
  var validator = Validator.new([rule], book)
  errors = validator.errors()
  insist(errors.size == orders / 100, "each hundredth order has an error")

  start = Clock.monotonic()
  for _ in 0..rounds {
    move_quietly(edit validator, "/products/0", products - 1)
    move_quietly(edit validator, "/products/{products - 1}", 0)
  }

  for _ in 0..orders { move_quietly(edit validator, "/orders/0", orders - 1) }
  stop_clock("drag product 0 and each order", start, allowed_time * orders.ceil_div(100_000))
  insist(validator.get("") == book and validator.errors() == errors, "all is as it was")
}

fn drag_whole_books(book: Tree) {
  rule = Rule { name: "sku", each: "/*/orders/*/lines/*", check: :kind("/sku", :text) }
  var validator = Validator.new([rule], :list([book, :null]))
  start = Clock.monotonic()
  for _ in 0..rounds { move_quietly(edit validator, "/0", 1) }
  stop_clock("drag the whole book", start, allowed_time)
}

fn main() {
  orders = if Env.args() is [count] {
    Size.of(count.to_int() else -1) else fail Wrong { what: "the size" }
  } else {
    100_000
  }

  book = json.from_members([
    ("products", :list(List.filled_by(products, product => with_sku(product)))),
    ("orders", :list(List.filled_by(orders, number => order(number)))),
  ])

  drag_rows(book, orders)
  drag_whole_books(book)
}
