// A large book of products, and of orders whose lines refer to them.

import json { Tree }
import revalidate { Rule }

pub const products = 5000
pub const lines_in_order = 5

pub fn known_skus() -> Rule {
  Rule { name: "known", check: :refers("/orders/*/lines/*/sku", "/products/*/sku") }
}

pub fn with_sku(product: Int) -> Tree {
  json.from_members([("sku", json.from_text("product {product}"))])
}

// `product_for` is given the number of an order and of one of its lines.
pub fn book(orders: Size, product_for: fn(Int, Int) -> Int) -> Tree {
  placed = List.filled_by(orders, order => {
    lines = List.filled_by(lines_in_order, line => with_sku(product_for(order, line)))
    json.from_members([("lines", :list(lines))])
  })

  json.from_members([
    ("products", :list(List.filled_by(products, product => with_sku(product)))),
    ("orders", :list(placed)),
  ])
}

// Every first line names product 0, and the other lines take the other products in turn.
pub fn popular_first(order: Int, line: Int) -> Int {
  if line == 0 {
    0
  } else {
    1 + ((lines_in_order - 1) * order + line - 1) % (products - 1)
  }
}
