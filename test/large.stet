// Loads a large order book, and times edits all over it. It fails if an edit evaluates more rules
// than it should, or if the errors at the end aren't those of a full validation.
//
// Its one argument is the number of orders, each of which has 16 values.

import json { Tree }
import random
import revalidate { Changes, Rule, Validator }
import /tests/support/scripts { Wrong, size_argument }
import /tests/support/trees { parsed }

const edits_of_each_kind = 20_000

fn rules() -> List<Rule> {
  [
    Rule { name: "has an id", each: "/orders/*", check: :required("/id") },
    Rule { name: "unique id", check: :unique("/orders/*/id") },
    Rule { name: "unique sku", each: "/orders/*", check: :unique("/lines/*/sku") },
    Rule { name: "price", each: "/orders/*/lines/*", check: :number("/price", [:at_least("0")]) },
    Rule { name: "total", each: "/orders/*", check: :sum("/lines/*/price", [:exactly("/total")]) },
    Rule { name: "budget", check: :sum("/orders/*/total", [:at_most("1e12")]) },
    Rule { name: "size", check: :count("/orders/*/lines/*", [:at_least("1")]) },
  ]
}

fn order(id: Int) -> Tree {
  lines = ["a", "b", "c", "d"].map(sku => `{"price": 2.25, "sku": "` + sku + `"}`).join(",")
  parsed("\{\"id\": {id}, \"total\": 9, \"lines\": [{lines}]}")
}

fn time_edits(
  name: Str,
  max_evaluations: Int,
  edit_once: fn(Int) -> Changes fails revalidate.Refusal,
) {
  start = Clock.monotonic()
  for round in 0..edits_of_each_kind {
    if edit_once(round).evaluations > max_evaluations { fail Wrong { what: "{name} did too much" } }
  }

  each_took = (Clock.monotonic() - start).float_seconds() / F64(edits_of_each_kind)
  Console.print("{name}: {(each_took * 1e6).to_fixed(1)} us each")
}

fn load(document: Tree) -> Validator {
  start = Clock.monotonic()
  validator = Validator.new(rules(), document)
  Console.print("validate it all: {Clock.monotonic() - start}, {validator.error_count()} errors")
  validator
}

fn described(validator: Validator) -> List<Text> { validator.errors().map(error => "{error}") }

fn main() {
  size = size_argument(50_000)
  var rng = random.new(1)
  var validator =
    load(json.from_members([("orders", :list(List.filled_by(size, id => order(id))))]))

  time_edits(
    "replace a price",
    3,
    _ => validator.replace(
      "/orders/{rng.below(size)}/lines/2/price",
      json.from_int(rng.below(9) - 1),
    ),
  )
  time_edits(
    "replace an id",
    3,
    _ => validator.replace("/orders/{rng.below(size)}/id", json.from_int(rng.below(size))),
  )

  // A new order has 16 sites of its own, and is part of the budget and the count.
  twin = order(0)
  time_edits("insert an order at the front", 19, _ => validator.insert("/orders/0", twin))
  time_edits("remove an order", 3, _ => validator.remove("/orders/{rng.below(size)}"))

  document = validator.get("") else panic("there's always a document")
  start = Clock.monotonic()
  if validator.replace("", document) != Changes {} { fail Wrong { what: "nothing had changed" } }
  Console.print("replace it all with itself: {Clock.monotonic() - start}")

  errors = described(take validator)
  if errors != described(load(document)) { fail Wrong { what: "the errors have drifted" } }
}
