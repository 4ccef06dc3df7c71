// Edits a small order book, and prints what each edit does to its errors.

import json { Tree }
import revalidate { Changes, Rule, Validator }

const order_book = `
  {"orders": [
    {"id": "A1", "total": 12.5, "lines": [{"price": 10}, {"price": 2.5}]},
    {"id": "B2", "total": 3, "lines": [{"price": -3}]}
  ]}
  `

fn rules() -> List<Rule> {
  [
    Rule { name: "has an id", each: "/orders/*", check: :required("/id") },
    Rule { name: "unique id", check: :unique("/orders/*/id") },
    Rule { name: "price", each: "/orders/*/lines/*", check: :number("/price", [:at_least("0")]) },
    Rule { name: "total", each: "/orders/*", check: :sum("/lines/*/price", [:exactly("/total")]) },
    Rule { name: "budget", check: :sum("/orders/*/total", [:at_most("20")]) },
  ]
}

fn value(text: Str) -> Tree { json.parse(text).tree() }

fn report(title: Str, changes: Changes) {
  Console.print("{title}: {changes.evaluations.with_noun("evaluation", "evaluations")}")
  for error in changes.cleared { Console.print("  - {error}") }
  for error in changes.appeared { Console.print("  + {error}") }
}

fn list_errors(validator: Validator) {
  Console.print("The document has {validator.error_count().with_noun("error", "errors")}")
  for error in validator.errors() { Console.print("  #{error.id} {error}") }
}

fn main() {
  var validator = Validator.new(rules(), value(order_book))
  list_errors(validator)

  // The errors of order B2 move from /orders/1 to /orders/2, and aren't reported again.
  order = value(`{"id": "A1", "total": 5, "lines": [{"price": 5}]}`)
  report("Insert an order at the front", validator.insert("/orders/0", order))
  list_errors(validator)

  report("Mend a price", validator.replace("/orders/2/lines/0/price", json.from_int(3)))
  report("Add a note", validator.insert("/orders/0/note", json.from_text("by Friday")))
  report("Remove the older A1", validator.remove("/orders/1"))
  list_errors(validator)
}
