import json { Tree }
import revalidate { Changes, Error, Link, Reason, Refusal, Rule, Validator }
import ./helpers { link_paths, listed, summary }
import ./support/trees { parsed }

const invoice_text = `
  {"products": [{"sku": "tea"}, {"sku": "jam"}],
   "lines": [{"sku": "tea", "qty": -1}, {"sku": "oil", "qty": 2}, {"sku": "tea", "qty": 3}],
   "total": 5}
  `

fn invoice() -> Validator {
  rules: List<Rule> = [
    Rule { name: "qty", each: "/lines/*", check: :number("/qty", [:at_least("1")]) },
    Rule { name: "once", check: :unique("/lines/*/sku") },
    Rule { name: "known", check: :refers("/lines/*/sku", "/products/*/sku") },
    Rule { name: "total", check: :sum("/lines/*/qty", [:exactly("/total")]) },
  ]

  Validator.new(rules, parsed(invoice_text))
}

fn quantities(validator: Validator) -> List<Int?> {
  List.filled_by(3, line => validator.get("/lines/{line}/qty")?.as_int())
}

fn paths_and_rules(errors: [Error]) -> Text {
  errors.map(error => "{error.path} ({error.rule})").join(" ")
}

test "errors go with their items, and keep their ids" {
  var validator = invoice()
  errors = validator.errors()
  expect paths_and_rules(errors)
    == " (total) /lines/0/qty (qty) /lines/0/sku (once) /lines/1/sku (known) /lines/2/sku (once)"

  expect validator.move("/lines/0", 2) == Changes {}
  expect quantities(validator) == [2, 3, -1]
  expect paths_and_rules(validator.errors())
    == " (total) /lines/0/sku (known) /lines/1/sku (once) /lines/2/qty (qty) /lines/2/sku (once)"
  expect validator.errors().map(error => error.id) == [0, 3, 4, 1, 2].map(at => errors[at].id)
  expect validator.error(errors[1].id)?.path == "/lines/2/qty"
}

test "later edits find the items where they've moved to" {
  var validator = invoice()
  expect validator.move("/lines/2", 0) == Changes {}
  expect quantities(validator) == [3, -1, 2]

  mending = validator.replace("/lines/1/qty", parsed("0"))
  expect paths_and_rules(mending.cleared) == " (total)" and mending.appeared.is_empty()

  removal = validator.remove("/lines/0")
  expect paths_and_rules(removal.cleared.sorted_by(error => error.path[..]))
    == "/lines/0/sku (once) /lines/1/sku (once)"
  expect removal.appeared.map(error => "{error}")
    == ["the document adds up to 2, but must add up to exactly 5 (total)"]
}

test "the questions give the new paths, in the new order" {
  var validator = invoice()
  expect validator.move("/products/0", 1) == Changes {}
  expect validator.move("/lines/1", 0) == Changes {}
  expect link_paths(validator.targets_of("/lines/1/sku")) == ["/products/1/sku"]
  expect link_paths(validator.referrers_of("/products/1/sku")) == ["/lines/1/sku", "/lines/2/sku"]
  expect validator.referrers_of("/products/0/sku").is_empty()
}

test "a move to where the item is changes nothing" {
  var validator = invoice()
  expect validator.move("/lines/1", 1) == Changes {}
  expect validator.get("") == parsed(invoice_text) and validator.errors() == invoice().errors()
}

test "a refused move changes nothing" {
  var validator = invoice()
  moves: List<(Text, Int, Reason)> = [
    ("/lines/0", 3, :outside_list),
    ("/lines/0", -1, :outside_list),
    ("/lines/0", Int.max_value(), :outside_list),
    ("/lines/0", Int.min_value(), :outside_list),
    ("/lines/3", 0, :not_found),
    ("/lines/-", 0, :not_found),
    ("/total", 0, :object_member),
    ("/total", 9, :object_member),
    ("", 0, :whole_document),
    ("lines/0", 0, :malformed_path),
  ]

  for (path, position, reason) in moves {
    expect validator.move(path, position) fails Refusal { path, reason }
  }

  expect validator.get("") == parsed(invoice_text) and validator.errors() == invoice().errors()
}

test "a move is a removal and an insertion, and moving back undoes it" (first: u8, second: u8) {
  size = each(1, 3, 64, 65, 256)
  (start, end) = (Int(first) % size, Int(second) % size)
  document = Tree.list(List.filled_by(size, n => parsed("[{n}]")))
  var moved = Validator.new([], document), twin = Validator.new([], document)
  _ = moved.move("/{start}", end)
  _ = twin.remove("/{start}")
  _ = twin.insert("/{end}", parsed("[{start}]"))
  expect moved.get("") == twin.get("")

  _ = moved.move("/{end}", start)
  expect moved.get("") == document
}

test "a rule that names a position checks the item that a move brings there" {
  rule = Rule { name: "second", each: "/1", check: :number("", [:at_least("0")]) }
  var validator = Validator.new([rule], parsed("[5, -1, -2, 7]"))
  expect validator.move("/2", 3) == Changes {}
  expect summary(validator.move("/1", 3)) == "-/1 must be at least 0"
  expect summary(validator.move("/2", 0)) == ""
  expect summary(validator.move("/3", 0)) == "+/1 must be at least 0"
  expect validator.get("") == parsed("[-1, -2, 5, 7]")
}

test "an error that a move clears has its path from before the move" {
  rule = Rule { name: "leader", check: :refers("/*/boss", "/0/id") }
  var validator = Validator.new([rule], parsed(`[{"id": 1}, {"boss": 2}, {"id": 2, "boss": 1}]`))
  expect summary(validator.move("/2", 0))
    == "-/1/boss refers to nothing; +/0/boss refers to nothing"
}

test "a rule that reads a whole list sees its new order" {
  rules: List<Rule> = [
    Rule { name: "distinct", check: :unique("/*") },
    Rule { name: "short", each: "/*", check: :length("/route", [:at_most("2")]) },
  ]

  var validator = Validator.new(rules, parsed(`[{"route": [1, 2]}, {"route": [2, 1]}]`))
  changes = validator.move("/0/route/0", 1)
  expect listed(changes.appeared) == "/0 isn't unique; /1 isn't unique" and changes.evaluations == 2
}

test "it isn't evaluated when an item passes only exact copies of itself" {
  rule = Rule { name: "fixed", check: :one_of(each("", "/0"), [:null]) }
  objects = `{"a": 1, "b": 2}, {"b": 2, "a": 1}`
  var validator = Validator.new([rule], parsed("[[[1], [1], [1], [1.0], {objects}]]"))
  expect validator.move("/0/0", 2) == Changes {} and validator.move("/0/2", 1) == Changes {}
  expect validator.move("/0/0", 3) == Changes { evaluations: 1 }
  expect validator.move("/0/5", 4) == Changes { evaluations: 1 }
}

test "a move and a removal follow escaped paths, and refuse malformed ones" {
  rule = Rule { name: "limit", each: "/a~1b/~0/*", check: :number("", [:at_least("0")]) }
  var validator = Validator.new([rule], parsed(`{"a/b": {"~": [-1, 2]}}`))
  expect validator.move("/a~1b/~0/0", 1) == Changes {}
  errors = validator.errors()
  expect listed(errors) == "/a~1b/~0/1 must be at least 0"

  expect validator.remove("/nothing/~2") fails Refusal { reason: :malformed_path, .. }
  expect validator.move("/nothing/~2", 0) fails Refusal { reason: :malformed_path, .. }
  expect validator.remove("/a~1b/~0/1") == Changes { cleared: errors }
}
