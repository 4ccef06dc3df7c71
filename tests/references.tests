import revalidate { BadRule, Changes, Check, Error, Link, Mistake, Refusal, Rule, Validator }
import ./helpers { error_paths, link_paths, listed, summary }
import ./support/trees { parsed }

const order_book = `
  {"products": [{"sku": "tea"}, {"sku": "jam"}],
   "orders": [{"lines": [{"sku": "tea"}, {"sku": "oil"}]},
              {"lines": [{"sku": "tea"}, {"sku": null}, {}]}]}
  `

const employees = `
  [{"id": 1, "boss": 1.0}, {"id": 2, "boss": 1}, {"id": 3, "boss": "1"}, {"id": null, "boss": null}]
  `

const shop_records = `
  {"shops": [{"stock": [{"sku": "hat", "fit": "S"}, {"sku": "cap", "fit": "L"}],
              "sales": [{"item": "hat", "size": "S"}, {"item": "hat", "size": "L"}, {"item": "hat"}]},
             {"sales": [{"item": "hat", "size": "S"}]}]}
  `

fn book() -> Validator {
  rule = Rule { name: "known", check: :refers("/orders/*/lines/*/sku", "/products/*/sku") }
  Validator.new([rule], parsed(order_book))
}

fn staff() -> Validator {
  Validator.new([Rule { name: "boss", check: :refers("/*/boss", "/*/id") }], parsed(employees))
}

fn shops() -> Validator {
  check: Check = :refers_by("/sales/*", ["/item", "/size"], "/stock/*", ["/sku", "/fit"])
  Validator.new([Rule { name: "stocked", each: "/shops/*", check }], parsed(shop_records))
}

test "an unknown key keeps its error until a target has it" {
  var validator = book()
  errors = validator.errors()
  expect errors.map(error => "{error}") == ["/orders/0/lines/1/sku refers to nothing (known)"]
  expect summary(validator.replace("/orders/0/lines/1/sku", parsed(`"ink"`))) == ""
  expect validator.errors() == errors
  expect validator.insert("/products/-", parsed(`{"sku": "ink"}`))
    == Changes { cleared: errors, evaluations: 2 }
}

test "a key's last target leaves errors on all its referrers, which then shift" {
  var validator = book()
  expect error_paths(validator.remove("/products/0").appeared)
    == ["/orders/0/lines/0/sku", "/orders/1/lines/0/sku"]

  ids = validator.errors().map(error => error.id)
  expect validator.insert("/orders/0", parsed(`{"lines": []}`)) == Changes {}
  expect error_paths(validator.errors())
    == ["/orders/1/lines/0/sku", "/orders/1/lines/1/sku", "/orders/2/lines/0/sku"]
  expect validator.errors().map(error => error.id) == ids
  expect validator.remove("/products") == Changes {}
}

test "a spare target comes and goes without evaluating a referrer" {
  var validator = book()
  expect validator.insert("/products/-", parsed(`{"sku": "tea"}`)) == Changes { evaluations: 1 }
  expect validator.remove("/products/0") == Changes {}
}

test "only the states before and after an edit count" {
  var validator = book()
  expect validator.replace("/products", parsed(`[{"sku": "jam"}, {"sku": "tea"}]`))
    == Changes { evaluations: 2 }

  changes = validator.replace("/products/1/sku", parsed(`"oil"`))
  expect error_paths(changes.cleared) == ["/orders/0/lines/1/sku"]
  expect error_paths(changes.appeared) == ["/orders/0/lines/0/sku", "/orders/1/lines/0/sku"]
}

test "a value may serve itself, and null is no key" {
  var validator = staff()
  [older] = validator.errors() else panic("there's one error")
  expect older.path == "/2/boss"
  expect summary(validator.remove("/0")) == "+/0/boss refers to nothing"
  expect validator.error(older.id)?.path == "/1/boss"
}

test "lists and objects are keys, even with a null inside" {
  validator = Validator.new(
    [Rule { name: "", check: :refers("/uses/*", "/has/*") }],
    parsed(`{"uses": [{"a": 1, "b": null}, [null], [2]], "has": [{"b": null, "a": 1e0}, 2]}`),
  )

  expect error_paths(validator.errors()) == ["/uses/1", "/uses/2"]
}

test "a pattern needs no star, but has to be well formed" {
  document = parsed(`{"default": "kg", "units": ["g"]}`)
  validator = Validator.new([Rule { name: "", check: :refers("/default", "/units/*") }], document)
  expect listed(validator.errors()) == "/default refers to nothing"

  check = each(Check.refers("/default", "/**"), :refers("/**", "/units/*"))
  expect Validator.new([Rule { name: "", check }], document) fails BadRule {
    mistake: :malformed_pattern("/**"),
    ..,
  }
}

test "a key of several parts needs a target in its own scope, once it's complete" {
  var validator = shops()
  expect error_paths(validator.errors()) == ["/shops/0/sales/1", "/shops/1/sales/0"]
  expect summary(validator.insert("/shops/0/sales/2/size", parsed(`"L"`)))
    == "+/shops/0/sales/2 refers to nothing"
  expect summary(validator.replace("/shops/0/stock/1/sku", parsed(`"hat"`)))
    == "-/shops/0/sales/1 refers to nothing; -/shops/0/sales/2 refers to nothing"
}

test "a key's paths have to pair up, and each has to name one value" {
  cases: List<(List<Text>, List<Text>, Mistake)> = [
    (["/a", "/b"], ["/a"], :unequal_keys),
    (["/a"], ["/a", "/b"], :unequal_keys),
    ([], [], :empty_key),
    (["/a"], [], :empty_key),
    (["/tags/*"], ["/a"], :wildcard_in_path("/tags/*")),
    (["/a"], ["/tags/*"], :wildcard_in_path("/tags/*")),
  ]

  for (key, target_key, mistake) in cases {
    rule = Rule { name: "r", check: :refers_by("/*", key, "/*", target_key) }
    expect Validator.new([rule], :null) fails BadRule { rule: "r", mistake }
  }
}

test "the questions follow the edits" {
  var validator = book()
  _ = validator.insert("/products/-", parsed(`{"sku": "tea"}`))
  expect validator.targets_of("/orders/1/lines/0/sku") == [
    Link { rule: "known", path: "/products/0/sku" },
    Link { rule: "known", path: "/products/2/sku" },
  ]

  _ = validator.remove("/products/0")
  expect link_paths(validator.referrers_of("/products/1/sku"))
    == ["/orders/0/lines/0/sku", "/orders/1/lines/0/sku"]
  expect validator.referrers_of(each("/products/0/sku", "/products/1", "")).is_empty()
  expect validator.referrers_of("/products/2/sku") fails Refusal { reason: :not_found, .. }
  expect validator.targets_of("products") fails Refusal { reason: :malformed_path, .. }
}

test "the questions keep to keys, roles and scopes" {
  expect link_paths(staff().referrers_of("/0/id")) == ["/0/boss", "/1/boss"]
  expect staff().targets_of(each("/3/boss", "/2/boss", "/0/id")).is_empty()
  expect link_paths(shops().targets_of("/shops/0/sales/0")) == ["/shops/0/stock/0"]
}

test "an answer is in the document's order, and then the rules'" {
  validator = Validator.new(
    [
      Rule { name: "late", check: :refers("/use", "/b/*") },
      Rule { name: "any", check: :refers("/use", "/*/*") },
    ],
    parsed(`{"use": 1, "a": [1], "b": [1]}`),
  )

  expect validator.targets_of("/use").map(link => "{link.path} {link.rule}")
    == ["/a/0 any", "/b/0 late", "/b/0 any"]
}

test "one edit can mend a duplicate target and a referrer" {
  var validator = Validator.new(
    [
      Rule { name: "once", check: :unique("/products/*") },
      Rule { name: "known", check: :refers("/lines/*", "/products/*") },
    ],
    parsed(`{"products": ["tea", "tea"], "lines": ["tea", "jam"]}`),
  )

  errors = validator.errors()
  expect error_paths(errors) == ["/products/0", "/products/1", "/lines/1"]
  expect validator.replace("/products/0", parsed(`"jam"`))
    == Changes { cleared: errors, evaluations: 4 }
  expect link_paths(validator.targets_of("/lines/0")) == ["/products/1"]
}
