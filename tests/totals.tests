import revalidate { Rule, Validator }
import ./helpers { listed, summary }
import ./support/trees { parsed }

fn invoices(text: Str) -> Validator {
  rule = Rule { name: "total", each: "/*", check: :sum("/lines/*", [:exactly("/total")]) }
  Validator.new([rule], parsed(text))
}

test "a sum follows its terms and its bound, in each scope apart" {
  var validator = invoices(`[{"lines": [0.1, 0.2], "total": 0.30}, {"lines": [], "total": 0}]`)
  expect validator.error_count() == 0
  expect summary(validator.insert("/0/lines/0", parsed("1")))
    == "+/0 adds up to 1.3, but must add up to exactly 0.3"
  expect summary(validator.replace("/0/lines/0", parsed("2")))
    == "-/0 adds up to 1.3, but must add up to exactly 0.3; "
      + "+/0 adds up to 2.3, but must add up to exactly 0.3"
  expect validator.replace("/0/total", parsed("2.3")).cleared.size == 1
  expect validator.error_count() == 0
}

test "changing one term doesn't read the others" {
  var validator = invoices(`[{"lines": [` + "1, ".repeat(999) + `1], "total": 1000}]`)
  expect validator.replace("/0/lines/500", parsed("2")).evaluations == 2  // The term and the sum
  expect validator.remove("/0/lines/0").evaluations == 1
  expect validator.error_count() == 0
}

test "a term that can't be added is the error, and the sum waits for it" {
  var validator = invoices(`[{"lines": [1, "2", 1e999999999], "total": 4}]`)
  expect listed(validator.errors()) == "/0/lines/1 must be a number; /0/lines/2 has too many digits"
  expect summary(validator.remove("/0/lines/2")) == "-/0/lines/2 has too many digits"
  expect summary(validator.replace("/0/lines/1", parsed("2")))
    == "-/0/lines/1 must be a number; +/0 adds up to 3, but must add up to exactly 4"
}

test "a sum or a count can reach across lists" {
  var validator = Validator.new(
    [
      Rule { name: "budget", check: :sum("/*/*/cost", [:at_most("10")]) },
      Rule { name: "leads", check: :count("/*/*/lead", [:at_least("1")]) },
    ],
    parsed(`[[{"cost": 4}, {}], [{"cost": 6, "lead": true}]]`),
  )

  expect validator.error_count() == 0
  expect summary(validator.insert("/0", parsed(`[{"cost": 1}]`)))
    == "+ adds up to 11, but must add up to at most 10"
  expect summary(validator.remove("/2"))
    == "- adds up to 11, but must add up to at most 10; + has 0, but must have at least 1"
}

test "a wrong sum moves with its scope" {
  var validator = invoices(`[{"lines": [1], "total": 2}]`)
  expect summary(validator.insert("/0", parsed(`{"lines": [], "total": 0}`))) == ""
  expect listed(validator.errors()) == "/1 adds up to 1, but must add up to exactly 2"
}

test "an item that shifts to another position has room for that position's tallies" {
  var rules: List<Rule> = [Rule { name: "first", each: "/0", check: :count("/*", [:at_most("9")]) }]
  for bound in ["3", "4", "5"] {
    rules.push(Rule { name: "second", each: "/1", check: :sum("/*", [:at_most(bound)]) })
  }

  var validator = Validator.new(rules, parsed("[[1, 2.5]]"))
  expect summary(validator.insert("/0", parsed("[7]")))
    == "+/1 adds up to 3.5, but must add up to at most 3"
  expect validator.get("") == parsed("[[7], [1, 2.5]]")
}

test "lists that move between a sum, a uniqueness rule and a count start afresh under each" {
  var validator = Validator.new(
    [
      Rule { name: "sum", each: "/0", check: :sum("/*", [:at_most("2")]) },
      Rule { name: "once", each: "/1", check: :unique("/*") },
      Rule { name: "count", each: "/2", check: :count("/*", [:at_most("1")]) },
    ],
    parsed(`[[1e30, "x"], [5, 5], [7]]`),
  )

  first = validator.errors()
  expect listed(first) == "/0/1 must be a number; /1/0 isn't unique; /1/1 isn't unique"

  away = validator.move("/0", 2)
  expect away.cleared == first
  expect listed(away.appeared)
    == "/0 adds up to 10, but must add up to at most 2; /2 has 2, but must have at most 1"

  back = validator.move("/2", 0)
  expect back.cleared == away.appeared and listed(back.appeared) == listed(first)
  expect back.appeared.map(error => error.id) == [6, 7, 8]
}

test "a scope can be its own only match" {
  var validator = Validator.new(
    [
      Rule { name: "sum", each: "/*", check: :sum("", [:at_most("2")]) },
      Rule { name: "count", each: "/*", check: :count("", [:exactly("1")]) },
    ],
    parsed(`[1, 3, "x"]`),
  )

  expect listed(validator.errors())
    == "/1 adds up to 3, but must add up to at most 2; /2 must be a number"

  changes = validator.replace("/2", parsed("2"))
  expect summary(changes) == "-/2 must be a number" and changes.evaluations == 2
}
