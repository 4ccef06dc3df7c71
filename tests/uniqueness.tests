import revalidate { Rule, Validator }
import ./helpers { error_paths, listed, summary }
import ./support/trees { parsed }

fn unique_items(text: Str) -> Validator {
  Validator.new([Rule { name: "once", check: :unique("/*") }], parsed(text))
}

test "every holder of a repeated key has an error, until one is left" {
  var validator = unique_items(`["a", "b"]`)
  expect summary(validator.insert("/0", parsed(`"b"`))) == "+/0 isn't unique; +/2 isn't unique"
  expect summary(validator.insert("/0", parsed(`"b"`))) == "+/0 isn't unique"
  expect summary(validator.replace("/0", parsed(`"c"`))) == "-/0 isn't unique"

  // Both are reported with the paths that they had before the removal.
  expect summary(validator.remove("/1")) == "-/1 isn't unique; -/3 isn't unique"
}

test "keys are compared by value" {
  validator = unique_items(`[1, "1", 1.0, {"a": 1, "b": 2}, {"b": 2, "a": 1}, [1], null, null]`)
  expect error_paths(validator.errors()) == ["/0", "/2", "/3", "/4", "/6", "/7"]
}

test "one more of many equal keys evaluates only itself" {
  var validator = unique_items("[" + "7, ".repeat(999) + "7]")
  expect validator.insert("/0", parsed("7")).evaluations == 1
  expect validator.remove("/0").evaluations == 0
}

test "an item that trades one twin for another keeps its error" {
  var validator = unique_items("[1, 1, 2]")
  changes = validator.replace("", parsed("[1, 2, 1]"))
  expect summary(changes) == "-/1 isn't unique; +/2 isn't unique" and changes.evaluations == 2
}

test "a key is unique within its scope, across any lists there" {
  document = parsed("[[1, 2], [2, 3, 3]]")
  within = Validator.new([Rule { name: "once", each: "/*", check: :unique("/*") }], document)
  across = Validator.new([Rule { name: "once", check: :unique("/*/*") }], document)
  expect error_paths(within.errors()) == ["/1/1", "/1/2"]
  expect error_paths(across.errors()) == ["/0/1", "/1/0", "/1/1", "/1/2"]
}

test "a key of several parts counts only when it's complete" {
  var validator = Validator.new(
    [Rule { name: "seat", check: :unique_by("/*", ["/row", "/seat"]) }],
    parsed(`[{"row": 1, "seat": 23}, {"row": 12, "seat": 3}, {"row": 1}, {"row": 1}]`),
  )

  expect validator.error_count() == 0
  _ = validator.insert("/3/seat", parsed("23"))
  expect listed(validator.errors()) == "/0 isn't unique; /3 isn't unique"
  expect validator.remove("/0/row").cleared.size == 2
}

test "items that each get a new twin keep their errors" {
  var validator = unique_items("[1, 1, 2, 3]")
  standing = validator.errors()
  changes = validator.replace("", parsed("[2, 1, 2, 1]"))
  expect summary(changes) == "+/3 isn't unique; +/2 isn't unique" and changes.evaluations == 3
  expect validator.errors()[..2] == standing
}

test "a key that goes from a scalar to a list leaves one twin and finds another" {
  var validator = Validator.new(
    [Rule { name: "once", check: :unique("/*/k") }],
    parsed(`[{"k": 1}, {"k": [1]}, {"k": 1.0}]`),
  )

  standing = validator.errors()
  expect listed(standing) == "/0/k isn't unique; /2/k isn't unique"

  changes = validator.replace("/0/k", parsed("[1.0]"))
  expect summary(changes) == "-/2/k isn't unique; +/1/k isn't unique" and changes.evaluations == 3
  expect validator.errors()[0] == standing[0]
}
