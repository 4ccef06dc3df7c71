import revalidate { BadRule, Refusal, Rule, Validator, max_nesting }
import ./helpers { listed, nested_lists }
import ./support/trees { parsed }

test "a new validator has all of the document's errors, in order" {
  validator = Validator.new(
    [
      Rule { name: "short", each: "/*/*", check: :length("/name", [:at_most("3")]) },
      Rule { name: "aged", each: "/*/*", check: :required("/age") },
      Rule { name: "titled", check: :required("/title") },
    ],
    parsed(`{"a/b": [{"name": "Al", "age": 1}, {"name": "Beatrice"}], "c": {"d": {}}}`),
  )

  errors = validator.errors()
  expect errors.map(error => "{error}") == [
    "/title is required (titled)",
    "/a~1b/1/name must have a length of at most 3 (short)",
    "/a~1b/1/age is required (aged)",
    "/c/d/age is required (aged)",
  ]

  expect validator.error_count() == 4 and errors.all(error => validator.error(error.id) == error)
  expect validator.error(99) is none
}

test "a name that is a star can be matched alone" {
  rule = Rule { name: "star", each: "/~2", check: :kind("", :text) }
  expect listed(Validator.new([rule], parsed(`{"*": 1, "a": 1}`)).errors()) == "/* must be text"
}

test "values can be read back" {
  validator = Validator.new([], parsed(`{"a/b": [1.50]}`))
  expect validator.get(revalidate.path_of(["a/b", "0"])) == parsed("1.50")
  expect validator.get("/a") is none
  expect validator.get("a") fails Refusal { path: "a", reason: :malformed_path }
}

test "a malformed rule or a document that's too deep is refused" {
  expect Validator.new([Rule { name: "id", check: :required("id") }], :null) fails BadRule {
    rule: "id",
    mistake: :malformed_pattern("id"),
  }

  expect Validator.new([], nested_lists(max_nesting + 1)) fails Refusal { reason: :too_deep, .. }
  expect Validator.new([], nested_lists(max_nesting)).get("") == nested_lists(max_nesting)
}
