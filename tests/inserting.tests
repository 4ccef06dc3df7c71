import revalidate { Reason, Refusal, Rule, Validator, max_nesting }
import ./helpers { listed, nested_lists, summary }
import ./support/trees { parsed }

fn people(text: Str) -> Validator {
  rule = Rule { name: "named", each: "/people/*", check: :required("/name") }
  Validator.new([rule], parsed(text))
}

test "inserting an item shifts later errors without reporting them" {
  var validator = people(`{"people": [{}, {"name": "Al"}, {}]}`)
  later = validator.errors()[1]
  changes = validator.insert("/people/1", parsed(`{"name": "Bo"}`))
  expect summary(changes) == "" and changes.evaluations == 1
  expect listed(validator.errors()) == "/people/0/name is required; /people/3/name is required"
  expect validator.error(later.id)?.path == "/people/3/name"
}

test "removing an item clears its errors, and shifts the later ones back" {
  var validator = people(`{"people": [{}, {}]}`)
  [first, second] = validator.errors() else panic("both have errors")
  changes = validator.remove("/people/0")
  expect changes.cleared == [first] and changes.appeared.is_empty() and changes.evaluations == 0
  expect validator.error(first.id) is none and validator.error(second.id)?.path == "/people/0/name"
}

test "members come and go, and only their rules are evaluated" {
  var validator = people(`{"people": []}`)
  expect summary(validator.insert("/people/-", parsed(`{}`))) == "+/people/0/name is required"
  expect validator.insert("/people/0/age", parsed("3")).evaluations == 0
  expect summary(validator.insert("/people/0/name", parsed("[]"))) == "-/people/0/name is required"
  expect validator.insert("/people/0/name/0", parsed(`"Al"`)).evaluations == 0
  expect summary(validator.remove("/people/0/name")) == "+/people/0/name is required"
  expect summary(validator.remove("/people")) == "-/people/0/name is required"
}

test "a rule that names a position checks whichever item is there" {
  rule = Rule { name: "latitude", each: "/*", check: :number("/1", [:at_most("90")]) }
  var validator = Validator.new([rule], parsed("[[120, 45]]"))
  expect summary(validator.insert("/0/0", parsed("0"))) == "+/0/1 must be at most 90"
  expect validator.insert("/0/2", parsed("0")).evaluations == 0
  expect summary(validator.remove("/0/1")) == "-/0/1 must be at most 90"
}

test "a refused edit changes nothing" {
  text = `{"people": [{}], "n": 1}`
  var validator = people(text)
  errors = validator.errors()
  insertions: List<(Text, Reason)> = [
    ("people", :malformed_path),
    ("", :whole_document),
    ("/n", :already_there),
    ("/n/0", :no_parent),
    ("/nobody/0", :no_parent),
    ("/people/2", :bad_position),
    ("/people/01", :bad_position),
    ("/people/first", :bad_position),
  ]

  for (path, reason) in insertions {
    expect validator.insert(path, :null) fails Refusal(refusal)
      and refusal == Refusal { path, reason }
  }

  expect validator.remove("") fails Refusal { reason: :whole_document, .. }
  expect validator.remove(each("/people/1", "/people/-", "/m")) fails Refusal {
    reason: :not_found,
    ..,
  }

  expect validator.get("") == parsed(text) and validator.errors() == errors
}

test "insertions can't nest a document past the limit" {
  var validator = Validator.new([], nested_lists(max_nesting))
  deepest = "/0".repeat(max_nesting)
  expect validator.insert(deepest, parsed("[]")) fails Refusal { reason: :too_deep, .. }
  expect validator.insert("/0", nested_lists(max_nesting)) fails Refusal { reason: :too_deep, .. }
  expect validator.insert(deepest + "/0", :null) fails Refusal { reason: :no_parent, .. }
  _ = validator.insert(deepest, :null)
  _ = validator.insert("/0", nested_lists(max_nesting - 1))
}
